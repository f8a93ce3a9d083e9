// Divides a condition on today's shape into a screen for old records and a remainder.

import ./condition { Condition, can_give, equal_conditions_agree, holds, mentions }
import ./mapping { ConversionError, Mapping, can_convert, converts_to, is_real }
import ./pushdown { Lean, approximates, push_test }
import ./simplify { members, simplify }
import ./source { has_no_join, is_joined }
import ./value { PartialRecord, Record }

pub type Plan {
  // A condition on the old shape. A record that doesn't match it needn't be converted.
  pub readonly screen: Condition,
  // A condition on today's shape, to check once a screened record has been converted.
  pub readonly remainder: Condition,
  pub readonly mapping: Mapping,
}

pub data UnknownField { name: Text }

pub UnknownField is Shown {
  fn text(self) -> Text { "today's shape has no field named {@name}" }
}

pub fn make_plan(wanted: Condition, mapping: Mapping, max_splits: Size) -> Plan fails UnknownField {
  claim succeeds == names_known_fields(wanted, mapping)
  claim if fails UnknownField { name } { mentions(wanted, name) and not mapping.fields.has(name) }
  claim if succeeds { identical(result.mapping, mapping) }
  claim if succeeds { divides(wanted, mapping, result.screen, result.remainder) }
  claim if succeeds { is_tight(wanted, mapping, result.screen) }
  claim if succeeds and names_no_join(wanted, mapping) { result.is_exact() }

  // A misspelled or outdated name would otherwise silently match nothing.
  check_fields(wanted, mapping)

  requirements = members(simplify(wanted), is_any: false)
  divisions = requirements.map(part => divide(part, mapping, max_splits))
  screen = intersection(divisions.map(part => part.screen))
  remainder = intersection(divisions.map(part => part.remainder))
  Plan { screen, remainder, mapping }
}

// Returns true if the screen alone decides, and there's nothing to check after conversion.
pub fn Plan.is_exact(self) -> Bool { @remainder.is_constant(true) }

// Returns an old record in today's shape if it matches. It's only converted if it passes the
// screen.
pub fn Plan.select(self, record: Record) -> Record? fails ConversionError {
  claim terminates
  claim never panics except ["deep recursion"]
  claim fails == (holds(@screen, record) and not can_convert(@mapping, record))
  claim if fails error { is_real(error, @mapping, record) }
  claim if succeeds and result is some(found) { converts_to(@mapping, record, found) }

  if not @screen.matches(record) { return none }

  converted = @mapping.convert(record)
  if @remainder.matches(converted) { converted } else { none }
}

fn check_fields(condition: Condition, mapping: Mapping) fails UnknownField {
  claim succeeds == names_known_fields(condition, mapping)
  claim if fails UnknownField { name } {
    mentions(condition, name) and not mapping.fields.has(name)
  }

  match condition {
    :field(name, _) => if not mapping.fields.has(name) { fail UnknownField { name } }
    :negated(inner) => check_fields(inner, mapping)
    :all_of(parts) | :any_of(parts) => for part in parts { check_fields(part, mapping) }
  }
}

fn intersection(take parts: List<Condition>) -> Condition {
  claim every record: Record {
    holds(result, record) == every part in old parts { holds(part, record) }
  }

  claim if every part in old parts { part.is_constant(true) } { result.is_constant(true) }

  if parts.all(part => part.is_constant(true)) { return Condition.constant(true) }
  simplify(:all_of(parts))
}

type Division { screen: Condition, remainder: Condition }

// The truth lies between the narrow condition and the wide one. So if those are the same, nothing
// is left to check.
fn divide(wanted: Condition, mapping: Mapping, max_splits: Size) -> Division {
  proved require names_known_fields(wanted, mapping)
  claim divides(wanted, mapping, result.screen, result.remainder)
  claim is_tight(wanted, mapping, result.screen)
  claim if names_no_join(wanted, mapping) { result.remainder.is_constant(true) }

  wide = simplify(push(wanted, mapping, :wide, max_splits))
  if not reaches_join(wanted, mapping) {
    return Division { screen: wide, remainder: Condition.constant(true) }
  }

  narrow = simplify(push(wanted, mapping, :narrow, max_splits))
  prove every record: Record {
    if wide == narrow { holds(wide, record) == holds(narrow, record) }
  } by {
    equal_conditions_agree(wide, narrow, record)
  }

  remainder = if wide == narrow { Condition.constant(true) } else { wanted }
  Division { screen: wide, remainder }
}

fn reaches_join(condition: Condition, mapping: Mapping) -> Bool {
  claim result != names_no_join(condition, mapping)

  match condition {
    :field(name, _) => mapping.fields.get(name) is some(source) and is_joined(source)
    :negated(inner) => reaches_join(inner, mapping)
    :all_of(parts) | :any_of(parts) => parts.any(part => reaches_join(part, mapping))
  }
}

fn push(condition: Condition, mapping: Mapping, lean: Lean, max_splits: Size) -> Condition {
  proved require names_known_fields(condition, mapping)
  claim every record: Record, converted: Record {
    if converts_to(mapping, record, converted) {
      approximates(lean, false, holds(result, record), holds(condition, converted))
    }
  }

  claim every record: Record, converted: Record {
    if converts_to(mapping, record, converted) and names_no_join(condition, mapping) {
      holds(result, record) == holds(condition, converted)
    }
  }

  claim every record: Record, converted: Record {
    if converts_to(mapping, record, converted) {
      can_give(condition, holds(result, record), with_joins_hidden(converted, mapping))
    }
  }

  match condition {
    :field(name, test) => {
      source = mapping.fields.get(name) else panic("check_fields has passed every name")
      push_test(source, test, lean, max_splits)
    }
    :negated(inner) => :negated(push(inner, mapping, lean.opposite(), max_splits))
    :all_of(parts) => :all_of(parts.map(part => push(part, mapping, lean, max_splits)))
    :any_of(parts) => :any_of(parts.map(part => push(part, mapping, lean, max_splits)))
  }
}

spec fn divides(
  wanted: Condition,
  mapping: Mapping,
  screen: Condition,
  remainder: Condition,
) -> Bool {
  every record: Record, converted: Record {
    if converts_to(mapping, record, converted) {
      holds(wanted, converted) == (holds(screen, record) and holds(remainder, converted))
    }
  }
}

// The screen only passes a record that could match, for all that its unjoined fields show.
spec fn is_tight(wanted: Condition, mapping: Mapping, screen: Condition) -> Bool {
  every record: Record, converted: Record {
    if converts_to(mapping, record, converted) and holds(screen, record) {
      can_give(wanted, true, with_joins_hidden(converted, mapping))
    }
  }
}

pub spec fn with_joins_hidden(converted: Record, mapping: Mapping) -> PartialRecord {
  hidden = mapping.fields.keys()
    .filter(name => mapping.fields.get(name) is some(source) and not has_no_join(source))
  PartialRecord { record: converted, hidden }
}

pub spec fn names_no_join(condition: Condition, mapping: Mapping) -> Bool {
  every name, source in mapping.fields {
    if mentions(condition, name) { has_no_join(source) }
  }
}

pub spec fn names_known_fields(condition: Condition, mapping: Mapping) -> Bool {
  every name: Text {
    if mentions(condition, name) { mapping.fields.has(name) }
  }
}
