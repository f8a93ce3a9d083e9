// Rewrites a condition on today's record shape into one on an older shape, so that old records can
// be screened before they're converted.

pub module

import ./src/clause
import ./src/columns
import ./src/condition { mentions }
import ./src/expression
import ./src/lemmas/joined_texts {
  can_join_all, halves_join_alike, is_text_or_missing, joined_text, splits_alike, text_of,
}
import ./src/mapping as mappings
import ./src/plan
import ./src/scale
import ./src/simplify as simplifier
import ./src/source { is_convertible, value_of }
import ./src/value

pub type Value = value.Value
pub type Record = value.Record
pub type Test = value.Test
pub type Condition = condition.Condition

pub type Mapping = mappings.Mapping
pub type Source = source.Source
pub type Scale = scale.Scale
pub type Multiplier = scale.Multiplier
pub type Divisor = scale.Divisor
pub type ConversionError = mappings.ConversionError
pub type Problem = source.Problem

pub type Plan = plan.Plan
pub type UnknownField = plan.UnknownField

pub type Table = columns.Table
pub type Column = columns.Column
pub type Kind = columns.Kind
pub type Width = columns.Width
pub type InvalidColumnName = columns.InvalidColumnName
pub type InvalidWidth = columns.InvalidWidth
pub type Clause = clause.Clause
pub type NestedTooDeeply = expression.NestedTooDeeply

// Turns a condition on today's shape into a screen for old records, and a remainder to check after
// conversion. proved.stet states what the two guarantee.
//
// Text with many separators can be divided among a join's parts in a vast number of ways. Beyond
// about `max_splits` for one text, the screen gets looser and the remainder decides.
pub fn rewrite(wanted: Condition, mapping: Mapping, max_splits: Size = 256) -> Plan
    fails UnknownField {
  claim terminates
  claim never panics except ["deep recursion", "deep values"]
  claim succeeds == plan.names_known_fields(wanted, mapping)
  claim if fails UnknownField { name } { mentions(wanted, name) and not mapping.fields.has(name) }

  plan.make_plan(wanted, mapping, max_splits)
}

// Writes a plan's screen as a clause for SQLite to run on the old table. Unless the answer
// `is_exact`, pass each fetched record to the plan's `select`.
pub fn where_clause(search: Plan, table: Table) -> Clause fails NestedTooDeeply {
  clause.make_clause(search, table)
}

// The start of a source: the old record's field of this name.
pub fn stored(take name: Text) -> Source {
  claim every record: Record {
    is_convertible(result, record) and value_of(result, record) == record.get(old name)
  }

  :stored(name)
}

// Joins texts. A missing part is left out along with its separator, but an empty one isn't. If all
// the parts are missing, so is the result.
pub fn join(parts: [Source], separator: Str) -> Source {
  require not parts.is_empty()
  claim if parts is [only] { identical(result, only) } else { result is :joined(_, _, _) }
  claim every record: Record {
    is_text_or_missing(result, record) == can_join_all(parts, separator, record)
  }

  claim every record: Record {
    if can_join_all(parts, separator, record) {
      text_of(result, record) == joined_text(parts, separator, record)
    }
  }

  if parts is [only] { return only }

  // Halving keeps the tree shallow, and the screen's size multiplies at each level.
  middle = parts.size / 2
  prove every record: Record { splits_alike(parts, middle, separator, record) } by {
    halves_join_alike(parts, middle, separator, record)
  }

  :joined(join(parts[..middle], separator), separator, join(parts[middle..], separator))
}

// Returns a condition that matches the same records. It's usually shorter, though it may not be the
// shortest.
pub fn simplify(wanted: Condition) -> Condition {
  claim terminates
  claim never panics except ["deep recursion", "deep values"]
  claim every record: Record { result.matches(record) == wanted.matches(record) }

  simplifier.simplify(wanted)
}

// The start of a condition, as in `field("age").at_least(18)`.
pub type Field { name: Text }

pub fn field(take name: Text) -> Field { Field { name } }

pub fn Field.is_present(self) -> Condition { :field(@name, :present) }
pub fn Field.is_missing(self) -> Condition { :negated(@is_present()) }
pub fn Field.equals(self, take wanted: Value) -> Condition { :field(@name, Test.equal_to(wanted)) }
pub fn Field.one_of(self, wanted: [Value]) -> Condition { :field(@name, :one_of(Set.of(wanted))) }

// Includes both ends.
pub fn Field.between(self, low: Int, high: Int) -> Condition { :field(@name, :between(low, high)) }
pub fn Field.at_least(self, low: Int) -> Condition { @between(low, Int.max_value()) }
pub fn Field.at_most(self, high: Int) -> Condition { @between(Int.min_value(), high) }

pub fn Field.above(self, bound: Int) -> Condition {
  if bound == Int.max_value() { @one_of([]) } else { @at_least(bound + 1) }
}

pub fn Field.below(self, bound: Int) -> Condition {
  if bound == Int.min_value() { @one_of([]) } else { @at_most(bound - 1) }
}

pub fn Field.starts_with(self, prefix: Str) -> Condition { :field(@name, :starts_with(prefix)) }
pub fn Field.ends_with(self, suffix: Str) -> Condition { :field(@name, :ends_with(suffix)) }
pub fn Field.contains(self, part: Str) -> Condition { :field(@name, :contains(part)) }

// Matches text that equals `bound` or comes after it, in the order of their bytes.
pub fn Field.sorts_from(self, bound: Str) -> Condition { :field(@name, :sorts_from(bound)) }
pub fn Field.sorts_before(self, bound: Str) -> Condition { :field(@name, :sorts_before(bound)) }
