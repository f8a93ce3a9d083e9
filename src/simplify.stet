// Shortens a condition without changing which records match it.

import ./atom { Atom, all_can_hold, all_hold, any_is_about, atom_can_give, atom_holds, conjoin }
import ./condition {
  Condition, any_mentions, can_give, equal_conditions_agree, equal_conditions_give_alike, holds,
  mentions, parts_can_give,
}
import ./order { ranks_of }
import ./value { PartialRecord, Record, Test }

// In the result, only a test of one field is ever negated. No group has just one part, or a part
// that's constant or a group of the same kind.
pub fn simplify(condition: Condition) -> Condition {
  claim every record: Record { holds(result, record) == holds(condition, record) }

  claim every name: Text {
    if mentions(result, name) { mentions(condition, name) }
  }

  claim every partial: PartialRecord {
    if can_give(result, true, partial) { can_give(condition, true, partial) }
  }

  simplified(condition, false)
}

// Returns the parts of a group of the given kind. Any other condition is its own only part.
pub fn members(take condition: Condition, is_any: Bool) -> List<Condition> {
  claim every record: Record {
    all_differ(result, is_any, record) == (holds(old condition, record) != is_any)
  }

  claim every name: Text {
    if any_mentions(result, name) { mentions(old condition, name) }
  }

  claim every partial: PartialRecord {
    parts_can_give(result, true, is_any, partial) == can_give(old condition, true, partial)
  }

  match take condition {
    :all_of(parts) if not is_any => parts
    :any_of(parts) if is_any => parts
    other => [other]
  }
}

fn simplified(condition: Condition, is_negated: Bool) -> Condition {
  claim every record: Record {
    holds(result, record) == (holds(condition, record) != is_negated)
  }

  claim every name: Text {
    if mentions(result, name) { mentions(condition, name) }
  }

  claim every partial: PartialRecord {
    if can_give(result, true, partial) { can_give(condition, not is_negated, partial) }
  }

  match condition {
    :field(field, test) => from_atom(Atom { field, test, is_negated })
    :negated(inner) => simplified(inner, not is_negated)
    :all_of(parts) => simplified_group(is_negated, parts, is_negated)
    :any_of(parts) => simplified_group(not is_negated, parts, is_negated)
  }
}

fn from_atom(atom: Atom) -> Condition {
  claim every record: Record { holds(result, record) == atom_holds(atom, record) }

  claim every name: Text {
    if mentions(result, name) { name == atom.field }
  }

  claim every partial: PartialRecord {
    if can_give(result, true, partial) { atom_can_give(atom, true, partial) }
  }

  test = if atom.test is :between(low, high) { Test.range(low, high) } else { atom.test }
  if test == Test.impossible() { return Condition.constant(atom.is_negated) }

  plain = Condition.field(atom.field, test)
  if atom.is_negated { :negated(plain) } else { plain }
}

fn simplified_group(is_any: Bool, parts: [Condition], are_negated: Bool) -> Condition {
  claim every record: Record {
    (holds(result, record) != is_any) == all_differ(parts, is_any != are_negated, record)
  }

  claim every name: Text {
    if mentions(result, name) { any_mentions(parts, name) }
  }

  claim every partial: PartialRecord {
    if can_give(result, true, partial) { parts_can_give(parts, not are_negated, is_any, partial) }
  }

  var group = Group { is_any }
  group.add_simplified(parts, are_negated)
  group.finish()
}

// The parts of an `all_of` or an `any_of`. An `any_of` holds unless all of its parts are false, so
// its atoms are kept negated, and the same rules then combine the atoms of both kinds.
type Group { is_any: Bool, atoms: List<Atom> = [], subgroups: List<Condition> = [] }

// One true part decides an `any_of`, and one false part an `all_of`.
spec fn Group.is_undecided(self, record: Record) -> Bool {
  all_hold(@atoms, record) and all_differ(@subgroups, @is_any, record)
}

spec fn Group.is_about(self, name: Str) -> Bool {
  any_is_about(@atoms, name) or any_mentions(@subgroups, name)
}

spec fn Group.can_match(self, partial: PartialRecord) -> Bool {
  by_atoms = if @is_any {
    any atom in @atoms { atom_can_give(atom, false, partial) }
  } else {
    all_can_hold(@atoms, partial)
  }

  combined(@is_any, by_atoms, parts_can_give(@subgroups, true, @is_any, partial))
}

spec fn combined(is_any: Bool, a: Bool, b: Bool) -> Bool {
  if is_any { a or b } else { a and b }
}

spec fn all_differ(parts: [Condition], answer: Bool, record: Record) -> Bool {
  every part in parts { holds(part, record) != answer }
}

// A nested group of the same kind is opened before it's simplified. Otherwise a condition that was
// built one part at a time would be sorted again at every level.
fn Group.add_simplified(edit self, parts: [Condition], are_negated: Bool) {
  claim @is_any == old @is_any
  claim every record: Record {
    @is_undecided(record)
      == ((old self).is_undecided(record) and all_differ(parts, @is_any != are_negated, record))
  }

  claim every name: Text {
    if @is_about(name) { (old self).is_about(name) or any_mentions(parts, name) }
  }

  claim every partial: PartialRecord {
    if @can_match(partial) {
      combined(
        @is_any,
        (old self).can_match(partial),
        parts_can_give(parts, not are_negated, @is_any, partial),
      )
    }
  }

  for part in parts {
    match part {
      :all_of(inner) if @is_any == are_negated => @add_simplified(inner, are_negated)
      :any_of(inner) if @is_any != are_negated => @add_simplified(inner, are_negated)
      else => @add_all(members(simplified(part, are_negated), @is_any))
    }
  }
}

fn Group.add(edit self, take part: Condition) {
  claim @is_any == old @is_any
  claim every record: Record {
    @is_undecided(record)
      == ((old self).is_undecided(record) and holds(old part, record) != @is_any)
  }

  claim every name: Text {
    if @is_about(name) { (old self).is_about(name) or mentions(old part, name) }
  }

  claim every partial: PartialRecord {
    if @can_match(partial) {
      combined(@is_any, (old self).can_match(partial), can_give(old part, true, partial))
    }
  }

  match take part {
    :field(field, test) => @atoms.push(Atom { field, test, is_negated: @is_any })
    :negated(:field(field, test)) => @atoms.push(Atom { field, test, is_negated: not @is_any })
    other => @subgroups.push(other)
  }
}

fn Group.add_all(edit self, take parts: List<Condition>) {
  claim @is_any == old @is_any
  claim every record: Record {
    @is_undecided(record)
      == ((old self).is_undecided(record) and all_differ(old parts, @is_any, record))
  }

  claim every name: Text {
    if @is_about(name) { (old self).is_about(name) or any_mentions(old parts, name) }
  }

  claim every partial: PartialRecord {
    if @can_match(partial) {
      combined(
        @is_any,
        (old self).can_match(partial),
        parts_can_give(old parts, true, @is_any, partial),
      )
    }
  }

  for part in take parts { @add(part) }
}

fn Group.finish(take self) -> Condition {
  claim every record: Record {
    (holds(result, record) != old @is_any) == (old self).is_undecided(record)
  }

  claim every name: Text {
    if mentions(result, name) { (old self).is_about(name) }
  }

  claim every partial: PartialRecord {
    if can_give(result, true, partial) { (old self).can_match(partial) }
  }

  Group { is_any, atoms, subgroups: nested } = take self
  spec given = nested
  subgroups = distinct_conditions(nested)
  prove every record: Record {
    all_differ(subgroups, is_any, record) == all_differ(given, is_any, record)
  } by {
    // Each list is a subset of the other.
    subset_differs(given, subgroups, is_any, record)
    subset_differs(subgroups, given, is_any, record)  // This is the other direction.
  }

  prove every partial: PartialRecord {
    every a in subgroups {
      every b in given {
        if a == b { can_give(a, true, partial) == can_give(b, true, partial) }
      }
    }
  } by {
    equal_conditions_give_alike(a, b, true, partial)
  }

  from_parts(is_any, from_atoms(conjoin(atoms), is_any) + subgroups)
}

fn from_atoms(atoms: [Atom], is_negated: Bool) -> List<Condition> {
  claim every record: Record {
    all_differ(result, is_negated, record) == all_hold(atoms, record)
  }

  claim every name: Text {
    if any_mentions(result, name) { any_is_about(atoms, name) }
  }

  claim every partial: PartialRecord {
    if parts_can_give(result, true, is_negated, partial) {
      if is_negated {
        any atom in atoms { atom_can_give(atom, false, partial) }
      } else {
        all_can_hold(atoms, partial)
      }
    }
  }

  atoms.map(atom => from_atom(Atom { ..atom, is_negated: atom.is_negated != is_negated }))
}

fn from_parts(is_any: Bool, take parts: List<Condition>) -> Condition {
  claim every record: Record {
    (holds(result, record) != is_any) == all_differ(old parts, is_any, record)
  }

  claim every name: Text {
    if mentions(result, name) { any_mentions(old parts, name) }
  }

  claim every partial: PartialRecord {
    if can_give(result, true, partial) { parts_can_give(old parts, true, is_any, partial) }
  }

  if parts.any(part => part.is_constant(is_any)) { return Condition.constant(is_any) }
  if parts.size == 1 { return parts.remove(0) }
  if is_any { :any_of(parts) } else { :all_of(parts) }
}

// This runs at every level of nesting, so it mustn't copy or print a whole part.
fn distinct_conditions(take parts: List<Condition>) -> List<Condition> {
  claim every part in result {
    any given in old parts { identical(part, given) }
  }

  claim every part in old parts { result.has(part) }

  if parts.size <= 1 { return parts }

  // A part's rank finds the one that it may repeat.
  ranks = ranks_of(parts)
  var position_of = Map<Int, Int>(), kept = List<Condition>()
  for at, part in take parts {
    position = position_of.get_or_insert(ranks[at], kept.size)
    if kept.get(position) != part { kept.push(part) }
  }

  kept
}

proof fn subset_differs(subset: [Condition], parts: [Condition], answer: Bool, record: Record) {
  require every part in subset { parts.has(part) }
  claim if all_differ(parts, answer, record) { all_differ(subset, answer, record) }

  prove every a in parts {
    every b in subset {
      if a == b { holds(a, record) == holds(b, record) }
    }
  } by {
    equal_conditions_agree(a, b, record)
  }
}
