// An atom is one test of one field, or its negation. This module shortens a list of atoms that
// must all hold, by combining those that are about the same field.

import ./algebra
import ./order { sort_key }
import ./value { PartialRecord, Record, Test, Value, passes }

pub data Atom { field: Text, test: Test, is_negated: Bool }

pub spec fn allows(atom: Atom, found: Value?) -> Bool {
  passes(atom.test, found) != atom.is_negated
}

pub spec fn atom_holds(atom: Atom, record: Record) -> Bool { allows(atom, record.get(atom.field)) }

pub spec fn all_hold(atoms: [Atom], record: Record) -> Bool {
  every atom in atoms { atom_holds(atom, record) }
}

pub spec fn atom_can_give(atom: Atom, answer: Bool, partial: PartialRecord) -> Bool {
  partial.hidden.has(atom.field) or atom_holds(atom, partial.record) == answer
}

pub spec fn all_can_hold(atoms: [Atom], partial: PartialRecord) -> Bool {
  every atom in atoms { atom_can_give(atom, true, partial) }
}

pub spec fn any_is_about(atoms: [Atom], name: Str) -> Bool {
  any atom in atoms { atom.field == name }
}

// Only neighbors in sorted order are compared, so that a long list doesn't take quadratic time.
// Atoms that contradict each other become one whose test is impossible.
pub fn conjoin(atoms: [Atom]) -> List<Atom> {
  claim every record: Record { all_hold(result, record) == all_hold(atoms, record) }
  claim every partial: PartialRecord {
    all_can_hold(result, partial) == all_can_hold(atoms, partial)
  }

  claim every atom in result { any_is_about(atoms, atom.field) }

  sorted = atoms.sorted_by(atom => (atom.field[..], atom.is_negated, sort_key(atom.test)))
  var kept = List<Atom>()
  for at, atom in sorted {
    invariant every record: Record { all_hold(kept, record) == all_hold(sorted[..at], record) }
    invariant every partial: PartialRecord {
      all_can_hold(kept, partial) == all_can_hold(sorted[..at], partial)
    }

    add(edit kept, atom)
  }

  kept
}

fn add(edit kept: List<Atom>, atom: Atom) {
  claim every record: Record {
    all_hold(kept, record) == (all_hold(old kept, record) and atom_holds(atom, record))
  }

  claim every partial: PartialRecord {
    all_can_hold(kept, partial)
      == (all_can_hold(old kept, partial) and atom_can_give(atom, true, partial))
  }

  claim every each in kept {
    each.field == atom.field or any_is_about(old kept, each.field)
  }

  var newest = copy atom
  while kept.pop() is some(popped) {
    invariant every record: Record {
      (all_hold(kept, record) and atom_holds(newest, record))
        == (all_hold(old kept, record) and atom_holds(atom, record))
    }

    var last = popped
    if last.field != newest.field or not last.absorb(newest) {
      kept.push(last)
      break
    }

    newest = last
  }

  kept.push(newest)
}

// Makes this atom say that both hold, if one atom can. They're about the same field.
fn Atom.absorb(edit self, other: Atom) -> Bool {
  claim @field == old @field
  claim every found: Value? {
    allows(self, found) == (allows(old self, found) and (allows(other, found) or not result))
  }

  if @implies(other.test, other.is_negated) { return true }

  if @implies(other.test, not other.is_negated) {
    self = Atom { field: @field, test: Test.impossible(), is_negated: false }
    return true
  }

  if other.implies(@test, @is_negated) {
    self = Atom { ..other, field: @field }
    return true
  }

  match (@is_negated, other.is_negated) {
    (false, false) => algebra.intersect(edit @test, other.test)
    (false, true) => algebra.subtract(edit @test, other.test)
    (true, true) => algebra.unite(edit @test, other.test)
    (true, false) => false
  }
}

fn Atom.implies(self, test: Test, is_negated: Bool) -> Bool {
  match (@is_negated, is_negated) {
    (false, false) => algebra.implies(@test, test)
    (false, true) => algebra.excludes(@test, test)
    (true, true) => algebra.implies(test, @test)
    (true, false) => false
  }
}
