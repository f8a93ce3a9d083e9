// Lists the combinations of values that a filter passes, where those are few.
//
// For example, `depot in ("D", "E") and (serial = "7" or serial is missing)` has two combinations,
// each of two choices:
//   [depot among ("D", "E"), serial exactly "7"]
//   [depot among ("D", "E"), serial exactly none]

import ./atom { Atom }
import ./expression { max_levels }
import ./filter { Filter }
import ./value { Test, Value }

// Nested groups multiply, so a small filter could otherwise give millions.
const max_combinations = 256

// Each column of a lookup adds two to the height of SQLite's tree, which is limited.
const max_choices = 16

// What one column has to hold. A value of none is NULL.
pub type Wanted = exactly(Value?) | among(List<Value>) | present

// What's wanted of one field's column.
pub data Choice { field: Text, wanted: Wanted }

// A row has to meet all of these.
pub type Combination = List<Choice>

pub fn Choice.filter(self, is_negated: Bool = false) -> Filter {
  test: Test = match @wanted {
    :exactly(some(value)) => Test.equal_to(value)
    :among(values) => :one_of(Set.of(values))
    :exactly(none) | :present => :present
  }

  :atom(Atom { field: @field, test, is_negated: is_negated != (@wanted is :exactly(none)) })
}

// Returns none if there are too many, or if the filter has any other kind of test.
pub fn combinations_of(filter: Filter, is_negated: Bool, depth: Int = 0) -> List<Combination>? {
  if depth > max_levels { return none }

  match (filter, is_negated) {
    (:atom(atom), _) => {
      wanted = try wanted_by(atom.test, atom.is_negated != is_negated)
      [[Choice { field: atom.field, wanted }]]
    }
    (:any_of(parts), false) | (:all_of(parts), true) => {
      var found = List<Combination>()
      for part in parts {
        found.append(try combinations_of(part, is_negated, depth + 1))
      }

      found
    }
    (:all_of(parts), false) | (:any_of(parts), true) => {
      var found: List<Combination> = [[]]
      for part in parts {
        tails = try combinations_of(part, is_negated, depth + 1)
        if found.size * tails.size > max_combinations { return none }
        found = found.flat_map(head => tails.map(tail => head + tail))
        if found.any(combination => combination.size > max_choices) { return none }
      }

      found.map(combination => combination.sorted_by(choice => choice.field[..]))
    }
    else => none
  }
}

fn wanted_by(test: Test, is_negated: Bool) -> Wanted? {
  match (test, is_negated) {
    (:one_of(values), false) if values.size == 1 => :exactly(values.key_at(0))
    (:one_of(values), false) => :among(values.keys())
    (:present, false) => :present
    (:present, true) => :exactly(none)
    else => none
  }
}
