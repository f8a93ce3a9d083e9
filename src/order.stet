// Orders tests and conditions, so that sorting brings like ones together.

import ./condition { Condition }
import ./value { Test, Value }

pub fn sort_key(test: Test) -> (Int, Int, Str) {
  match test {
    :present => (0, 0, "")
    :one_of(_) => (1, 0, "")
    :between(low, _) => (2, low, "")
    :starts_with(text) => (3, 0, text)
    :ends_with(text) => (4, 0, text)
    :contains(text) => (5, 0, text)
    :sorts_from(text) => (6, 0, text)
    :sorts_before(text) => (7, 0, text)
  }
}

type Entry { at: Int, part: read Condition }

// Returns each part's place in sorted order. Parts that tie share a place.
pub fn ranks_of(parts: [Condition]) -> List<Int> {
  claim result.size == parts.size

  var sorted = List<Entry>()
  for at, part in parts { sorted.push(Entry { at, part }) }
  sorted.sort_with((a, b) => compare(a.part, b.part) < 0)

  var ranks = List.filled(parts.size, 0)
  for place in 1..sorted.size {
    (previous, entry) = (sorted[place - 1], sorted[place])
    is_tied = compare(previous.part, entry.part) == 0
    ranks[entry.at] = if is_tied { ranks[previous.at] } else { place }
  }

  ranks
}

// Returns -1, 0 or 1. It stops at the first difference, so it reads no more of a large condition
// than there is of a small one.
fn compare(a: Condition, b: Condition) -> Int {
  order = compare_keys(top_level_key(a), top_level_key(b))
  if order != 0 { return order }

  match (a, b) {
    (:field(_, left), :field(_, right)) => compare_tests(left, right)
    (:negated(left), :negated(right)) => compare(left, right)
    (:all_of(left), :all_of(right)) | (:any_of(left), :any_of(right)) => {
      for at, part in left {
        part_order = compare(part, right[at])
        if part_order != 0 { return part_order }
      }

      0
    }
    else => never
  }
}

fn top_level_key(condition: Condition) -> (Int, Int, Str) {
  match condition {
    :field(name, _) => (0, 0, name)
    :negated(_) => (1, 0, "")
    :all_of(parts) => (2, parts.size, "")
    :any_of(parts) => (3, parts.size, "")
  }
}

fn compare_tests(a: Test, b: Test) -> Int {
  match (a, b) {
    (:between(low, high), :between(least, most)) => compare_keys((low, high), (least, most))
    (:one_of(left), :one_of(right)) => compare_sets(left, right)
    else => compare_keys(sort_key(a), sort_key(b))
  }
}

// Sets that list the same values in different orders count as different.
fn compare_sets(a: Set<Value>, b: Set<Value>) -> Int {
  if a.size != b.size { return compare_keys(a.size, b.size) }
  for at in 0..a.size {
    order = compare_keys(value_key(a.key_at(at)), value_key(b.key_at(at)))
    if order != 0 { return order }
  }

  0
}

pub fn value_key(value: Value) -> (Int, Int, Str) {
  match value {
    :whole(number) => (0, number, "")
    :text(text) => (1, 0, text)
    :flag(flag) => (2, Int(flag), "")
  }
}

fn compare_keys<T: Ordered>(a: T, b: T) -> Int {
  if a == b { 0 } else if a < b { -1 } else { 1 }
}
