// Divides a set that's wanted of a join, so that no text uses up another's allowance of splits.

import ./source { Source }
import ./value { Test, Value, passes }

// Texts can go together if they have each separator in equally many places, since they then spend
// the same at every level of the join.
pub fn subsets_for(source: Source, values: Set<Value>) -> List<Test> {
  claim every found: Value? {
    (any test in result { passes(test, found) }) == passes(:one_of(values), found)
  }

  var fields = List<Text>(), separators = Set<Text>()
  collect(source, edit fields, edit separators)

  // Two tests of one field can rule out a split that used up the allowance. Simplifying may only
  // find that where the text is alone.
  if Set.of(fields).size < fields.size { return values.keys().map(value => Test.equal_to(value)) }

  var subsets = Map<List<Int>, Set<Value>>()
  for value in values {
    invariant every other: Value {
      (any _, subset in subsets { subset.has(other) })
        == (values.has(other) and not _rest.has(other))
    }

    counts = separators.map(separator => count_places(value, separator))
    subsets.get_or_insert(counts, Set()).put(value)
  }

  subsets.keys().sorted().map(counts => Test.one_of(subsets[counts]))
}

fn collect(source: Source, edit fields: List<Text>, edit separators: Set<Text>) {
  match source {
    :stored(name) => fields.push(name)
    :constant(_) => {}
    :defaulted(inner, _) | :scaled(inner, _) | :recoded(inner, _) =>
      collect(inner, edit fields, edit separators)
    :joined(left, separator, right) => {
      separators.put(separator)
      collect(left, edit fields, edit separators)
      collect(right, edit fields, edit separators)
    }
  }
}

// The places may overlap, and an empty separator is before and after each character.
fn count_places(value: Value, separator: Str) -> Int {
  :text(text) = value else return 0
  var count = 0
  for at in 0..=text.size {
    if text.is_boundary(at) and text[at..].starts_with(separator) { count += 1 }
  }

  count
}
