// How a join spends `max_splits`, its allowance of splits.
//
// 1. A join may split a text in up to `max_splits` ways. If there are more, it lets every pair of
//    sides in, and the remainder decides. A bound on order has a way for each character.
// 2. The joins inside it split each side again. So they get an equal share for each split, and one
//    for the whole text, or the condition could grow exponentially.
// 3. Each text of a set has an allowance of its own. So the set is pushed back in subsets whose
//    texts split alike, and a subset only pays for the splits of one.
// 4. The exception is where a part is itself a recoded join. The recoding turns one text into many,
//    which are all split again. So the set stays whole, and pays for every split.

import ./join_splits { JoinSplits }
import ./source { Source, is_joined }
import ./value { Test, Value, passes }

pub type Allowance { pub readonly max_splits: Size, is_per_text: Bool }

pub fn Allowance.new(join: Source, max_splits: Size) -> Allowance {
  Allowance { max_splits, is_per_text: not recodes_a_join(join) }
}

// Returns the `max_splits` for the joins inside, once these splits are paid for.
pub fn Allowance.share_after(self, across: JoinSplits) -> Size {
  spent = if @is_per_text { across.most_for_one_text } else { across.splits.size }
  @max_splits / (spent + 1)
}

// Returns false if the set goes back whole.
pub fn Allowance.needs_subsets(self, values: Set<Value>) -> Bool {
  @is_per_text and values.size > 1
}

fn recodes_a_join(source: Source) -> Bool {
  match source {
    :stored(_) | :constant(_) => false
    :defaulted(inner, _) | :scaled(inner, _) => recodes_a_join(inner)
    :recoded(inner, _) => is_joined(inner)
    :joined(left, _, right) => recodes_a_join(left) or recodes_a_join(right)
  }
}

// Texts can go together if they have each separator in equally many places, since they then spend
// the same at every level of the join.
pub fn subsets_that_split_alike(source: Source, values: Set<Value>) -> List<Test> {
  claim every found: Value? {
    (any test in result { passes(test, found) }) == passes(:one_of(values), found)
  }

  var fields = List<Text>(), separators = Set<Text>()
  collect(source, edit fields, edit separators)

  // Two tests of one field can rule out a split that used up the allowance. Simplifying may only
  // find that where the text is alone.
  if Set.of(fields).size < fields.size { return values.keys().map(value => Test.equal_to(value)) }

  var subsets = Map<List<Int>, Set<Value>>()
  for value in values {
    invariant every other: Value {
      (any _, subset in subsets { subset.has(other) })
        == (values.has(other) and not _rest.has(other))
    }

    counts = separators.map(separator => count_places(value, separator))
    subsets.get_or_insert(counts, Set()).put(value)
  }

  subsets.keys().sorted().map(counts => Test.one_of(subsets[counts]))
}

fn collect(source: Source, edit fields: List<Text>, edit separators: Set<Text>) {
  match source {
    :stored(name) => fields.push(name)
    :constant(_) => {}
    :defaulted(inner, _) | :scaled(inner, _) | :recoded(inner, _) =>
      collect(inner, edit fields, edit separators)
    :joined(left, separator, right) => {
      separators.put(separator)
      collect(left, edit fields, edit separators)
      collect(right, edit fields, edit separators)
    }
  }
}

// The places may overlap, and an empty separator is before and after each character.
fn count_places(value: Value, separator: Str) -> Int {
  :text(text) = value else return 0
  var count = 0
  for at in 0..=text.size {
    if text.is_boundary(at) and text[at..].starts_with(separator) { count += 1 }
  }

  count
}
