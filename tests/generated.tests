// Compares a plan with converting every record first, and checks when it leaves a remainder.

import backfilter { Mapping, Value, field, rewrite }
import ./support/drawing { Drawer, small_palette }
import ./support/model { Query }

test "a plan finds what converting everything would" (seed: u32, max_splits: u8) {
  var drawer = Drawer(seed, small_palette)
  mapping = drawer.shape().build()
  wanted = drawer.blind_query([:number, :text]).build()
  plan = rewrite(wanted, mapping, max_splits)
  for _ in 0..40 {
    record = drawer.record()
    converted = mapping.convert(record)
    expect plan.select(record) == if wanted.matches(converted) { some(converted) } else { none }
  }
}

test "a condition on fields that aren't joined leaves no remainder" (seed: u32) {
  var drawer = Drawer(seed, small_palette)
  wanted = drawer.blind_query([:number]).build()
  expect rewrite(wanted, drawer.shape().build(), max_splits: 0).is_exact()
}

test "given enough splits, only a test of order leaves a remainder" (seed: u32) {
  var drawer = Drawer(seed, small_palette)
  question = drawer.blind_question(:text)
  plan = rewrite(Query.ask("text0", question).build(), drawer.shape().build(), max_splits: 100_000)
  expect plan.is_exact() or question is :sorts_from(_) | :sorts_before(_)
}

test "a set leaves no remainder if none of its texts does alone" (seed: u32) {
  var drawer = Drawer(seed, small_palette), mapping = Mapping {}
  texts = List.filled_by(8, _ => Value.text(drawer.text(8)))
  joined = drawer.plain_join(drawer.pick([1, 2, 3]), field_count: drawer.pick([3, 1000])).build()
  mapping.define("text", drawer.pick([joined, joined, joined.merge(texts[..2], into: texts[2])]))

  max_splits = drawer.pick([0, 1, 2, 4, 8, 16, 64])
  leaves_none =
    texts.filter(text => rewrite(field("text").equals(text), mapping, max_splits).is_exact())
  set = field("text").one_of(leaves_none)
  expect rewrite(set, mapping, max_splits).is_exact()
  expect rewrite(:negated(set), mapping, max_splits).is_exact()
}
