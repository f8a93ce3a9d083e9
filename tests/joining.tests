import backfilter {
  Condition, Mapping, Record, Source, Value, field, join, rewrite, stored, where_clause,
}
import random
import ./support/tables { table_of }

const name = field("name")

fn joining(parts: [Text]) -> Mapping {
  var mapping = Mapping {}
  mapping.define("name", join(parts.map(part => stored(part)), " "))
  mapping
}

fn exact_screen(wanted: Condition) -> Text {
  plan = rewrite(wanted, joining(["a", "b"]))
  expect plan.is_exact()
  plan.screen.text()
}

test "equal text is divided at a separator, or is all in one part" {
  expect exact_screen(name.equals(:text("x y")))
    == `(a = "x" and b = "y") or (a = "x y" and b is missing) or (a is missing and b = "x y")`
}

test "text with no separator is looked for in one part at a time" {
  expect exact_screen(name.contains("x")) == `a contains "x" or b contains "x"`
  expect exact_screen(name.starts_with("x"))
    == `a starts with "x" or (a is missing and b starts with "x")`
  expect exact_screen(name.ends_with("x"))
    == `b ends with "x" or (a ends with "x" and b is missing)`
}

test "joined text is never a number, and is only missing if every part is" {
  expect exact_screen(name.at_least(0)) == "never"
  expect exact_screen(name.is_missing()) == "a is missing and b is missing"
}

test "order is screened by the first part, and the remainder settles ties" {
  plan = rewrite(name.sorts_from("Mo"), joining(["a", "b"]))
  expect plan.screen.text()
    == `a >= "Mo" or (a in ("", "M") and b is present) or (a is missing and b >= "Mo")`
  expect plan.remainder == name.sorts_from("Mo")
}

test "beyond max_splits the remainder decides, whether or not the test is negated" {
  record: Record = Map.of_pairs([("a", :text("x")), ("b", :text(each("y z", "q")))])
  equal = name.equals(:text("x y z"))
  wanted = each(equal, Condition.negated(equal))
  plan = rewrite(wanted, joining(["a", "b"]), max_splits: 1)
  expect plan.screen.matches(record)
  expect plan.remainder == wanted
  expect rewrite(wanted, joining(["a", "b"]), max_splits: 2).is_exact()
}

test "each text of a set has its own max_splits, unless a part is a merged join" {
  wanted = name.one_of(List.filled_by(300, at => Value.text("x y z{at}")))
  var mapping = joining(["a", "b", "c"])
  expect rewrite(wanted, mapping).is_exact()

  merged = join([stored("a"), stored("b")], " ").merge([:text("v w")], into: :text("x y"))
  mapping.define("name", join([merged, stored("c")], " "))
  expect rewrite(wanted, mapping).remainder == wanted
  expect rewrite(wanted, mapping, max_splits: 2000).is_exact()
  expect rewrite(name.equals(:text("x y z")), mapping).is_exact()
}

// Leaves out the tests of presence, which go with each split but aren't what max_splits counts.
fn count_text_tests(condition: Condition) -> Int {
  match condition {
    :field(_, :present) => 0
    :field(_, _) => 1
    :negated(inner) => count_text_tests(inner)
    :all_of(parts) | :any_of(parts) => parts.sum(part => count_text_tests(part))
  }
}

test "max_splits bounds the screen for text that could be divided in billions of ways" {
  parts = List.filled_by(20, at => "part{at}")
  plan = rewrite(name.equals(:text(List.filled(20, "x y").join(" "))), joining(parts))
  expect count_text_tests(plan.screen) <= 256 * parts.size
  expect plan.select(Map.of(parts, part => (part, Value.text("x y")))) is not none
}

test "max_splits bounds the screen when joined text is merged and joined again" {
  categories = List.filled_by(10, at => Value.text("x y{at}"))
  parts = List.filled_by(4, at => "part{at}")
  var source = stored("a"), mapping = Mapping {}
  for part in parts {
    source = join([source, stored(part)], " ").merge(categories, into: :text("x"))
  }

  mapping.define("name", source)

  plan = rewrite(name.equals(:text("x")), mapping)
  expect count_text_tests(plan.screen) <= 256 * categories.size * parts.size

  var record = Map.of(parts, part => (part, Value.text("y7")))
  record["a"] = :text("x")
  expect plan.select(record) is not none
}

test "the screen only grows in proportion to max_splits, the categories and the parts" (seed: u32) {
  var rng = random.new(seed), source = stored("a"), part_count = 1, text_count = 1
  for layer in 0..rng.below(9) {
    var parts = List.filled_by(1 + rng.below(2), at => stored("part{layer}_{at}"))
    parts.insert(rng.below(parts.size + 1), source)
    categories = List.filled_by(rng.below(20), at => Value.text("x {layer}_{at} x"))
    source = join(parts, " ").merge(categories, into: :text("x"))
    if rng.below(3) == 0 { source = source.or_default(:text("y")) }
    part_count += parts.size - 1
    text_count += categories.size
  }

  var mapping = Mapping {}
  mapping.define("name", source)
  searches = [
    name.equals(:text("x")),
    name.starts_with("x y"),
    name.ends_with("y x"),
    name.sorts_before("x "),
  ]
  max_splits = rng.below(100)
  plan = rewrite(searches[rng.below(searches.size)], mapping, max_splits)
  expect count_text_tests(plan.screen) <= (max_splits + 1) * text_count * part_count
}

test "two texts that each leave no remainder leave none together" {
  var mapping = Mapping {}
  mapping.define("name", join([join([stored("a"), stored("b")], ""), stored("c")], " "))
  table = table_of(texts: ["a", "b", "c"], is_nullable: true)

  note = "to be left at the back door"
  texts: List<Value> = [:text("A1 {note}"), :text("MT84MALT011000012345MTLCAST001S rent")]
  wanted = each(name.one_of(texts), Condition.any_of(texts.map(text => name.equals(text))))
  plan = rewrite(wanted, mapping)
  expect plan.is_exact() and where_clause(plan, table).is_exact
  expect not plan.screen.matches(Map.of_pairs([("a", :text("XX")), ("b", :text("YY"))]))
  expect plan.screen.matches(Map.of_pairs([
    ("a", :text("A")),
    ("b", :text("1")),
    ("c", :text(note)),
  ]))
}

test "a set leaves no remainder where a repeated part rules out what used up the allowance" {
  (a, b, c) = (stored("a"), stored("b"), stored("c"))
  left = join([join([a, b], ""), join([Source.constant(:text("aé")), b], "a ")], " ")
  var mapping = Mapping {}
  mapping.define("name", join([left, join([c, b], "a ")], " "))

  texts: List<Value> = [:text(" a a"), :text("é a ")]
  for wanted in [texts[..1], texts[1..], texts[..]] {
    expect rewrite(name.one_of(wanted), mapping, max_splits: 8).is_exact()
  }
}
