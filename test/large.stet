// Runs large conditions, mappings and texts through the package, and prints how long each took.

import backfilter { Condition, Mapping, Record, Value, field, rewrite, stored }
import /tests/support/parcels { parcel_mapping }

const many = 100_000

// The slowest case takes about a second, so this leaves room for a slow machine.
const time_limit = 30s

fn main() {
  numbers = List.filled_by(many, at => Value.whole(2 * at))
  names = List.filled_by(many, at => Value.text("Ada L{at}"))
  each_id = numbers.map(number => field("id").equals(number))

  search("a set of scaled numbers", field("kilos").one_of(numbers))
  search("a set of joined names", field("name").one_of(names))
  search("alternatives", :any_of(each_id))
  search("a set with exceptions", :all_of([
    field("id").one_of(numbers),
    :negated(:any_of(each_id[1..])),
  ]))
  search(
    "a set with separate exceptions",
    :all_of([field("id").one_of(numbers)] + each_id[1..].map(part => Condition.negated(part))),
  )
  search("5,000 alternatives, added one at a time", chained(each_id[..5000]))
  search("merged categories", field("group").at_least(0))
  search("a megabyte of separators", :negated(field("name").contains(" ".repeat(1_000_000))))
  search("1,000 levels of nesting", nested(1000))
  scan(1_000_000)
}

fn mapping_with_groups() -> Mapping {
  var mapping = parcel_mapping()
  codes = List.filled_by(many, at => (Value.text("code{at}"), Value.whole(at % 100)))
  mapping.define("group", stored("code").recode(Map.of_pairs(codes)))
  mapping
}

fn parcel(grams: Int) -> Record {
  Map.of_pairs([
    ("no", :whole(0)),
    ("grams", :whole(grams)),
    ("first", :text("Ada")),
    ("last", :text("L7")),
    ("code", :text("code7")),
  ])
}

fn nested(depth: Int) -> Condition {
  var condition = field("kilos").at_least(0)
  for level in 0..depth / 2 {
    condition =
      :all_of([field("id").at_most(level), :any_of([field("id").above(level), condition])])
  }

  condition
}

fn chained(parts: [Condition]) -> Condition {
  var condition = Condition.constant(false)
  for part in parts { condition = :any_of([condition, part]) }
  condition
}

fn search(title: Str, wanted: Condition) {
  mapping = mapping_with_groups()
  started = Clock.monotonic()
  if rewrite(wanted, mapping).select(parcel(2000)) is none { panic("the match was lost") }
  report(title, started)
}

fn scan(count: Size) {
  plan = rewrite(field("kilos").between(3, 5), mapping_with_groups())
  started = Clock.monotonic()
  var found = 0
  for grams in 0..count {
    if plan.select(parcel(grams)) is not none { found += 1 }
  }

  if found != 3000 { panic("the matches should be 2,500 to 5,499 grams") }
  report("making and searching {count.with_commas()} records", started)
}

fn report(title: Str, started: MonotonicTime) {
  elapsed = Clock.monotonic() - started
  Console.print("{title}: {elapsed}")
  if elapsed > time_limit { panic("that case took too long") }
}
