// Has SQLite run wide clauses, and prints how long each took.

import backfilter { Condition, Table, Value, field }
import /tests/support/database { Database, check }
import /tests/support/parcels { clause_for, narrow_table, parcel_table, sql_for }

// The slowest case takes a few seconds, and took many minutes when the planner saw all of it.
const time_limit = 60s

fn main() {
  wide_screens()
  wide_screens_on_narrow_columns()
}

fn wide_screens() {
  var database = Database("grams INTEGER, first TEXT, last TEXT, town TEXT, paid INTEGER", [
    [:whole(499), :text("A1"), :text("L1"), :text("York"), none],
    [:whole(500), :text("A1"), :text("L2"), :text("York"), none],
    [:whole(1500), none, :text("L1"), none, :flag(true)],
    [:whole(9998499), :text("A2999 L2999"), none, :text("T99999"), none],
    [:whole(9998500), none, none, none, none],
  ])

  for column in ["grams", "first", "last", "town", "paid"] { database.index(column) }

  is_even = field("kilos").one_of(List.filled_by(5000, at => Value.whole(2 * at)))
  is_named = field("name").one_of(List.filled_by(3000, at => Value.text("A{at} L{at}")))
  in_towns = field("city").one_of(List.filled_by(100_000, at => Value.text("T{at}")))
  in_york = field("city").equals(:text("York"))
  in_either_index = Condition.any_of([in_york, field("paid").equals(:flag(true))])

  cases: List<(Text, Condition, List<Int>)> = [
    ("5,000 ranges", is_even, [0, 2, 3]),
    ("none of 5,000 ranges", :negated(is_even), [1, 4]),
    ("3,000 joined names", is_named, [0, 3]),
    ("a set of 100,000 texts", in_towns, [3]),
    ("two large sets", :all_of([is_named, is_even]), [0, 3]),
    ("two indexes and 3,000 exceptions", :all_of([in_either_index, :negated(is_named)]), [1, 2]),
    ("a megabyte of quotes", field("city").starts_with("'".repeat(1_000_000)), []),
  ]

  run_timed(cases, database, parcel_table())
  database.expect_index_search(sql_for(:all_of([:negated(is_even), in_york])))
}

fn wide_screens_on_narrow_columns() {
  var database = Database("first TEXT, last TEXT", [
    [:text("A1"), :text("L1")],
    [:text("A1"), :text("L2")],
    [:text("A2999"), :text("L299")],
    [none, :text("Li")],
  ])

  for column in ["first", "last"] { database.index(column) }

  is_named = field("name").one_of(List.filled_by(3000, at => Value.text("A{at} L{at}")))
  has_ending = Condition.any_of(List.filled_by(3000, at => field("name").ends_with("L{2 * at}")))
  cases: List<(Text, Condition, List<Int>)> = [
    ("3,000 cut names", is_named, [0, 2]),
    ("none of 3,000 cut names", :negated(is_named), [1, 2, 3]),
    ("3,000 endings", has_ending, [1, 2]),
    ("none of 3,000 endings", :negated(has_ending), [0, 2, 3]),
    ("3,000 cut names and endings", :all_of([is_named, has_ending]), [2]),
  ]

  run_timed(cases, database, narrow_table("last", 4))

  towns = Database("town TEXT", [[:text("T9999")], [:text("T1")], [:text("York")]])
  in_towns = field("city").one_of(List.filled_by(100_000, at => Value.text("T{at}")))
  run_timed(
    [
      ("100,000 cut texts", in_towns, [0, 1]),
      ("none of 100,000 cut texts", :negated(in_towns), [0, 2]),
    ],
    towns,
    narrow_table("town", 5),
  )
}

fn run_timed(cases: [(Text, Condition, List<Int>)], database: Database, table: Table) {
  for (title, wanted, expected) in cases {
    started = Clock.monotonic()
    database.expect_rows(clause_for(wanted, table).sql, expected)
    elapsed = Clock.monotonic() - started
    Console.print("{title}: {elapsed}")
    check(elapsed <= time_limit, "that case took too long")
  }
}
