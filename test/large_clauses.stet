// Has SQLite run wide and deep clauses, and prints how long the wide ones took.

import backfilter {
  Column, Condition, Mapping, NestedTooDeeply, Table, Value, field, rewrite, where_clause,
}
import /tests/support/database { Database, Row, check, record_of }
import /tests/support/parcels { clause_for, narrow_table, parcel_table, sql_for }

// The slowest case takes a few seconds, and took many minutes when the planner saw all of it.
const time_limit = 60s

fn main() {
  wide_screens()
  wide_screens_on_narrow_columns()
  for has_width in [false, true] { deep_screens(has_width) }
}

fn deep_screens(has_width: Bool) {
  for levels in [10, 20] {
    check(runs(levels, tests_per_level: 1, has_width), "{levels} levels should run")
  }

  for levels in [21, 1500, 100_000] {
    check(not runs(levels, tests_per_level: 1, has_width), "{levels} levels should be refused")
  }

  for count in [19, 35, 80] {
    check(runs(18, tests_per_level: count, has_width), "18 levels of {count} tests should run")
  }
}

fn wide_screens() {
  var database = Database("grams INTEGER, first TEXT, last TEXT, town TEXT, paid INTEGER", [
    [:whole(499), :text("A1"), :text("L1"), :text("York"), none],
    [:whole(500), :text("A1"), :text("L2"), :text("York"), none],
    [:whole(1500), none, :text("L1"), none, :flag(true)],
    [:whole(9998499), :text("A2999 L2999"), none, :text("T99999"), none],
    [:whole(9998500), none, none, none, none],
  ])

  for column in ["grams", "first", "last", "town", "paid"] { database.index(column) }

  is_even = field("kilos").one_of(List.filled_by(5000, at => Value.whole(2 * at)))
  is_named = field("name").one_of(List.filled_by(3000, at => Value.text("A{at} L{at}")))
  in_towns = field("city").one_of(List.filled_by(100_000, at => Value.text("T{at}")))
  in_york = field("city").equals(:text("York"))
  in_either_index = Condition.any_of([in_york, field("paid").equals(:flag(true))])

  cases: List<(Text, Condition, List<Int>)> = [
    ("5,000 ranges", is_even, [0, 2, 3]),
    ("none of 5,000 ranges", :negated(is_even), [1, 4]),
    ("3,000 joined names", is_named, [0, 3]),
    ("a set of 100,000 texts", in_towns, [3]),
    ("two large sets", :all_of([is_named, is_even]), [0, 3]),
    ("two indexes and 3,000 exceptions", :all_of([in_either_index, :negated(is_named)]), [1, 2]),
    ("a megabyte of quotes", field("city").starts_with("'".repeat(1_000_000)), []),
  ]

  run_timed(cases, database, parcel_table())
  database.expect_index_search(sql_for(:all_of([:negated(is_even), in_york])))
}

fn wide_screens_on_narrow_columns() {
  var database = Database("first TEXT, last TEXT", [
    [:text("A1"), :text("L1")],
    [:text("A1"), :text("L2")],
    [:text("A2999"), :text("L299")],
    [none, :text("Li")],
  ])

  for column in ["first", "last"] { database.index(column) }

  is_named = field("name").one_of(List.filled_by(3000, at => Value.text("A{at} L{at}")))
  has_ending = Condition.any_of(List.filled_by(3000, at => field("name").ends_with("L{2 * at}")))
  cases: List<(Text, Condition, List<Int>)> = [
    ("3,000 cut names", is_named, [0, 2]),
    ("none of 3,000 cut names", :negated(is_named), [1, 2, 3]),
    ("3,000 endings", has_ending, [1, 2]),
    ("none of 3,000 endings", :negated(has_ending), [0, 2, 3]),
    ("3,000 cut names and endings", :all_of([is_named, has_ending]), [2]),
  ]

  run_timed(cases, database, narrow_table("last", 4))

  towns = Database("town TEXT", [[:text("T9999")], [:text("T1")], [:text("York")]])
  in_towns = field("city").one_of(List.filled_by(100_000, at => Value.text("T{at}")))
  run_timed(
    [
      ("100,000 cut texts", in_towns, [0, 1]),
      ("none of 100,000 cut texts", :negated(in_towns), [0, 2]),
    ],
    towns,
    narrow_table("town", 5),
  )
}

fn run_timed(cases: [(Text, Condition, List<Int>)], database: Database, table: Table) {
  for (title, wanted, expected) in cases {
    started = Clock.monotonic()
    database.expect_rows(clause_for(wanted, table).sql, expected)
    elapsed = Clock.monotonic() - started
    Console.print("{title}: {elapsed}")
    check(elapsed <= time_limit, "that case took too long")
  }
}

// Each level is an "and" or an "or" in turn, of the next level and some tests of new fields.
// Returns false if that's refused. Otherwise it has to select the screen's rows.
fn runs(levels: Int, tests_per_level: Int, has_width: Bool) -> Bool {
  names = List.filled_by(1 + levels * tests_per_level, at => "n{at}")
  var mapping = Mapping {}, table = Table()
  for at, name in names {
    mapping.keep([name])
    table.describe(name, Column {
      name,
      kind: if at == 0 { :text } else { :whole },
      is_nullable: true,
    })
  }

  if has_width { table.describe_narrow("n0", table.columns["n0"], width: 5) }

  // No test takes more of the parser's stack than these.
  var wanted = Condition.negated(
    if has_width { field("n0").ends_with("a") } else { field("n0").starts_with("a") }
  )
  for level in 0..levels {
    var parts =
      names[1 + level * tests_per_level..][..tests_per_level].map(name => field(name).at_least(1))
    parts.push(wanted)
    wanted = if level % 2 == 0 { :all_of(parts) } else { :any_of(parts) }
  }

  plan = rewrite(wanted, mapping)
  clause = where_clause(plan, table) catch NestedTooDeeply {} { return false }

  rows = deciding_rows(levels, tests_per_level)
  expected = List
    .filled_by(rows.size, at => at)
    .filter(at => plan.screen.matches(record_of(names, rows[at])))
  database = Database("n0 TEXT, " + names[1..].map(name => "{name} INTEGER").join(", "), rows)
  database.expect_rows(clause.sql, expected)
  database.expect_rows("rowid IN (SELECT rowid FROM t WHERE {clause.sql} AND 1)", expected)
  true
}

// The first row leaves the answer to the innermost test. In each other row, one level decides.
fn deciding_rows(levels: Int, tests_per_level: Int) -> List<Row> {
  var undecided: Row = [none]
  for level in 0..levels {
    undecided.grow_by(tests_per_level, Value.whole(1 - level % 2))
  }

  var rows = List.filled(1 + levels, undecided)
  for level in 0..levels {
    rows[1 + level][(1 + level) * tests_per_level] = Value.whole(level % 2)
  }

  rows
}
