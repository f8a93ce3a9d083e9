// A clause that's accepted has to run in a subquery of a SELECT, an UPDATE or a DELETE, with the
// room to spare that README.md gives.

import backfilter {
  Column, Condition, Kind, Mapping, NestedTooDeeply, Source, Table, Value, field, join, rewrite,
  stored, where_clause,
}
import /tests/support/database { Database, check, numbers_and_null }
import /tests/support/tables { exact_sql, table_of }

const most_wraps = 30
const spare_brackets = 8
const commands: List<Text> = ["SELECT * FROM t", "UPDATE t SET x = 1", "DELETE FROM t"]
const text = field("n0")
const number = field("m")

fn main() {
  deepest_in_subqueries()
  merges_in_a_row()
}

fn deepest_in_subqueries() {
  for has_width in [false, true] {
    for is_any_first in [false, true] {
      var deepest = List<Text>()
      for test in [text.starts_with("a"), text.ends_with("a")] {
        clauses = accepted(:negated(test), Nesting { is_any_first, has_width, is_wide: false })
        check(clauses.size >= 20, "only {clauses.size} wraps were accepted")
        deepest.append(clauses)
      }

      for test in innermost_tests() {
        for is_wide in [false, true] {
          clauses = accepted(test, Nesting { is_any_first, has_width, is_wide })

          // The large set takes three levels of its own, and no more for being gathered.
          check(clauses.size >= 17, "only {clauses.size} wraps of {test} were accepted")
          deepest.extend(clauses.last_items(3))
        }
      }

      run_in_subqueries(deepest)
    }
  }
}

fn innermost_tests() -> List<Condition> {
  tests = [
    text.is_present(),
    text.one_of([:text("a"), :text("b")]),
    text.starts_with("a"),
    text.ends_with("a"),
    text.ends_with("hampton"),
    text.contains("a"),
    text.sorts_from("a"),
    text.sorts_before("a"),
    number.one_of([:whole(-1), :whole(-2)]),
    number.between(-2, -1),
    number.at_most(-1),
    field("ref").one_of(List.filled_by(30, at => Value.text("{at}/{at}"))),
  ]

  tests.flat_map(test => [test, :negated(test)])
}

type Nesting { is_any_first: Bool, has_width: Bool, is_wide: Bool }

// Wraps a condition by "any of" and "all of" in turn, and returns each clause until one is refused.
fn accepted(innermost: Condition, nesting: Nesting) -> List<Text> {
  var mapping = Mapping {}, table = Table()
  mapping.define("ref", join([stored("depot"), stored("serial")], "/"))
  for (name, kind) in columns() {
    mapping.keep([name])
    table.describe(name, Column { name, kind, is_nullable: true })
  }

  if nesting.has_width { table.describe_narrow("n0", table.columns["n0"], width: 5) }

  var wanted = copy innermost, clauses = List<Text>()
  for wraps in 1..=most_wraps {
    is_any = (wraps % 2 == 1) == nesting.is_any_first
    var parts: List<Condition> = [wanted, field("n{wraps}").at_least(1)]
    if nesting.is_wide { parts.append(neighbors(is_any, wraps)) }
    wanted = if is_any { :any_of(parts) } else { :all_of(parts) }
    clause = where_clause(rewrite(wanted, mapping), table) catch NestedTooDeeply {} { break }
    clauses.push(clause.sql)
  }

  clauses
}

// Those of the innermost test come before it, and get it hidden from the planner in more brackets.
// Others come after the deep part, which makes SQLite's tree taller.
fn neighbors(is_any: Bool, wraps: Int) -> List<Condition> {
  List.filled_by(18, at => {
    test = Condition.negated(field("k{at}").at_least(1))
    if is_any and wraps > 1 { :all_of([test, number.is_missing()]) } else { test }
  })
}

fn columns() -> List<(Text, Kind)> {
  var found: List<(Text, Kind)> = [
    ("n0", :text),
    ("depot", :text),
    ("serial", :text),
    ("m", :whole),
  ]
  for at in 0..most_wraps { found.extend([("n{at + 1}", :whole), ("k{at}", :whole)]) }
  found
}

fn run_in_subqueries(clauses: [Text]) {
  var statements = List<Text>()
  for clause in clauses {
    sql = "(".repeat(spare_brackets) + clause + ")".repeat(spare_brackets)
    subquery = "SELECT rowid FROM t WHERE y > 0 AND {sql}"
    for command in commands {
      statements.push("{command} WHERE x > 0 AND rowid IN ({subquery})")
    }
  }

  declared =
    columns().map(((name, kind)) => "{name} {if kind is :text { "TEXT" } else { "INTEGER" }}")
  Database("x, y, {declared.join(", ")}", []).expect_to_run(statements)
}

// The merges move a code into the wanted range and out of it in turn, so each adds a level.
fn merges_in_a_row() {
  codes = List.filled_by(21, at => if at % 2 == 0 {
    (Value.whole(1000 + at), Value.whole(50))
  } else {
    (Value.whole(at), Value.whole(2000))
  })

  database = numbers_and_null("c INTEGER", [0, 1, 19, 21, 1000, 1001, 1020])
  database.expect_rows(range_sql(merged(codes[..20])), [0, 3, 4])
  database.expect_rows(range_sql(stored("c").recode(Map.of_pairs(codes))), [0, 3, 4, 6])

  _ = range_sql(merged(codes)) catch NestedTooDeeply {} { return }
  check(false, "21 merges should be refused")
}

fn merged(codes: [(Value, Value)]) -> Source {
  var source = stored("c")
  for (code, into) in codes { source = source.merge([code], into) }
  source
}

fn range_sql(source: Source) -> Text {
  var mapping = Mapping {}
  mapping.define("c", source)
  plan = rewrite(field("c").between(0, 100), mapping)
  exact_sql(plan, table_of(numbers: ["c"], is_nullable: true))
}
