// Tests the limit on a clause's levels. One that's accepted has to select the right rows, and run
// in a subquery of a SELECT, an UPDATE or a DELETE, with the room to spare that README.md gives.

import backfilter {
  Condition, Mapping, NestedTooDeeply, Record, Source, Table, Value, field, join, rewrite, stored,
  where_clause,
}
import /tests/support/database { Database, check, declarations, exact_sql, numbers_and_null }
import /tests/support/tables { keeping_fields_of, narrowed, table_of }

const most_levels = 30
const spare_brackets = 8
const commands: List<Text> = ["SELECT * FROM t", "UPDATE t SET x = 1", "DELETE FROM t"]
const text = field("n0")
const number = field("m")
const neighbor_fields: List<Text> = List.filled_by(18, at => "k{at}")

fn main() {
  for has_width in [false, true] {
    rows_and_refusals(has_width)
    for is_any_first in [false, true] { deepest_in_subqueries(Nesting { has_width, is_any_first }) }
  }

  merges_in_a_row()
}

// How a condition is wrapped in "all of" and "any of" in turn. Each level adds some tests of new
// fields, and level 0 is the innermost.
type Nesting {
  has_width: Bool,
  is_any_first: Bool = false,
  tests_per_level: Size = 1,
  has_neighbors: Bool = false,
}

fn Nesting.is_any(self, level: Int) -> Bool { (level % 2 == 0) == @is_any_first }

fn Nesting.fields_at(self, level: Int) -> List<Text> {
  List.filled_by(@tests_per_level, at => "n{1 + level * @tests_per_level + at}")
}

fn Nesting.table(self, levels: Int) -> Table {
  var numbers = neighbor_fields + ["m"]
  for level in 0..levels { numbers.append(@fields_at(level)) }
  table = table_of(["n0", "depot", "serial"], numbers, is_nullable: true)
  if @has_width { narrowed(table, "n0", width: 5) } else { table }
}

// Returns none if the clause is refused as too deep.
fn Nesting.sql(self, innermost: Condition, levels: Int) -> Text? {
  table = @table(levels)
  var mapping = keeping_fields_of(table), wanted = copy innermost
  mapping.define("ref", join([stored("depot"), stored("serial")], "/"))

  for level in 0..levels {
    var parts = @fields_at(level).map(name => field(name).at_least(1))
    parts.push(wanted)
    if @has_neighbors { parts.append(@neighbors_at(level)) }
    wanted = if @is_any(level) { :any_of(parts) } else { :all_of(parts) }
  }

  clause = where_clause(rewrite(wanted, mapping), table) catch NestedTooDeeply {} { return none }
  clause.sql
}

// Those of the innermost test come before it, and get it hidden from the planner in more brackets.
// Others come after the deep part, which makes SQLite's tree taller.
fn Nesting.neighbors_at(self, level: Int) -> List<Condition> {
  neighbor_fields.map(name => {
    test = Condition.negated(field(name).at_least(1))
    if @is_any(level) and level > 0 { :all_of([test, number.is_missing()]) } else { test }
  })
}

fn rows_and_refusals(has_width: Bool) {
  // No test takes more of the parser's stack than these.
  innermost = Condition.negated(if has_width { text.ends_with("a") } else { text.starts_with("a") })
  nesting = Nesting { has_width }
  for levels in [10, 20] { expect_each_level_to_decide(nesting, innermost, levels) }
  for tests_per_level in [19, 35, 80] {
    expect_each_level_to_decide(Nesting { has_width, tests_per_level }, innermost, levels: 18)
  }

  for levels in [21, 1500, 100_000] {
    check(nesting.sql(innermost, levels) is none, "{levels} levels should be refused")
  }
}

// Each level has a row that it decides: by one true test if it's an "any of", and otherwise by one
// false test. The last row leaves the answer to the innermost test, which has to pass NULL.
fn expect_each_level_to_decide(nesting: Nesting, innermost: Condition, levels: Size) {
  var undecided = Record()
  for level in 0..levels {
    for name in nesting.fields_at(level) {
      undecided[name] = :whole(Int(not nesting.is_any(level)))
    }
  }

  var records = List.filled(levels + 1, undecided), expected = List<Int>()
  for level in 0..levels {
    name = nesting.fields_at(level)[nesting.tests_per_level - 1]
    records[level][name] = :whole(Int(nesting.is_any(level)))
    if nesting.is_any(level) { expected.push(level) }
  }

  expected.push(levels)

  table = nesting.table(levels)
  rows = records.map(record => table.columns.map((name, _) => record.get(name)))
  database = Database(declarations(table), rows)
  sql = nesting.sql(innermost, levels) else return check(false, "{levels} levels were refused")
  database.expect_rows(sql, expected)
  database.expect_rows("rowid IN (SELECT rowid FROM t WHERE {sql} AND 1)", expected)
}

fn deepest_in_subqueries(nesting: Nesting) {
  var deepest = List<Text>()
  for test in [text.starts_with("a"), text.ends_with("a")] {
    clauses = accepted(nesting, :negated(test))
    check(clauses.size >= 20, "only {clauses.size} levels were accepted")
    deepest.append(clauses)
  }

  for test in innermost_tests() {
    for has_neighbors in [false, true] {
      clauses = accepted(Nesting { ..nesting, has_neighbors }, test)

      // The large set takes three levels of its own, and no more for being gathered.
      check(clauses.size >= 17, "only {clauses.size} levels around {test} were accepted")
      deepest.extend(clauses.last_items(3))
    }
  }

  run_in_subqueries(deepest, nesting.table(most_levels))
}

fn innermost_tests() -> List<Condition> {
  tests = [
    text.is_present(),
    text.one_of([:text("a"), :text("b")]),
    text.starts_with("a"),
    text.ends_with("a"),
    text.ends_with("hampton"),
    text.contains("a"),
    text.sorts_from("a"),
    text.sorts_before("a"),
    number.one_of([:whole(-1), :whole(-2)]),
    number.between(-2, -1),
    number.at_most(-1),
    field("ref").one_of(List.filled_by(30, at => Value.text("{at}/{at}"))),
  ]

  tests.flat_map(test => [test, :negated(test)])
}

// Returns the clause for each number of levels, until one is refused.
fn accepted(nesting: Nesting, innermost: Condition) -> List<Text> {
  var clauses = List<Text>()
  for levels in 1..=most_levels { clauses.push(nesting.sql(innermost, levels) else break) }
  clauses
}

fn run_in_subqueries(clauses: [Text], table: Table) {
  var statements = List<Text>()
  for clause in clauses {
    sql = "(".repeat(spare_brackets) + clause + ")".repeat(spare_brackets)
    subquery = "SELECT rowid FROM t WHERE y > 0 AND {sql}"
    for command in commands {
      statements.push("{command} WHERE x > 0 AND rowid IN ({subquery})")
    }
  }

  Database("x, y, {declarations(table)}", []).expect_to_run(statements)
}

// The merges move a code into the wanted range and out of it in turn, so each adds a level.
fn merges_in_a_row() {
  codes = List.filled_by(21, at => if at % 2 == 0 {
    (Value.whole(1000 + at), Value.whole(50))
  } else {
    (Value.whole(at), Value.whole(2000))
  })

  database = numbers_and_null("c INTEGER", [0, 1, 19, 21, 1000, 1001, 1020])
  database.expect_rows(range_sql(merged(codes[..20])), [0, 3, 4])
  database.expect_rows(range_sql(stored("c").recode(Map.of_pairs(codes))), [0, 3, 4, 6])

  _ = range_sql(merged(codes)) catch NestedTooDeeply {} { return }
  check(false, "21 merges should be refused")
}

fn merged(codes: [(Value, Value)]) -> Source {
  var source = stored("c")
  for (code, into) in codes { source = source.merge([code], into) }
  source
}

fn range_sql(source: Source) -> Text {
  var mapping = Mapping {}
  mapping.define("c", source)
  plan = rewrite(field("c").between(0, 100), mapping)
  exact_sql(plan, table_of(numbers: ["c"], is_nullable: true))
}
