// Has SQLite run clauses on tables that have compound indexes and statistics.

import backfilter { Column, Condition, Kind, Value, field }
import /tests/support/database { Database, Row, check, exact_sql }
import /tests/support/parcels { clause_for, plan_for }
import /tests/support/tables { table_of }

const id = field("id")
const in_york = field("city").equals(:text("York"))
const is_open = field("status").equals(:text("open"))

fn main() {
  numbers = List.filled_by(10, at => some(Value.whole(at + 1)))
  keyed =
    analyzed_database("INTEGER PRIMARY KEY", numbers, "town, state", first: "held", last: "new")
  expect_open_in_york(keyed, :whole, id.at_most(5), 0)
  appended_bound(keyed)

  descending = "town, state, no DESC"
  expect_open_in_york(analyzed_database("INTEGER", numbers, descending), :whole, id.at_least(5), 9)

  texts = List.filled_by(10, at => some(Value.text((at + 1).zero_pad(2))))
  expect_open_in_york(analyzed_database("TEXT", texts, descending), :text, id.sorts_from("05"), 9)

  var but_first = copy numbers
  but_first[0] = none
  unnumbered = analyzed_database("INTEGER", but_first, descending)
  expect_open_in_york(unnumbered, :whole, id.is_present(), 9, is_nullable: true)
}

// README.md says to repeat a bound in this way, so that SQLite can't skip it.
fn appended_bound(database: Database) {
  sql = exact_sql(plan_for(:all_of([in_york, is_open])), table_of(texts: ["town", "state"]))
  database.expect_rows(sql, [0, 9])
  database.expect_rows("{sql} AND no <= 5 AND (no <= 5) IS 1", [0])
}

// Just the first and last of the ten rows are in York, with those states.
fn analyzed_database(
  storage: Str,
  ids: [Value?],
  index: Str,
  first: Str = "new",
  last: Str = "held",
) -> Database {
  var rows: List<Row> = [[ids[0], :text("York"), :text(first)]]
  for at in 1..9 { rows.push([ids[at], :text("T{at + 1}"), :text("new")]) }
  rows.push([ids[9], :text("York"), :text(last)])

  var database = Database("no {storage}, town TEXT, state TEXT", rows)
  database.index(index)
  database.execute("ANALYZE")
  database
}

fn expect_open_in_york(
  database: Database,
  kind: Kind,
  bound: Condition,
  row: Int,
  is_nullable: Bool = false,
) {
  var table = table_of(texts: ["town", "state"])
  table.describe("no", Column { name: "no", kind, is_nullable })

  sql = exact_sql(plan_for(:all_of([in_york, is_open, bound])), table)
  database.expect_rows(sql, [row])
  database.expect_index_search(sql)

  // The set may be in the caller's own part of the statement.
  alone = clause_for(bound, table)
  database.expect_rows("{alone.sql} AND town = 'York' AND state IN ('open', 'new', 'held')", [row])
}
