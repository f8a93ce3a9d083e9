// A set whose texts share a few values of one part has to be quick, wherever that part is in the
// join, whatever the other parts are, and whatever the indexes.

import backfilter {
  Column, Mapping, Plan, Record, Source, Table, Value, field, join, rewrite, stored, where_clause,
}
import /tests/support/database { Database, check, record_of }

const row_count = 100_000
const wanted_count = 3000
const names: List<Text> = ["depot", "serial", "lot", "code"]

const index_choices: List<List<Text>> = [
  ["depot"],
  ["serial", "lot", "code", "depot"],
  ["depot", "serial", "lot", "code"],
  ["depot, serial, lot", "code, depot"],
]

fn main() {
  wanted = List.filled_by(wanted_count, at => record(7 * at))
  var sets = List<(Text, Int)>(), negations = List<(Text, Int)>()
  for source in joins(wanted) {
    var mapping = Mapping {}
    mapping.define("ref", source)
    is_wanted = field("ref").one_of(wanted.map(found => mapping.convert(found)["ref"]))
    (plan, opposite) = (rewrite(is_wanted, mapping), rewrite(:negated(is_wanted), mapping))
    for is_nullable in [false, true] {
      sets.push((exact_sql(plan, is_nullable), wanted_count))
      negations.push((exact_sql(opposite, is_nullable), row_count - wanted_count))
    }
  }

  // Trying each text on each row would take 7 s or more.
  parcels([]).expect_counts(sets + negations, seconds: 2)
  for indexes in index_choices { parcels(indexes).expect_counts(sets, seconds: 2) }
}

fn joins(wanted: [Record]) -> List<Source> {
  (depot, serial, lot, code) = (stored("depot"), stored("serial"), stored("lot"), stored("code"))
  closed_depots = List.filled_by(30, at => Value.text("D{at}"))
  renumbered = Map.of(wanted, found => (found["serial"], found["lot"]))
  [
    join([serial, depot], "/"),
    join([depot, serial, lot], "/"),
    join([serial, depot, lot], "/"),
    join([depot, code], "-"),
    join([code, depot], "-"),
    join([depot, lot], ""),
    join([depot.or_default(:text("LDS")), serial], "/"),
    join([depot.merge(closed_depots, into: :text("LDS")), serial.recode(renumbered)], "/"),
  ]
}

// Each row has its own serial, lot and code.
fn parcels(indexes: [Text]) -> Database {
  var database = Database(names.map(name => "{name} TEXT").join(", "), [])
  database.execute("""
    WITH RECURSIVE n(i) AS (SELECT 0 UNION ALL SELECT i + 1 FROM n WHERE i + 1 < {row_count})
    INSERT INTO t SELECT
      iif(i % 2 = 0, 'LDS', 'YRK'), 'S' || i, i * 7919, printf('%d-%d-%d', i, 3 * i, 5 * i)
    FROM n
    """)

  for columns in indexes { database.index(columns) }
  database
}

fn record(at: Int) -> Record {
  depot = if at % 2 == 0 { "LDS" } else { "YRK" }
  code = "{at}-{3 * at}-{5 * at}"
  record_of(names, [:text(depot), :text("S{at}"), :text("{at * 7919}"), :text(code)])
}

fn exact_sql(plan: Plan, is_nullable: Bool) -> Text {
  var table = Table()
  for name in names {
    table.describe(name, Column { name, kind: :text, is_nullable })
  }

  clause = where_clause(plan, table)
  check(clause.is_exact, "whole references should decide alone")
  clause.sql
}
