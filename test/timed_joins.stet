// A set whose texts share a few values of one part has to be quick, wherever that part is in the
// join, whatever the other parts are, and whatever the indexes.

import backfilter { Record, Source, Value, field, join, rewrite, stored }
import /tests/support/database { exact_sql, record_of }
import /tests/support/depots { depot_database, depot_fields, depot_mapping, depot_table }

const row_count = 100_000
const wanted_count = 3000

// Each row has its own serial, lot and code.
const cells: List<Text> = [
  "iif(i % 2 = 0, 'LDS', 'YRK')",
  "'S' || i",
  "i * 7919",
  "printf('%d-%d-%d', i, 3 * i, 5 * i)",
]

const index_choices: List<List<Text>> = [
  ["depot"],
  ["serial", "lot", "code", "depot"],
  ["depot", "serial", "lot", "code"],
  ["depot, serial, lot", "code, depot"],
]

fn main() {
  wanted = List.filled_by(wanted_count, at => record(7 * at))
  var sets = List<(Text, Int)>(), negations = List<(Text, Int)>()
  for source in joins(wanted) {
    mapping = depot_mapping(source)
    is_wanted = field("ref").one_of(wanted.map(found => mapping.convert(found)["ref"]))
    (plan, opposite) = (rewrite(is_wanted, mapping), rewrite(:negated(is_wanted), mapping))
    for is_nullable in [false, true] {
      table = depot_table(is_nullable)
      sets.push((exact_sql(plan, table), wanted_count))
      negations.push((exact_sql(opposite, table), row_count - wanted_count))
    }
  }

  // Trying each text on each row would take 7 s or more.
  depot_database(row_count, cells, []).expect_counts(sets + negations, seconds: 2)
  for indexes in index_choices {
    depot_database(row_count, cells, indexes).expect_counts(sets, seconds: 2)
  }
}

fn joins(wanted: [Record]) -> List<Source> {
  (depot, serial, lot, code) = (stored("depot"), stored("serial"), stored("lot"), stored("code"))
  closed_depots = List.filled_by(30, at => Value.text("D{at}"))
  renumbered = Map.of(wanted, found => (found["serial"], found["lot"]))
  [
    join([serial, depot], "/"),
    join([depot, serial, lot], "/"),
    join([serial, depot, lot], "/"),
    join([depot, code], "-"),
    join([code, depot], "-"),
    join([depot, lot], ""),
    join([depot.or_default(:text("LDS")), serial], "/"),
    join([depot.merge(closed_depots, into: :text("LDS")), serial.recode(renumbered)], "/"),
  ]
}

// The record for that row of `cells`.
fn record(at: Int) -> Record {
  depot = if at % 2 == 0 { "LDS" } else { "YRK" }
  code = "{at}-{3 * at}-{5 * at}"
  record_of(depot_fields, [:text(depot), :text("S{at}"), :text("{at * 7919}"), :text(code)])
}
