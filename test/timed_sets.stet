// Times SQLite on a set of 3,000 references, in a million rows, with each choice of indexes.

import backfilter { Condition }
import /tests/support/database { check }
import /tests/support/depots { clause_for, depot_table, is_among, million_rows, wanted_serials }

const index_choices: List<List<Text>> = [["depot", "serial"], ["serial", "depot"], ["depot"], []]

fn main() {
  serials = wanted_serials()
  in_leeds = serials.map(serial => "LDS/{serial}")
  in_either = in_leeds[..1500] + serials[1500..].map(serial => "YRK/{serial}")
  cases = [
    (exact_sql(is_among("ref", in_leeds), is_nullable: false), 3000),
    (exact_sql(:negated(is_among("ref", in_leeds)), is_nullable: false), 997_000),
    (exact_sql(is_among("ref", in_either), is_nullable: true), 3000),
  ]

  for indexes in index_choices { million_rows(indexes).expect_counts(cases, seconds: 5) }
}

fn exact_sql(wanted: Condition, is_nullable: Bool) -> Text {
  clause = clause_for(wanted, depot_table(is_nullable))
  check(clause.is_exact, "whole references should decide alone")
  clause.sql
}
