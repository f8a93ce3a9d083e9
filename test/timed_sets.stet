// Times SQLite on a set of 3,000 references, in a million rows, with each choice of indexes.

import backfilter { rewrite }
import /tests/support/database { exact_sql }
import /tests/support/depots { depot_mapping, depot_table, is_among, million_rows, wanted_serials }

const index_choices: List<List<Text>> = [["depot", "serial"], ["serial", "depot"], ["depot"], []]

fn main() {
  serials = wanted_serials()
  leeds_texts = serials.map(serial => "LDS/{serial}")
  in_leeds = is_among("ref", leeds_texts)
  in_either = is_among("ref", leeds_texts[..1500] + serials[1500..].map(serial => "YRK/{serial}"))

  mapping = depot_mapping()
  cases = [
    (exact_sql(rewrite(in_leeds, mapping), depot_table(is_nullable: false)), 3000),
    (exact_sql(rewrite(:negated(in_leeds), mapping), depot_table(is_nullable: false)), 997_000),
    (exact_sql(rewrite(in_either, mapping), depot_table(is_nullable: true)), 3000),
  ]

  for indexes in index_choices { million_rows(indexes).expect_counts(cases, seconds: 5) }
}
