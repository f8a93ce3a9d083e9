// Times SQLite on thousands of wanted texts that a narrow column can't tell apart.

import backfilter { Condition, field, rewrite, where_clause }
import /tests/support/database { check }
import /tests/support/depots { depot_mapping, depot_table, is_among, million_rows, wanted_serials }
import /tests/support/tables { narrowed }

fn main() {
  (mapping, serials) = (depot_mapping(), wanted_serials())
  table = narrowed(depot_table(is_nullable: false), "serial", width: 5)

  in_leeds = is_among("ref", serials.map(serial => "LDS/{serial}"))
  references = where_clause(rewrite(in_leeds, mapping), table)
  check(not references.is_exact, "cut serials shouldn't decide alone")

  has_prefix = Condition.any_of(serials.map(serial => field("serial").starts_with(serial)))
  prefixes = where_clause(rewrite(has_prefix, mapping), table)

  database = million_rows(["depot", "serial"], width: 5)
  database.expect_counts([(references.sql, 100_000), (prefixes.sql, 200_000)], seconds: 5)
}
