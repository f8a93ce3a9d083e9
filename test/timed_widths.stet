// Times SQLite on thousands of wanted texts that a narrow column can't tell apart.

import backfilter { Condition, field }
import /tests/support/database { check }
import /tests/support/depots { clause_for, depot_table, is_among, million_rows, wanted_serials }

fn main() {
  var table = depot_table(is_nullable: false)
  table.describe_narrow("serial", table.columns["serial"], width: 5)

  serials = wanted_serials()
  references = clause_for(is_among("ref", serials.map(serial => "LDS/{serial}")), table)
  check(not references.is_exact, "cut serials shouldn't decide alone")

  prefixes = Condition.any_of(serials.map(serial => field("serial").starts_with(serial)))
  million_rows(["depot", "serial"], width: 5).expect_counts(
    [(references.sql, 100_000), (clause_for(prefixes, table).sql, 200_000)],
    seconds: 5,
  )
}
