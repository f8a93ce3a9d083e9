// A table of a million rows, and the mapping that the timed searches of it share.

import backfilter {
  Clause, Column, Condition, Mapping, Table, Value, field, join, rewrite, stored, where_clause,
}
import ./database { Database }

// LDS and YRK each have the serials 2022-000000 to 2022-099999, and so on for each year to 2026.
pub fn million_rows(indexes: [Text], width: Int = 11) -> Database {
  var database = Database("depot TEXT, serial TEXT", [])
  database.execute("""
    WITH RECURSIVE n(i) AS (SELECT 0 UNION ALL SELECT i + 1 FROM n WHERE i < 999999)
    INSERT INTO t SELECT
      iif(i < 500000, 'LDS', 'YRK'),
      substr(printf('%d-%06d', 2022 + i / 100000 % 5, i % 100000), 1, {width})
    FROM n
    """)

  for columns in indexes { database.index(columns) }
  database
}

pub fn wanted_serials() -> List<Text> { List.filled_by(3000, at => "2026-{(7 * at).zero_pad(6)}") }

pub fn depot_table(is_nullable: Bool) -> Table {
  var table = Table()
  for name in ["depot", "serial"] {
    table.describe(name, Column { name, kind: :text, is_nullable })
  }

  table
}

pub fn is_among(name: Str, texts: [Text]) -> Condition {
  field(name).one_of(texts.map(text => Value.text(text)))
}

pub fn clause_for(wanted: Condition, table: Table) -> Clause {
  var mapping = Mapping {}
  mapping.keep(["serial"])
  mapping.define("ref", join([stored("depot"), stored("serial")], "/"))
  where_clause(rewrite(wanted, mapping), table)
}
