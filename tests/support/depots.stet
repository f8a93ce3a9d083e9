// The large tables of depots and serials that the timed searches share, and their mapping.

import backfilter { Condition, Mapping, Source, Table, Value, field, join, stored }
import ./database { Database, declarations }
import ./tables { table_of }

pub const depot_fields: List<Text> = ["depot", "serial", "lot", "code"]

pub fn depot_table(is_nullable: Bool) -> Table {
  table_of(texts: depot_fields, is_nullable: is_nullable)
}

pub fn depot_mapping(
  reference: Source = join([stored("depot"), stored("serial")], "/"),
) -> Mapping {
  var mapping = Mapping {}
  mapping.keep(["serial"])
  mapping.define("ref", reference)
  mapping
}

// `cells` has SQL for the first few of `depot_fields`, in terms of the row's position, i.
pub fn depot_database(row_count: Int, cells: [Text], indexes: [Text]) -> Database {
  var database = Database(declarations(table_of(texts: depot_fields[..cells.size])), [])
  database.execute("""
    WITH RECURSIVE n(i) AS (SELECT 0 UNION ALL SELECT i + 1 FROM n WHERE i + 1 < {row_count})
    INSERT INTO t SELECT {cells.join(", ")} FROM n
    """)

  for columns in indexes { database.index(columns) }
  database
}

// LDS and YRK each have the serials 2022-000000 to 2022-099999, and so on for each year to 2026.
pub fn million_rows(indexes: [Text], width: Int = 11) -> Database {
  serial = "substr(printf('%d-%06d', 2022 + i / 100000 % 5, i % 100000), 1, {width})"
  depot_database(1_000_000, ["iif(i < 500000, 'LDS', 'YRK')", serial], indexes)
}

pub fn wanted_serials() -> List<Text> { List.filled_by(3000, at => "2026-{(7 * at).zero_pad(6)}") }

pub fn is_among(name: Str, texts: [Text]) -> Condition {
  field(name).one_of(texts.map(text => Value.text(text)))
}
