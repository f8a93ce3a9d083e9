// The mapping and the old table that the examples of clauses share.

import backfilter {
  Clause, Column, Condition, Kind, Mapping, Table, join, rewrite, stored, where_clause,
}

const old_fields: List<(Text, Kind)> = [
  ("grams", :whole),
  ("town", :text),
  ("first", :text),
  ("last", :text),
  ("paid", :flag),
]

// Each other field has a column of its own name, which may be NULL.
pub fn parcel_table(without: [Str] = []) -> Table {
  var table = Table()
  for (name, kind) in old_fields {
    if not without.has(name) {
      table.describe(name, Column { name, kind, is_nullable: true })
    }
  }

  table
}

pub fn clause_for(wanted: Condition, table: Table) -> Clause {
  var mapping = Mapping {}
  mapping.define("kilos", stored("grams").scale(1, 1000, :half_up))
  mapping.rename("town", to: "city")
  mapping.define("name", join([stored("first"), stored("last")], " "))
  mapping.keep(["paid"])
  where_clause(rewrite(wanted, mapping), table)
}

pub fn sql_for(wanted: Condition) -> Text { clause_for(wanted, parcel_table()).sql }
