// The mapping and the old table that the examples of clauses share.

import backfilter {
  Clause, Column, Condition, Kind, Mapping, Plan, Table, join, rewrite, stored, where_clause,
}

const old_fields: List<(Text, Kind)> = [
  ("grams", :whole),
  ("town", :text),
  ("first", :text),
  ("last", :text),
  ("paid", :flag),
]

// Each other field has a column of its own name, which may be NULL.
pub fn parcel_table(without: [Str] = []) -> Table {
  var table = Table()
  for (name, kind) in old_fields {
    if not without.has(name) {
      table.describe(name, Column { name, kind, is_nullable: true })
    }
  }

  table
}

pub fn narrow_table(name: Str, width: Int) -> Table {
  var table = parcel_table()
  table.describe_narrow(name, Column { name, kind: :text, is_nullable: true }, width)
  table
}

pub fn plan_for(wanted: Condition) -> Plan {
  var mapping = Mapping {}
  mapping.define("kilos", stored("grams").scale(1, 1000, :half_up))
  mapping.rename("town", to: "city")
  mapping.define("name", join([stored("first"), stored("last")], " "))
  mapping.keep(["paid"])
  mapping.rename("no", to: "id")
  mapping.define("status", stored("state").merge([:text("new"), :text("held")], :text("open")))
  rewrite(wanted, mapping)
}

pub fn clause_for(wanted: Condition, table: Table) -> Clause {
  where_clause(plan_for(wanted), table)
}

pub fn sql_for(wanted: Condition) -> Text { clause_for(wanted, parcel_table()).sql }
