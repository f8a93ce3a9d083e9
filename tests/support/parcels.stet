// The mapping and the old table that the examples share.

import backfilter { Clause, Condition, Mapping, Plan, Table, join, rewrite, stored, where_clause }
import ./tables { narrowed, table_of }

// Its columns may be NULL. `without` names the texts to leave undescribed.
pub fn parcel_table(without: [Str] = []) -> Table {
  texts: List<Text> = ["town", "first", "last"]
  table_of(texts.filter(name => not without.has(name)), ["grams"], ["paid"], is_nullable: true)
}

pub fn narrow_table(name: Str, width: Int) -> Table { narrowed(parcel_table(), name, width) }

pub fn parcel_mapping() -> Mapping {
  var mapping = Mapping {}
  mapping.define("kilos", stored("grams").scale(1, 1000, :half_up))
  mapping.rename("town", to: "city")
  mapping.define("name", join([stored("first"), stored("last")], " "))
  mapping.keep(["paid"])
  mapping.rename("no", to: "id")
  mapping.define("status", stored("state").merge([:text("new"), :text("held")], :text("open")))
  mapping.define("cents", stored("dollars").scale(100, 1, :floor))
  mapping
}

pub fn plan_for(wanted: Condition) -> Plan { rewrite(wanted, parcel_mapping()) }

pub fn clause_for(wanted: Condition, table: Table) -> Clause {
  where_clause(plan_for(wanted), table)
}

pub fn sql_for(wanted: Condition) -> Text { clause_for(wanted, parcel_table()).sql }
