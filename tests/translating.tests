// What can be seen of a clause without a database. The scripts in test/ have SQLite run them.

import backfilter { Condition, NestedTooDeeply, field }
import ./support/parcels { clause_for, parcel_table, sql_for }

const city = field("city")

test sql_for {
  Condition.constant(true)                             => "1"
  field("kilos").between(3, 5)                         => "`grams` BETWEEN 2500 AND 5499"
  Condition.negated(field("paid").equals(:flag(true))) => "(`paid` = 1) IS NOT 1"
  city.is_missing()                                    => "`town` IS NULL"
  city.one_of([:text("'"), :text("%")])                => "`town` COLLATE BINARY IN ('''', '%')"
  city.starts_with("Le")                               => "`town` COLLATE BINARY BETWEEN 'Le' AND 'Le' || x'ff'"
  city.ends_with("né")                                 => "substr(`town`, -2) = 'né'"
  city.contains("_")                                   => "instr(`town`, '_') > 0"
}

test "the fields without a column are sorted, each once, even if their tests are ruled out" {
  wanted = Condition.all_of([
    city.is_present(),
    field("name").equals(:text("Ada Lovelace")),
    field("paid").equals(:whole(1)),
  ])

  clause = clause_for(wanted, parcel_table(without: ["town", "last", "first"]))
  expect clause.sql == "0"
  expect clause.fields_without_column == ["first", "last", "town"] and not clause.is_exact
}

expect NestedTooDeeply {}.text() == "the screen is nested too deeply for SQLite: over 24 levels"

test "a wanted text may have NUL anywhere, and none reaches the clause" (head: Text, tail: Text) {
  (tested, text) = (field(each("city", "name")), "{head}\0{tail}")
  searches = [
    tested.equals(:text(text)),
    tested.starts_with(text),
    tested.ends_with(text),
    tested.contains(text),
    tested.sorts_from(text),
    tested.sorts_before(text),
  ]

  for wanted in searches { expect not sql_for(wanted).has(0) }
}
