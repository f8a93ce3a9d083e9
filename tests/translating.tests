// What can be seen of a clause without a database. The scripts in test/ have SQLite run them.

import backfilter { Condition, NestedTooDeeply, Value, field }
import ./support/parcels { clause_for, narrow_table, parcel_table, sql_for }
import ./support/tables { narrowed }

const city = field("city")

test sql_for {
  Condition.constant(true)                             => "1"
  field("kilos").between(3, 5)                         => "`grams` BETWEEN 2500 AND 5499"
  Condition.negated(field("paid").equals(:flag(true))) => "(`paid` = 1) IS NOT 1"
  city.is_missing()                                    => "`town` IS NULL"
  city.one_of([:text("'"), :text("%")])                => "`town` COLLATE BINARY IN ('''', '%')"
  city.starts_with("Le")                               => "`town` COLLATE BINARY BETWEEN 'Le' AND 'Le' || x'ff'"
  city.ends_with("né")                                 => "substr(`town`, -2) = 'né'"
  city.contains("_")                                   => "instr(`town`, '_') > 0"
}

test "the fields without a column are sorted, each once, even if their tests are ruled out" {
  wanted = Condition.all_of([
    city.is_present(),
    field("name").equals(:text("Ada Lovelace")),
    field("paid").equals(:whole(1)),
  ])

  clause = clause_for(wanted, parcel_table(without: ["town", "last", "first"]))
  expect clause.sql == "0"
  expect clause.fields_without_column == ["first", "last", "town"] and not clause.is_exact
}

expect NestedTooDeeply {}.text() == "the screen is nested too deeply for SQLite: over 20 levels"

test "a wanted text may have NUL anywhere, and none reaches the clause" (head: Text, tail: Text) {
  (tested, text) = (field(each("city", "name")), "{head}\0{tail}")
  searches = [
    tested.equals(:text(text)),
    tested.starts_with(text),
    tested.ends_with(text),
    tested.contains(text),
    tested.sorts_from(text),
    tested.sorts_before(text),
  ]

  for wanted in searches { expect not sql_for(wanted).has(0) }
}

fn tests_with(name: Str, text: Str) -> List<Condition> {
  (tested, other) = (field(name), Value.text("York"))
  [
    tested.equals(:text(text)),
    tested.one_of(if text.size % 2 == 0 { [:text(text), other] } else { [other, :text(text)] }),
    tested.starts_with(text),
    tested.ends_with(text),
    tested.contains(text),
    tested.sorts_from(text),
    tested.sorts_before(text),
  ]
}

test "texts that only differ past the width give no longer a clause than one does" (
  ends: [u16; 4],
) {
  var table = parcel_table()
  for name in ["town", "first", "last"] { table = narrowed(table, name, 3) }

  (name, at) = (each("city", "name"), each(0..7))
  (is_negated, has_neighbor, is_any) = (each(false, true), each(false, true), each(false, true))
  parts = ends.map(end => {
    var part = tests_with(name, "Ada Love{end}")[at]
    if is_negated { part = :negated(part) }
    pair: List<Condition> = [part, field("paid").is_present()]
    if not has_neighbor { part } else if is_any { :all_of(pair) } else { :any_of(pair) }
  })

  many = clause_for(if is_any { :any_of(parts) } else { :all_of(parts) }, table)
  expect many.sql.size <= clause_for(parts[0], table).sql.size
}

test "a narrow column can't tell long endings or parts apart" (a: u16, b: u16) {
  (at, is_negated) = (each(0, 1), each(false, true))
  clauses = ["{a}hampton", "{b}hampton"].map(text => {
    test = [city.ends_with(text), city.contains(text)][at]
    clause_for(if is_negated { :negated(test) } else { test }, narrow_table("town", 5)).sql
  })

  expect clauses[0] == clauses[1]
}
