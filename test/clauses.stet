// Has SQLite run small examples of clauses.

import backfilter {
  Column, Condition, ConversionError, Kind, Mapping, Record, Table, field, rewrite, stored,
}
import /tests/support/database {
  Database, Row, check, exact_sql, numbers_and_null, record_of, texts_and_null,
}
import /tests/support/parcels { clause_for, parcel_table, plan_for, sql_for }
import /tests/support/tables { table_of }

fn main() {
  rounded_range()
  appended_condition()
  text_by_bytes()
  values_stay_data()
  names_stay_names()
  joined_text()
  field_without_column()
  remainder()
  row_that_cannot_be_converted()
  row_id_as_column()
  indexes()
}

fn rounded_range() {
  var database = numbers_and_null("weight_g INTEGER", [2499, 2500, 5499, 5500])
  database.index("weight_g")
  (range, table) = (field("kilos").between(3, 5), with_column("grams", "weight_g", :whole))
  database.expect_index_search(clause_for(range, table).sql)

  cases: List<(Condition, List<Int>)> = [(range, [1, 2]), (:negated(range), [0, 3, 4])]
  for (wanted, expected) in cases {
    clause = clause_for(wanted, table)
    database.expect_rows(clause.sql, expected)
    database.expect_rows("{clause.sql} AND 0", [])
    check(clause.fields_without_column.is_empty() and clause.is_exact, "a range should decide")

    misspelled = clause_for(wanted, with_column("grams", "wieght_g", :whole))
    database.expect_error(misspelled.sql, "no such column: wieght_g")
  }
}

fn appended_condition() {
  database = numbers_and_null("grams INTEGER", [1000, 2000, 3000])
  sql = sql_for(field("kilos").one_of([:whole(1), :whole(3)]))
  database.expect_rows(sql, [0, 2])
  database.expect_rows("{sql} AND 0", [])
}

fn text_by_bytes() {
  database = texts_and_null("town TEXT COLLATE NOCASE", ["Le%ds", "Leeds", "le%ds", ""])
  database.expect_rows(sql_for(field("city").starts_with("Le%")), [0])
  database.expect_rows(sql_for(field("city").contains("_")), [])
  database.expect_rows(sql_for(field("city").sorts_before("a")), [0, 1, 3])
  database.expect_rows(sql_for(field("city").ends_with("")), [0, 1, 2, 3])
}

fn values_stay_data() {
  (city, attack) = (field("city"), "x' or '1'='1")
  towns = texts_and_null(`[order "by"] TEXT`, ["7", attack])
  table = with_column("town", `order "by"`, :text)
  towns.expect_rows(clause_for(city.equals(:text(attack)), table).sql, [1])
  towns.expect_rows(clause_for(city.equals(:text("7\0")), table).sql, [])
  towns.expect_rows(clause_for(city.sorts_from("7\0"), table).sql, [1])
  towns.expect_rows(clause_for(city.sorts_before("7\0"), table).sql, [0])
  towns.expect_rows(clause_for(city.equals(:whole(7)), table).sql, [])
  towns.expect_rows(clause_for(:negated(city.equals(:whole(7))), table).sql, [0, 1, 2])

  flags = numbers_and_null("paid INTEGER", [1, 0])
  flags.expect_rows(sql_for(field("paid").equals(:flag(true))), [0])
  flags.expect_rows(sql_for(field("paid").equals(:whole(1))), [])
}

fn names_stay_names() {
  wanted = Condition.negated(field("city").equals(:text("York")))
  for name in ["true", "NULL", "1", "a` OR `b", "`", "'", "t.town", "?", "; --", "/*", "é\n"] {
    sql = clause_for(wanted, with_column("town", name, :text)).sql
    texts_and_null("[{name}] TEXT", ["York", "0"]).expect_rows(sql, [1, 2])
    texts_and_null("town TEXT", []).expect_error(sql, "no such column: {name}")
  }
}

fn joined_text() {
  wanted = field("name").equals(:text("Ada Lovelace"))
  rows: List<Row> = [
    [:text("Ada"), :text("Lovelace")],
    [:text("Ada Lovelace"), none],
    [none, :text("Ada Lovelace")],
    [:text("Ada"), none],
    [:text("ada"), :text("Lovelace")],
  ]

  table = parcel_table()
  Database("first TEXT, last TEXT", rows).expect_rows(clause_for(wanted, table).sql, [0, 1, 2])
  check(clause_for(wanted, table).is_exact, "a whole name should decide")

  sql = clause_for(wanted, table_of(texts: ["first", "last"])).sql
  Database("first TEXT, last TEXT", [rows[0], rows[4]]).expect_rows(sql, [0])
  check(not sql.contains("Ada Lovelace"), "an alternative for a missing part is left: {sql}")
}

fn field_without_column() {
  database = numbers_and_null("grams INTEGER", [2499, 2500])
  table = parcel_table(without: ["town"])
  (heavy, leeds) = (field("kilos").at_least(3), field("city").equals(:text("Leeds")))
  cases: List<(Condition, List<Int>)> = [
    (:all_of([heavy, leeds]), [1]),
    (:all_of([heavy, :negated(leeds)]), [1]),
    (:any_of([heavy, leeds]), [0, 1, 2]),
    (:negated(:all_of([heavy, leeds])), [0, 1, 2]),
    (:negated(:any_of([heavy, leeds])), [0, 2]),
  ]

  for (wanted, expected) in cases {
    clause = clause_for(wanted, table)
    database.expect_rows(clause.sql, expected)
    check(clause.fields_without_column == ["town"] and not clause.is_exact, "{wanted} needs town")
  }

  alone = clause_for(heavy, table)
  check(alone.fields_without_column.is_empty() and alone.is_exact, "kilos doesn't need town")
}

fn remainder() {
  database = Database("first TEXT, last TEXT", [
    [:text("Ada"), :text("Moore")],
    [:text("Bo"), :text("Li")],
    [:text("Abe"), :text("Zed")],
  ])

  clause = clause_for(field("name").sorts_from("Ada M"), parcel_table())
  database.expect_rows(clause.sql, [0, 1])
  check(clause.fields_without_column.is_empty() and not clause.is_exact, "a remainder is left")
}

fn row_that_cannot_be_converted() {
  var mapping = Mapping {}
  mapping.rename("town", to: "city")
  mapping.define("big", stored("n").scale(1000, 1, :floor))
  plan = rewrite(field("city").equals(:text("York")), mapping)

  row: Row = [:text("York"), :whole(Int.max_value())]
  sql = exact_sql(plan, table_of(texts: ["town"]))
  Database("town TEXT, n INTEGER", [row]).expect_rows(sql, [0])

  _ = plan.select(record_of(["town", "n"], row)) catch error {
    return check(error == ConversionError { field: "big", problem: :overflow }, "got {error}")
  }

  check(false, "select should report the overflow")
}

fn row_id_as_column() {
  var table = Table()
  table.describe("no", Column { name: "rowid", kind: :whole, is_nullable: false })
  database = Database("town TEXT", [[:text("Hull")], [:text("York")], [:text("Leeds")]])
  database.expect_rows(exact_sql(plan_for(field("id").at_least(2)), table), [1, 2])
}

fn indexes() {
  var database = Database("grams INTEGER, town TEXT, paid INTEGER", [[none, none, none]])
  for column in ["grams", "town", "paid"] { database.index(column) }

  (kilos, city) = (field("kilos"), field("city"))
  searches = [
    field("paid").equals(:flag(false)),
    kilos.at_least(3),
    kilos.at_most(3),
    city.equals(:text("York")),
    city.one_of([:text("York"), :text("Hull"), :whole(7)]),
    city.sorts_from("M"),
    city.sorts_before("M\0"),
    city.starts_with("%*["),
    city.starts_with("\u{10ffff}"),
  ]

  for wanted in searches { database.expect_index_search(sql_for(wanted)) }
}

fn with_column(old_name: Str, name: Str, kind: Kind) -> Table {
  var table = parcel_table()
  table.describe(old_name, Column { name, kind, is_nullable: true })
  table
}
