// Has SQLite run small examples of sets that are gathered into lookups.

import backfilter { Condition, Mapping, join, rewrite, stored }
import /tests/support/database { Database, check, exact_sql }
import /tests/support/depots { is_among }
import /tests/support/tables { table_of }

fn main() {
  rows_that_look_alike()
  smallest_gathered_set()
}

// A lookup compares one text for each row, in which no comma, quote or NULL may be mistaken.
fn rows_that_look_alike() {
  database = Database("a TEXT COLLATE NOCASE, b TEXT COLLATE NOCASE", [
    [:text("D"), :text("7")],
    [:text("d"), :text("7")],
    [:text("x,y"), :text("z")],
    [:text("x"), :text("y,z")],
    [:text("NULL"), :text("q")],
    [none, :text("q")],
    [:text("it's"), :text("w")],
    [none, none],
    [:text("E"), :text("7")],
  ])

  plain = List.filled_by(60, at => if at < 30 { "D/{at}" } else { "E/{at}" })
  wanted = is_among("ref", plain + ["x,y/z", "NULL/q", "it's/w"])
  database.expect_rows(reference_sql(wanted, is_nullable: true), [0, 2, 4, 6])
  database.expect_rows(reference_sql(:negated(wanted), is_nullable: true), [1, 3, 5, 7, 8])
}

// Neither column is ever NULL, so each text is just one alternative.
fn smallest_gathered_set() {
  database = Database("a TEXT, b TEXT", [
    [:text("D"), :text("19")],
    [:text("D"), :text("20")],
    [:text("E"), :text("19")],
  ])

  cases: List<(Size, Int, List<Int>)> = [(20, 20, [0]), (21, 1, [0, 1])]
  for (size, repeats, expected) in cases {
    wanted = is_among("ref", List.filled_by(size, at => "D/{at}"))
    sql = reference_sql(wanted, is_nullable: false)
    check(sql.count("'D'") == repeats, "this should have 'D' {repeats} times: {sql}")
    database.expect_rows(sql, expected)
  }
}

fn reference_sql(wanted: Condition, is_nullable: Bool) -> Text {
  var mapping = Mapping {}
  mapping.define("ref", join([stored("a"), stored("b")], "/"))
  exact_sql(rewrite(wanted, mapping), table_of(texts: ["a", "b"], is_nullable: is_nullable))
}
