// Has SQLite run small examples of clauses on columns that hold only the start of a text.

import backfilter { Column, Condition, InvalidWidth, Record, Table, field }
import /tests/support/database { Database, check, texts_and_null }
import /tests/support/parcels { clause_for, narrow_table, plan_for, sql_for }

const city = field("city")

fn main() {
  equality(narrow_table("town", 5))
  cut_texts()
  code_points()
  joined_text()
  other_fields()
  refused_widths()
  negations()
  unknown_ends()
}

// The towns are Wolverhampton, Wolverton, Wolf, York and missing.
fn towns() -> Database { indexed_towns(["Wolve", "Wolve", "Wolf", "York"]) }

fn indexed_towns(starts: [Str]) -> Database {
  var database = texts_and_null("town TEXT", starts)
  database.index("town")
  database
}

// Returns the clause's SQL.
fn expect_towns(
  wanted: Condition,
  expected: [Int],
  table: Table = narrow_table("town", 5),
) -> Text {
  clause = clause_for(wanted, table)
  towns().expect_rows(clause.sql, expected)
  towns().expect_rows("{clause.sql} AND 0", [])
  check(clause.fields_without_column.is_empty(), "town has a column")
  check(not clause.is_exact, "{wanted} shouldn't decide alone")
  clause.sql
}

fn equality(table: Table) {
  wanted = city.equals(:text("Wolverhampton"))
  towns().expect_index_search(expect_towns(wanted, [0, 1], table))
  _ = expect_towns(city.equals(:text("York")), [3], table)

  for town in ["Wolverhampton", "Wolverton"] {
    record: Record = Map.of_pairs([("town", :text(town))])
    is_found = plan_for(wanted).select(record) is not none
    check(is_found == (town == "Wolverhampton"), "the plan is wrong about {town}")
  }
}

fn cut_texts() {
  searches: List<(Condition, List<Int>)> = [
    (city.starts_with("Wol"), [0, 1, 2]),
    (city.starts_with("Wolverh"), [0, 1]),
    (city.one_of([:text("Wolverton"), :text("York")]), [0, 1, 3]),
    (city.sorts_from("Wolverton"), [0, 1, 3]),
    (city.sorts_before("Wolverton"), [0, 1, 2]),
    (city.sorts_before("Wolve"), [2]),
  ]

  for (wanted, expected) in searches { towns().expect_index_search(expect_towns(wanted, expected)) }
  _ = expect_towns(city.is_present(), [0, 1, 2, 3])

  // No whole text has NUL, even past the width.
  _ = expect_towns(city.equals(:text("Wolver\0")), [])
}

// The towns are Évry, Évreux, Épinal and Evry, and then É and a longer one.
fn code_points() {
  table = narrow_table("town", 2)
  database = indexed_towns(["Év", "Év", "Ép", "Ev"])
  database.expect_rows(clause_for(city.equals(:text("Évry")), table).sql, [0, 1])
  indexed_towns(["É", "E\u{301}"]).expect_rows(clause_for(city.contains("y"), table).sql, [1])
}

fn joined_text() {
  database = Database("first TEXT, last TEXT", [
    [:text("Ada"), :text("Love")],
    [:text("Ada"), :text("Love")],
    [:text("Ada"), :text("Low")],
    [:text("Bo"), :text("Love")],
  ])

  clause = clause_for(field("name").equals(:text("Ada Lovelace")), narrow_table("last", 4))
  database.expect_rows(clause.sql, [0, 1])
  check(not clause.is_exact, "a cut name shouldn't decide alone")
}

fn other_fields() {
  var table = narrow_table("town", 5)
  range = field("kilos").between(3, 5)
  clause = clause_for(range, table)
  check(clause.sql == sql_for(range) and clause.is_exact, "kilos doesn't need town")

  table.describe("town", Column { name: "town", kind: :text, is_nullable: true })
  check(clause_for(city.equals(:text("York")), table).is_exact, "town has no width any more")
}

fn refused_widths() {
  var table = narrow_table("town", 5), refused = List<Text>()
  for (name, width) in [("town", 0), ("grams", 5)] {
    column = table.columns[name]
    table.describe_narrow(name, column, width) catch InvalidWidth(error) {
      refused.push(error.field)
    }
  }

  check(refused == ["town", "grams"], "only {refused} were refused")
  equality(table)
}

// Cutting the text and then negating the test would lose Wolverhampton or Wolverton.
fn negations() {
  unwanted: List<(Condition, List<Int>)> = [
    (city.equals(:text("Wolverhampton")), [0, 1, 2, 3, 4]),
    (city.equals(:text("Wolve")), [0, 1, 2, 3, 4]),
    (city.one_of([:text("Wolverton"), :text("York")]), [0, 1, 2, 4]),
    (city.starts_with("Wolver"), [0, 1, 2, 3, 4]),
    (city.starts_with("Wolve"), [2, 3, 4]),
    (city.sorts_from("Wolverton"), [0, 1, 2, 4]),
    (city.sorts_from("Wolve"), [2, 4]),
    (city.sorts_before("Wolverton"), [0, 1, 3, 4]),
    (city.sorts_before("Wolvf"), [3, 4]),
    (city.is_present(), [4]),
  ]

  for (test, expected) in unwanted { _ = expect_towns(:negated(test), expected) }

  // A test that every row passes is left out, with the alternatives beside it.
  (range, elsewhere) = (field("kilos").between(3, 5), Condition.negated(unwanted[0].0))
  wanted = Condition.all_of([range, :any_of([elsewhere, field("paid").is_present()])])
  check(clause_for(wanted, narrow_table("town", 5)).sql == sql_for(range), "a test is left over")
}

fn unknown_ends() {
  searches: List<(Condition, List<Int>)> = [
    (city.ends_with("ton"), [0, 1]),
    (city.ends_with("k"), [0, 1, 3]),
    (city.contains("verhampton"), [0, 1]),
    (city.contains("lf"), [0, 1, 2]),
    (:negated(city.ends_with("ve")), [0, 1, 2, 3, 4]),
    (:negated(city.ends_with("k")), [0, 1, 2, 4]),
    (:negated(city.contains("ton")), [0, 1, 2, 3, 4]),
    (:negated(city.contains("ol")), [3, 4]),
  ]

  for (wanted, expected) in searches { _ = expect_towns(wanted, expected) }
}
