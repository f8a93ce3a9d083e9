import /backfilter { Condition, Value, field }
import /tests/support/tables { table_of }
import ./filter { filter_for }
import ./sqlite { translate }

fn gathered_sql(screen: Condition) -> Text {
  table = table_of(texts: ["depot", "serial"])
  sql = translate(gathered(filter_for(screen, table)), table).sql
  sql.replace(" COLLATE BINARY", "").replace("`", "")
}

// The serials are "0" to "20".
fn in_depots(depots: [Str]) -> List<Condition> {
  List.filled_by(21, at => reference(depots, "{at}"))
}

fn reference(depots: [Str], serial: Str) -> Condition {
  is_there = field("depot").one_of(depots.map(depot => Value.text(depot)))
  :all_of([is_there, field("serial").equals(:text(serial))])
}

const serials = List.filled_by(21, at => "'{at}'").join(", ")

fn row_texts(depot: Str) -> List<Text> { List.filled_by(21, at => "'''{depot}'',''{at}'''") }

fn is_listed(texts: [Text]) -> Text {
  "quote(depot) || ',' || quote(serial) IN ({texts.join(", ")})"
}

test "rows with a value in common become a set for each column" {
  expect gathered_sql(:any_of(in_depots(["D"]))) == "(depot = 'D' AND serial IN ({serials}))"
}

test "an alternative that doesn't just test for values is kept" {
  expect gathered_sql(:any_of(in_depots(["D"]) + [field("serial").contains("X")]))
    == "((depot = 'D' AND serial IN ({serials})) OR instr(serial, 'X') > 0)"
}

test "a shared set is tested once, and rows with no value in common stay apart" {
  sql = gathered_sql(:any_of(in_depots(["D", "E"])))
  expect sql.starts_with("(depot IN ('D', 'E') AND quote(serial) IN (")
  expect sql.count("depot") == 1 and sql.count("serial = ") == 21
}

test "the rows of a batch are only listed if it passes another, even just one" {
  in_both = in_depots(["D"]) + in_depots(["E"])
  expect gathered_sql(:any_of(in_both)) == "(depot IN ('D', 'E') AND serial IN ({serials}))"

  // Now the batch passes D and 21.
  listing = is_listed(row_texts("D") + row_texts("E") + ["'''E'',''21'''"])
  expect gathered_sql(:any_of(in_both + [reference(["E"], "21")]))
    == "({listing} AND (depot IN ('D', 'E') AND serial IN ({serials}, '21')))"
}

test "a negation just lists the rows" {
  expect gathered_sql(:negated(:any_of(in_depots(["D"]))))
    == "({is_listed(row_texts("D"))}) IS NOT 1"
}
