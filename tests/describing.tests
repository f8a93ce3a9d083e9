import backfilter { Column, InvalidColumnName, InvalidWidth, Table }

const town = Column { name: "town", kind: :text, is_nullable: true }

test "describing a field again replaces its column" {
  code = Column { name: "town_code", kind: :whole, is_nullable: false }
  var table = Table()
  table.describe("town", town)
  table.describe("town", code)
  expect table.columns == Map.of_pairs([("town", code)])
}

test "a column name that's empty or has NUL is refused, and changes nothing" {
  var table = Table()
  table.describe("town", town)
  bad = Column { ..town, name: each("", "\0", "to\0wn") }
  expect table.describe("town", bad) fails InvalidColumnName { field: "town" }
  expect table.columns == Map.of_pairs([("town", town)])
}

expect InvalidColumnName { field: "town" }.text()
  == "the column for the field town has an empty name, or one with NUL"

fn narrow_town() -> Table {
  var table = Table()
  table.describe_narrow("town", town, width: 5)
  table
}

test "describing a field again replaces its width, or removes it" {
  var table = narrow_town()
  width = each(1, Int.max_value())
  table.describe_narrow("town", town, width)
  expect table.widths.get("town") == width

  table.describe("town", town)
  expect table.widths.is_empty()
}

test "a width below 1 is refused, and changes nothing" {
  var table = narrow_town()
  (other, width) = (Column { ..town, name: "other" }, each(0, -1, Int.min_value()))
  expect table.describe_narrow("town", other, width) fails InvalidWidth { field: "town" }
  expect table == narrow_town()
}

test "a width for a number or a flag is refused, and changes nothing" {
  var table = narrow_town()
  (name, column) = (each("grams", "town"), Column { ..town, kind: each(:whole, :flag) })
  expect table.describe_narrow(name, column, width: 5) fails InvalidWidth { field }
    and field == name
  expect table == narrow_town()
}

test "a bad column name leaves the width as it was" {
  var table = narrow_town()
  bad = Column { ..town, name: each("", "to\0wn") }
  expect table.describe_narrow("town", bad, width: 3) fails InvalidColumnName { field: "town" }
  expect table.describe("town", bad) fails InvalidColumnName { field: "town" }
  expect table == narrow_town()
}

// This only compiles while `describe` has just the one failure.
fn describe_town(edit table: Table) fails InvalidColumnName { table.describe("town", town) }

test "describe sets no width, and its caller needn't handle InvalidWidth" {
  var table = Table()
  describe_town(edit table)
  expect table.columns.has("town") and table.widths.is_empty()
}

expect InvalidWidth { field: "town" }.text()
  == "the column for the field town has a width below 1, or has a width and isn't text"
