import backfilter { Column, InvalidColumnName, Table }

const town = Column { name: "town", kind: :text, is_nullable: true }

test "describing a field again replaces its column" {
  code = Column { name: "town_code", kind: :whole, is_nullable: false }
  var table = Table()
  table.describe("town", town)
  table.describe("town", code)
  expect table.columns == Map.of_pairs([("town", code)])
}

test "a column name that's empty or has NUL is refused, and changes nothing" {
  var table = Table()
  table.describe("town", town)
  bad = Column { ..town, name: each("", "\0", "to\0wn") }
  expect table.describe("town", bad) fails InvalidColumnName { field: "town" }
  expect table.columns == Map.of_pairs([("town", town)])
}

expect InvalidColumnName { field: "town" }.text()
  == "the column for the field town has an empty name, or one with NUL"
