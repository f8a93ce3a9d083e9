// Describes the old tables that the tests search.

import backfilter { Column, Kind, Mapping, Table }

// Each field has a column of its own name. The texts come first, then the numbers and the flags.
pub fn table_of(
  texts: [Text] = [],
  numbers: [Text] = [],
  flags: [Text] = [],
  is_nullable: Bool = false,
) -> Table {
  var table = Table()
  for (names, kind) in [(texts, Kind.text), (numbers, Kind.whole), (flags, Kind.flag)] {
    for name in names { table.describe(name, Column { name, kind, is_nullable }) }
  }

  table
}

// The field's column holds just the start of its text.
pub fn narrowed(take table: Table, name: Str, width: Int) -> Table {
  table.describe_narrow(name, table.columns[name], width)
  table
}

// Today's fields are the table's, unchanged.
pub fn keeping_fields_of(table: Table) -> Mapping {
  var mapping = Mapping {}
  for name, _ in table.columns { mapping.keep([name]) }
  mapping
}
