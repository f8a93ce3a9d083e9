// Describes the SQLite table that holds the old records.

import ./value { Record, Value }

// Numbers and flags are in INTEGER columns, where a flag is 0 or 1. Texts are in TEXT columns, as
// UTF-8 without NUL.
pub type Kind = whole | text | flag

internal fn Kind.can_hold(self, value: Value) -> Bool {
  match value {
    :whole(_) => self is :whole
    :text(text) => self is :text and not text.has(0)
    :flag(_) => self is :flag
  }
}

// NULL is a missing field.
pub data Column { name: Text, kind: Kind, is_nullable: Bool }

// A field that has no column is kept somewhere else, and may have any value or none.
pub type Table { pub readonly columns: Map<Text, Column> }

// `field` is the name in the old shape.
pub data InvalidColumnName { field: Text }

pub InvalidColumnName is Shown {
  fn text(self) -> Text {
    "the column for the field {@field} has an empty name, or one with NUL"
  }
}

pub fn Table.new() -> Table {
  claim result.columns.is_empty()

  Table { columns: Map() }
}

// Gives an old field its column, or replaces the one that it had.
pub fn Table.describe(edit self, field: Str, take column: Column) fails InvalidColumnName {
  claim fails == (old column.name.is_empty() or old column.name.has(0))
  claim if fails error { error.field == field and identical(self, old self) }
  claim if succeeds { @columns.get(field) == old column }
  claim every other: Text {
    other == field or @columns.get(other) == (old @columns).get(other)
  }

  if column.name.is_empty() or column.name.has(0) { fail InvalidColumnName { field } }
  @columns[field] = column
}

pub spec fn fits_column(found: Value?, column: Column) -> Bool {
  match found {
    none => column.is_nullable
    some(:whole(_)) => column.kind is :whole
    some(:text(text)) => column.kind is :text and not text.has(0)
    some(:flag(_)) => column.kind is :flag
  }
}

pub spec fn fits_table(record: Record, table: Table) -> Bool {
  every name, column in table.columns { fits_column(record.get(name), column) }
}
