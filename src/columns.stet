// Describes the SQLite table that holds the old records.

import ./value { Record, Value }

// Numbers and flags are in INTEGER columns, where a flag is 0 or 1. Texts are in TEXT columns, as
// UTF-8 without NUL.
pub type Kind = whole | text | flag

internal fn Kind.can_hold(self, value: Value) -> Bool {
  match value {
    :whole(_) => self is :whole
    :text(text) => self is :text and not text.has(0)
    :flag(_) => self is :flag
  }
}

// Returns the next text in order that a column can hold. Any that sorts between the two has NUL.
pub fn first_storable_after(text: Str) -> Text { text + "\x01" }

// NULL is a missing field.
pub data Column { name: Text, kind: Kind, is_nullable: Bool }

// A number of Unicode code points.
pub type Width = Int where it >= 1

pub type Table {
  // A field that has no column is kept somewhere else, and may have any value or none.
  pub readonly columns: Map<Text, Column>,
  // The fields whose columns hold only the start of a text.
  pub readonly widths: Map<Text, Width>,
}

// `field` is the name in the old shape.
pub data InvalidColumnName { field: Text }

pub InvalidColumnName is Shown {
  fn text(self) -> Text {
    "the column for the field {@field} has an empty name, or one with NUL"
  }
}

// `field` is the name in the old shape.
pub data InvalidWidth { field: Text }

pub InvalidWidth is Shown {
  fn text(self) -> Text {
    "the column for the field {@field} has a width below 1, or has a width and isn't text"
  }
}

pub fn Table.new() -> Table {
  claim result.columns.is_empty() and result.widths.is_empty()

  Table { columns: Map(), widths: Map() }
}

// Gives an old field its column, or replaces the one that it had, along with any width.
pub fn Table.describe(edit self, field: Str, take column: Column) fails InvalidColumnName {
  claim fails == (old column.name.is_empty() or old column.name.has(0))
  claim if fails error { error.field == field and identical(self, old self) }
  claim if succeeds { @columns.get(field) == old column and not @widths.has(field) }
  claim differs_only_in(field, self, old self)

  if column.name.is_empty() or column.name.has(0) { fail InvalidColumnName { field } }
  @columns[field] = column
  _ = @widths.swap_remove(field)
}

// Like `describe`, for a text column that holds just the field's first `width` characters, or all
// of a shorter text. It's a separate method so that callers of `describe` needn't handle its
// failure.
pub fn Table.describe_narrow(edit self, field: Str, take column: Column, width: Int)
    fails InvalidColumnName | InvalidWidth {
  spec is_bad_width = width < 1 or old column.kind is not :text

  claim fails == (is_bad_width or old column.name.is_empty() or old column.name.has(0))
  claim if fails InvalidWidth { field: named } { named == field and is_bad_width }
  claim if fails InvalidColumnName { field: named } { named == field and not is_bad_width }
  claim if fails { identical(self, old self) }
  claim if succeeds {
    @columns.get(field) == old column and @widths.get(field) == width
  }

  claim differs_only_in(field, self, old self)

  if width < 1 or column.kind is not :text { fail InvalidWidth { field } }
  @describe(field, column)
  @widths[field] = width
}

spec fn differs_only_in(field: Str, a: Table, b: Table) -> Bool {
  every other: Text {
    other == field
      or a.columns.get(other) == b.columns.get(other) and a.widths.get(other) == b.widths.get(other)
  }
}

pub spec fn fits_column(found: Value?, column: Column) -> Bool {
  match found {
    none => column.is_nullable
    some(:whole(_)) => column.kind is :whole
    some(:text(text)) => column.kind is :text and not text.has(0)
    some(:flag(_)) => column.kind is :flag
  }
}

// What a column of that width holds of a field's value.
pub spec fn held(found: Value?, width: Width?) -> Value? {
  if found is some(:text(text)) and width is some(count) {
    :text(text.first_chars(count))
  } else {
    found
  }
}

pub spec fn fills(found: Value?, width: Width) -> Bool {
  found is some(:text(text)) and text.char_count() >= width
}

pub spec fn fills_no_column(record: Record, table: Table) -> Bool {
  every name, width in table.widths { not fills(record.get(name), width) }
}

// The record is whole, so its texts may be longer than their columns' widths.
pub spec fn fits_table(record: Record, table: Table) -> Bool {
  every name, column in table.columns { fits_column(record.get(name), column) }
}
