// Restricts a screen to the tests that a table's columns have to answer.

import ./columns { Column, Kind, Table, first_storable_after, fits_column, fits_table }
import ./condition { Condition, can_give, holds, mentions }
import ./simplify { simplify }
import ./value { PartialRecord, Record, Test, Value, passes }

// In the result, each test is of a field that has a column, and asks about that column's kind. No
// text has NUL.
pub fn restrict_to_columns(screen: Condition, table: Table) -> Condition {
  claim every row: PartialRecord {
    if is_row(row, table, screen) { holds(result, row.record) == can_give(screen, true, row) }
  }

  claim every name: Text {
    if mentions(result, name) { table.columns.has(name) and mentions(screen, name) }
  }

  simplify(restricted(screen, table, helpful: true))
}

// The record fits the table. Of the condition's fields, just those without a column are hidden.
pub spec fn is_row(row: PartialRecord, table: Table, condition: Condition) -> Bool {
  fits_table(row.record, table) and every name: Text {
    if mentions(condition, name) { row.hidden.has(name) != table.columns.has(name) }
  }
}

// A test of a field without a column gives the `helpful` answer, which lets the row pass.
fn restricted(condition: Condition, table: Table, helpful: Bool) -> Condition {
  claim every row: PartialRecord {
    if is_row(row, table, condition) {
      (holds(result, row.record) == helpful) == can_give(condition, helpful, row)
    }
  }

  claim every name: Text {
    if mentions(result, name) { table.columns.has(name) and mentions(condition, name) }
  }

  match condition {
    :field(name, test) => {
      column = table.columns.get(name) else return Condition.constant(helpful)
      restricted_test(name, test, column)
    }
    :negated(inner) => :negated(restricted(inner, table, not helpful))
    :all_of(parts) => :all_of(parts.map(part => restricted(part, table, helpful)))
    :any_of(parts) => :any_of(parts.map(part => restricted(part, table, helpful)))
  }
}

fn restricted_test(name: Str, test: Test, column: Column) -> Condition {
  claim every record: Record {
    if fits_column(record.get(name), column) {
      holds(result, record) == passes(test, record.get(name))
    }
  }

  fitted = for_kind(test, column.kind)
  if fitted is :present and not column.is_nullable { return Condition.constant(true) }
  :field(name, fitted)
}

// Returns a test that agrees with this one on every value that such a column can hold.
fn for_kind(test: Test, kind: Kind) -> Test {
  claim every value: Value {
    if kind.can_hold(value) { passes(result, value) == passes(test, value) }
  }

  match test {
    :present => :present
    :one_of(values) => :one_of(values.filter(value => kind.can_hold(value)))
    :between(_, _) => if kind is :whole { test } else { Test.impossible() }
    _ if kind is not :text => Test.impossible()
    :starts_with(text) | :ends_with(text) | :contains(text) => if text.is_empty() {
      :present
    } else if text.has(0) {
      Test.impossible()
    } else {
      test
    }
    :sorts_from(bound) => :sorts_from(next_storable(bound))
    :sorts_before(bound) => :sorts_before(next_storable(bound))
  }
}

// Returns the first text without NUL that doesn't sort before `bound`.
fn next_storable(bound: Str) -> Text {
  claim not result.has(0)
  claim every text: Text { text.has(0) or (text < result) == (text < bound) }

  at = bound.find(0) else return bound
  next = first_storable_after(bound[..at])
  prove every text: Text { text.has(0) or (text < next) == (text < bound) } by {
    only_nul_lies_between(text, bound, at)
  }

  next
}

proof fn only_nul_lies_between(text: [u8], bound: [u8], at: Size) {
  require at < bound.size and bound[at] == 0
  claim text.has(0) or (text < bound[..at] + [1]) == (text < bound)
}
