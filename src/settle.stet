// Cuts a screen down to the tests that a table's columns have to answer.

import ./columns { Column, Kind, Table }
import ./condition { Condition }
import ./simplify { simplify }
import ./value { Test }

// In the result, each test is of a field that has a column, and asks about that column's kind. No
// text has NUL.
pub fn settle(screen: Condition, table: Table) -> Condition {
  simplify(settled(screen, table, helpful: true))
}

// A test of a field without a column gives the `helpful` answer, which lets the row pass.
fn settled(condition: Condition, table: Table, helpful: Bool) -> Condition {
  match condition {
    :field(name, test) => {
      column = table.columns.get(name) else return Condition.constant(helpful)
      settled_test(name, test, column)
    }
    :negated(inner) => :negated(settled(inner, table, not helpful))
    :all_of(parts) => :all_of(parts.map(part => settled(part, table, helpful)))
    :any_of(parts) => :any_of(parts.map(part => settled(part, table, helpful)))
  }
}

fn settled_test(name: Str, test: Test, column: Column) -> Condition {
  fitted = for_kind(test, column.kind)
  if fitted is :present and not column.is_nullable { return Condition.constant(true) }
  :field(name, fitted)
}

// Returns a test that agrees with this one on every value that such a column can hold.
fn for_kind(test: Test, kind: Kind) -> Test {
  match test {
    :present => :present
    :one_of(values) => :one_of(values.filter(value => kind.can_hold(value)))
    :between(_, _) => if kind is :whole { test } else { Test.impossible() }
    _ if kind is not :text => Test.impossible()
    :starts_with(text) | :ends_with(text) | :contains(text) => if text.is_empty() {
      :present
    } else if text.has(0) {
      Test.impossible()
    } else {
      test
    }
    :sorts_from(bound) => :sorts_from(next_storable(bound))
    :sorts_before(bound) => :sorts_before(next_storable(bound))
  }
}

// Returns the first text without NUL that doesn't sort before `bound`.
fn next_storable(bound: Str) -> Text {
  at = bound.find(0) else return bound
  bound[..at] + "\x01"
}
