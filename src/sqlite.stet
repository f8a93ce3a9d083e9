// Writes a filter in SQLite's language.

import ./atom { Atom }
import ./columns { Column, Table, Width }
import ./expression { Expression, NestedTooDeeply, conjunction, disjunction }
import ./filter { Filter, Listing, Row }
import ./quoting { identifier, text_literal }
import ./value { Test, Value }

pub fn translate(filter: Filter, table: Table) -> Expression fails NestedTooDeeply {
  match filter {
    :atom(atom) => atom_expression(atom, column_of(atom.field, table))
    :full(field, width) => Expression(is_full(column_of(field, table), width))
    :atom_or_full(atom, width) => {
      column = column_of(atom.field, table)
      atom_expression(atom, column).or_else(is_full(column, width))
    }
    :listed(Listing { fields, rows, is_negated }) => {
      plain = Expression(is_listed(fields.map(field => column_of(field, table)), rows))
      if is_negated { plain.negated() } else { plain }
    }
    :all_of(parts) => conjunction(parts.map(part => translate(part, table)))
    :any_of(parts) => disjunction(parts.map(part => translate(part, table)))
  }
}

fn atom_expression(atom: Atom, column: Column) -> Expression {
  plain = Expression(comparison(column, atom.test))
  if not atom.is_negated {
    return if has_one_end(atom.test) { plain.rechecked() } else { plain }
  }

  if atom.test is :present { return Expression("{identifier(column.name)} IS NULL") }
  plain.negated()
}

// When SQLite 3.40.1 steps through an index to the next value of a set, it can skip the test of a
// later column's range, if that has only one end. It takes IS NOT NULL for such a range too.
fn has_one_end(test: Test) -> Bool {
  match test {
    :present | :sorts_from(_) | :sorts_before(_) => true
    :between(low, high) => low == Int.min_value() or high == Int.max_value()
    :one_of(_) | :starts_with(_) | :ends_with(_) | :contains(_) => false
  }
}

fn is_full(column: Column, width: Width) -> Text { "length({identifier(column.name)}) >= {width}" }

// SQLite's `quote` writes a value just as `literal` does, so no two rows give the same text.
fn is_listed(columns: [Column], rows: [Row]) -> Text {
  quoted = columns.map(column => "quote({identifier(column.name)})")
  texts = rows.map(row => row.map(cell => cell.map(value => literal(value)) else "NULL").join(","))
  "{quoted.join(" || ',' || ")} IN ({texts.map(text => text_literal(text)).join(", ")})"
}

fn column_of(field: Str, table: Table) -> Column {
  table.columns.get(field) else panic("restrict_to_columns leaves no field without a column")
}

fn comparison(column: Column, test: Test) -> Text {
  name = identifier(column.name)

  // This overrides the column's collation. A function's result doesn't inherit that.
  operand = if column.kind is :text { "{name} COLLATE BINARY" } else { name }
  match test {
    :present => "{name} IS NOT NULL"
    :one_of(values) if values.size == 1 => "{operand} = {literal(values.key_at(0))}"
    :one_of(values) => "{operand} IN ({values.map(value => literal(value)).join(", ")})"
    :between(low, high) if high == Int.max_value() => "{operand} >= {low}"
    :between(low, high) if low == Int.min_value() => "{operand} <= {high}"
    :between(low, high) => "{operand} BETWEEN {low} AND {high}"
    // An index can serve a range, and FF sorts after every byte of UTF-8.
    :starts_with(prefix) =>
      "{operand} BETWEEN {text_literal(prefix)} AND {text_literal(prefix)} || x'ff'"
    :ends_with(suffix) => "substr({name}, -{suffix.char_count()}) = {text_literal(suffix)}"
    :contains(part) => "instr({name}, {text_literal(part)}) > 0"
    :sorts_from(bound) => "{operand} >= {text_literal(bound)}"
    :sorts_before(bound) => "{operand} < {text_literal(bound)}"
  }
}

fn literal(value: Value) -> Text {
  match value {
    :whole(number) => "{number}"
    :text(text) => text_literal(text)
    :flag(flag) => "{Int(flag)}"
  }
}
