// Turns a condition on whole records into one on rows, whose columns may hold just a text's start.

import ./atom { Atom, allows, atom_holds }
import ./columns { Table, Width, fills, first_storable_after, held }
import ./condition { Condition, holds, mentions }
import ./lemmas/cut_texts {
  compares_alike_when_cut, cutting_keeps_comparisons, is_bounded_alike, long_bounds_compare_alike,
}
import ./order { value_key }
import ./value { Record, Test, Value }

// What some columns hold, with none for NULL.
pub type Row = List<Value?>

// The fields' columns hold one of the rows, or none of them if it's negated.
pub data Listing { fields: List<Text>, rows: List<Row>, is_negated: Bool }

// A condition on what the columns hold.
pub type Filter =
  | atom(Atom)
  // These two pass a text that fills its column, since the rest of that text is unknown.
  | full(Text, Width)
  | atom_or_full(Atom, Width)
  | listed(Listing)
  | all_of(List<Filter>)
  | any_of(List<Filter>)

fn Filter.every_row() -> Filter { :all_of([]) }

// True if the filter passes the row that the table has for this record.
pub spec fn selects(filter: Filter, table: Table, record: Record) -> Bool {
  match filter {
    :atom(atom) => allows(atom, cell(atom.field, table, record))
    :full(field, width) => fills(cell(field, table, record), width)
    :atom_or_full(atom, width) =>
      allows(atom, cell(atom.field, table, record)) or fills(cell(atom.field, table, record), width)
    :listed(Listing { fields, rows, is_negated }) =>
      rows.has(fields.map(field => cell(field, table, record))) != is_negated
    :all_of(parts) => every part in parts { selects(part, table, record) }
    :any_of(parts) => any part in parts { selects(part, table, record) }
  }
}

spec fn cell(name: Str, table: Table, record: Record) -> Value? {
  held(record.get(name), table.widths.get(name))
}

// None of the texts that the condition tests may have been cut.
pub spec fn is_whole_for(condition: Condition, table: Table, record: Record) -> Bool {
  every name, width in table.widths {
    not (mentions(condition, name) and fills(record.get(name), width))
  }
}

// A row passes each test that its whole text could pass. So a negation has to reach the tests
// before they're cut: negating one that lets extra rows in would leave matches out.
pub fn filter_for(condition: Condition, table: Table, is_negated: Bool = false) -> Filter {
  claim every record: Record {
    if holds(condition, record) != is_negated { selects(result, table, record) }
  }

  claim every record: Record {
    if is_whole_for(condition, table, record) and selects(result, table, record) {
      holds(condition, record) != is_negated
    }
  }

  match condition {
    :field(field, test) => {
      atom = Atom { field, test, is_negated }
      if table.widths.get(field) is some(width) { cut(atom, width) } else { :atom(atom) }
    }
    :negated(inner) => filter_for(inner, table, not is_negated)
    :all_of(parts) | :any_of(parts) => {
      filters = parts.map(part => filter_for(part, table, is_negated))
      prove every record: Record {
        every at, part in parts {
          if holds(part, record) != is_negated or is_whole_for(condition, table, record) {
            selects(filters[at], table, record) == (holds(part, record) != is_negated)
          }
        }
      }

      group_of_filters((condition is :any_of(_)) != is_negated, filters)
    }
  }
}

// Leaves out the parts that every row passes.
fn group_of_filters(is_any: Bool, take parts: List<Filter>) -> Filter {
  claim every table: Table, record: Record {
    selects(result, table, record)
      == if is_any {
        any part in old parts { selects(part, table, record) }
      } else {
        every part in old parts { selects(part, table, record) }
      }
  }

  if is_any {
    return if parts.any(part => part is :all_of([])) { Filter.every_row() } else { :any_of(parts) }
  }

  parts.retain(part => part is not :all_of([]))
  :all_of(parts)
}

fn cut(atom: Atom, width: Width) -> Filter {
  claim every table: Table, record: Record {
    if table.widths.get(atom.field) == width and atom_holds(atom, record) {
      selects(result, table, record)
    }
  }

  claim every table: Table, record: Record {
    if table.widths.get(atom.field) == width and not fills(record.get(atom.field), width) {
      selects(result, table, record) == atom_holds(atom, record)
    }
  }

  prove every text: Text, wanted: Text { compares_alike_when_cut(text, wanted, width) } by {
    cutting_keeps_comparisons(text, wanted, width)
  }

  // Wanted texts that the column can't tell apart give the same test, so a clause has it just once.
  match (atom.test, atom.is_negated) {
    (:one_of(values), false) =>
      with_test(atom, sorted_set(values.map(value => start_of(value, width))))
    (:starts_with(prefix), false) => with_test(atom, :starts_with(prefix.first_chars(width)))
    (:sorts_from(bound), false) => with_test(atom, :sorts_from(bound.first_chars(width)))
    (:sorts_before(bound), true) => with_test(atom, :sorts_before(bound.first_chars(width)))

    // A row that holds the start of an unwanted text may go on differently.
    (:one_of(values), true) => {
      short = values.keys().filter(value => is_short(value, width))
      if short.is_empty() { Filter.every_row() } else { with_test(atom, sorted_set(short)) }
    }
    (:starts_with(text) | :contains(text), true) if text.char_count() > width => Filter.every_row()
    (:ends_with(suffix), true) if suffix.char_count() >= width => Filter.every_row()

    // A row that holds a long bound's start may sort before it.
    (:sorts_before(bound), false) if bound.char_count() > width =>
      with_test(atom, :sorts_before(after_start(bound, width)))
    (:sorts_from(bound), true) if bound.char_count() > width =>
      with_test(atom, :sorts_from(after_start(bound, width)))

    // What was cut off could decide these.
    (:ends_with(text) | :contains(text), false) if text.char_count() >= width =>
      :full(atom.field, width)
    (:ends_with(_), _) | (:contains(_), false) => :atom_or_full(atom, width)

    // Whenever a text passes one of the others, so does its start.
    else => :atom(atom)
  }
}

// The result is still negated if the atom is.
fn with_test(atom: Atom, take test: Test) -> Filter { :atom(Atom { ..atom, test }) }

// A clause only drops a repeated test if its SQL is the same, and that lists a set's values in the
// set's own order. So sets that are equal once they're cut have to be in the same order too.
fn sorted_set(values: [Value]) -> Test {
  :one_of(Set.of(values.sorted_by(value => value_key(value))))
}

// Returns an upper bound that lets in the start of this one, and nothing that sorts after it.
fn after_start(bound: Str, width: Width) -> Text {
  proved require bound.char_count() > width
  claim every text: Text { is_bounded_alike(text, bound, result, width) }

  next = first_storable_after(bound.first_chars(width))
  prove every text: Text { is_bounded_alike(text, bound, next, width) } by {
    long_bounds_compare_alike(text, bound, next, width)
  }

  next
}

fn start_of(value: Value, width: Width) -> Value {
  if value is :text(text) { :text(text.first_chars(width)) } else { value }
}

// Returns false for a text that would fill the column.
fn is_short(value: Value, width: Width) -> Bool {
  if value is :text(text) { text.char_count() < width } else { true }
}
