// Turns a condition on whole records into one on rows, whose columns may hold just a text's start.

import ./atom { Atom }
import ./columns { Table, Width }
import ./condition { Condition }
import ./value { Test, Value }

// A condition on what the columns hold.
pub type Filter =
  | atom(Atom)
  // This also passes a text that fills its column, since the rest of that text is unknown.
  | atom_or_full(Atom, Width)
  | all_of(List<Filter>)
  | any_of(List<Filter>)

// A row passes each test that its whole text could pass. So a negation has to reach the tests
// before they're cut: negating one that lets extra rows in would leave matches out.
pub fn filter_for(condition: Condition, table: Table, is_negated: Bool = false) -> Filter {
  match condition {
    :field(field, test) => {
      atom = Atom { field, test, is_negated }
      if table.widths.get(field) is some(width) { cut(atom, width) } else { :atom(atom) }
    }
    :negated(inner) => filter_for(inner, table, not is_negated)
    :all_of(parts) => grouped(is_negated, parts.map(part => filter_for(part, table, is_negated)))
    :any_of(parts) =>
      grouped(not is_negated, parts.map(part => filter_for(part, table, is_negated)))
  }
}

// Leaves out the parts that every row passes.
fn grouped(is_any: Bool, take parts: List<Filter>) -> Filter {
  if is_any {
    return if parts.any(part => part is :all_of([])) { :all_of([]) } else { :any_of(parts) }
  }

  parts.retain(part => part is not :all_of([]))
  :all_of(parts)
}

fn cut(take atom: Atom, width: Width) -> Filter {
  test: Test = match (atom.test, atom.is_negated) {
    (:one_of(values), false) => :one_of(Set.of(values.map(value => start_of(value, width))))
    (:starts_with(prefix), false) => :starts_with(prefix.first_chars(width))
    (:sorts_from(bound), false) => :sorts_from(bound.first_chars(width))
    (:sorts_before(bound), true) => :sorts_before(bound.first_chars(width))

    // A row that holds the start of an unwanted text may go on differently.
    (:one_of(values), true) => :one_of(values.filter(value => is_short(value, width)))
    (:starts_with(prefix), true) if prefix.char_count() > width => Test.impossible()

    // What was cut off could decide these.
    (:ends_with(_), _) | (:contains(_), false) => return :atom_or_full(atom, width)

    // Whenever a text passes one of the others, so does its start.
    else => return :atom(atom)
  }

  if atom.is_negated and test == Test.impossible() { return :all_of([]) }
  :atom(Atom { ..atom, test })
}

fn start_of(value: Value, width: Width) -> Value {
  if value is :text(text) { :text(text.first_chars(width)) } else { value }
}

// Returns false for a text that would fill the column.
fn is_short(value: Value, width: Width) -> Bool {
  if value is :text(text) { text.char_count() < width } else { true }
}
