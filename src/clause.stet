// Turns a plan into a clause for SQLite, and says what that leaves to check.

import ./columns { Table }
import ./condition { Condition, mentions }
import ./expression { NestedTooDeeply }
import ./filter { Filter, filter_for }
import ./gather { gathered }
import ./plan { Plan }
import ./restrict { restrict_to_columns }
import ./sqlite { translate }

pub type Clause {
  // One expression to put after WHERE. It needs no brackets before `AND …`.
  pub readonly sql: Text,
  // The old fields that the screen names and that have no column, sorted, each once.
  pub readonly fields_without_column: List<Text>,
  // True if the clause alone decides, so that the database can count or page the matches.
  pub readonly is_exact: Bool,
}

pub fn make_clause(plan: Plan, table: Table) -> Clause fails NestedTooDeeply {
  claim if succeeds {
    every name: Text {
      result.fields_without_column.has(name)
        == (mentions(plan.screen, name) and not table.columns.has(name))
    }
  }

  claim if succeeds {
    result.is_exact
      == (result.fields_without_column.is_empty()
        and plan.is_exact()
        and every name: Text { not (mentions(plan.screen, name) and table.widths.has(name)) })
  }

  var names = Set<Text>()
  collect_fields(plan.screen, edit names)
  fields_without_column = names.keys().filter(name => not table.columns.has(name)).sorted()
  has_width = names.any(name => table.widths.has(name))
  is_exact = fields_without_column.is_empty() and not has_width and plan.is_exact()
  Clause { sql: sql_for(clause_filter(plan, table), table), fields_without_column, is_exact }
}

// The filter that the plan's clause spells out in SQL. proved.stet's claims are about this.
pub fn clause_filter(plan: Plan, table: Table) -> Filter {
  filter_for(restrict_to_columns(plan.screen, table), table)
}

// Gathering can add levels, and that mustn't get a clause refused.
fn sql_for(filter: Filter, table: Table) -> Text fails NestedTooDeeply {
  expression = translate(gathered(filter), table) catch NestedTooDeeply {} {
    translate(filter, table)
  }

  expression.sql
}

fn collect_fields(condition: Condition, edit names: Set<Text>) {
  claim every name: Text {
    names.has(name) == ((old names).has(name) or mentions(condition, name))
  }

  match condition {
    :field(name, _) => names.put(name)
    :negated(inner) => collect_fields(inner, edit names)
    :all_of(parts) | :any_of(parts) => for part in parts { collect_fields(part, edit names) }
  }
}
