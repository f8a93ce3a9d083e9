// The package's promises, stated with the calls that its users make.

import ./backfilter { Condition, Mapping, Plan, Record, Table, Value, field, rewrite, where_clause }
import ./src/clause { clause_filter }
import ./src/columns { fills_no_column, fits_table }
import ./src/condition {
  can_give, hiding_keeps_the_true_answer, hiding_other_fields_changes_nothing, mentions,
}
import ./src/filter { is_whole_for, selects }
import ./src/mapping { can_convert, is_real }
import ./src/plan { names_no_join, with_joins_hidden }
import ./src/scale { scaled }
import ./src/value { PartialRecord }

pub proof fn screen_loses_no_match(
  wanted: Condition,
  mapping: Mapping,
  max_splits: Size,
  record: Record,
) {
  claim if rewrite(wanted, mapping, max_splits) returns plan
      and mapping.convert(record) returns converted {
    if wanted.matches(converted) { plan.screen.matches(record) }
  }
}

pub proof fn matches_are_the_same(
  wanted: Condition,
  mapping: Mapping,
  max_splits: Size,
  record: Record,
) {
  claim if rewrite(wanted, mapping, max_splits) returns plan
      and mapping.convert(record) returns converted {
    wanted.matches(converted) == (plan.screen.matches(record) and plan.remainder.matches(converted))
  }
}

pub proof fn select_finds_the_matches(
  wanted: Condition,
  mapping: Mapping,
  max_splits: Size,
  record: Record,
) {
  claim if rewrite(wanted, mapping, max_splits) returns plan
      and mapping.convert(record) returns converted {
    plan.select(record) == if wanted.matches(converted) { some(converted) } else { none }
  }
}

pub proof fn unconvertible_record_is_never_a_match(
  wanted: Condition,
  mapping: Mapping,
  max_splits: Size,
  record: Record,
) {
  claim if rewrite(wanted, mapping, max_splits) returns plan and not can_convert(mapping, record) {
    if plan.screen.matches(record) {
      plan.select(record) fails error and is_real(error, mapping, record)
    } else {
      plan.select(record) is none
    }
  }
}

pub proof fn only_a_join_loosens_the_screen(
  wanted: Condition,
  mapping: Mapping,
  max_splits: Size,
  record: Record,
) {
  claim if rewrite(wanted, mapping, max_splits) returns plan
      and mapping.convert(record) returns converted {
    if plan.is_exact() or names_no_join(wanted, mapping) {
      plan.screen.matches(record) == wanted.matches(converted)
    }
  }
}

pub proof fn only_a_join_leaves_a_remainder(wanted: Condition, mapping: Mapping, max_splits: Size) {
  claim if rewrite(wanted, mapping, max_splits) returns plan {
    if names_no_join(wanted, mapping) { plan.is_exact() }
  }
}

// However a condition mixes joined fields with others, the screen excludes every record that the
// others rule out. So a bound on kilos is enforced even beside a test of a joined name.
pub proof fn screen_uses_every_unjoined_test(
  wanted: Condition,
  mapping: Mapping,
  max_splits: Size,
  record: Record,
) {
  claim if rewrite(wanted, mapping, max_splits) returns plan
      and mapping.convert(record) returns converted {
    if plan.screen.matches(record) {
      can_give(wanted, true, with_joins_hidden(converted, mapping))
    }
  }
}

// The rule on rounded bounds in plain arithmetic, whatever else the mapping holds.
pub proof fn bound_passes_just_what_rounds_into_range(
  name: Text,
  low: Int,
  high: Int,
  mapping: Mapping,
  max_splits: Size,
  record: Record,
) {
  claim if mapping.fields.get(name) is some(:scaled(:stored(old_name), scale))
      and record.get(old_name) is some(:whole(number))
      and mapping.convert(record) succeeds {
    rewrite(field(name).between(low, high), mapping, max_splits).screen.matches(record)
      == (low <= scaled(scale, number) <= high)
  }
}

// A proof can't see what SQLite does. So the next four are about the filter that a clause spells
// out, on the row that the table has for a record.
spec fn is_selected(plan: Plan, table: Table, record: Record) -> Bool {
  selects(clause_filter(plan, table), table, record)
}

pub proof fn clause_passes_what_the_screen_could(plan: Plan, table: Table, record: Record) {
  require fits_table(record, table)

  spec is_whole = is_whole_for(plan.screen, table, record)

  claim if where_clause(plan, table) returns clause {
    could_pass =
      can_give(plan.screen, true, PartialRecord { record, hidden: clause.fields_without_column })
    if could_pass or is_whole { is_selected(plan, table, record) == could_pass }
  }

  claim if where_clause(plan, table) returns clause {
    if clause.fields_without_column.is_empty() and is_whole or plan.screen.matches(record) {
      is_selected(plan, table, record) == plan.screen.matches(record)
    }
  }

  if where_clause(plan, table) returns clause {
    row = PartialRecord { record, hidden: clause.fields_without_column }
    hiding_keeps_the_true_answer(plan.screen, row)
    if row.hidden.is_empty() { hiding_other_fields_changes_nothing(plan.screen, true, row) }
  }
}

pub proof fn widths_change_nothing_for_short_texts(
  plan: Plan,
  narrow: Table,
  wide: Table,
  record: Record,
) {
  require identical(narrow.columns, wide.columns) and wide.widths.is_empty()
  require fits_table(record, narrow) and fills_no_column(record, narrow)
  claim if where_clause(plan, narrow) succeeds and where_clause(plan, wide) succeeds {
    is_selected(plan, narrow, record) == is_selected(plan, wide, record)
  }
}

pub proof fn clause_loses_no_match(
  wanted: Condition,
  mapping: Mapping,
  max_splits: Size,
  table: Table,
  record: Record,
) {
  require fits_table(record, table)
  claim if rewrite(wanted, mapping, max_splits) returns plan
      and where_clause(plan, table) succeeds
      and mapping.convert(record) returns converted {
    if wanted.matches(converted) { is_selected(plan, table, record) }
  }

  if rewrite(wanted, mapping, max_splits) returns plan {
    clause_passes_what_the_screen_could(plan, table, record)
  }
}

pub proof fn exact_clause_passes_only_matches(
  wanted: Condition,
  mapping: Mapping,
  max_splits: Size,
  table: Table,
  record: Record,
) {
  require fits_table(record, table)
  claim if rewrite(wanted, mapping, max_splits) returns plan
      and where_clause(plan, table) returns clause
      and mapping.convert(record) returns converted {
    if clause.is_exact and is_selected(plan, table, record) { wanted.matches(converted) }
  }

  if rewrite(wanted, mapping, max_splits) returns plan {
    clause_passes_what_the_screen_could(plan, table, record)
  }
}

pub proof fn value_builders_match_as_described(
  name: Text,
  value: Value,
  values: [Value],
  record: Record,
) {
  spec found = record.get(name)

  claim field(name).is_present().matches(record) == record.has(name)
  claim field(name).is_missing().matches(record) != record.has(name)
  claim field(name).equals(value).matches(record) == (found == value)
  claim field(name).one_of(values).matches(record) == (found is some(held) and values.has(held))
}

pub proof fn number_builders_match_as_described(name: Text, low: Int, high: Int, record: Record) {
  spec found = record.get(name)

  claim field(name).between(low, high).matches(record)
    == (found is some(:whole(number)) and low <= number <= high)
  claim field(name).at_least(low).matches(record)
    == (found is some(:whole(number)) and number >= low)
  claim field(name).at_most(high).matches(record)
    == (found is some(:whole(number)) and number <= high)
  claim field(name).above(low).matches(record) == (found is some(:whole(number)) and number > low)
  claim field(name).below(high).matches(record) == (found is some(:whole(number)) and number < high)
}

pub proof fn text_builders_match_as_described(name: Text, given: Text, record: Record) {
  spec found = record.get(name)

  claim field(name).starts_with(given).matches(record)
    == (found is some(:text(text)) and text.starts_with(given))
  claim field(name).ends_with(given).matches(record)
    == (found is some(:text(text)) and text.ends_with(given))
  claim field(name).contains(given).matches(record)
    == (found is some(:text(text)) and text.contains(given))
  claim field(name).sorts_from(given).matches(record)
    == (found is some(:text(text)) and text >= given)
  claim field(name).sorts_before(given).matches(record)
    == (found is some(:text(text)) and text < given)
}

spec fn names_just(condition: Condition, name: Str) -> Bool {
  mentions(condition, name)
    and every other: Text { other == name or not mentions(condition, other) }
}

// `rewrite` can only refuse a misspelled name that's still in the condition.
pub proof fn builders_name_just_their_field(
  name: Text,
  value: Value,
  values: [Value],
  low: Int,
  high: Int,
  given: Text,
) {
  claim names_just(field(name).is_present(), name)
  claim names_just(field(name).is_missing(), name)
  claim names_just(field(name).equals(value), name)
  claim names_just(field(name).one_of(values), name)
  claim names_just(field(name).between(low, high), name)
  claim names_just(field(name).at_least(low), name)
  claim names_just(field(name).at_most(high), name)
  claim names_just(field(name).above(low), name)
  claim names_just(field(name).below(high), name)
  claim names_just(field(name).starts_with(given), name)
  claim names_just(field(name).ends_with(given), name)
  claim names_just(field(name).contains(given), name)
  claim names_just(field(name).sorts_from(given), name)
  claim names_just(field(name).sorts_before(given), name)
}
