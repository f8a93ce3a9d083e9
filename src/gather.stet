// A large set on a joined field has alternatives for each of its texts. SQLite would try them all
// on every row, or go through one depot's rows again for each. This gathers them into lookups.
//
// Say that the alternatives are `depot = "D" and serial = "0"`, and so on up to the serial "20".
// 1. Each becomes a Combination, such as [depot exactly "D", serial exactly "0"].
// 2. Those differ only in their exact values, so they share a Lookup. Its fields are depot and
//    serial, and each gives it a Row, such as ["D", "0"].
// 3. The rows have "D" in common, so they make one Batch, with a set of values for each column.
// 4. The result is `depot = "D" and serial in ("0", "1", …, "20")`.
//
// gather.tests has this example and others, with their SQL.

import ./batch { batches_of }
import ./combination { Choice, Combination, combinations_of }
import ./filter { Filter, Listing, Row }

// Up to this many alternatives are quick enough as they are.
const max_plain_alternatives = 20

// A set is rare if there are at least this many combinations in all for each one that has it.
const combinations_per_rare_set = 20

// Up to this many batches are quick enough to try in turn, on a row that none of them passes.
const max_unlisted_batches = 20

// The result passes the same rows.
pub fn gathered(filter: Filter) -> Filter {
  match filter {
    :any_of(parts) | :all_of(parts) => {
      // The parts of an `all_of` are taken as the negations of alternatives.
      found = gather(parts, is_negated: filter is :all_of(_))
      var kept = found.lookups
      for at, part in parts {
        if not found.replaced.has(at) { kept.push(gathered(part)) }
      }

      if filter is :all_of(_) { :all_of(kept) } else { :any_of(kept) }
    }
    else => filter
  }
}

// The lookups stand for the parts at the `replaced` positions. If the example above had one more
// alternative, `serial contains "X"`, its one lookup would still replace just 0 to 20.
type Gathering { lookups: List<Filter> = [], replaced: Set<Int> = Set() }

fn gather(parts: [Filter], is_negated: Bool) -> Gathering {
  if parts.size <= max_plain_alternatives { return Gathering {} }

  var combinations = List<Combination>(), replaced = Set<Int>()
  for at, part in parts {
    if part is not :atom(_) and combinations_of(part, is_negated) is some(found) {
      combinations.append(found)
      replaced.put(at)
    }
  }

  groups =
    with_rare_sets_spread(combinations).group_by(combination => without_exact_values(combination))

  // It's only worth doing if many parts give way to fewer lookups.
  if replaced.size <= max(max_plain_alternatives, groups.size) { return Gathering {} }

  lookups = groups.map((_, alike) => {
    lookup = Lookup(alike)
    if is_negated { lookup.negated_filter() } else { lookup.filter() }
  })

  Gathering { lookups, replaced }
}

// Combinations can share a lookup if they differ only in their exact values.
fn without_exact_values(combination: Combination) -> Combination {
  combination.map(choice => if choice.wanted is :exactly(_) {
    Choice { field: choice.field, wanted: :exactly(none) }
  } else {
    choice
  })
}

// A recoded part can give each text a set of its own, and then no two would share a lookup. So a
// combination with a rare set, such as `serial among ("7", "old7")`, gives one for each of its
// values. Only one set of a combination is spread, so that they can't multiply.
fn with_rare_sets_spread(take combinations: List<Combination>) -> List<Combination> {
  var counts = Map<Choice, Int>(), spread = List<Combination>()
  for combination in combinations {
    for choice in combination {
      if choice.wanted is :among(_) { counts.increment(choice) }
    }
  }

  max_rare_count = combinations.size / combinations_per_rare_set
  for combination in take combinations {
    if combination.find_min_by(choice => counts.get(choice) else Int.max_value()) is some(at)
        and combination[at].wanted is :among(values)
        and counts[combination[at]] <= max_rare_count {
      for value in values {
        exact = Choice { field: combination[at].field, wanted: :exactly(value) }
        spread.push(combination[..at] + [exact] + combination[at + 1..])
      }
    } else {
      spread.push(combination)
    }
  }

  spread
}

// Stands for combinations that differ only in their exact values. A row meets one of those if it
// meets all the `common_choices`, and the columns of the `fields` hold one of the `rows`.
type Lookup { common_choices: List<Choice>, fields: List<Text>, rows: List<Row> }

fn Lookup.new(alike: [Combination]) -> Lookup {
  Lookup {
    common_choices: alike[0].filter(choice => choice.wanted is not :exactly(_)),
    fields: alike[0].filter(choice => choice.wanted is :exactly(_)).map(choice => choice.field),
    rows: Set.of(alike.map(combination => exact_values(combination))).keys(),
  }
}

fn exact_values(combination: Combination) -> Row {
  var row = Row()
  for choice in combination {
    if choice.wanted is :exactly(value) { row.push(value) }
  }

  row
}

// Passes a row that meets one of the combinations. An index can serve the batches. It can't serve
// a listing, but that's exact, and takes just one step for each row.
fn Lookup.filter(take self) -> Filter {
  batches = batches_of(@rows)
  is_wrong_unlisted = batches.any(batch => batch.passes_other_rows())
  is_slow_unlisted = batches.size > max_unlisted_batches

  var parts = @common_choices.map(choice => choice.filter())
  if is_wrong_unlisted or is_slow_unlisted {
    parts.push(:listed(Listing { fields: @fields, rows: take @rows, is_negated: false }))
  }

  parts.push(:any_of(batches.map(batch => batch.filter(@fields))))
  :all_of(parts)
}

// Passes a row that meets none of the combinations. No index serves that, so it has no batches.
fn Lookup.negated_filter(take self) -> Filter {
  var parts = @common_choices.map(choice => choice.filter(is_negated: true))
  if not @fields.is_empty() {
    parts.push(:listed(Listing { fields: @fields, rows: take @rows, is_negated: true }))
  }

  :any_of(parts)
}
