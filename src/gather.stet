// A large set on a joined field has alternatives for each of its texts. SQLite would try them all
// on every row, or go through one depot's rows again for each. This gathers them into lookups.
//
// Say that the alternatives are `depot = "D" and serial = "0"`, and so on up to the serial "20".
// 1. Each becomes a Combination, such as [depot exactly "D", serial exactly "0"].
// 2. Those differ only in their exact values, so they share a lookup. Its fields are depot and
//    serial, and each gives it a Row, such as ["D", "0"].
// 3. The rows have "D" in common, so they make one Batch, with a set of values for each column.
// 4. The result is `depot = "D" and serial in ("0", "1", …, "20")`.
//
// gather.tests has this example and others, with their SQL.

import ./combination { Choice, Combination, combinations_of }
import ./filter { Filter, Row }
import ./value { Value }

// Up to this many alternatives are quick enough as they are.
const max_plain_alternatives = 20

// A set is rare if there are at least this many combinations in all for each one that has it.
const combinations_per_rare_set = 20

// Up to this many batches are quick enough to try in turn, on a row that none of them passes.
const max_unlisted_batches = 20

// An index may be searched this many times for one value. If more rows have it, it's a common one.
const max_searches_per_value = 20

// SQLite's time to prepare alternatives grows with their square, and is about a second for these.
const max_alone = 10_000

// An index on several columns is searched for every way to pick one value from each of their sets.
const max_searches_per_row = 1000.0

// The result passes the same rows.
pub fn gathered(filter: Filter) -> Filter {
  match filter {
    :any_of(parts) | :all_of(parts) => {
      // The parts of an `all_of` are taken as the negations of alternatives.
      found = gather(parts, is_negated: filter is :all_of(_))
      var kept = found.lookups
      for at, part in parts {
        if not found.replaced.has(at) { kept.push(gathered(part)) }
      }

      if filter is :all_of(_) { :all_of(kept) } else { :any_of(kept) }
    }
    else => filter
  }
}

// The lookups stand for the parts at the `replaced` positions. If the example above had one more
// alternative, `serial contains "X"`, its one lookup would still replace just 0 to 20.
type Gathering { lookups: List<Filter> = [], replaced: Set<Int> = Set() }

fn gather(parts: [Filter], is_negated: Bool) -> Gathering {
  if parts.size <= max_plain_alternatives { return Gathering {} }

  var combinations = List<Combination>(), replaced = Set<Int>()
  for at, part in parts {
    if part is not :atom(_) and combinations_of(part, is_negated) is some(found) {
      combinations.append(found)
      replaced.put(at)
    }
  }

  groups = with_rare_sets_spread(combinations).group_by(combination => outline(combination))
  if replaced.size <= max(max_plain_alternatives, groups.size) { return Gathering {} }
  Gathering { lookups: groups.map((_, alike) => lookup(alike, is_negated)), replaced }
}

// Combinations can share a lookup if they differ only in their exact values.
fn outline(combination: Combination) -> Combination {
  combination.map(choice => if choice.wanted is :exactly(_) {
    Choice { field: choice.field, wanted: :exactly(none) }
  } else {
    choice
  })
}

// A recoded part can give each text a set of its own, and then no two would share a lookup. Only
// one set of a combination is spread, so that they can't multiply.
fn with_rare_sets_spread(take combinations: List<Combination>) -> List<Combination> {
  var counts = Map<Choice, Int>(), spread = List<Combination>()
  for combination in combinations {
    for choice in combination {
      if choice.wanted is :among(_) { counts.increment(choice) }
    }
  }

  max_rare_count = combinations.size / combinations_per_rare_set
  for combination in take combinations {
    if combination.find_min_by(choice => counts.get(choice) else Int.max_value()) is some(at)
        and combination[at].wanted is :among(values)
        and counts[combination[at]] <= max_rare_count {
      for value in values {
        exact = Choice { field: combination[at].field, wanted: :exactly(value) }
        spread.push(combination[..at] + [exact] + combination[at + 1..])
      }
    } else {
      spread.push(combination)
    }
  }

  spread
}

// `:listed` takes one lookup for each row, but no index can serve it. So beside it go batches of
// the same values, as a set for each column.
fn lookup(alike: [Combination], is_negated: Bool) -> Filter {
  var fields = List<Text>(), parts = List<Filter>()
  for choice in alike[0] {
    if choice.wanted is :exactly(_) {
      fields.push(choice.field)
    } else {
      parts.push(choice.filter(is_negated))
    }
  }

  rows = Set.of(alike.map(combination => exact_values(combination))).keys()
  if is_negated {
    if not fields.is_empty() { parts.push(:listed(fields, rows, true)) }
    return :any_of(parts)
  }

  batches = batches_of(rows)
  if batches.size > max_unlisted_batches or batches.any(batch => batch.searches_per_row > 1.0) {
    parts.push(:listed(fields, rows, false))
  }

  parts.push(:any_of(batches.map(batch => batch.filter(fields))))
  :all_of(parts)
}

fn exact_values(combination: Combination) -> Row {
  var row = Row()
  for choice in combination {
    if choice.wanted is :exactly(value) { row.push(value) }
  }

  row
}

// Rows that have a common value go together, so that an index isn't searched for it again and
// again. Any other stays alone, since an index on several columns can then go straight to it.
fn batches_of(rows: [Row]) -> List<Batch> {
  var counts = Map<(Int, Value?), Int>()
  for row in rows {
    for at, value in row { counts.increment((at, value)) }
  }

  var together = List<Row>(), alone = List<Row>()
  for row in rows {
    is_common = List
      .filled_by(row.size, at => counts[(at, row[at])])
      .any(count => count > max_searches_per_value)
    if is_common { together.push(row) } else { alone.push(row) }
  }

  if alone.size > max_alone { together.append(replace(edit alone, [])) }
  by_nulls = together.group_by(row => row.map(value => value is none))
  by_nulls.map((_, alike) => Batch(alike)) + alone.map(row => Batch([row]))
}

// The different values of each column in some rows, which have NULL in the same columns. If
// `searches_per_row` is 1, then every way to pick a value from each column is one of those rows.
type Batch { columns: List<List<Value?>>, searches_per_row: F64 }

fn Batch.new(rows: [Row]) -> Batch {
  columns = List.filled_by(rows[0].size, at => Set.of(rows.map(row => row[at])).keys())
  var searches = 1.0
  for values in columns { searches *= F64(values.size) }
  Batch { columns, searches_per_row: searches / F64(rows.size) }
}

// SQLite can search an index for any one set that's written as two halves, but not for two at once.
fn Batch.filter(self, fields: [Text]) -> Filter {
  pieces = if @searches_per_row > max_searches_per_row { 2 } else { 1 }
  :all_of(List.filled_by(fields.size, at => {
    values = @columns[at]
    Filter.any_of(
      values.chunks(values.size.ceil_div(pieces)).map(piece => is_among(fields[at], piece))
    )
  }))
}

fn is_among(field: Str, values: [Value?]) -> Filter {
  if values is [only] { return Choice { field, wanted: :exactly(only) }.filter() }
  Choice {
    field,
    wanted: :among(values.map(value => value else panic("NULL comes alone"))),
  }.filter()
}
