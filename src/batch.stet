// Writes the rows of a lookup as tests that an index can serve.
//
// A batch has a set for each column. So the batch of the rows ["D", "1"], ["D", "2"] and ["E", "1"]
// is `depot in ("D", "E") and serial in ("1", "2")`. It passes all of its rows, and may pass
// others, as this one does ["E", "2"].

import ./combination { Choice }
import ./filter { Filter, Row }
import ./value { Value }

// An index may be searched this many times for one value. If more rows have it, it's a common one.
const max_searches_per_value = 20

// SQLite's time to prepare alternatives grows with their square, and is about a second for these.
const max_alone = 10_000

// An index on several columns is searched for every way to pick one value from each of their sets.
const max_searches_per_row = 1000

// The different values of each column in some rows. Those rows are all different, and have NULL in
// the same columns.
pub type Batch { columns: List<List<Value?>>, row_count: Size }

// Rows that have a common value go together, so that an index isn't searched for it again and
// again. Any other stays alone, since an index on several columns can then go straight to it.
// No row may be given twice, since `passes_other_rows` goes by their number.
pub fn batches_of(rows: [Row]) -> List<Batch> {
  var counts = Map<(Int, Value?), Int>()
  for row in rows {
    for at, value in row { counts.increment((at, value)) }
  }

  var together = List<Row>(), alone = List<Row>()
  for row in rows {
    repeats = List.filled_by(row.size, at => counts[(at, row[at])])
    is_common = repeats.any(count => count > max_searches_per_value)
    if is_common { together.push(row) } else { alone.push(row) }
  }

  if alone.size > max_alone { together.append(replace(edit alone, [])) }
  by_nulls = together.group_by(row => row.map(value => value is none))
  by_nulls.map((_, alike) => Batch(alike)) + alone.map(row => Batch([row]))
}

fn Batch.new(rows: [Row]) -> Batch {
  columns = List.filled_by(rows[0].size, at => Set.of(rows.map(row => row[at])).keys())
  Batch { columns, row_count: rows.size }
}

// Returns true if the batch's filter passes some row that the batch wasn't made from.
pub fn Batch.passes_other_rows(self) -> Bool { @passes_more_than(@row_count) }

// The filter passes a row for each way to pick one value from every column.
fn Batch.passes_more_than(self, count: Int) -> Bool {
  var ways = 1
  for values in @columns { ways = ways.checked_mul(values.size) else return true }
  ways > count
}

// SQLite can search an index for any one set that's written as two halves, but not for two at once.
pub fn Batch.filter(self, fields: [Text]) -> Filter {
  pieces = if @passes_more_than(max_searches_per_row * @row_count) { 2 } else { 1 }
  :all_of(List.filled_by(fields.size, at => {
    values = @columns[at]
    Filter.any_of(
      values.chunks(values.size.ceil_div(pieces)).map(piece => is_among(fields[at], piece))
    )
  }))
}

fn is_among(field: Str, values: [Value?]) -> Filter {
  if values is [only] { return Choice { field, wanted: :exactly(only) }.filter() }
  Choice {
    field,
    wanted: :among(values.map(value => value else panic("NULL comes alone"))),
  }.filter()
}
