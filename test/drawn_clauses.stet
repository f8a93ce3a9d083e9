// Has SQLite run the clauses of drawn searches on drawn tables, and compares the rows with the
// model's. An argument sets the number of tables, for a longer search.

import backfilter {
  Clause, Column, Condition, Kind, Plan, Record, Table, Test, Value, rewrite, where_clause,
}
import tasks
import /tests/support/database { Database, check, declaration }
import /tests/support/drawing { Drawer, Palette, full_palette }
import /tests/support/model { Query, Shape }

const awkward_pieces: List<Text> = [
  "A",
  "7",
  "'",
  "\"",
  "%",
  "_",
  "*",
  "[",
  "\\",
  "\n",
  "\0",
  "\x01",
  "\x7f",
  "é",
  "\u{d7ff}",
  "\u{feff}",
  "\u{ffff}",
  "\u{10ffff}",
]

const usual_kinds: List<(Text, Kind)> = [("number", :whole), ("text", :text), ("flag", :flag)]

fn main() {
  count = if Env.args() is [given] { given.to_int() else panic("give a number") } else { 150 }
  tasks.all(() => compare(count, has_widths: false), () => compare(count, has_widths: true))
}

fn compare(count: Int, has_widths: Bool) {
  var outcomes = Map<Text, Int>()
  for seed in 0..count {
    // With only a few pieces at a time, texts often have some in common.
    var chooser = Drawer(u32(seed))
    pieces: List<Text> = ["a", " ", chooser.pick(awkward_pieces), chooser.pick(awkward_pieces)]
    var drawer = Drawer(u32(seed), Palette { ..copy full_palette, pieces })
    store = draw_store(edit drawer, has_widths)
    searches = List.filled_by(44, at => draw_search(edit drawer, store, is_large_set: at >= 40))
    for at, rows in store.database.select_each(searches.map(search => search.clause.sql)) {
      for row, record in store.records {
        outcomes.increment(judge(searches[at], store.table, record, rows.has(row)))
      }
    }
  }

  Console.print("{outcomes}")
  kinds = if has_widths { 6 } else { 5 }
  check(outcomes.size == kinds and outcomes.all((_, seen) => seen >= count), "an outcome is rare")
}

// The records are whole. The database only has the fields that the table describes, cut to width.
type Store { table: Table, records: List<Record>, database: Database }

fn draw_store(edit drawer: Drawer, has_widths: Bool) -> Store {
  var table = Table()
  for (stem, usual) in usual_kinds {
    for at in 0..3 {
      if drawer.one_in(8) { continue }
      kind = if drawer.one_in(15) { drawer.pick(Kind.all) } else { usual }
      column = Column { name: "old_{stem}{at}", kind, is_nullable: not drawer.one_in(3) }
      if has_widths and kind is :text and not drawer.one_in(4) {
        table.describe_narrow("{stem}{at}", column, width: drawer.pick([1, 2, 2, 3, 4]))
      } else {
        table.describe("{stem}{at}", column)
      }
    }
  }

  records = List.filled_by(30, _ => draw_record(edit drawer, table))
  rows = records.map(record => table.columns.keys().map(name => cell_of(record, name, table)))
  declarations = table.columns.map(
    (_, column) => "{declaration(column)} COLLATE {drawer.pick(["BINARY", "NOCASE", "RTRIM"])}"
  )

  var database = Database(declarations.join(", "), rows)
  for _, column in table.columns {
    if not drawer.one_in(3) { database.index(column.name) }
  }

  Store { table, records, database }
}

fn cell_of(record: Record, name: Str, table: Table) -> Value? {
  if full_cell(record, name, table) is some(start) { :text(start) } else { record.get(name) }
}

// Returns what the column holds, if the field's text fills its width.
fn full_cell(record: Record, name: Str, table: Table) -> Text? {
  width = try table.widths.get(name)
  :text(text) = try record.get(name) else return none
  chars = text.char_list()
  if chars.size < width { return none }
  chars[..width].map(char => "{char}").join("")
}

fn draw_record(edit drawer: Drawer, table: Table) -> Record {
  var record = drawer.record()
  for name, column in table.columns {
    record[name] = match column.kind {
      :whole => :whole(drawer.number())
      :text if table.widths.has(name) => :text(storable(drawer.text() + drawer.text()))
      :text => :text(storable(drawer.text()))
      :flag => :flag(drawer.one_in(2))
    }

    if column.is_nullable and drawer.one_in(4) { record.swap_remove(name) }
  }

  record
}

fn storable(text: Str) -> Text { text.replace("\0", "\x01") }

type Search { shape: Shape, query: Query, plan: Plan, clause: Clause }

fn draw_search(edit drawer: Drawer, store: Store, is_large_set: Bool) -> Search {
  shape = drawer.shape()
  var samples = List<Record>()
  for record in store.records {
    if shape.convert(record) is :converted(converted) { samples.push(converted) }
  }

  var query = drawer.query(samples, depth: drawer.pick([0, 2, 3]))
  if is_large_set {
    query = drawer.large_set(samples)
  } else if drawer.one_in(8) {
    query = :any_of(
      List.filled_by(60, _ => Query.all_of(List.filled_by(4, _ => drawer.query(samples, depth: 0))))
    )
    if drawer.one_in(2) { query = :negated(query) }
  }

  plan = rewrite(query.build(), shape.build(), max_splits: drawer.pick([2, 256]))
  clause = where_clause(plan, store.table)

  absent = Set.of(names_in(plan.screen)).keys().filter(name => not store.table.columns.has(name))
  check(clause.fields_without_column == absent.sorted(), "the wrong fields for {plan.screen}")
  is_whole =
    absent.is_empty() and not names_in(plan.screen).any(name => store.table.widths.has(name))
  check(clause.is_exact == (is_whole and plan.is_exact()), "wrong about {plan.screen}")
  Search { shape, query, plan, clause }
}

// Checks what SQLite did with one record, and returns what kind of case that was.
fn judge(search: Search, table: Table, record: Record, is_selected: Bool) -> Text {
  // Widths may only add a row, and only if a text that fills its column could end so as to pass.
  screen = search.plan.screen
  if is_selected != could_give(screen, true, table, record, may_end_otherwise: false) {
    if is_selected and could_give(screen, true, table, record, may_end_otherwise: true) {
      if search.clause.is_exact { refuse("doesn't decide alone", search, record) }
      return "fetched for its start"
    }

    refuse("isn't the screen's answer", search, record)
  }

  :converted(converted) = search.shape.convert(record) else return "can't be converted"
  match (search.query.is_true_of(converted), is_selected, search.clause.is_exact) {
    (true, false, _) => refuse("loses a match", search, record)
    (false, true, true) => refuse("doesn't decide alone", search, record)
    (true, true, true) => "a match by the clause alone"
    (true, true, false) => "a match once it's checked"
    (false, true, false) => "fetched, and then rejected"
    (false, false, _) => "never fetched"
  }
}

fn refuse(complaint: Str, search: Search, record: Record) -> never {
  Console.print("{search.clause.sql}\n{complaint} for {search.plan.screen}\non {record}")
  panic("a clause is wrong")
}

// Each test of a field without a column can come out either way.
fn could_give(
  condition: Condition,
  answer: Bool,
  table: Table,
  record: Record,
  may_end_otherwise: Bool,
) -> Bool {
  match (condition, answer) {
    (:field(name, test), _) => {
      if not table.columns.has(name) or condition.matches(record) == answer { return true }
      start = full_cell(record, name, table) else return false
      may_end_otherwise
        and continuations(start, test).any(text => test.accepts(:text(text)) == answer)
    }
    (:negated(inner), _) => could_give(inner, not answer, table, record, may_end_otherwise)
    (:all_of(parts), true) | (:any_of(parts), false) =>
      parts.all(part => could_give(part, answer, table, record, may_end_otherwise))
    (:all_of(parts), false) | (:any_of(parts), true) =>
      parts.any(part => could_give(part, answer, table, record, may_end_otherwise))
  }
}

// Returns enough texts with this start to give each answer that the test can. No drawn text has Z.
fn continuations(start: Str, test: Test) -> List<Text> {
  wanted: List<Text> = match test {
    :present | :between(_, _) => []
    :one_of(values) => values.filter_map(value => if value is :text(text) { text } else { none })
    :starts_with(text) | :sorts_from(text) | :sorts_before(text) => [text]
    :ends_with(text) | :contains(text) => [start + text]
  }

  (wanted + [start, start + "Z"])
    .map(text => storable(text))
    .filter(text => text.starts_with(start))
}

fn names_in(condition: Condition) -> List<Text> {
  match condition {
    :field(name, _) => [name]
    :negated(inner) => names_in(inner)
    :all_of(parts) | :any_of(parts) => parts.flat_map(part => names_in(part))
  }
}
