// A clause has to select the same rows whatever indexes the table has, before and after ANALYZE.
// An argument sets the number of tables, for a longer search.

import backfilter { Column, Condition, Kind, Table, Value, field, rewrite, where_clause }
import /tests/support/database { Database, Row, check, declaration, record_of }
import /tests/support/drawing { Drawer }
import /tests/support/tables { keeping_fields_of }

const names: List<Text> = ["id", "a", "b", "c"]
const indexed: List<Text> = ["a b c", "a b c", "a b", "a b id", "b a c", "b c", "c"]

fn main() {
  count = if Env.args() is [given] { given.to_int() else panic("give a number") } else { 40 }
  for seed in 0..count { compare(u32(seed)) }
}

fn compare(seed: u32) {
  var drawer = Drawer(seed), table = Table()
  var declarations = List<Text>()
  for name in names {
    kind: Kind = if name == "id" or drawer.one_in(2) { :whole } else { :text }
    is_nullable = name != "id" and drawer.one_in(2)
    table.describe(name, Column { name, kind, is_nullable })
    constraint = if name == "id" { "PRIMARY KEY" } else if is_nullable { "" } else { "NOT NULL" }
    declarations.push("{declaration(table.columns[name])} {constraint}")
  }

  rows = List.filled_by(drawer.pick([10, 30, 100]), at => draw_row(edit drawer, table, at))
  records = rows.map(row => record_of(names, row))
  searches = List.filled_by(150, _ => draw_search(edit drawer, table))
  mapping = keeping_fields_of(table)
  clauses = searches.map(wanted => where_clause(rewrite(wanted, mapping), table).sql)

  var database = Database(declarations.join(", "), rows)
  for _ in 0..drawer.pick([1, 1, 3]) {
    columns = drawer.pick(indexed)
    database.index(columns.words().map(name => name + drawer.pick(["", " DESC"])).join(", "))
  }

  for is_analyzed in [false, true] {
    if is_analyzed { database.execute("ANALYZE") }
    for at, found in database.select_each(clauses) {
      expected =
        List.filled_by(rows.size, row => row).filter(row => searches[at].matches(records[row]))
      check(found == expected, "table {seed} gave {found}, and not {expected}: {clauses[at]}")
    }
  }
}

// A few values are common and the rest are unique, so that the statistics sway the planner.
fn draw_row(edit drawer: Drawer, table: Table, at: Int) -> Row {
  var row: Row = [:whole(at + 1)]
  for name in names[1..] {
    column = table.columns[name]
    is_unique = name != "c" and drawer.one_in(2)
    value = if is_unique { value_for(column.kind, at) } else { common(edit drawer, column) }
    row.push(if column.is_nullable and drawer.one_in(4) { none } else { value })
  }

  row
}

fn common(edit drawer: Drawer, column: Column) -> Value {
  value_for(column.kind, if column.name == "a" { 0 } else { drawer.pick([0, 1, 2, 3, 4, 5]) })
}

fn value_for(kind: Kind, number: Int) -> Value {
  if kind is :text { :text("{number}") } else { :whole(number) }
}

// An index only serves its later columns once the earlier ones have an equality or a set.
fn draw_search(edit drawer: Drawer, table: Table) -> Condition {
  (a, b) = (draw_set(edit drawer, table.columns["a"]), draw_set(edit drawer, table.columns["b"]))
  last = draw_test(edit drawer, table.columns[drawer.pick(["c", "c", "id"])])
  other = if drawer.one_in(10) {
    draw_listing(edit drawer, table)
  } else {
    draw_test(edit drawer, table.columns[drawer.pick(names)])
  }

  drawer.pick([
    Condition.all_of([a, b, last]),
    :all_of([a, b, last, other]),
    :all_of([a, last, other]),
    :all_of([b, last, other]),
    :all_of([a, b, :any_of([last, other])]),
    :all_of([last, :any_of([:all_of([a, b]), other])]),
    :any_of([:all_of([a, b, last]), other]),
    :all_of([last, other]),
    :negated(other),
  ])
}

// Lists the values of several columns in many rows, as a large set on a joined field does.
fn draw_listing(edit drawer: Drawer, table: Table) -> Condition {
  listed = names.filter(_ => not drawer.one_in(4))
  :any_of(List.filled_by(drawer.pick([30, 200]), at => {
    record = record_of(names, draw_row(edit drawer, table, at))
    Condition.all_of(listed.map(name => match record.get(name) {
      some(value) => field(name).equals(value)
      none => field(name).is_missing()
    }))
  }))
}

fn draw_set(edit drawer: Drawer, column: Column) -> Condition {
  size = drawer.pick([1, 2, 4, 9])
  field(column.name).one_of(List.filled_by(size, _ => common(edit drawer, column)))
}

fn draw_test(edit drawer: Drawer, column: Column) -> Condition {
  tested = field(column.name)
  ranges: List<Condition> = match common(edit drawer, column) {
    :whole(bound) => [tested.at_least(bound), tested.at_most(bound), tested.between(1, bound)]
    :text(bound) => [
      tested.sorts_from(bound),
      tested.sorts_before(bound),
      tested.starts_with(bound),
    ]
    :flag(_) => panic("no column holds a flag")
  }

  test = drawer.pick(ranges + [tested.is_present(), draw_set(edit drawer, column)])
  if drawer.one_in(6) { :negated(test) } else { test }
}
