// Runs clauses on a real SQLite table named t, which is built afresh for each call.

import backfilter { Column, Plan, Record, Table, Value, where_clause }
import codec
import exec
import json { Json }

pub type Row = List<Value?>
pub type Database { setup: List<Text> }
pub data SqliteError { message: Text }

pub fn record_of(names: [Text], row: Row) -> Record {
  var record = Record()
  for at, cell in row {
    if cell is some(value) { record[names[at]] = value }
  }

  record
}

// The column's name and type, for CREATE TABLE.
pub fn declaration(column: Column) -> Text {
  "{column.name} {if column.kind is :text { "TEXT" } else { "INTEGER" }}"
}

pub fn declarations(table: Table) -> Text {
  table.columns.map((_, column) => declaration(column)).join(", ")
}

pub fn Database.new(columns: Str, rows: [Row]) -> Database {
  tuples = rows.map(row => "({row.map(cell => cell_sql(cell)).join(", ")})")
  inserts = tuples.map(tuple => "INSERT INTO t VALUES {tuple}")
  Database { setup: ["CREATE TABLE t ({columns})"] + inserts }
}

pub fn numbers_and_null(column: Str, numbers: [Int]) -> Database {
  var rows = List<Row>()
  for number in numbers { rows.push([:whole(number)]) }
  Database(column, rows + [[none]])
}

pub fn texts_and_null(column: Str, texts: [Str]) -> Database {
  var rows = List<Row>()
  for text in texts { rows.push([:text(text)]) }
  Database(column, rows + [[none]])
}

// A text is written in hex, so that the rows can't share a mistake with the package's quoting.
fn cell_sql(cell: Value?) -> Text {
  match cell {
    none => "NULL"
    some(:whole(number)) => "{number}"
    some(:text(text)) => "CAST(x'{codec.hex(text)}' AS TEXT)"
    some(:flag(flag)) => if flag { "1" } else { "0" }
  }
}

pub fn Database.index(edit self, column: Str) {
  @setup.push("CREATE INDEX by_{@setup.size} ON t ({column})")
}

pub fn Database.execute(edit self, take statement: Text) { @setup.push(statement) }

// Returns the positions of the rows that each clause selects, from 0.
pub fn Database.select_each(self, clauses: [Text]) -> List<List<Int>> {
  answers = @run(clauses.map(sql => "SELECT rowid - 1 FROM t WHERE {sql}"))
  answers.map(rows => rows.map(at => at.to_int() else panic("a row id is a number")).sorted())
}

pub fn Database.expect_rows(self, sql: Str, expected: [Int]) {
  found = @select_each([sql])[0]
  check(found == expected, "selected {found}, and not {expected}: {sql.first_bytes(500)}")
}

// Each clause has to give its count within that much of SQLite's time.
pub fn Database.expect_counts(self, cases: [(Text, Int)], seconds: Int) {
  answers = @run(cases.map(((sql, _)) => "SELECT count(*) FROM t WHERE {sql}"), seconds)
  for at, (sql, expected) in cases {
    found = answers[at][0]
    check(found == "{expected}", "counted {found}, and not {expected}: {sql.first_bytes(500)}")
  }
}

pub fn Database.expect_to_run(self, statements: [Text]) { _ = @run(statements) }

pub fn Database.expect_error(self, sql: Str, expected: Str) {
  _ = @select_each([sql]) catch SqliteError { message } {
    return check(message == expected, "got {message}, and not {expected}: {sql}")
  }

  check(false, "SQLite reported no error: {sql}")
}

pub fn Database.expect_index_search(self, sql: Str) {
  steps = @run(["EXPLAIN QUERY PLAN SELECT * FROM t WHERE {sql}"])[0]
  is_searched = steps.any(step => step.starts_with("SEARCH t") and step.contains("INDEX by_"))
  check(is_searched, "no index was searched: {sql.first_bytes(500)}")
}

// The clause has to decide alone.
pub fn exact_sql(plan: Plan, table: Table) -> Text {
  clause = where_clause(plan, table)
  check(clause.is_exact, "this should decide alone: {clause.sql.first_bytes(500)}")
  clause.sql
}

pub fn check(is_true: Bool, complaint: Str) {
  if is_true { return }
  Console.print(complaint)
  panic("a check failed")
}

data Statement { sql: Text, seconds: Int? = none }
data Answer { rows: List<Text>, error: Text? = none }

Statement is Json
Answer is Json

// Returns the last column of each query's rows.
fn Database.run(self, queries: [Text], seconds: Int? = none) -> List<List<Text>> {
  setup = @setup.map(sql => Statement { sql })
  input = json.encode(setup + queries.map(sql => Statement { sql, seconds }))
  options = exec.Start { input_permit: exec.any_input() }
  output = exec.output("tests/support/run_sql.py", options, input: input.bytes)
  answers = json.decode<List<Answer>>(output)
  for answer in answers {
    if answer.error is some(message) { fail SqliteError { message } }
  }

  answers[@setup.size..].map(answer => answer.rows)
}
