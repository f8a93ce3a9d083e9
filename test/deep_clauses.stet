// A clause that's accepted has to run in a subquery of a SELECT, an UPDATE or a DELETE.

import backfilter {
  Column, Condition, Mapping, NestedTooDeeply, Table, field, rewrite, where_clause,
}
import /tests/support/database { Database, check }

const most_wraps = 30
const commands: List<Text> = ["SELECT * FROM t", "UPDATE t SET x = 1", "DELETE FROM t"]
const text = field("n0")

fn main() {
  for has_width in [false, true] {
    for test in [text.starts_with("a"), text.ends_with("a")] {
      for is_any_first in [false, true] {
        clauses = accepted(:negated(test), is_any_first, has_width)
        check(clauses.size >= 20, "only {clauses.size} wraps were accepted")
        run_in_subqueries(clauses)
      }
    }
  }
}

// Wraps a condition by "any of" and "all of" in turn, and returns each clause until one is refused.
fn accepted(take innermost: Condition, is_any_first: Bool, has_width: Bool) -> List<Text> {
  var mapping = Mapping {}, table = Table()
  for at in 0..=most_wraps {
    name = "n{at}"
    mapping.keep([name])
    table.describe(name, Column {
      name,
      kind: if at == 0 { :text } else { :whole },
      is_nullable: true,
    })
  }

  if has_width { table.describe_narrow("n0", table.columns["n0"], width: 5) }

  var wanted = innermost, clauses = List<Text>()
  for wraps in 1..=most_wraps {
    parts: List<Condition> = [wanted, field("n{wraps}").at_least(1)]
    wanted = if (wraps % 2 == 1) == is_any_first { :any_of(parts) } else { :all_of(parts) }
    clause = where_clause(rewrite(wanted, mapping), table) catch NestedTooDeeply {} { break }
    clauses.push(clause.sql)
  }

  clauses
}

fn run_in_subqueries(clauses: [Text]) {
  numbers = List.filled_by(most_wraps, at => "n{at + 1} INTEGER")
  Database("x, y, n0 TEXT, {numbers.join(", ")}", []).expect_to_run(commands.flat_map(command => {
    clauses.map(
      sql => "{command} WHERE x > 0 AND rowid IN (SELECT rowid FROM t WHERE y > 0 AND {sql})"
    )
  }))
}
