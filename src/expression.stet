// Joins SQL tests by AND and OR, in a shape that SQLite 3.40 can parse and plan.

// SQLite's parser has 100 slots, and each level of brackets can take three. The innermost test can
// take 9, and an UPDATE with the clause in a subquery takes 23, so this leaves 8.
pub const max_levels = 20

// Each operand adds one to the height of SQLite's tree, which is limited to 1,000.
const max_operands = 20

// About how many tests of an AND the planner gets to see.
const max_planned_tests = 16

pub data NestedTooDeeply {}

pub NestedTooDeeply is Shown {
  fn text(self) -> Text {
    "the screen is nested too deeply for SQLite: over {max_levels} levels"
  }
}

// It's 1 for a row that matches, and 0 or NULL for any other. It needs no brackets beside an AND.
pub type Expression { pub readonly sql: Text, levels: Int, tests: Int, is_negation: Bool }

pub fn Expression.new(take test: Text) -> Expression {
  Expression { sql: test, levels: 0, tests: 1, is_negation: false }
}

// NOT would leave a NULL as it is, and TRUE would mean a column if the table had one so named.
pub fn Expression.negated(self) -> Expression {
  Expression { ..self, sql: "({@sql}) IS NOT 1", is_negation: true }
}

// Gives one test an alternative. It still counts as one, so a width doesn't make a clause deeper.
pub fn Expression.or_else(self, test: Str) -> Expression {
  Expression { ..self, sql: "({@sql} OR {test})" }
}

// Makes a test again on each row that an index finds for it. It still counts as one.
pub fn Expression.rechecked(self) -> Expression {
  Expression { ..self, sql: "({@sql} AND {@hidden_from_planner().sql})" }
}

pub fn disjunction(take parts: List<Expression>) -> Expression fails NestedTooDeeply {
  if parts.is_empty() { return Expression("0") }
  bracketed(bundled(distinct_expressions(parts), " OR "), " OR ")
}

// To search an index for each alternative of one part, SQLite copies all the other parts into each
// search, as one flat chain. That takes minutes if two parts are large, and is an error if there
// are a thousand. So it only sees the first few, smallest first. No index serves a negation.
pub fn conjunction(take parts: List<Expression>) -> Expression fails NestedTooDeeply {
  if parts.is_empty() { return Expression("1") }

  parts = distinct_expressions(parts)
  parts.sort_by(part => (part.is_negation, part.tests))
  var planned = List<Expression>(), others = List<Expression>()
  for part in take parts {
    has_room = planned.sum(earlier => earlier.tests) < max_planned_tests
    if has_room { planned.push(part) } else { others.push(part) }
  }

  bracketed(planned + bundled(others, " AND ").map(part => part.hidden_from_planner()), " AND ")
}

// Tests of different texts can be the same once they're cut to a width, and SQLite would search for
// each of them.
fn distinct_expressions(parts: [Expression]) -> List<Expression> { Set.of(parts).keys() }

fn Expression.hidden_from_planner(self) -> Expression {
  Expression { ..self, sql: if @levels == 0 { "({@sql}) IS 1" } else { "{@sql} IS 1" } }
}

// Puts parts in inner brackets until few enough are left. The deepest stays outside them, so that
// it doesn't get deeper for having many neighbors.
fn bundled(take parts: List<Expression>, operator: Str) -> List<Expression> fails NestedTooDeeply {
  while parts.size > max_operands {
    deepest = parts.remove(parts.find_max_by(part => part.levels) else never)
    parts = parts.chunks(max_operands).map(chunk => bracketed(chunk, operator))
    parts.push(deepest)
  }

  parts
}

fn bracketed(parts: [Expression], operator: Str) -> Expression fails NestedTooDeeply {
  if parts is [only] { return only }

  var levels = 1
  for part in parts { levels = max(levels, part.levels + 1) }
  if levels > max_levels { fail NestedTooDeeply {} }

  sql = "({parts.map(part => part.sql).join(operator)})"
  Expression { sql, levels, tests: parts.sum(part => part.tests), is_negation: false }
}
