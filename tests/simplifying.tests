import backfilter { Condition, field, simplify }
import tasks

const x = field("x")
const y = field("y")

fn both(parts: [Condition]) -> Text { simplify(:all_of(parts)).text() }
fn either(parts: [Condition]) -> Text { simplify(:any_of(parts)).text() }

test "constants are folded" {
  expect both([x.at_least(1), Condition.constant(true)]) == "x >= 1"
  expect both([x.at_least(1), y.one_of([])]) == "never"
  expect either([x.at_least(1), y.between(2, 1)]) == "x >= 1"
  expect either([x.at_least(1), :negated(y.between(2, 1))]) == "always"
}

test "negation moves inward, and nested groups are flattened" {
  neither = Condition.negated(:any_of([y.is_missing(), x.at_least(1)]))
  expect both([field("z").at_most(0), neither]) == "not x >= 1 and y is present and z <= 0"
}

test "tests of one field are combined, wherever they stand" {
  expect both([x.at_most(9), y.is_present(), x.at_least(3), x.is_present()])
    == "x in 3..=9 and y is present"
  expect both([x.at_least(3), :negated(x.at_least(7))]) == "x in 3..=6"
  expect both([x.at_least(3), x.one_of([:whole(1), :whole(4)])]) == "x = 4"
  expect either([x.between(7, 9), x.between(1, 3), x.between(4, 6)]) == "x in 1..=9"
  expect either([x.equals(:text("a")), x.between(2, 2)]) == `x in ("a", 2)`
}

test "contradictions and tautologies are found" {
  expect both([x.at_least(3), x.below(3)]) == "never"
  expect both([x.contains("a"), x.is_missing()]) == "never"
  expect either([x.contains("a"), :negated(x.contains("a"))]) == "always"
}

test "bounds that cover every number still need a number" {
  expect either([x.at_least(3), x.below(3)]) == "x >= {Int.min_value()}"
}

test "a repeated group is dropped" {
  group = Condition.any_of([x.at_least(1), y.at_least(1)])
  expect both([group, group]) == "x >= 1 or y >= 1"
}

test "different groups that print alike are both kept" {
  plain = Condition.any_of([field("not x").at_least(1), y.at_least(1)])
  negated = Condition.any_of([:negated(x.at_least(1)), y.at_least(1)])
  expect plain.text() == negated.text()
  expect simplify(:all_of([plain, negated])) == :all_of([plain, negated])
}

test "a long chain of if and else is simplified quickly" {
  var rules = y.is_missing()
  for at in 0..2000 {
    rules = :any_of([:all_of([x.at_least(at), y.at_least(at)]), :all_of([x.below(at), rules])])
  }

  expect tasks.isolated(limits: tasks.Limits { cpu: :total(5s) }, () => simplify(rules) == rules)
}
