// The claims show that no answer is wrong. These show that the useful answers are found.

fn wholes(numbers: [Int]) -> Test { :one_of(Set.of(numbers.map(number => Value.whole(number)))) }

fn combined(take test: Test, combine: fn(edit Test, Test) -> Bool, other: Test) -> Test? {
  if combine(edit test, other) { test } else { none }
}

test "a narrow test implies a wide one, and not the other way around" {
  pair: (Test, Test) = each(
    (:contains("a"), :present),
    (wholes([1, 5]), :between(1, 5)),
    (:between(1, 4), :between(1, 5)),
    (:starts_with("ab"), :starts_with("a")),
    (:ends_with("ab"), :ends_with("b")),
    (:sorts_from("b"), :sorts_from("a")),
    (:sorts_before("a"), :sorts_before("b")),
  )
  expect implies(pair.0, pair.1) and not implies(pair.1, pair.0)
}

test "tests that share no value exclude each other" {
  pair: (Test, Test) = each(
    (wholes([0, 6]), :between(1, 5)),
    (:between(1, 4), :between(5, 9)),
    (:between(1, 4), :contains("1")),
    (:starts_with("ab"), :starts_with("b")),
    (:ends_with("ab"), :ends_with("a")),
    (:sorts_from("b"), :sorts_before("b")),
  )
  expect excludes(pair.0, pair.1) and excludes(pair.1, pair.0)
}

expect combined(wholes([1, 7]), intersect, :between(0, 5)) == wholes([1])
expect combined(:between(1, 7), intersect, :between(3, 9)) == :between(3, 7)
expect combined(:between(1, 7), intersect, :between(7, 9)) == wholes([7])

expect combined(wholes([1, 7]), subtract, wholes([1, 2])) == wholes([7])
expect combined(wholes([1, 7]), subtract, :between(0, 5)) == wholes([7])
expect combined(:between(1, 7), subtract, :between(0, 2)) == :between(3, 7)
expect combined(:between(1, 7), subtract, :between(5, 7)) == :between(1, 4)
expect combined(:between(1, 7), subtract, :between(3, 4)) is none

expect combined(wholes([1]), unite, wholes([2])) == wholes([1, 2])
expect combined(:between(1, 3), unite, :between(4, 6)) == :between(1, 6)
expect combined(:between(1, 3), unite, :between(5, 6)) is none
