import ./simplify { simplify }

const x = Source.stored("x")

fn pushed(source: Source, test: Test) -> Text { simplify(push_test(source, test, :wide, 0)).text() }

test "a missing field matches only if its default does" {
  source = x.or_default(:whole(5))
  expect pushed(source, :between(1, 5)) == "x is missing or x in 1..=5"
  expect pushed(source, :between(1, 4)) == "x in 1..=4"
  expect pushed(source, :present) == "always"
}

test "a constant is tested at once" {
  expect pushed(:constant(:whole(5)), :between(1, 5)) == "always"
  expect pushed(:constant(:whole(5)), :between(1, 4)) == "never"
}

test "a scaled field's values become ranges, and text never matches one" {
  tens = x.scale(1, 10, :half_up)
  wanted = Test.one_of(Set.of([:whole(1), :whole(5), :whole(2), :text("3")]))
  expect pushed(tens, wanted) == "x in 5..=24 or x in 45..=54"
  expect pushed(tens, :contains("")) == "never"
}

test "a number that's rounded twice has other edges than one that's rounded once" {
  one = Test.equal_to(:whole(1))
  expect pushed(x.scale(1, 10, :half_up).scale(1, 10, :half_up), one) == "x in 45..=144"
  expect pushed(x.scale(1, 100, :half_up), one) == "x in 50..=149"
}

test "a default is in old units before a scaling, and in new ones after it" {
  expect pushed(x.or_default(:whole(2)).scale(10, 1, :floor), :between(20, 30))
    == "x is missing or x in 2..=3"
  expect pushed(x.scale(10, 1, :floor).or_default(:whole(2)), :between(20, 30)) == "x in 2..=3"
}

test "a merged category is any of its old ones, and those no longer exist" {
  source = x.merge([:text("new"), :text("on hold")], into: :text("open"))
  expect pushed(source, Test.equal_to(:text("open"))) == `x in ("open", "new", "on hold")`
  expect pushed(source, Test.equal_to(:text("new"))) == "never"
  expect pushed(source, :starts_with("o")) == `x = "new" or x starts with "o"`
  expect pushed(source, :starts_with("n")) == `x starts with "n" and not x = "new"`
}
