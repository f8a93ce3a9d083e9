import backfilter { Condition, field }

test "each test prints with its field" {
  x = field("x")
  expect x.is_present().text() == "x is present"
  expect x.is_missing().text() == "x is missing"
  expect x.equals(:flag(true)).text() == "x = true"
  expect x.one_of([:whole(1), :text("1")]).text() == `x in (1, "1")`
  expect x.above(2).text() == "x >= 3"
  expect x.below(2).text() == "x <= 1"
  expect x.between(-1, 4).text() == "x in -1..=4"
  expect x.starts_with("a").text() == `x starts with "a"`
  expect x.ends_with("a").text() == `x ends with "a"`
  expect x.contains("\"\n").text() == `x contains "\"\n"`
  expect x.sorts_from("a").text() == `x >= "a"`
  expect x.sorts_before("a").text() == `x < "a"`
}

test "a group inside another condition is in parentheses" {
  either = Condition.any_of([field("x").at_least(1), :all_of([])])
  expect Condition.all_of([either, :negated(either), :any_of([])]).text()
    == "(x >= 1 or always) and not (x >= 1 or always) and never"
}
