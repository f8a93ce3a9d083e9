import backfilter { ConversionError, Mapping, Problem, Record, Source, Value, join, stored }

fn made(source: Source, fields: [(Text, Value)]) -> Value? {
  var mapping = Mapping {}
  mapping.define("new", source)
  mapping.convert(Map.of_pairs(fields)).get("new")
}

test "fields can trade names, and those that aren't mapped are dropped" {
  var mapping = Mapping {}
  mapping.rename("a", to: "b")
  mapping.rename("b", to: "a")
  mapping.keep(["c", "absent"])
  record: Record =
    Map.of_pairs([("a", :whole(1)), ("b", :whole(2)), ("c", :whole(3)), ("d", :whole(4))])
  expect mapping.convert(record)
    == Map.of_pairs([("a", :whole(2)), ("b", :whole(1)), ("c", :whole(3))])
}

test "defining a field again replaces its source, which never reads another new field" {
  var mapping = Mapping {}
  mapping.keep(["a", "b"])
  mapping.define("a", :constant(:whole(9)))
  mapping.rename("a", to: "b")
  expect mapping.convert(Map.of_pairs([("a", :whole(1)), ("b", :whole(2))]))
    == Map.of_pairs([("a", :whole(9)), ("b", :whole(1))])
}

test "a default only fills a gap, and a constant ignores the record" {
  source = stored("a").or_default(:flag(true))
  expect made(source, []) == :flag(true)
  expect made(source, [("a", :flag(false))]) == :flag(false)
  expect made(:constant(:whole(1)), [("new", :whole(2))]) == :whole(1)
}

test "a scaled number is rounded once, however large the product" {
  source = stored("a").scale(2, 4, :half_even)
  expect made(source, [("a", :whole(5))]) == :whole(2)
  expect made(source, [("a", :whole(Int.max_value()))]) == :whole(1 << 62)
  expect made(source, []) is none
}

test "a merge leaves other categories alone" {
  source = stored("a").merge([:text("new"), :whole(0)], into: :text("open"))
  expect made(source, [("a", each(Value.text("new"), Value.whole(0)))]) == :text("open")
  expect made(source, [("a", :text("done"))]) == :text("done")
}

test "a recoding is applied once" {
  source = stored("a").recode(Map.of_pairs([(:whole(1), :whole(2)), (:whole(2), :whole(3))]))
  expect made(source, [("a", :whole(1))]) == :whole(2)
}

test "a join skips missing parts, but not empty ones" {
  source = join([stored("a"), stored("b"), stored("c")], ", ")
  expect made(source, [("a", :text("x")), ("b", :text("y")), ("c", :text("z"))]) == :text("x, y, z")
  expect made(source, [("a", :text("x")), ("c", :text("z"))]) == :text("x, z")
  expect made(source, [("b", :text("")), ("c", :text("z"))]) == :text(", z")
  expect made(source, []) is none
}

test "a value that can't be converted fails, even under a default" {
  doubled = stored("a").scale(2, 1, :floor).or_default(:whole(0))
  expect made(doubled, [("a", :text("1"))]) fails ConversionError {
    field: "new",
    problem: :not_a_number,
  }

  expect made(doubled, [("a", :whole(1 << 62))]) fails ConversionError { problem: :overflow, .. }
  expect made(join([stored("a"), stored("b")], " "), [("b", :whole(1))]) fails ConversionError {
    problem: :not_text,
    ..,
  }
}

test "an error names the field that failed, and the innermost step's problem" {
  var mapping = Mapping {}
  mapping.keep(["a"])
  mapping.define("label", join([stored("a"), stored("b").scale(2, 1, :floor)], " "))
  mapping.keep(["b"])
  (value, problem) = each(
    (Value.flag(true), Problem.not_a_number),
    (Value.whole(1 << 62), Problem.overflow),
    (Value.whole(1), Problem.not_text),
  )
  expected = ConversionError { field: "label", problem }
  expect mapping.convert(Map.of_pairs([("a", :text("x")), ("b", value)])) fails error
    and error == expected
}

expect ConversionError { field: "name", problem: :not_text }.text()
  == "can't make the field name: only text can be joined"

expect ConversionError { field: "kilos", problem: :not_a_number }.text()
  == "can't make the field kilos: only a whole number can be scaled"

expect ConversionError { field: "cents", problem: :overflow }.text()
  == "can't make the field cents: the scaled number doesn't fit in 64 bits"
