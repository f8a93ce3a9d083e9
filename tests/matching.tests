import backfilter { Condition, Record, field }

const ada: Record =
  Map.of_pairs([("name", :text("Ada Lovelace")), ("age", :whole(36)), ("is_member", :flag(true))])

test "bounds on a whole number" {
  age = field("age")
  expect each(age.between(36, 36), age.at_least(36), age.at_most(36), age.above(35), age.below(37))
    .matches(ada)
  expect not each(
    age.between(37, 35),
    age.at_least(37),
    age.at_most(35),
    age.above(36),
    age.below(36),
  ).matches(ada)
}

test "nothing is beyond the ends of Int" {
  record: Record = Map.of_pairs([("n", :whole(each(Int.min_value(), Int.max_value())))])
  expect not field("n").above(Int.max_value()).matches(record)
  expect not field("n").below(Int.min_value()).matches(record)
}

test "text is compared byte by byte" {
  name = field("name")
  expect each(name.starts_with("Ada"), name.ends_with("lace"), name.contains("a L")).matches(ada)
  expect not each(name.starts_with("ada"), name.ends_with("Ada"), name.contains("aL")).matches(ada)
  expect each(name.sorts_from("Ada Lovelace"), name.sorts_before("a")).matches(ada)
  expect not each(name.sorts_before("Ada Lovelace"), name.sorts_from("B")).matches(ada)
}

test "a value only equals one of its own kind" {
  expect field("is_member").equals(:flag(true)).matches(ada)
  expect field("age").one_of([:text("old"), :whole(36)]).matches(ada)
  expect not field("age").equals(:text("36")).matches(ada)
}

test "a test of a missing field or another kind is false, and its negation is true" {
  wanted = each(field("height").at_least(0), field("name").at_least(0), field("age").contains(""))
  expect not wanted.matches(ada)
  expect Condition.negated(wanted).matches(ada)
}

test "all_of needs every part, and any_of needs one" {
  yes = field("age").is_present()
  no = field("age").is_missing()
  expect each(Condition.all_of([]), Condition.all_of([yes, yes]), Condition.any_of([no, yes]))
    .matches(ada)
  expect not each(Condition.any_of([]), Condition.all_of([yes, no]), Condition.any_of([no, no]))
    .matches(ada)
}
