import backfilter {
  Condition, ConversionError, Mapping, Record, UnknownField, field, rewrite, stored,
}
import ./support/parcels { plan_for }

const is_heavy = field("kilos").at_least(3)
const is_late_name = field("name").sorts_from("M")

test "a condition that can be pushed back whole leaves no remainder" {
  plan = plan_for(:all_of([is_heavy, :negated(field("city").equals(:text("Leeds")))]))
  expect plan.screen.text() == `grams >= 2500 and not town = "Leeds"`
  expect plan.is_exact()
}

test "the remainder has only the parts that the screen can't decide" {
  plan = plan_for(:all_of([is_heavy, is_late_name]))
  expect plan.remainder == is_late_name
  expect not plan.is_exact()
}

test "an undecided alternative keeps the others in the remainder, unless they're negated" {
  either = Condition.any_of([is_heavy, is_late_name])
  expect plan_for(either).remainder == either
  expect plan_for(:negated(either)).remainder == :negated(is_late_name)
}

test "a bound is screened exactly, even in a group that's left to the remainder" {
  wanted = Condition.any_of([:all_of([is_heavy, is_late_name]), field("city").is_present()])
  plan = plan_for(wanted)
  expect not plan.is_exact()
  expect plan.screen.matches(Map.of_pairs([("grams", :whole(2500)), ("first", :text("Mo"))]))
  expect not plan.screen.matches(Map.of_pairs([("grams", :whole(2499)), ("first", :text("Mo"))]))
}

test "an old name is refused, even where it couldn't change the answer" {
  wanted = Condition.any_of([Condition.constant(true), field("town").is_missing()])
  expect plan_for(wanted) fails UnknownField { name: "town" }
}

test "a misspelled name is refused, even with a bound that no number is beyond" {
  wanted = each(field("kilo").above(Int.max_value()), field("kilo").below(Int.min_value()))
  expect plan_for(wanted) fails UnknownField { name: "kilo" }
}

test "the name that's reported is the unknown one, however deep it lies" {
  typo = Condition.negated(:any_of([is_late_name, field("kilo").at_least(3)]))
  expect plan_for(:all_of([is_heavy, typo])) fails UnknownField { name: "kilo" }
}

expect UnknownField { name: "kilo" }.text() == "today's shape has no field named kilo"

test "select applies the screen, the conversion and the remainder" {
  plan = plan_for(:all_of([is_heavy, is_late_name]))
  expect plan.select(Map.of_pairs([("grams", :whole(2500)), ("first", :text("Mo"))]))
    == Map.of_pairs([("kilos", :whole(3)), ("name", :text("Mo"))])
  expect plan.select(Map.of_pairs([("grams", :whole(2499)), ("first", :text("Mo"))])) is none
  expect plan.select(Map.of_pairs([
    ("grams", :whole(2500)),
    ("first", :text("")),
    ("last", :text("Mo")),
  ])) is none
}

test "a record that can't be converted is reported if it passes the screen" {
  huge: Record = Map.of_pairs([("dollars", :whole(Int.max_value()))])
  expect plan_for(field("cents").at_least(1)).select(huge) fails ConversionError {
    field: "cents",
    problem: :overflow,
  }

  expect plan_for(field("cents").at_most(1)).select(huge) is none
}

test "an overflow is screened out if a later scaling leaves no number that could match" {
  var mapping = Mapping {}
  mapping.define("n", stored("n").scale(100, 1, :floor).scale(1, 1000, :floor))
  huge: Record = Map.of_pairs([("n", :whole(Int.max_value()))])
  most = Int.max_value() / 1000
  expect rewrite(field("n").at_least(most), mapping).select(huge) fails ConversionError {
    problem: :overflow,
    ..,
  }

  expect rewrite(field("n").above(most), mapping).select(huge) is none
}
