import /backfilter { field }

fn restricted_text(screen: Condition, is_nullable: Bool = true) -> Text {
  var table = Table()
  for kind in Kind.all {
    table.describe(kind.name, Column { name: "c", kind, is_nullable })
  }

  restrict_to_columns(screen, table).text()
}

const is_large = field("whole").at_least(3)
const is_elsewhere = field("town").equals(:text("Leeds"))

test "a set keeps just the values that its column can hold" {
  (name, expected) = each(("whole", "in (7, 1)"), ("text", `= "7"`), ("flag", "= true"))
  screen = field(name).one_of([:whole(7), :text("7"), :text("7\0"), :whole(1), :flag(true)])
  expect restricted_text(screen) == "{name} {expected}"
}

test "a test that no stored value passes is left out, with the alternative that needs it" {
  hopeless = each(
    field("text").between(1, 9),
    field("flag").between(0, 1),
    field("whole").starts_with(""),
    field("whole").sorts_before("a"),
    field("text").starts_with("a\0"),
    field("text").ends_with("\0"),
    field("text").contains("\0a"),
  )

  screen = Condition.any_of([is_large, :all_of([hopeless, field("flag").is_present()])])
  expect restricted_text(screen) == "whole >= 3"
  expect restricted_text(:negated(hopeless)) == "always"
}

test "a column that's never NULL is never missing" {
  is_there = each(field("text").is_present(), field("text").ends_with(""))
  expect restricted_text(is_there) == "text is present"
  expect restricted_text(is_there, is_nullable: false) == "always"
  expect restricted_text(:negated(is_there), is_nullable: false) == "never"
}

test "a test of a field without a column helps the row to pass, even if it's negated" {
  expect restricted_text(:all_of([is_large, is_elsewhere])) == "whole >= 3"
  expect restricted_text(:all_of([is_large, :negated(is_elsewhere)])) == "whole >= 3"
  expect restricted_text(:any_of([is_large, is_elsewhere])) == "always"
  expect restricted_text(:negated(:all_of([is_large, is_elsewhere]))) == "always"
  expect restricted_text(:negated(:any_of([is_large, is_elsewhere]))) == "not whole >= 3"
}

test next_storable {
  "ab"     => "ab"
  "\0"     => "\x01"
  "é\0b\0" => "é\x01"
}
