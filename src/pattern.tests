fn described(pattern: Pattern, separator: Str) -> List<Text> {
  splits = pattern.splits(separator, 9) else panic("no test here has that many splits")
  splits.map(split => "{split.left} | {split.right}")
}

fn whole(text: Str) -> Pattern { Pattern { text, is_at_start: true, is_at_end: true } }

test "either side may hold the separator itself" {
  expect described(whole("a b c"), " ") == [`= "a" | = "b c"`, `= "a b" | = "c"`]
  expect described(whole("---"), "--") == [`= "" | = "-"`, `= "-" | = ""`]
}

test "text that can't touch the separator has no splits" {
  expect described(each(whole("ab"), whole(""), Pattern { text: "ab" }), ", ").is_empty()
}

test "a pattern may start or end inside the separator" {
  expect described(Pattern { text: "a,", is_at_start: true }, ", ") == [`= "a" | is present`]
  expect described(Pattern { text: " b", is_at_end: true }, ", ") == [`is present | = "b"`]
  expect described(Pattern { text: "-" }, " - ") == ["is present | is present"]
  expect described(Pattern { text: "a, b" }, ", ") == [`ends with "a" | starts with "b"`]
}

test "an empty separator falls between characters, and never inside one" {
  expect described(whole("é"), "") == [`= "" | = "é"`, `= "é" | = ""`]
}

test "there's no answer beyond max_splits" {
  expect whole("a b c").splits(" ", 2) is not none
  expect whole("a b c").splits(" ", 1) is none
}
