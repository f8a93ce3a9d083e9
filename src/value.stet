// The values that a record holds, and the tests that can be made of one.

import json

pub type Value = whole(Int) | text(Text) | flag(Bool)

pub Value is Shown {
  fn text(self) -> Text {
    match self {
      :whole(number) => "{number}"
      :text(text) => json.quote(text)
      :flag(flag) => "{flag}"
    }
  }
}

// A field that has no value is left out.
pub type Record = Map<Text, Value>

// A record with some fields covered up, so that each test of one of those could go either way.
pub spec data PartialRecord { record: Record, hidden: List<Text> }

// Text is compared byte by byte. `between` includes both ends, and an end that's at Int's limit is
// an open one.
pub type Test =
  | present
  | one_of(Set<Value>)
  | between(Int, Int)
  | starts_with(Text)
  | ends_with(Text)
  | contains(Text)
  | sorts_from(Text)
  | sorts_before(Text)

pub Test is Shown {
  fn text(self) -> Text {
    match self {
      :present => "is present"
      :one_of(values) if values.size == 1 => "= {values.key_at(0)}"
      :one_of(values) => "in ({values.map(value => value.text()).join(", ")})"
      :between(low, high) if high == Int.max_value() => ">= {low}"
      :between(low, high) if low == Int.min_value() => "<= {high}"
      :between(low, high) => "in {low}..={high}"
      :starts_with(prefix) => "starts with {json.quote(prefix)}"
      :ends_with(suffix) => "ends with {json.quote(suffix)}"
      :contains(part) => "contains {json.quote(part)}"
      :sorts_from(bound) => ">= {json.quote(bound)}"
      :sorts_before(bound) => "< {json.quote(bound)}"
    }
  }
}

pub fn Test.equal_to(take value: Value) -> Test { :one_of(Set.of([value])) }

pub fn Test.impossible() -> Test { :one_of(Set()) }

// Returns the simplest test that means `:between(low, high)`.
pub fn Test.range(low: Int, high: Int) -> Test {
  claim every found: Value? { passes(result, found) == passes(:between(low, high), found) }

  if low > high { return Test.impossible() }
  if low == high { Test.equal_to(:whole(low)) } else { :between(low, high) }
}

// No test accepts a missing value, or one of another kind than it asks about.
pub fn Test.accepts(self, value: Value) -> Bool {
  claim result == passes(self, value)

  match self {
    :present => true
    :one_of(values) => values.has(value)
    :between(low, high) => value is :whole(number) and low <= number <= high
    :starts_with(prefix) => value is :text(text) and text.starts_with(prefix)
    :ends_with(suffix) => value is :text(text) and text.ends_with(suffix)
    :contains(part) => value is :text(text) and text.contains(part)
    :sorts_from(bound) => value is :text(text) and text >= bound
    :sorts_before(bound) => value is :text(text) and text < bound
  }
}

pub spec fn passes(test: Test, found: Value?) -> Bool {
  value = found else return false
  match test {
    :present => true
    :one_of(values) => values.has(value)
    :between(low, high) => value is :whole(number) and low <= number <= high
    :starts_with(prefix) => value is :text(text) and text.starts_with(prefix)
    :ends_with(suffix) => value is :text(text) and text.ends_with(suffix)
    :contains(part) => value is :text(text) and text.contains(part)
    :sorts_from(bound) => value is :text(text) and text >= bound
    :sorts_before(bound) => value is :text(text) and text < bound
  }
}
