// Treats a test as the set of values that pass it. Each function returns false, and changes
// nothing, if it can't tell the answer or if no single test can express it.

import ./value { Test, Value, passes }

pub fn implies(test: Test, other: Test) -> Bool {
  claim every found: Value? {
    if result and passes(test, found) { passes(other, found) }
  }

  if other is :present { return true }
  match test {
    :present => false
    :one_of(values) => values.all(value => other.accepts(value))
    :between(low, high) => other is :between(least, most) and least <= low and high <= most
    :starts_with(text) => other is :starts_with(prefix) and text.starts_with(prefix)
    :ends_with(text) => other is :ends_with(suffix) and text.ends_with(suffix)
    :contains(text) => other is :contains(part) and text == part
    :sorts_from(text) => other is :sorts_from(bound) and text >= bound
    :sorts_before(text) => other is :sorts_before(bound) and text <= bound
  }
}

pub fn excludes(test: Test, other: Test) -> Bool {
  claim every found: Value? {
    if result and passes(test, found) { not passes(other, found) }
  }

  if other is :one_of(values) { return not values.any(value => test.accepts(value)) }
  if other is :present { return false }
  match test {
    :present => false
    :one_of(values) => not values.any(value => other.accepts(value))
    :between(low, high) => if other is :between(least, most) {
      high < least or most < low
    } else {
      true
    }
    _ if other is :between(_, _) => true
    :starts_with(text) => other is :starts_with(prefix)
      and not text.starts_with(prefix)
      and not prefix.starts_with(text)
    :ends_with(text) =>
      other is :ends_with(suffix) and not text.ends_with(suffix) and not suffix.ends_with(text)
    :contains(_) => false
    :sorts_from(text) => other is :sorts_before(bound) and bound <= text
    :sorts_before(text) => other is :sorts_from(bound) and text <= bound
  }
}

pub fn intersect(edit test: Test, other: Test) -> Bool {
  claim every found: Value? {
    passes(test, found) == (passes(old test, found) and (passes(other, found) or not result))
  }

  if edit test is :one_of(values) {
    values.retain(value => other.accepts(value))
    return true
  }

  :between(low, high) = test else return false
  :between(least, most) = other else return false
  test = Test.range(max(low, least), min(high, most))
  true
}

pub fn subtract(edit test: Test, other: Test) -> Bool {
  claim every found: Value? {
    passes(test, found) == (passes(old test, found) and not (result and passes(other, found)))
  }

  if edit test is :one_of(values) {
    if other is :one_of(unwanted) {
      remove_each(edit values, unwanted)
    } else {
      values.retain(value => not other.accepts(value))
    }

    return true
  }

  :between(low, high) = test else return false
  :between(least, most) = other else return false
  if least <= low <= most < high {
    test = Test.range(most + 1, high)
  } else if low < least <= high <= most {
    test = Test.range(low, least - 1)
  } else {
    return false
  }

  true
}

// `remove_all` would visit every value that stays, once for each of a long list of exceptions.
fn remove_each(edit values: Set<Value>, unwanted: Set<Value>) {
  claim every value: Value {
    values.has(value) == ((old values).has(value) and not unwanted.has(value))
  }

  for value in unwanted { values.swap_remove(value) }
}

pub fn unite(edit test: Test, other: Test) -> Bool {
  claim every found: Value? {
    passes(test, found) == (passes(old test, found) or result and passes(other, found))
  }

  if other is :one_of(more) {
    :one_of(values) = edit test else return false
    values.add_all(more)
    return true
  }

  :between(low, high) = test else return false
  :between(least, most) = other else return false
  has_gap = i128(max(low, least)) - min(high, most) > 1
  if has_gap { return false }
  test = Test.range(min(low, least), max(high, most))
  true
}
