// Pushes one test backward through a source, to get a condition on the old record.

import ./condition { Condition, both, either, holds }
import ./scale { Scale, preimage }
import ./source { Source, can_scale, is_convertible, recoded_value, scaled_value, value_of }
import ./value { Record, Test, Value, passes }

// Which way a condition errs where it can't be exact. A wide one may let in extra records, and a
// narrow one may leave some out. Negating one kind gives the other.
pub type Lean = wide | narrow

pub fn Lean.opposite(self) -> Lean {
  if self is :wide { :narrow } else { :wide }
}

pub spec fn approximates(lean: Lean, is_exact: Bool, answer: Bool, truth: Bool) -> Bool {
  answer == truth or not is_exact and answer == (lean is :wide)
}

pub spec fn has_no_join(source: Source) -> Bool {
  match source {
    :stored(_) | :constant(_) => true
    :defaulted(inner, _) | :scaled(inner, _) | :recoded(inner, _) => has_no_join(inner)
    :joined(_, _, _) => false
  }
}

pub fn push_test(source: Source, test: Test, lean: Lean) -> Condition {
  claim every record: Record {
    if is_convertible(source, record) {
      approximates(
        lean,
        has_no_join(source),
        holds(result, record),
        passes(test, value_of(source, record)),
      )
    }
  }

  if test is :present { return presence(source) }
  if test == Test.impossible() { return Condition.constant(false) }

  match source {
    :stored(name) => :field(name, copy test)
    :constant(value) => Condition.constant(test.accepts(value))
    :defaulted(inner, fallback) => {
      given = push_test(inner, test, lean)
      if test.accepts(fallback) { either(given, absence(inner)) } else { given }
    }
    :scaled(inner, scale) => push_any(inner, unscaled(test, scale), lean)
    :recoded(inner, codes) => {
      if test is :one_of(values) {
        return push_test(inner, :one_of(decoded(values, codes)), lean)
      }

      gained = push_test(inner, :one_of(flipped(test, codes, to: true)), lean)
      lost = push_test(inner, :one_of(flipped(test, codes, to: false)), lean.opposite())
      either(gained, both(push_test(inner, test, lean), :negated(lost)))
    }
    :joined(_, _, _) => if lean is :wide { presence(source) } else { Condition.constant(false) }
  }
}

fn push_any(source: Source, tests: [Test], lean: Lean) -> Condition {
  claim every record: Record {
    if is_convertible(source, record) {
      approximates(lean, has_no_join(source), holds(result, record), any test in tests {
        passes(test, value_of(source, record))
      })
    }
  }

  :any_of(tests.map(test => push_test(source, test, lean)))
}

fn presence(source: Source) -> Condition {
  claim every record: Record {
    if is_convertible(source, record) {
      holds(result, record) == (value_of(source, record) is not none)
    }
  }

  match source {
    :stored(name) => :field(name, :present)
    :constant(_) | :defaulted(_, _) => Condition.constant(true)
    :scaled(inner, _) | :recoded(inner, _) => presence(inner)
    :joined(left, _, right) => either(presence(left), presence(right))
  }
}

fn absence(source: Source) -> Condition { :negated(presence(source)) }

// A number passes one of these tests exactly when it passes `test` once it's scaled.
fn unscaled(test: Test, scale: Scale) -> List<Test> {
  claim every found: Value? {
    if can_scale(scale, found) {
      (any range in result { passes(range, found) }) == passes(test, scaled_value(scale, found))
    }
  }

  match test {
    :present => [:present]
    :between(low, high) => [preimage(scale, low, high)]
    :one_of(values) => values.keys().map(value => if value is :whole(number) {
      preimage(scale, number, number)
    } else {
      Test.impossible()
    })
    :starts_with(_) | :ends_with(_) | :contains(_) | :sorts_from(_) | :sorts_before(_) => []
  }
}

// Returns the values that end up among `values` once they're recoded.
fn decoded(values: Set<Value>, codes: Map<Value, Value>) -> Set<Value> {
  claim every value: Value { result.has(value) == values.has(codes.get(value) else value) }

  var found = values.filter(value => not codes.has(value))
  for before, after in codes {
    if values.has(after) { found.add(before) }
  }

  found
}

// Returns the values for which recoding changes the test's answer to `to`.
fn flipped(test: Test, codes: Map<Value, Value>, to: Bool) -> Set<Value> {
  claim every value: Value {
    result.has(value)
      == (passes(test, value) != to and passes(test, recoded_value(codes, value)) == to)
  }

  var found = Set<Value>()
  for before, after in codes {
    if test.accepts(before) != to and test.accepts(after) == to { found.add(before) }
  }

  found
}
