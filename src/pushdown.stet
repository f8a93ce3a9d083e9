// Pushes one test backward through a source, to get a condition on the old record.

import ./allowance { Allowance, subsets_that_split_alike }
import ./condition { Condition, both, either, holds }
import ./pattern { Split }
import ./scale { Scale, preimage }
import ./join_splits { JoinSplits, is_left_enough, is_right_enough }
import ./source {
  Source, can_join, can_scale, has_no_join, is_convertible, joined_value, recoded_value,
  scaled_value, value_of,
}
import ./value { Record, Test, Value, passes }

// Which way a condition errs where it can't be exact. A wide one may let in extra records, and a
// narrow one may leave some out. Negating one kind gives the other.
pub type Lean = wide | narrow

pub fn Lean.opposite(self) -> Lean {
  if self is :wide { :narrow } else { :wide }
}

pub spec fn approximates(lean: Lean, is_exact: Bool, answer: Bool, truth: Bool) -> Bool {
  answer == truth or not is_exact and answer == (lean is :wide)
}

// allowance.stet says how the joins spend `max_splits`.
// allow(deep-input): it only goes as deep as the source does.
pub fn push_test(source: Source, test: Test, lean: Lean, max_splits: Size) -> Condition {
  claim terminates
  claim every record: Record {
    if is_convertible(source, record) {
      approximates(
        lean,
        has_no_join(source),
        holds(result, record),
        passes(test, value_of(source, record)),
      )
    }
  }

  if test is :present { return presence(source) }
  if test == Test.impossible() { return Condition.constant(false) }

  match source {
    :stored(name) => :field(name, copy test)
    :constant(value) => Condition.constant(test.accepts(value))
    :defaulted(inner, fallback) => {
      given = push_test(inner, test, lean, max_splits)
      if test.accepts(fallback) { either(given, absence(inner)) } else { given }
    }
    :scaled(inner, scale) => push_any(inner, unscaled(test, scale), lean, max_splits)
    :recoded(inner, codes) => {
      if test is :one_of(values) {
        return push_test(inner, :one_of(decoded(values, codes)), lean, max_splits)
      }

      gained = push_test(inner, :one_of(flipped(test, codes, to: true)), lean, max_splits)
      lost = push_test(inner, :one_of(flipped(test, codes, to: false)), lean.opposite(), max_splits)
      either(gained, both(push_test(inner, test, lean, max_splits), :negated(lost)))
    }
    :joined(left, separator, right) => {
      allowance = Allowance(source, max_splits)
      match test {
        :between(_, _) => Condition.constant(false)
        :sorts_before(bound) => {
          later = push_join(left, separator, right, :sorts_from(bound), lean.opposite(), allowance)
          both(presence(source), :negated(later))
        }
        :one_of(values) if allowance.needs_subsets(values) => {
          subsets = subsets_that_split_alike(source, values)
          :any_of(subsets.map(subset => push_join(left, separator, right, subset, lean, allowance)))
        }
        else => push_join(left, separator, right, test, lean, allowance)
      }
    }
  }
}

fn push_any(source: Source, tests: [Test], lean: Lean, max_splits: Size) -> Condition {
  claim every record: Record {
    if is_convertible(source, record) {
      approximates(lean, has_no_join(source), holds(result, record), any test in tests {
        passes(test, value_of(source, record))
      })
    }
  }

  :any_of(tests.map(test => push_test(source, test, lean, max_splits)))
}

fn push_join(
  left: Source,
  separator: Str,
  right: Source,
  test: Test,
  lean: Lean,
  allowance: Allowance,
) -> Condition {
  claim every record: Record {
    if is_convertible(left, record)
        and is_convertible(right, record)
        and can_join(value_of(left, record), separator, value_of(right, record)) {
      approximates(
        lean,
        false,
        holds(result, record),
        passes(test, joined_value(value_of(left, record), separator, value_of(right, record))),
      )
    }
  }

  across = JoinSplits.of(test, separator, allowance.max_splits)
  max_splits = allowance.share_after(across)

  // Where one side is missing, the joined text is just the other.
  on_left = push_test(left, test, lean, max_splits)
  on_right = push_test(right, test, lean, max_splits)
  on_one_side = either(
    if is_left_enough(test) { on_left } else { both(on_left, absence(right)) },
    if is_right_enough(test) { on_right } else { both(absence(left), on_right) },
  )

  if lean is :narrow and not across.is_exact { return on_one_side }
  either(push_splits(left, right, across.splits, lean, max_splits), on_one_side)
}

fn push_splits(
  left: Source,
  right: Source,
  splits: [Split],
  lean: Lean,
  max_splits: Size,
) -> Condition {
  claim every record: Record {
    if is_convertible(left, record) and is_convertible(right, record) {
      approximates(lean, false, holds(result, record), any split in splits {
        passes(split.left, value_of(left, record)) and passes(split.right, value_of(right, record))
      })
    }
  }

  :any_of(
    splits.map(
      split => both(
        push_test(left, split.left, lean, max_splits),
        push_test(right, split.right, lean, max_splits),
      )
    )
  )
}

fn presence(source: Source) -> Condition {
  claim every record: Record {
    if is_convertible(source, record) {
      holds(result, record) == (value_of(source, record) is not none)
    }
  }

  match source {
    :stored(name) => :field(name, :present)
    :constant(_) | :defaulted(_, _) => Condition.constant(true)
    :scaled(inner, _) | :recoded(inner, _) => presence(inner)
    :joined(left, _, right) => either(presence(left), presence(right))
  }
}

fn absence(source: Source) -> Condition { :negated(presence(source)) }

// A number passes one of these tests exactly when it passes `test` once it's scaled.
fn unscaled(test: Test, scale: Scale) -> List<Test> {
  claim every found: Value? {
    if can_scale(scale, found) {
      (any range in result { passes(range, found) }) == passes(test, scaled_value(scale, found))
    }
  }

  match test {
    :present => [:present]
    :between(low, high) => [preimage(scale, low, high)]
    :one_of(values) => values.keys().map(value => if value is :whole(number) {
      preimage(scale, number, number)
    } else {
      Test.impossible()
    })
    :starts_with(_) | :ends_with(_) | :contains(_) | :sorts_from(_) | :sorts_before(_) => []
  }
}

// Returns the values that end up among `values` once they're recoded.
fn decoded(values: Set<Value>, codes: Map<Value, Value>) -> Set<Value> {
  claim every value: Value { result.has(value) == values.has(codes.get(value) else value) }

  var found = values.filter(value => not codes.has(value))
  for before, after in codes {
    if values.has(after) { found.add(before) }
  }

  found
}

// Returns the values for which recoding changes the test's answer to `to`.
fn flipped(test: Test, codes: Map<Value, Value>, to: Bool) -> Set<Value> {
  claim every value: Value {
    result.has(value)
      == (passes(test, value) != to and passes(test, recoded_value(codes, value)) == to)
  }

  var found = Set<Value>()
  for before, after in codes {
    if test.accepts(before) != to and test.accepts(after) == to { found.add(before) }
  }

  found
}
