// A source says how one of today's fields is made from an old record.

import ./scale { Divisor, Multiplier, Scale, fits, rounded, scaled }
import ./value { Record, Value }

pub type Source =
  | stored(Text)
  | constant(Value)
  | defaulted(Source, Value)
  | scaled(Source, Scale)
  | recoded(Source, Map<Value, Value>)
  | joined(Source, Text, Source)

pub type Problem = not_a_number | not_text | overflow

// Supplies a value where there's none.
pub fn Source.or_default(take self, take fallback: Value) -> Source {
  claim every record: Record {
    is_convertible(result, record) == is_convertible(old self, record)
      and value_of(result, record) == (value_of(old self, record) else old fallback)
  }

  :defaulted(self, fallback)
}

// Multiplies a whole number by a fraction, and rounds once. A missing number stays missing.
pub fn Source.scale(
  take self,
  multiplier: Multiplier,
  divisor: Divisor,
  rounding: Round,
) -> Source {
  claim every record: Record {
    is_convertible(result, record)
      == (is_convertible(old self, record) and match value_of(old self, record) {
        none => true
        some(:whole(number)) => fits(rounded(number * multiplier, divisor, rounding))
        some(:text(_) | :flag(_)) => false
      })
  }

  claim every record: Record {
    if is_convertible(result, record) {
      if value_of(old self, record) is some(:whole(number)) {
        value_of(result, record) is some(:whole(answer))
          and answer == rounded(number * multiplier, divisor, rounding)
      } else {
        value_of(result, record) is none
      }
    }
  }

  :scaled(self, Scale { multiplier, divisor, rounding })
}

// Replaces each value that's a key of `codes`, and keeps any other.
pub fn Source.recode(take self, take codes: Map<Value, Value>) -> Source {
  claim every record: Record {
    is_convertible(result, record) == is_convertible(old self, record)
      and value_of(result, record) == recoded_value(old codes, value_of(old self, record))
  }

  :recoded(self, codes)
}

// Replaces several categories with one. A later merge sees this one's result, so use `recode` to
// swap or renumber categories.
pub fn Source.merge(take self, categories: [Value], into: Value) -> Source {
  claim every record: Record {
    before = value_of(old self, record)
    is_listed = before is some(value) and categories.has(value)
    is_convertible(result, record) == is_convertible(old self, record)
      and value_of(result, record) == if is_listed { some(into) } else { before }
  }

  @recode(Map.of(categories, category => (category, into)))
}

// Returns the new field's value, or none if it's missing.
internal fn Source.evaluate(self, record: Record) -> Value? fails Problem {
  claim succeeds == is_convertible(self, record)
  claim if succeeds { result == value_of(self, record) }
  claim if fails problem { has_problem(self, record, problem) }

  match self {
    :stored(name) => record.get(name)
    :constant(value) => value
    :defaulted(inner, fallback) => inner.evaluate(record) else fallback
    :scaled(inner, scale) => {
      :whole(number) = (try inner.evaluate(record)) else fail :not_a_number
      :whole(scale.apply(number) else fail :overflow)
    }
    :recoded(inner, codes) => {
      value = try inner.evaluate(record)
      codes.get(value) else value
    }
    :joined(left, separator, right) => match (left.evaluate(record), right.evaluate(record)) {
      (some(:text(head)), some(:text(tail))) => :text(head + separator + tail)
      (some(:text(only)), none) | (none, some(:text(only))) => :text(only)
      (none, none) => none
      else => fail :not_text
    }
  }
}

pub spec fn has_no_join(source: Source) -> Bool {
  match source {
    :stored(_) | :constant(_) => true
    :defaulted(inner, _) | :scaled(inner, _) | :recoded(inner, _) => has_no_join(inner)
    :joined(_, _, _) => false
  }
}

pub fn is_joined(source: Source) -> Bool {
  claim result != has_no_join(source)

  match source {
    :stored(_) | :constant(_) => false
    :defaulted(inner, _) | :scaled(inner, _) | :recoded(inner, _) => is_joined(inner)
    :joined(_, _, _) => true
  }
}

pub spec fn is_convertible(source: Source, record: Record) -> Bool {
  match source {
    :stored(_) | :constant(_) => true
    :defaulted(inner, _) | :recoded(inner, _) => is_convertible(inner, record)
    :scaled(inner, scale) =>
      is_convertible(inner, record) and can_scale(scale, value_of(inner, record))
    :joined(left, separator, right) => is_convertible(left, record)
      and is_convertible(right, record)
      and can_join(value_of(left, record), separator, value_of(right, record))
  }
}

// Some step of the source is given a value that it can't take, for that reason.
pub spec fn has_problem(source: Source, record: Record, problem: Problem) -> Bool {
  match source {
    :stored(_) | :constant(_) => false
    :defaulted(inner, _) | :recoded(inner, _) => has_problem(inner, record, problem)
    :scaled(inner, _) if not is_convertible(inner, record) => has_problem(inner, record, problem)
    :scaled(inner, scale) => match value_of(inner, record) {
      none => false
      some(:whole(number)) => problem is :overflow and not fits(scaled(scale, number))
      some(:text(_) | :flag(_)) => problem is :not_a_number
    }
    :joined(left, _, right) =>
      spoils_join(left, record, problem) or spoils_join(right, record, problem)
  }
}

spec fn spoils_join(part: Source, record: Record, problem: Problem) -> Bool {
  if not is_convertible(part, record) { return has_problem(part, record, problem) }
  problem is :not_text and value_of(part, record) is some(:whole(_) | :flag(_))
}

// This only means something if the record is convertible.
pub spec fn value_of(source: Source, record: Record) -> Value? {
  match source {
    :stored(name) => record.get(name)
    :constant(value) => value
    :defaulted(inner, fallback) => value_of(inner, record) else fallback
    :scaled(inner, scale) => scaled_value(scale, value_of(inner, record))
    :recoded(inner, codes) => recoded_value(codes, value_of(inner, record))
    :joined(left, separator, right) =>
      joined_value(value_of(left, record), separator, value_of(right, record))
  }
}

pub spec fn can_scale(scale: Scale, found: Value?) -> Bool {
  found is none or found is some(:whole(number)) and fits(scaled(scale, number))
}

pub spec fn scaled_value(scale: Scale, found: Value?) -> Value? {
  some(:whole(number)) = found else return none
  if can_scale(scale, found) { :whole(scaled(scale, number)) } else { none }
}

pub spec fn recoded_value(codes: Map<Value, Value>, found: Value?) -> Value? {
  value = found else return none
  codes.get(value) else value
}

// The language's own limit.
pub const longest_text = 1 << 48

pub spec fn can_join(left: Value?, separator: Str, right: Value?) -> Bool {
  if left is some(:text(head)) and right is some(:text(tail)) {
    return head.size + separator.size + tail.size <= longest_text
  }

  left is none | some(:text(_)) and right is none | some(:text(_))
}

pub spec fn joined_value(left: Value?, separator: Str, right: Value?) -> Value? {
  if not can_join(left, separator, right) { return none }
  some(:text(head)) = left else return right
  some(:text(tail)) = right else return left
  :text(head + separator + tail)
}
