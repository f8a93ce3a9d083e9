// A plain version of README.md's rules. It has its own forms of sources and conditions, and works
// out their answers without the package. Only the `build` methods call it, as a user would.

import backfilter {
  ConversionError, Divisor, Mapping, Multiplier, Problem, Record, Source, Value, join, stored,
}

pub type Recipe =
  | stored(Text)
  | constant(Value)
  | or_default(Recipe, Value)
  | scale(Recipe, Multiplier, Divisor, Round)
  | merge(Recipe, List<Value>, Value)
  | recode(Recipe, Map<Value, Value>)
  | join(List<Recipe>, Text)

pub data Shape { recipes: Map<Text, Recipe> }

pub fn Recipe.build(self) -> Source {
  match self {
    :stored(name) => stored(name)
    :constant(value) => Source.constant(value)
    :or_default(inner, fallback) => inner.build().or_default(fallback)
    :scale(inner, multiplier, divisor, rounding) =>
      inner.build().scale(multiplier, divisor, rounding)
    :merge(inner, categories, into) => inner.build().merge(categories, into)
    :recode(inner, codes) => inner.build().recode(codes)
    :join(parts, separator) => join(parts.map(part => part.build()), separator)
  }
}

pub fn Shape.build(self) -> Mapping {
  var mapping = Mapping {}
  for name, recipe in @recipes {
    match recipe {
      :stored(old_name) if old_name == name => mapping.keep([name])
      :stored(old_name) => mapping.rename(old_name, to: name)
      else => mapping.define(name, recipe.build())
    }
  }

  mapping
}

// A record may have several errors, and the package may report any one of them.
pub type Conversion = converted(Record) | failed(List<ConversionError>)

pub fn Shape.convert(self, record: Record) -> Conversion {
  var converted = Record(), errors = List<ConversionError>()
  for field, recipe in @recipes {
    match recipe.make(record) {
      :missing => {}
      :value(value) => converted[field] = value
      :problems(problems) =>
        errors.append(problems.map(problem => ConversionError { field, problem }))
    }
  }

  if errors.is_empty() { :converted(converted) } else { :failed(errors) }
}

type Made = missing | value(Value) | problems(List<Problem>)

fn Recipe.make(self, record: Record) -> Made {
  match self {
    :stored(name) => if record.get(name) is some(value) { :value(value) } else { :missing }
    :constant(value) => :value(value)
    :or_default(inner, fallback) => match inner.make(record) {
      :missing => :value(fallback)
      other => other
    }
    :scale(inner, multiplier, divisor, rounding) => match inner.make(record) {
      :value(:whole(number)) => {
        answer = Int.of(divided(i128(number) * multiplier, divisor, rounding))
        if answer is some(whole) { :value(:whole(whole)) } else { :problems([:overflow]) }
      }
      :value(_) => :problems([:not_a_number])
      other => other
    }
    :merge(inner, categories, into) => match inner.make(record) {
      :value(value) if categories.has(value) => :value(into)
      other => other
    }
    :recode(inner, codes) => match inner.make(record) {
      :value(value) if codes.has(value) => :value(codes[value])
      other => other
    }
    :join([only], _) => only.make(record)
    :join(parts, separator) => joined(parts.map(part => part.make(record)), separator)
  }
}

// Rounds the number's size and puts its sign back, where the package works up from the floor.
fn divided(dividend: i128, divisor: i128, rounding: Round) -> i128 {
  is_negative = dividend < 0
  size = if is_negative { -dividend } else { dividend }
  (whole, left_over) = (size / divisor, size % divisor)
  is_raised = match rounding {
    :down => false
    :up => left_over > 0
    :floor => left_over > 0 and is_negative
    :ceiling => left_over > 0 and not is_negative
    :half_up => 2 * left_over >= divisor
    :half_down => 2 * left_over > divisor
    :half_even => 2 * left_over + whole % 2 > divisor
  }

  rounded = if is_raised { whole + 1 } else { whole }
  if is_negative { -rounded } else { rounded }
}

fn joined(parts: [Made], separator: Str) -> Made {
  var texts = List<Text>(), problems = List<Problem>()
  for part in parts {
    match part {
      :missing => {}
      :value(:text(text)) => texts.push(text)
      :value(_) => problems.push(:not_text)
      :problems(inner) => problems.extend(inner)
    }
  }

  if not problems.is_empty() { return :problems(problems) }
  if texts.is_empty() { :missing } else { :value(:text(texts.join(separator))) }
}
