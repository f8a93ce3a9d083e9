// A plain version of README.md's rules. It has its own forms of sources and conditions, and works
// out their answers without the package. Only the `build` methods call it, as a user would.

import backfilter {
  Condition, ConversionError, Divisor, Mapping, Multiplier, Problem, Record, Source, Value, field,
  join, stored,
}

pub type Recipe =
  | stored(Text)
  | constant(Value)
  | or_default(Recipe, Value)
  | scale(Recipe, Multiplier, Divisor, Round)
  | merge(Recipe, List<Value>, Value)
  | recode(Recipe, Map<Value, Value>)
  | join(List<Recipe>, Text)

pub data Shape { recipes: Map<Text, Recipe> }

pub fn Recipe.build(self) -> Source {
  match self {
    :stored(name) => stored(name)
    :constant(value) => Source.constant(value)
    :or_default(inner, fallback) => inner.build().or_default(fallback)
    :scale(inner, multiplier, divisor, rounding) =>
      inner.build().scale(multiplier, divisor, rounding)
    :merge(inner, categories, into) => inner.build().merge(categories, into)
    :recode(inner, codes) => inner.build().recode(codes)
    :join(parts, separator) => join(parts.map(part => part.build()), separator)
  }
}

pub fn Shape.build(self) -> Mapping {
  var mapping = Mapping {}
  for name, recipe in @recipes {
    match recipe {
      :stored(old_name) if old_name == name => mapping.keep([name])
      :stored(old_name) => mapping.rename(old_name, to: name)
      else => mapping.define(name, recipe.build())
    }
  }

  mapping
}

// A record may have several errors, and the package may report any one of them.
pub type Conversion = converted(Record) | failed(List<ConversionError>)

pub fn Shape.convert(self, record: Record) -> Conversion {
  var converted = Record(), errors = List<ConversionError>()
  for name, recipe in @recipes {
    match recipe.make(record) {
      :missing => {}
      :value(value) => converted[name] = value
      :problems(problems) =>
        errors.append(problems.map(problem => ConversionError { field: name, problem }))
    }
  }

  if errors.is_empty() { :converted(converted) } else { :failed(errors) }
}

type Made = missing | value(Value) | problems(List<Problem>)

fn Recipe.make(self, record: Record) -> Made {
  match self {
    :stored(name) => if record.get(name) is some(value) { :value(value) } else { :missing }
    :constant(value) => :value(value)
    :or_default(inner, fallback) => match inner.make(record) {
      :missing => :value(fallback)
      other => other
    }
    :scale(inner, multiplier, divisor, rounding) => match inner.make(record) {
      :value(:whole(number)) => {
        answer = Int.of(divided(i128(number) * multiplier, divisor, rounding))
        if answer is some(whole) { :value(:whole(whole)) } else { :problems([:overflow]) }
      }
      :value(_) => :problems([:not_a_number])
      other => other
    }
    :merge(inner, categories, into) => match inner.make(record) {
      :value(value) if categories.has(value) => :value(into)
      other => other
    }
    :recode(inner, codes) => match inner.make(record) {
      :value(value) if codes.has(value) => :value(codes[value])
      other => other
    }
    :join([only], _) => only.make(record)
    :join(parts, separator) => joined(parts.map(part => part.make(record)), separator)
  }
}

// Rounds the number's size and puts its sign back, where the package works up from the floor.
fn divided(dividend: i128, divisor: i128, rounding: Round) -> i128 {
  is_negative = dividend < 0
  size = if is_negative { -dividend } else { dividend }
  (whole, left_over) = (size / divisor, size % divisor)
  is_raised = match rounding {
    :down => false
    :up => left_over > 0
    :floor => left_over > 0 and is_negative
    :ceiling => left_over > 0 and not is_negative
    :half_up => 2 * left_over >= divisor
    :half_down => 2 * left_over > divisor
    :half_even => 2 * left_over + whole % 2 > divisor
  }

  rounded = if is_raised { whole + 1 } else { whole }
  if is_negative { -rounded } else { rounded }
}

fn joined(parts: [Made], separator: Str) -> Made {
  var texts = List<Text>(), problems = List<Problem>()
  for part in parts {
    match part {
      :missing => {}
      :value(:text(text)) => texts.push(text)
      :value(_) => problems.push(:not_text)
      :problems(inner) => problems.extend(inner)
    }
  }

  if not problems.is_empty() { return :problems(problems) }
  if texts.is_empty() { :missing } else { :value(:text(texts.join(separator))) }
}

pub type Query = ask(Text, Question) | negated(Query) | all_of(List<Query>) | any_of(List<Query>)

pub type Question =
  | is_present
  | is_missing
  | equals(Value)
  | one_of(List<Value>)
  | between(Int, Int)
  | at_least(Int)
  | at_most(Int)
  | above(Int)
  | below(Int)
  | starts_with(Text)
  | ends_with(Text)
  | contains(Text)
  | sorts_from(Text)
  | sorts_before(Text)

pub fn Query.build(self) -> Condition {
  match self {
    :ask(name, question) => question.build(name)
    :negated(inner) => Condition.negated(inner.build())
    :all_of(parts) => Condition.all_of(parts.map(part => part.build()))
    :any_of(parts) => Condition.any_of(parts.map(part => part.build()))
  }
}

fn Question.build(self, name: Str) -> Condition {
  match self {
    :is_present => field(name).is_present()
    :is_missing => field(name).is_missing()
    :equals(value) => field(name).equals(value)
    :one_of(values) => field(name).one_of(values)
    :between(low, high) => field(name).between(low, high)
    :at_least(bound) => field(name).at_least(bound)
    :at_most(bound) => field(name).at_most(bound)
    :above(bound) => field(name).above(bound)
    :below(bound) => field(name).below(bound)
    :starts_with(text) => field(name).starts_with(text)
    :ends_with(text) => field(name).ends_with(text)
    :contains(text) => field(name).contains(text)
    :sorts_from(text) => field(name).sorts_from(text)
    :sorts_before(text) => field(name).sorts_before(text)
  }
}

pub fn Query.is_true_of(self, record: Record) -> Bool {
  match self {
    :ask(name, question) => question.is_true_of(record.get(name))
    :negated(inner) => not inner.is_true_of(record)
    :all_of(parts) => parts.all(part => part.is_true_of(record))
    :any_of(parts) => parts.any(part => part.is_true_of(record))
  }
}

fn Question.is_true_of(self, found: Value?) -> Bool {
  value = found else return self is :is_missing
  match (self, value) {
    (:is_present, _) => true
    (:equals(wanted), _) => value == wanted
    (:one_of(wanted), _) => wanted.has(value)
    (:between(low, high), :whole(number)) => low <= number <= high
    (:at_least(bound), :whole(number)) => number >= bound
    (:at_most(bound), :whole(number)) => number <= bound
    (:above(bound), :whole(number)) => number > bound
    (:below(bound), :whole(number)) => number < bound
    (:starts_with(prefix), :text(text)) => text.starts_with(prefix)
    (:ends_with(suffix), :text(text)) => text.ends_with(suffix)
    (:contains(part), :text(text)) => text.contains(part)
    (:sorts_from(bound), :text(text)) => text >= bound
    (:sorts_before(bound), :text(text)) => text < bound
    else => false
  }
}

// Returns true if the query names a field that's made by joining two or more parts.
pub fn Query.needs_join(self, shape: Shape) -> Bool {
  match self {
    :ask(name, _) => shape.recipes[name].has_join()
    :negated(inner) => inner.needs_join(shape)
    :all_of(parts) | :any_of(parts) => parts.any(part => part.needs_join(shape))
  }
}

fn Recipe.has_join(self) -> Bool {
  match self {
    :stored(_) | :constant(_) => false
    :or_default(inner, _) | :scale(inner, _, _, _) | :merge(inner, _, _) | :recode(inner, _) =>
      inner.has_join()
    :join(parts, _) => parts.size > 1 or parts[0].has_join()
  }
}
