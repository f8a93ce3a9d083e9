// Draws shapes, records and queries for the model. Most values suit their field, so that most
// records convert, but a value of any kind can turn up anywhere.

import backfilter { Divisor, Multiplier, Record, Value }
import random
import ./model { Query, Question, Recipe, Shape }

const plain_pieces: List<Text> = ["a", "b", "é", " "]
const separators: List<Text> = ["", " ", "a ", "éé"]

const multipliers: List<Multiplier> = [
  1,
  1,
  1,
  -1,
  2,
  -3,
  100,
  1 << 32,
  Int.min_value(),
  Int.max_value(),
]

const divisors: List<Divisor> = [1, 2, 3, 4, 1000, 1 << 32, 1 << 62, Int.max_value()]

// Its texts are made of `pieces`.
pub type Drawer { rng: random.Rng, pieces: List<Text> }
type Kind = number | text | flag

pub fn Drawer.new(seed: u32, pieces: [Text] = plain_pieces) -> Drawer {
  Drawer { rng: random.new(seed), pieces }
}

pub fn Drawer.pick<T: Copy>(edit self, choices: [T]) -> T { choices[@rng.below(choices.size)] }
pub fn Drawer.one_in(edit self, count: Int) -> Bool { @rng.below(count) == 0 }

// Returns the number or a neighbor, since that's where bounds and roundings go wrong.
fn Drawer.near(edit self, number: Int) -> Int { number.checked_add(@rng.below(3) - 1) else number }

pub fn Drawer.number(edit self) -> Int {
  small = @rng.below(9) - 4
  @near(match @rng.below(8) {
    0 => @pick([Int.min_value(), Int.max_value()])
    1 => @pick([-1, 1]) * (1 << @pick([31, 32, 61, 62]))
    2..=3 => small * 500
    else => small
  })
}

pub fn Drawer.text(edit self) -> Text {
  var text = ""
  for _ in 0..@rng.below(3) { text += @pick(@pieces) }
  text
}

fn Drawer.value(edit self, usual: Kind) -> Value {
  match if @one_in(20) { @pick(Kind.all) } else { usual } {
    :number => :whole(@number())
    :text => :text(@text())
    :flag => :flag(@one_in(2))
  }
}

fn Drawer.values(edit self, kind: Kind) -> List<Value> {
  List.filled_by(@rng.below(5), _ => @value(kind))
}

pub fn Drawer.record(edit self) -> Record {
  var record = Record()
  for kind in Kind.all {
    for at in 0..3 {
      if not @one_in(4) { record["{kind.name}{at}"] = @value(kind) }
    }
  }

  record
}

// Today's fields have the same names as some old ones, but needn't come from those.
pub fn Drawer.shape(edit self) -> Shape {
  Shape { recipes: Map.of(Kind.all, kind => ("{kind.name}0", @recipe(kind, 3))) }
}

// allow(may-not-terminate): `depth` counts down.
fn Drawer.recipe(edit self, kind: Kind, depth: Int) -> Recipe {
  if depth <= 0 or @one_in(8) { return :stored("{kind.name}{@rng.below(3)}") }

  match @rng.below(14) {
    0 => :constant(@value(kind))
    1..=2 => :or_default(@recipe(kind, depth - 1), @value(kind))
    3..=4 => :merge(@recipe(kind, depth - 1), @values(kind), @value(kind))
    5..=6 => :recode(@recipe(kind, depth - 1), Map.of(@values(kind), code => (code, @value(kind))))
    _ if kind is :number =>
      :scale(@recipe(kind, depth - 1), @pick(multipliers), @pick(divisors), @pick(Round.all))
    _ if kind is :text =>
      :join(List.filled_by(1 + @rng.below(5), _ => @recipe(kind, depth - 2)), @pick(separators))
    else => :join([@recipe(kind, depth - 1)], @pick(separators))
  }
}

// The query's values are taken from `samples`, which are in today's shape. Otherwise a bound would
// seldom fall beside a large number, and joined text would seldom match.
// allow(may-not-terminate): `depth` counts down.
pub fn Drawer.query(edit self, samples: [Record], depth: Int = 3) -> Query {
  if depth <= 0 or @one_in(4) {
    kind = @pick(Kind.all)
    name = "{kind.name}0"
    seen = samples.filter_map(sample => sample.get(name)) + [@value(kind)]
    return :ask(name, @question(seen))
  }

  if @one_in(3) { return :negated(@query(samples, depth - 1)) }
  parts = List.filled_by(@pick([0, 1, 2, 2, 2, 3, 3, 4]), _ => @query(samples, depth - 1))
  if @one_in(2) { :all_of(parts) } else { :any_of(parts) }
}

// Wants many of the samples, and others that are nearly the same, by one text or by several fields.
pub fn Drawer.large_set(edit self, samples: [Record]) -> Query {
  texts = samples.filter_map(sample => sample.get("text0")).filter(_ => @one_in(2))
  kinds = Kind.all.filter(_ => not @one_in(4))
  set: Query = if @one_in(2) {
    :ask("text0", :one_of(texts + List.filled_by(30, _ => Value.text(@text() + @text()))))
  } else {
    :any_of(List.filled_by(40, _ => Query.all_of(kinds.map(kind => {
      name = "{kind.name}0"
      found = @pick(samples.map(sample => sample.get(name)) + [some(@value(kind))])
      Query.ask(name, if found is some(value) { :equals(value) } else { :is_missing })
    }))))
  }

  if @one_in(2) { :negated(set) } else { set }
}

fn Drawer.question(edit self, seen: [Value]) -> Question {
  value = if @one_in(10) { @value(@pick(Kind.all)) } else { @pick(seen) }
  match (@rng.below(10), value) {
    (0, _) => @pick([Question.is_present, :is_missing])
    (1..=2, _) => :one_of(List.filled_by(@rng.below(4), _ => @pick(seen)))
    (3, _) | (_, :flag(_)) => :equals(value)
    (_, :whole(number)) => {
      bound = @near(number)
      other = if @pick(seen) is :whole(another) { @near(another) } else { @number() }
      @pick([
        Question.between(bound, other),
        :at_least(bound),
        :at_most(bound),
        :above(bound),
        :below(bound),
      ])
    }
    (_, :text(text)) => {
      head = text.first_bytes(@rng.below(text.size + 1))
      tail = text.last_bytes(@rng.below(text.size + 1))
      middle = head.last_bytes(@rng.below(head.size + 1))
      bound = head + @text()
      @pick([
        Question.starts_with(head),
        :ends_with(tail),
        :contains(middle),
        :sorts_from(bound),
        :sorts_before(bound),
      ])
    }
  }
}
