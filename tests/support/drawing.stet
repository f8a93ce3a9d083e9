// Draws shapes, records and queries for the model.

import backfilter { Divisor, Multiplier, Record, Value }
import random
import ./model { Query, Question, Recipe, Shape }

const separators: List<Text> = ["", " ", "a ", "éé"]

// What there is to draw from.
pub data Palette {
  // Texts are made of these.
  pieces: List<Text>,
  multipliers: List<Multiplier>,
  divisors: List<Divisor>,
  group_sizes: List<Size>,
  join_sizes: List<Size>,
  // How much of a recipe's depth a join uses up.
  join_depth: Int,
  has_large_numbers: Bool,
  // If this is true, a value of any kind can turn up anywhere, though most suit their field.
  has_stray_kinds: Bool,
}

// Reaches the ends of Int, and records that can't be converted.
pub const full_palette = Palette {
  pieces: ["a", "b", "é", " "],
  multipliers: [1, 1, 1, -1, 2, -3, 100, 1 << 32, Int.min_value(), Int.max_value()],
  divisors: [1, 2, 3, 4, 1000, 1 << 32, 1 << 62, Int.max_value()],
  group_sizes: [0, 1, 2, 2, 2, 3, 3, 4],
  join_sizes: [1, 2, 3, 4, 5],
  join_depth: 2,
  has_large_numbers: true,
  has_stray_kinds: true,
}

// Has so few values that queries, shapes and records often have some in common. Its joins nest more
// deeply, and its records can always be converted.
pub const small_palette = Palette {
  pieces: ["a", "é", " "],
  multipliers: [-3, -1, 1, 2],
  divisors: [1, 2, 3, 4],
  group_sizes: [2],
  join_sizes: [2],
  join_depth: 1,
  has_large_numbers: false,
  has_stray_kinds: false,
}

pub type Drawer { rng: random.Rng, palette: Palette }
pub type Kind = number | text | flag

pub fn Drawer.new(seed: u32, palette: Palette = full_palette) -> Drawer {
  Drawer { rng: random.new(seed), palette }
}

pub fn Drawer.pick<T: Copy>(edit self, choices: [T]) -> T { choices[@rng.below(choices.size)] }
pub fn Drawer.one_in(edit self, count: Int) -> Bool { @rng.below(count) == 0 }

// Returns the number or a neighbor, since that's where bounds and roundings go wrong.
fn Drawer.near(edit self, number: Int) -> Int { number.checked_add(@rng.below(3) - 1) else number }

pub fn Drawer.number(edit self) -> Int {
  if not @palette.has_large_numbers { return @rng.below(13) - 6 }

  small = @rng.below(9) - 4
  @near(match @rng.below(8) {
    0 => @pick([Int.min_value(), Int.max_value()])
    1 => @pick([-1, 1]) * (1 << @pick([31, 32, 61, 62]))
    2..=3 => small * 500
    else => small
  })
}

pub fn Drawer.text(edit self, max_pieces: Int = 2) -> Text {
  var text = ""
  for _ in 0..@rng.below(max_pieces + 1) { text += @pick(@palette.pieces) }
  text
}

fn Drawer.value(edit self, usual: Kind) -> Value {
  match if @palette.has_stray_kinds and @one_in(20) { @pick(Kind.all) } else { usual } {
    :number => :whole(@number())
    :text => :text(@text())
    :flag => :flag(@one_in(2))
  }
}

fn Drawer.values(edit self, kind: Kind) -> List<Value> {
  List.filled_by(@rng.below(5), _ => @value(kind))
}

pub fn Drawer.record(edit self) -> Record {
  var record = Record()
  for kind in Kind.all {
    for at in 0..3 {
      if not @one_in(4) { record["{kind.name}{at}"] = @value(kind) }
    }
  }

  record
}

// Today's fields have the same names as some old ones, but needn't come from those.
pub fn Drawer.shape(edit self) -> Shape {
  Shape { recipes: Map.of(Kind.all, kind => ("{kind.name}0", @recipe(kind, 3))) }
}

// allow(may-not-terminate): `depth` counts down.
fn Drawer.recipe(edit self, kind: Kind, depth: Int) -> Recipe {
  if depth <= 0 or @one_in(8) { return :stored("{kind.name}{@rng.below(3)}") }

  match @rng.below(14) {
    0 => :constant(@value(kind))
    1..=2 => :or_default(@recipe(kind, depth - 1), @value(kind))
    3..=4 => :merge(@recipe(kind, depth - 1), @values(kind), @value(kind))
    5..=6 => :recode(@recipe(kind, depth - 1), Map.of(@values(kind), code => (code, @value(kind))))
    _ if kind is :number => {
      inner = @recipe(kind, depth - 1)
      :scale(inner, @pick(@palette.multipliers), @pick(@palette.divisors), @pick(Round.all))
    }
    _ if kind is :text => {
      part_depth = depth - @palette.join_depth
      parts = List.filled_by(@pick(@palette.join_sizes), _ => @recipe(kind, part_depth))
      :join(parts, @pick(separators))
    }
    else => :join([@recipe(kind, depth - 1)], @pick(separators))
  }
}

// No part of it is a merged or recoded join.
// allow(may-not-terminate): `depth` counts down.
pub fn Drawer.plain_join(edit self, depth: Int, field_count: Int) -> Recipe {
  if depth <= 0 or @one_in(5) {
    return if @one_in(4) { @recipe(:text, 1) } else { :stored("text{@rng.below(field_count)}") }
  }

  parts = List.filled_by(2, _ => @plain_join(depth - 1, field_count))
  joined = Recipe.join(parts, @pick(separators))
  if @one_in(8) { :or_default(joined, @value(:text)) } else { joined }
}

// The query's values are taken from `samples`, which are in today's shape. Otherwise a bound would
// seldom fall beside a large number, and joined text would seldom match.
pub fn Drawer.query(edit self, samples: [Record], depth: Int = 3) -> Query {
  @nested(Kind.all, depth, (edit drawer, kind) => {
    seen = samples.filter_map(sample => sample.get("{kind.name}0")) + [drawer.value(kind)]
    drawer.question(seen)
  })
}

// Asks about the fields of those kinds, with values that needn't be in any record.
pub fn Drawer.blind_query(edit self, kinds: [Kind]) -> Query {
  @nested(kinds, 3, (edit drawer, kind) => drawer.blind_question(kind))
}

// allow(may-not-terminate): `depth` counts down.
fn Drawer.nested(
  edit self,
  kinds: [Kind],
  depth: Int,
  ask: fn(edit Drawer, Kind) -> Question,
) -> Query {
  if depth <= 0 or @one_in(4) {
    kind = @pick(kinds)
    return :ask("{kind.name}0", ask(edit self, kind))
  }

  if @one_in(3) { return :negated(@nested(kinds, depth - 1, ask)) }
  parts = List.filled_by(@pick(@palette.group_sizes), _ => @nested(kinds, depth - 1, ask))
  if @one_in(2) { :all_of(parts) } else { :any_of(parts) }
}

// Wants many of the samples, and others that are nearly the same, by one text or by several fields.
pub fn Drawer.large_set(edit self, samples: [Record]) -> Query {
  texts = samples.filter_map(sample => sample.get("text0")).filter(_ => @one_in(2))
  kinds = Kind.all.filter(_ => not @one_in(4))
  set: Query = if @one_in(2) {
    :ask("text0", :one_of(texts + List.filled_by(30, _ => Value.text(@text() + @text()))))
  } else {
    :any_of(List.filled_by(40, _ => Query.all_of(kinds.map(kind => {
      name = "{kind.name}0"
      found = @pick(samples.map(sample => sample.get(name)) + [some(@value(kind))])
      Query.ask(name, if found is some(value) { :equals(value) } else { :is_missing })
    }))))
  }

  if @one_in(2) { :negated(set) } else { set }
}

pub fn Drawer.blind_question(edit self, kind: Kind) -> Question {
  require not @palette.has_large_numbers

  match @rng.below(8) {
    0 => :is_present
    1..=2 => :one_of([@value(kind), @value(kind), :text(@text(4))])
    _ if kind is :number => :between(@number(), @number() + 3)
    3 => :starts_with(@text(3))
    4 => :ends_with(@text(3))
    5 => :contains(@text(3))
    6 => :sorts_from(@text(3))
    else => :sorts_before(@text(3))
  }
}

fn Drawer.question(edit self, seen: [Value]) -> Question {
  value = if @one_in(10) { @value(@pick(Kind.all)) } else { @pick(seen) }
  match (@rng.below(10), value) {
    (0, _) => @pick([Question.is_present, :is_missing])
    (1..=2, _) => :one_of(List.filled_by(@rng.below(4), _ => @pick(seen)))
    (3, _) | (_, :flag(_)) => :equals(value)
    (_, :whole(number)) => {
      bound = @near(number)
      other = if @pick(seen) is :whole(another) { @near(another) } else { @number() }
      @pick([
        Question.between(bound, other),
        :at_least(bound),
        :at_most(bound),
        :above(bound),
        :below(bound),
      ])
    }
    (_, :text(text)) => {
      head = text.first_bytes(@rng.below(text.size + 1))
      tail = text.last_bytes(@rng.below(text.size + 1))
      middle = head.last_bytes(@rng.below(head.size + 1))
      bound = head + @text()
      @pick([
        Question.starts_with(head),
        :ends_with(tail),
        :contains(middle),
        :sorts_from(bound),
        :sorts_before(bound),
      ])
    }
  }
}
