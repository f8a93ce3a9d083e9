// Compares a plan with converting every record first. The values come from a small world, so that
// conditions, mappings and records often have some in common.

import backfilter { Condition, Mapping, Record, Source, Test, Value, join, rewrite, stored }
import random

const pieces: List<Text> = ["a", "é", " "]
const separators: List<Text> = ["", " ", "a ", "éé"]

// Its records are always convertible, since only numbers are scaled and only texts are joined.
type World { rng: random.Rng }
type Kind = number | text

fn World.pick<T: Copy>(edit self, choices: [T]) -> T { choices[@rng.below(choices.size)] }
fn World.number(edit self) -> Int { @rng.below(13) - 6 }

fn World.text(edit self, longest: Int) -> Text {
  var text = ""
  for _ in 0..@rng.below(longest + 1) { text += @pick(pieces) }
  text
}

fn World.value(edit self, kind: Kind) -> Value {
  if kind is :number { :whole(@number()) } else { :text(@text(2)) }
}

fn World.record(edit self) -> Record {
  var record = Record()
  for kind in Kind.all {
    for at in 0..3 {
      if @rng.below(4) > 0 { record["{kind.name}{at}"] = @value(kind) }
    }
  }

  record
}

fn World.source(edit self, kind: Kind, depth: Int) -> Source {
  if depth <= 0 { return stored("{kind.name}{@rng.below(3)}") }

  inner = @source(kind, depth - 1)
  match @rng.below(12) {
    0 => :constant(@value(kind))
    1..=2 => inner
    3..=4 => inner.or_default(@value(kind))
    5..=6 => inner.merge([@value(kind), @value(kind)], into: @value(kind))
    _ if kind is :number =>
      inner.scale(@pick([-3, -1, 1, 2]), @pick([1, 2, 3, 4]), @pick(Round.all))
    else => join([inner, @source(kind, depth - 1)], @pick(separators))
  }
}

fn World.test(edit self, kind: Kind) -> Test {
  match @rng.below(8) {
    0 => :present
    1..=2 => :one_of(Set.of([@value(kind), @value(kind), :text(@text(4))]))
    _ if kind is :number => :between(@number(), @number() + 3)
    3 => :starts_with(@text(3))
    4 => :ends_with(@text(3))
    5 => :contains(@text(3))
    6 => :sorts_from(@text(3))
    else => :sorts_before(@text(3))
  }
}

fn World.condition(edit self, kinds: [Kind], depth: Int) -> Condition {
  if depth <= 0 or @rng.below(4) == 0 {
    kind = @pick(kinds)
    return :field(kind.name, @test(kind))
  }

  inner = @condition(kinds, depth - 1)
  match @rng.below(3) {
    0 => :negated(inner)
    1 => :all_of([inner, @condition(kinds, depth - 1)])
    else => :any_of([inner, @condition(kinds, depth - 1)])
  }
}

fn World.mapping(edit self) -> Mapping {
  var mapping = Mapping {}
  for kind in Kind.all { mapping.define(kind.name, @source(kind, 3)) }
  mapping
}

test "a plan finds what converting everything would" (seed: u32, max_splits: u8) {
  var world = World { rng: random.new(seed) }
  mapping = world.mapping()
  wanted = world.condition(Kind.all, 3)
  plan = rewrite(wanted, mapping, max_splits)
  for _ in 0..40 {
    record = world.record()
    converted = mapping.convert(record)
    expect plan.select(record) == if wanted.matches(converted) { some(converted) } else { none }
  }
}

test "a condition on fields that aren't joined leaves no remainder" (seed: u32) {
  var world = World { rng: random.new(seed) }
  expect rewrite(world.condition([:number], 3), world.mapping(), max_splits: 0).is_exact()
}

test "given enough splits, only a test of order leaves a remainder" (seed: u32) {
  var world = World { rng: random.new(seed) }
  test = world.test(:text)
  plan = rewrite(:field("text", test), world.mapping(), max_splits: 100_000)
  expect plan.is_exact() or test is :sorts_from(_) | :sorts_before(_)
}

// No part of it is a merged or recoded join.
fn World.plain_join(edit self, depth: Int, field_count: Int) -> Source {
  if depth <= 0 or @rng.below(5) == 0 {
    return if @rng.below(4) == 0 {
      @source(:text, 1)
    } else {
      stored("text{@rng.below(field_count)}")
    }
  }

  joined = join(List.filled_by(2, _ => @plain_join(depth - 1, field_count)), @pick(separators))
  if @rng.below(8) == 0 { joined.or_default(@value(:text)) } else { joined }
}

test "a set leaves no remainder if none of its texts does alone" (seed: u32) {
  var world = World { rng: random.new(seed) }, mapping = Mapping {}
  texts = List.filled_by(8, _ => Value.text(world.text(8)))
  joined = world.plain_join(world.pick([1, 2, 3]), field_count: world.pick([3, 1000]))
  mapping.define("text", world.pick([joined, joined, joined.merge(texts[..2], into: texts[2])]))

  max_splits = world.pick([0, 1, 2, 4, 8, 16, 64])
  leaves_none = texts.filter(
    text => rewrite(:field("text", Test.equal_to(text)), mapping, max_splits).is_exact()
  )
  set = Condition.field("text", :one_of(Set.of(leaves_none)))
  expect rewrite(set, mapping, max_splits).is_exact()
  expect rewrite(:negated(set), mapping, max_splits).is_exact()
}
