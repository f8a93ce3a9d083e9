// Turns a test of joined text into tests of its two sides, for when both are present.

import ./pattern { Pattern, Split, any_split_passes, is_found, is_on_one_side }
import ./source { can_join, joined_value }
import ./value { Test, Value, passes }

// Joined text can only pass if both sides pass one of the splits, or one side is enough alone.
pub data JoinSplits {
  splits: List<Split>,
  // If this is false, sides may pass a split although their joined text fails the test.
  is_exact: Bool,
  // The most splits that any one text gave. It's 0 if there were too many to list.
  most_for_one_text: Size,
}

// Text that passes still does, whatever is added after it.
pub fn is_left_enough(test: Test) -> Bool {
  test is :starts_with(_) | :contains(_) | :sorts_from(_)
}

// Text that passes still does, whatever is added before it.
pub fn is_right_enough(test: Test) -> Bool { test is :ends_with(_) | :contains(_) }

// No text is split in more than `max_splits` ways. If it would take more, the result has one split
// that lets everything in.
pub fn JoinSplits.of(test: Test, separator: Str, max_splits: Size) -> JoinSplits {
  claim every head: Text, tail: Text { describes(result, test, head, separator, tail) }

  found = match test {
    :one_of(values) => for_values(values.keys(), separator, max_splits)
    :starts_with(text) => for_pattern(Pattern { text, is_at_start: true }, separator, max_splits)
    :ends_with(text) => for_pattern(Pattern { text, is_at_end: true }, separator, max_splits)
    :contains(text) => for_pattern(Pattern { text }, separator, max_splits)
    :sorts_from(bound) => {
      prove every head: Text, tail: Text { keeps_order(head, separator, tail, bound) } by {
        appending_keeps_order(head, separator, tail, bound)
      }

      for_bound(bound, max_splits)
    }
    :present | :between(_, _) | :sorts_before(_) => none
  }

  found else JoinSplits {
    splits: [Split { left: :present, right: :present }],
    is_exact: false,
    most_for_one_text: 0,
  }
}

fn for_pattern(pattern: Pattern, separator: Str, max_splits: Size) -> JoinSplits? {
  claim if result is some(across) {
    every head: Text, tail: Text {
      is_found(pattern, head.bytes + separator + tail)
        == (any_split_passes(across.splits, head, tail) or is_on_one_side(pattern, head, tail))
    }
  }

  splits = try pattern.splits(separator, max_splits)
  JoinSplits { most_for_one_text: splits.size, splits, is_exact: true }
}

fn for_values(values: [Value], separator: Str, max_splits: Size) -> JoinSplits? {
  claim if result is some(across) {
    every head: Text, tail: Text {
      any_split_passes(across.splits, head, tail) == has_text(values, head.bytes + separator + tail)
    }
  }

  var across = JoinSplits { splits: [], is_exact: true, most_for_one_text: 0 }
  for value in values {
    :text(text) = value else continue
    splits = try Pattern { text, is_at_start: true, is_at_end: true }.splits(separator, max_splits)
    across.most_for_one_text = max(across.most_for_one_text, splits.size)
    across.splits.append(splits)
  }

  across
}

// A left side that sorts before the bound can only be carried past it if it's the bound's prefix.
fn for_bound(bound: Str, max_splits: Size) -> JoinSplits? {
  claim if result is some(across) {
    not across.is_exact and every head: Text, tail: Text {
      if head.size < bound.size and bound.starts_with(head) {
        any_split_passes(across.splits, head, tail)
      }
    }
  }

  if bound.char_count() > max_splits { return none }

  split = Split { left: :one_of(proper_prefixes(bound)), right: :present }
  JoinSplits { splits: [split], is_exact: false, most_for_one_text: 1 }
}

fn proper_prefixes(text: Str) -> Set<Value> {
  claim every prefix: Text {
    if prefix.size < text.size and text.starts_with(prefix) { result.has(:text(prefix)) }
  }

  var prefixes = Set<Value>()
  for size in 0..text.size {
    if text.is_boundary(size) { prefixes.put(:text(text[..size])) }
  }

  prefixes
}

spec fn has_text(values: [Value], bytes: [u8]) -> Bool {
  any value in values { value is :text(text) and text.bytes == bytes }
}

pub spec fn describes(
  across: JoinSplits,
  test: Test,
  head: Text,
  separator: Str,
  tail: Text,
) -> Bool {
  (left, right) = (Value.text(head), Value.text(tail))
  truth = passes(test, joined_value(left, separator, right))
  is_one_enough =
    is_left_enough(test) and passes(test, left) or is_right_enough(test) and passes(test, right)
  is_across = any_split_passes(across.splits, head, tail)

  if not can_join(left, separator, right) { return true }
  if truth {
    is_one_enough or is_across
  } else {
    not is_one_enough and not (across.is_exact and is_across)
  }
}

spec fn keeps_order(head: [u8], separator: [u8], tail: [u8], bound: [u8]) -> Bool {
  is_proper_prefix = head.size < bound.size and bound.starts_with(head)
  if is_proper_prefix { head < bound } else { (head + separator + tail < bound) == (head < bound) }
}

proof fn appending_keeps_order(head: [u8], separator: [u8], tail: [u8], bound: [u8]) {
  claim keeps_order(head, separator, tail, bound)
}
