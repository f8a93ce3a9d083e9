// Finds the ways in which some text can lie across the separator of a join.

import ./value { Test, Value, passes }

// Text to look for. Equality is a pattern that's at both the start and the end.
pub data Pattern { text: Text, is_at_start: Bool = false, is_at_end: Bool = false }

// A test for each side of a join.
pub data Split { left: Test, right: Test }

// Returns a split for each place where the separator can fall, or none if there are more than
// `max_splits`. A match that's wholly inside one side isn't among them.
pub fn Pattern.splits(self, separator: Str, max_splits: Int) -> List<Split>? {
  claim if result is some(splits) {
    every head: Text, tail: Text {
      is_found(self, head.bytes + separator + tail)
        == (any_split_passes(splits, head, tail) or is_on_one_side(self, head, tail))
    }
  }

  var splits = List<Split>()
  for offset in @first_offset(separator)..@end_offset(separator) {
    invariant every head: Text, tail: Text {
      any_split_passes(splits, head, tail) == lies_across(self, head, separator, tail, offset)
    }

    split = @split_at(separator, offset) else continue
    if splits.size >= max_splits { return none }
    splits.push(split)
  }

  prove every head: Text, tail: Text {
    is_found(self, head.bytes + separator + tail)
      == (lies_across(self, head, separator, tail, @end_offset(separator))
        or is_on_one_side(self, head, tail))
  } by {
    found_on_a_side_or_across(self, head, separator, tail)
  }

  splits
}

fn Pattern.first_offset(self, separator: Str) -> Int {
  if @is_at_start { 0 } else { 1 - separator.size }
}

fn Pattern.end_offset(self, separator: Str) -> Int {
  if @is_at_end { @text.size - separator.size + 1 } else { @text.size }
}

// `offset` is where the separator starts in the pattern. It's negative if the pattern starts inside
// the separator.
fn Pattern.split_at(self, separator: Str, offset: Int) -> Split? {
  require -separator.size <= offset <= @text.size
  require offset >= 0 or not @is_at_start
  require offset + separator.size <= @text.size or not @is_at_end
  claim every head: Text, tail: Text {
    (result is some(split) and split_passes(split, head, tail))
      == is_found_at(self, head.bytes + separator + tail, head.size - offset)
  }

  start = max(offset, 0)
  end = min(offset + separator.size, @text.size)
  if @text.bytes[start..end] != separator.bytes[start - offset..end - offset] { return none }

  before = try @text.slice(0, start)
  after = try @text.slice(end, @text.size)
  Split { left: ending_in(before, @is_at_start), right: starting_with(after, @is_at_end) }
}

fn ending_in(part: Str, is_whole: Bool) -> Test {
  if is_whole { return Test.equal_to(:text(part)) }
  if part.is_empty() { :present } else { :ends_with(part) }
}

fn starting_with(part: Str, is_whole: Bool) -> Test {
  if is_whole { return Test.equal_to(:text(part)) }
  if part.is_empty() { :present } else { :starts_with(part) }
}

pub spec fn is_found(pattern: Pattern, text: [u8]) -> Bool {
  match (pattern.is_at_start, pattern.is_at_end) {
    (true, true) => text == pattern.text.bytes
    (true, false) => text.starts_with(pattern.text)
    (false, true) => text.ends_with(pattern.text)
    (false, false) => text.contains(pattern.text)
  }
}

spec fn is_found_at(pattern: Pattern, text: [u8], at: Int) -> Bool {
  appears_at(text, pattern.text, at)
    and (at == 0 or not pattern.is_at_start)
    and (at + pattern.text.size == text.size or not pattern.is_at_end)
}

pub spec fn is_on_one_side(pattern: Pattern, head: [u8], tail: [u8]) -> Bool {
  not pattern.is_at_end and is_found(pattern, head)
    or not pattern.is_at_start and is_found(pattern, tail)
}

spec fn split_passes(split: Split, head: Text, tail: Text) -> Bool {
  passes(split.left, Value.text(head)) and passes(split.right, Value.text(tail))
}

pub spec fn any_split_passes(splits: [Split], head: Text, tail: Text) -> Bool {
  any split in splits { split_passes(split, head, tail) }
}

// The pattern is found with the separator at some offset before `end`.
spec fn lies_across(pattern: Pattern, head: [u8], separator: Str, tail: [u8], end: Int) -> Bool {
  any offset in pattern.first_offset(separator)..end {
    is_found_at(pattern, head + separator + tail, head.size - offset)
  }
}

proof fn found_on_a_side_or_across(pattern: Pattern, head: [u8], separator: Str, tail: [u8]) {
  spec joined = head + separator + tail
  spec is_across = lies_across(pattern, head, separator, tail, pattern.end_offset(separator))

  claim is_found(pattern, joined) == (is_across or is_on_one_side(pattern, head, tail))

  found_somewhere(pattern, joined)
}

proof fn found_somewhere(pattern: Pattern, text: [u8]) {
  claim is_found(pattern, text) == any at in 0..=text.size { is_found_at(pattern, text, at) }

  if pattern.is_at_end and not pattern.is_at_start {
    prove is_found(pattern, text) == is_found_at(pattern, text, text.size - pattern.text.size)
  }
}
