// What it means to join a list of sources from left to right. `join` builds a balanced tree of
// pairs instead, and its claims say that the two agree.

import ../source { Source, is_convertible, longest_text, value_of }
import ../value { Record }

// The parts' texts in order, with the separator between them. It's none if every part is missing.
pub spec fn joined_text(parts: [Source], separator: Str, record: Record) -> [u8]? {
  last = parts.last() else return none
  glued(joined_text(parts[..parts.size - 1], separator, record), separator, text_of(last, record))
}

spec fn glued(left: [u8]?, separator: Str, right: [u8]?) -> [u8]? {
  head = left else return right
  tail = right else return left
  head + separator + tail
}

pub spec fn text_of(source: Source, record: Record) -> [u8]? {
  if value_of(source, record) is some(:text(text)) { text.bytes } else { none }
}

pub spec fn is_text_or_missing(source: Source, record: Record) -> Bool {
  is_convertible(source, record) and value_of(source, record) is none | some(:text(_))
}

pub spec fn can_join_all(parts: [Source], separator: Str, record: Record) -> Bool {
  (every part in parts { is_text_or_missing(part, record) })
    and not (joined_text(parts, separator, record) is some(text) and text.size > longest_text)
}

pub spec fn splits_alike(parts: [Source], middle: Int, separator: Str, record: Record) -> Bool {
  joined_text(parts, separator, record) == glued(
    joined_text(parts[..middle], separator, record),
    separator,
    joined_text(parts[middle..], separator, record),
  )
}

pub proof fn halves_join_alike(parts: [Source], middle: Int, separator: Str, record: Record) {
  require 0 <= middle <= parts.size
  claim splits_alike(parts, middle, separator, record)

  if middle < parts.size {
    halves_join_alike(parts[..parts.size - 1], middle, separator, record)
  }
}
