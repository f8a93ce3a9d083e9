// Lemmas on how texts compare once they're cut to a width.

import ../columns { Width }

// A text that's shorter than the width is kept whole. As a prefix or a bound, the wanted text gives
// the same answer for it whether or not it's cut. And the short text can't contain or end with a
// wanted one that fills the width.
//
// If any other text has the wanted prefix, or sorts from the wanted bound, so it does once both
// are cut.
pub spec fn compares_alike_when_cut(text: Str, wanted: Str, width: Width) -> Bool {
  (start, cut_wanted) = (text.first_chars(width), wanted.first_chars(width))
  if text.char_count() < width {
    start == text
      and text.starts_with(cut_wanted) == text.starts_with(wanted)
      and (text >= cut_wanted) == (text >= wanted)
      and (wanted.char_count() < width or not (text.contains(wanted) or text.ends_with(wanted)))
  } else {
    (start.starts_with(cut_wanted) or not text.starts_with(wanted))
      and (start >= cut_wanted or text < wanted)
  }
}

pub proof fn cutting_keeps_comparisons(text: Str, wanted: Str, width: Width) {
  claim compares_alike_when_cut(text, wanted, width)

  if text.char_count() < width { a_short_text_compares_alike(text, wanted, width) }
  if text.contains(wanted) or text.ends_with(wanted) { a_part_has_no_more_chars(wanted, text) }
  if text.starts_with(wanted) { cutting_keeps_prefixes(text, wanted, width) }
  if text >= wanted { cutting_keeps_order(text, wanted, width) }
}

// `next` can stand in for `bound`, as an upper bound on the text's start.
pub spec fn is_bounded_alike(text: Str, bound: Str, next: Str, width: Width) -> Bool {
  if text < bound {
    text.first_chars(width) < next
  } else {
    text.char_count() >= width or text >= next
  }
}

pub proof fn long_bounds_compare_alike(text: Str, bound: Str, next: Str, width: Width) {
  require bound.char_count() > width and next.bytes == bound.first_chars(width).bytes + [1]
  claim is_bounded_alike(text, bound, next, width)

  if text < bound { cutting_keeps_order(bound, text, width) }
  cutting_keeps_comparisons(text, bound, width)
}

proof fn a_longer_text_has_more_chars(start: Str, text: Str) {
  require text.starts_with(start)
  claim start == text or start.char_count() < text.char_count()
}

proof fn a_part_has_no_more_chars(part: Str, text: Str) {
  require text.contains(part) or text.ends_with(part)
  claim part.char_count() <= text.char_count()

  if text.bytes.find_bytes(part) is some(at) {
    prove text.bytes == text.bytes[..at] + part + text.bytes[at + part.size..]
  }
}

proof fn a_short_text_is_kept(text: Str, width: Width) {
  claim text.char_count() > width or text.first_chars(width) == text
}

proof fn cutting_keeps_prefixes(text: Str, prefix: Str, width: Width) {
  require text.starts_with(prefix)
  claim text.first_chars(width).starts_with(prefix.first_chars(width))

  spec a = text.first_chars(width)
  spec b = prefix.first_chars(width)
  a_longer_text_has_more_chars(prefix, text)
  if b.starts_with(a) { a_longer_text_has_more_chars(a, b) }
}

proof fn cutting_keeps_order(text: Str, bound: Str, width: Width) {
  require text >= bound
  claim text.first_chars(width) >= bound.first_chars(width)

  spec a = text.first_chars(width)
  spec b = bound.first_chars(width)
  if b.starts_with(a) {
    // Then `a` is `b`, or has fewer characters and so is the whole text.
    a_longer_text_has_more_chars(a, b)
  } else if a < b {
    starts_decide_order(text, bound, a.size, b.size)
  }
}

proof fn starts_decide_order(text: [u8], bound: [u8], a: Size, b: Size) {
  require a <= text.size and b <= bound.size and text[..a] < bound[..b]
  claim bound[..b].starts_with(text[..a]) or text < bound
}

proof fn a_short_text_compares_alike(text: Str, wanted: Str, width: Width) {
  require text.char_count() < width
  claim text.starts_with(wanted.first_chars(width)) == text.starts_with(wanted)
  claim (text >= wanted.first_chars(width)) == (text >= wanted)

  spec start = wanted.first_chars(width)
  a_short_text_is_kept(wanted, width)
  if text < start { starts_decide_order(text, wanted, text.size, start.size) }
  if text.starts_with(start) { a_longer_text_has_more_chars(start, text) }
}
