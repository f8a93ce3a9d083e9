// Writes a text or a name as one SQLite token.

pub fn text_literal(text: Str) -> Text { quoted(text, "'") }

// SQLite takes a name in double quotes for a text if there's no such column. In backticks, that's
// an error.
pub fn identifier(name: Str) -> Text { quoted(name, "`") }

fn quoted(text: Str, mark: Str) -> Text {
  // SQLite stops reading a statement at a NUL, and has no way to escape one.
  require not text.has(0)

  mark + text.replace(mark, mark + mark) + mark
}
