// Writes a text or a name as one SQLite token. Neither may have NUL, since SQLite stops reading a
// statement there, and has no way to escape one.

pub fn text_literal(text: Str) -> Text {
  require not text.has(0)
  claim is_token_for(result, '\'', text)

  quoted(text, "'")
}

// SQLite takes a name in double quotes for a text if there's no such column. In backticks, that's
// an error.
pub fn identifier(name: Str) -> Text {
  require not name.has(0)
  claim is_token_for(result, '`', name)

  quoted(name, "`")
}

fn quoted(text: Str, mark: Str) -> Text {
  proved require mark == "'" or mark == "`"

  proved require not text.has(0)
  claim is_token_for(result, mark[0], text)

  body = text.replace(mark, mark + mark) + mark
  prove every rest: [u8] {
    rest.first() == mark[0] or reads_as(body.bytes + rest, mark[0], text, rest)
  } by {
    doubled_marks_read_back(text, mark[0], rest)
  }

  mark + body
}

// Whatever follows the token, apart from another mark, it's read as just that text.
spec fn is_token_for(token: [u8], mark: u8, text: [u8]) -> Bool {
  token.first() == mark and every rest: [u8] {
    rest.first() == mark or reads_as(token[1..] + rest, mark, text, rest)
  }
}

// SQLite's rule for what follows an opening mark: two marks stand for one, and one alone ends the
// token. `rest` is what's left of the statement.
spec fn reads_as(sql: [u8], mark: u8, text: [u8], rest: [u8]) -> Bool {
  byte = sql.first() else return false
  if byte == mark and sql.get(1) != mark { return text.is_empty() and sql[1..] == rest }

  width = if byte == mark { 2 } else { 1 }
  byte != 0 and text.first() == byte and reads_as(sql[width..], mark, text[1..], rest)
}

spec fn doubled(text: [u8], mark: u8) -> [u8] { text.replace([mark], [mark, mark]) }

proof fn doubled_marks_read_back(text: [u8], mark: u8, rest: [u8]) {
  require not text.has(0)
  claim rest.first() == mark or reads_as(doubled(text, mark) + [mark] + rest, mark, text, rest)

  byte = text.first() else return
  prove doubled(text, mark)
    == (if byte == mark { [mark, mark] } else { [byte] }) + doubled(text[1..], mark)
  doubled_marks_read_back(text[1..], mark, rest)
}
