// The tokens that schemas and plans share.
import scan { Scanner }

const name_bytes = ascii_set_where(c => c is 'a'..='z' | 'A'..='Z' | '0'..='9' | '_')

// `at` is the name's offset in its file, for messages.
pub data Name { text: Text, at: Size }

pub fn scanner(text: Str) -> Scanner { scan.new(text, scan.Comments { line: "#" }) }

pub fn has_more(edit input: Scanner) -> Bool { input.skip_to_token() is not none }

pub fn eat_keyword(edit input: Scanner, keyword: Str) -> Bool {
  input.eat_keyword(keyword, name_bytes)
}

// Returns where the next token begins.
pub fn next_offset(edit input: Scanner) -> Size {
  _ = input.skip_to_token()
  input.offset()
}

pub fn expected(edit input: Scanner, what: Str) -> scan.ParseError {
  at = next_offset(edit input)
  input.error_at(at, "expected {what}")
}

pub fn keyword(edit input: Scanner, word: Str) {
  if not eat_keyword(edit input, word) { fail expected(edit input, "`{word}`") }
}

pub fn name(edit input: Scanner, what: Str) -> Name {
  at = next_offset(edit input)
  text = input.eat_word(name_bytes)
  if text.is_empty() { fail expected(edit input, what) }
  Name { text, at }
}

// Reads a list such as `(order_id, line)`.
pub fn column_names(edit input: Scanner) -> List<Name> {
  var names = List<Name>()
  input.expect_token("(")
  loop {
    names.push(name(edit input, "a column's name"))
    if not input.eat_token(",") { break }
  }

  input.expect_token(")")
  names
}
