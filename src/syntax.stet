// The tokens that schemas and plans share.
import scan { Scanner }

const name_bytes = ascii_set_where(c => c is 'a'..='z' | 'A'..='Z' | '0'..='9' | '_')

// `at` is the name's offset in its file, for messages.
pub data Name { text: Text, at: Size }

pub fn scanner(text: Str) -> Scanner { scan.new(text, scan.Comments { line: "#" }) }

const quote_or_comment = ascii_set("'#")
const cr_or_lf = ascii_set("\r\n")

// A comment runs to the next LF, so one with a lone CR would hide what look like later lines. This
// is apart from parsing because an older store's schema may have such a comment.
pub fn check_comments(text: Str) {
  var input = scan.new(text)
  while not input.is_at_end() {
    _ = input.eat_until_one_of(quote_or_comment)
    if input.eat("'") {
      // A doubled quote is passed as the end of one text and the start of another.
      _ = input.eat_until('\'')
      _ = input.eat("'")
    } else {
      _ = input.eat_until_one_of(cr_or_lf)
      if input.rest.starts_with("\r") and not input.rest.starts_with("\r\n") {
        fail input.error("a CR in a comment needs an LF after it")
      }
    }
  }
}

pub fn has_more(edit input: Scanner) -> Bool { input.skip_to_token() is not none }

pub fn eat_keyword(edit input: Scanner, keyword: Str) -> Bool {
  input.eat_keyword(keyword, name_bytes)
}

// Returns where the next token begins.
pub fn next_offset(edit input: Scanner) -> Size {
  _ = input.skip_to_token()
  input.offset()
}

pub fn expected(edit input: Scanner, what: Str) -> scan.ParseError {
  at = next_offset(edit input)
  input.error_at(at, "expected {what}")
}

pub fn keyword(edit input: Scanner, word: Str) {
  if not eat_keyword(edit input, word) { fail expected(edit input, "`{word}`") }
}

pub fn name(edit input: Scanner, what: Str) -> Name {
  at = next_offset(edit input)
  text = input.eat_word(name_bytes)
  if text.is_empty() { fail expected(edit input, what) }
  Name { text, at }
}

// Reads a list such as `(order_id, line)`.
pub fn column_names(edit input: Scanner) -> List<Name> {
  var names = List<Name>()
  input.expect_token("(")
  loop {
    names.push(name(edit input, "a column's name"))
    if not input.eat_token(",") { break }
  }

  input.expect_token(")")
  names
}
