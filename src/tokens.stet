// The words, numbers, strings and punctuation of a stylesheet. Each function here first skips
// whitespace and comments.
import json
import scan { Scanner }
import ./source { Mistake, syntax_error }

const letters = ascii_set_where(c => c is 'a'..='z' | 'A'..='Z' | '_')
const digits = ascii_set("0123456789")

// A word in an expression can't have a hyphen, so that `zoom-1` is a subtraction.
pub const word_bytes = ascii_set_where(c => c is 'a'..='z' | 'A'..='Z' | '0'..='9' | '_')

// The name of a property, a layer or an attribute can.
pub const name_bytes = ascii_set_where(c => c is 'a'..='z' | 'A'..='Z' | '0'..='9' | '_' | '-')

// Takes in any unit too, so that `2px` is refused as a whole.
const number_bytes = ascii_set_where(c => c is 'a'..='z' | 'A'..='Z' | '0'..='9' | '_' | '.' | '%')

pub fn start(text: Str) -> Scanner {
  scan.new(text, scan.Comments { line: "//", open: "/*", close: "*/" })
}

pub fn next_offset(edit input: Scanner) -> Size {
  _ = input.skip_to_token()
  input.offset()
}

pub fn is_at_letter(edit input: Scanner) -> Bool {
  input.skip_to_token() is some(byte) and letters.has(byte)
}

pub fn is_at_digit(edit input: Scanner) -> Bool {
  input.skip_to_token() is some(byte) and digits.has(byte)
}

pub fn is_at_number(edit input: Scanner) -> Bool {
  is_at_digit(edit input) or input.rest.starts_with("-")
}

// Returns the mistake of finding the next token in place of what was `wanted`.
pub fn expected(edit input: Scanner, wanted: Str) -> Mistake {
  offset = next_offset(edit input)
  if input.rest.starts_with("/*") { return syntax_error(offset, "this comment is never closed") }

  word = input.rest[..input.rest.skip(0, word_bytes)]
  found: Text = match input.peek() {
    none => "the end of the file"
    some(_) if not word.is_empty() => "`{word}`"
    some(char) if char is '!'..='~' => "`{char}`"
    some(char) => "U+{Int(char).hex(4).upper_ascii()}"  // It may be invisible, or a lookalike.
  }

  syntax_error(offset, "expected {wanted}, but found {found}")
}

pub fn punctuation(edit input: Scanner, symbol: Str) {
  if not input.eat_token(symbol) { fail expected(edit input, "`{symbol}`") }
}

// Reads a number such as 12, -3 or 0.5.
pub fn number(edit input: Scanner) -> json.Number {
  offset = next_offset(edit input)
  _ = input.eat("-")
  is_plain = input.eat_while(number_bytes).bytes.all(byte => byte is '0'..='9' | '.')
  if is_plain and json.Number.of(input.text_since(offset)) is some(found) { return found }

  fail syntax_error(offset, "write a number like 12 or 0.5, with no unit or leading zero")
}

// Reads a string in double quotes, with JSON's escapes, if one comes next.
pub fn string(edit input: Scanner) -> Text? {
  offset = next_offset(edit input)
  if not input.eat("\"") { return none }

  while not input.eat("\"") {
    _ = input.eat("\\")
    if input.next() is none | some('\n') {
      fail syntax_error(offset, "this string is never closed")
    }
  }

  quoted = input.text_since(offset)
  if json.has_lone_surrogate(quoted) or json.unquote(quoted) is none {
    fail syntax_error(offset, "this string has an invalid escape or a control character")
  }

  json.unquote(quoted)
}
