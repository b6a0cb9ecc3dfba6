// Reads the value of a declaration.
import colors
import scan { Scanner }
import ./source { syntax_error, value_error }
import ./tokens { expected, next_offset, word_bytes }
import ./values { Value }

pub fn parse_literal(edit input: Scanner) -> Value {
  offset = next_offset(edit input)
  if tokens.string(edit input) is some(text) { return :text(text) }
  if tokens.is_at_digit(edit input) { return :number(parse_number(edit input)) }
  if input.eat("#") {
    color = colors.parse("#{input.eat_while(word_bytes)}")
      else fail syntax_error(offset, "a color has 3, 4, 6 or 8 hex digits after its #")
    return :color(color)
  }

  if not tokens.is_at_letter(edit input) { fail expected(edit input, "a value") }
  word = input.eat_word(word_bytes)
  if word is "true" | "false" { return :boolean(word == "true") }

  color = colors.parse(word)
    else fail syntax_error(offset, "`{word}` isn't a color's name. Text needs double quotes")
  :color(color)
}

fn parse_number(edit input: Scanner) -> F64 {
  offset = next_offset(edit input)
  tokens.number(edit input).float() else fail value_error(offset, "this number is too large")
}
