// Reads selectors, such as `#road[kind = "motorway"][zoom >= 8], #rail`.
import scan { Scanner }
import ./features { Attribute }
import ./numbers
import ./selectors { Comparison, Condition, Selector }
import ./source { syntax_error, type_error, value_error }
import ./tokens { expected, is_at_number, name_bytes, next_offset, punctuation }
import ./zooms { Zoom, max_zoom }

pub fn parse_selectors(edit input: Scanner) -> List<Selector> {
  var selectors: List<Selector> = [parse_selector(edit input)]
  while input.eat_token(",") { selectors.push(parse_selector(edit input)) }
  selectors
}

fn parse_selector(edit input: Scanner) -> Selector {
  var conditions = List<Condition>()
  if input.eat_token("*") { return Selector { conditions } }

  if input.eat_token("#") {
    conditions.push(:layer(parse_name(edit input, "a layer's name")))
  }

  while input.eat_token("[") {
    conditions.push(parse_condition(edit input))
    punctuation(edit input, "]")
  }

  if conditions.is_empty() {
    fail expected(edit input, "a selector, such as #road or [zoom > 5]")
  }

  Selector { conditions }
}

pub fn parse_name(edit input: Scanner, wanted: Str) -> Text {
  if tokens.string(edit input) is some(quoted) { return quoted }

  name = input.eat_word(name_bytes)
  if name.is_empty() { fail expected(edit input, wanted) }
  name
}

fn parse_condition(edit input: Scanner) -> Condition {
  is_negated = input.eat_token("!")
  offset = next_offset(edit input)
  if input.eat_keyword("zoom", name_bytes) {
    if is_negated {
      fail syntax_error(offset, "`!` needs an attribute, and zoom isn't one")
    }

    comparison = parse_comparison(edit input) else fail expected(edit input, "a comparison")
    return :zoom(comparison, parse_zoom(edit input))
  }

  name = parse_name(edit input, "an attribute's name or `zoom`")
  if is_negated { return :attribute(name, :absent) }

  comparison = parse_comparison(edit input) else return :attribute(name, :present)
  value_offset = next_offset(edit input)
  value = parse_literal(edit input)
  if comparison.needs_numbers() and value is not :number(_) {
    fail type_error(value_offset, "`{comparison.symbol}` needs a number")
  }

  :attribute(name, :compare(comparison, value))
}

pub fn parse_comparison(edit input: Scanner) -> Comparison? {
  for comparison in Comparison.all {
    if input.eat_token(comparison.symbol) { return comparison }
  }

  none
}

pub fn parse_zoom(edit input: Scanner) -> Zoom {
  offset = next_offset(edit input)
  if input.rest.starts_with("\"") {
    fail type_error(offset, "a zoom level is a number, but this is text")
  }

  if not is_at_number(edit input) { fail expected(edit input, "a zoom level") }
  number = tokens.number(edit input)
  if number.source.to_int() is some(level) and Zoom.of(level) is some(zoom) { return zoom }

  fail value_error(offset, "a zoom level is a whole number from 0 to {max_zoom}")
}

fn parse_literal(edit input: Scanner) -> Attribute {
  if tokens.string(edit input) is some(text) { return :text(text) }
  if input.eat_keyword("true", name_bytes) { return :boolean(true) }
  if input.eat_keyword("false", name_bytes) { return :boolean(false) }
  if is_at_number(edit input) {
    digits = tokens.number(edit input).source
    return :number(numbers.parse(digits) else panic("a number in a stylesheet has no exponent"))
  }

  fail expected(edit input, "a number, text in double quotes, true or false")
}
