// Reads a whole stylesheet, and checks every declaration in it. It fails at the first mistake.
import scan { Scanner }
import ./expression_parser { parse_expression }
import ./expressions { Expression }
import ./properties { Property }
import ./selector_parser { parse_selectors }
import ./source { syntax_error, value_error }
import ./stylesheet { Declaration, Rule, Stylesheet, ValueByZoom }
import ./tokens { expected, name_bytes, next_offset, punctuation }
import ./zooms { Zoom, max_zoom }

// A rule whose `}` hasn't been read yet. `zooms` are those that its selectors and its parents'
// allow.
data OpenRule { index: Size, brace_offset: Size, zooms: List<Zoom> }

pub fn parse(text: Str) -> Stylesheet {
  var input = tokens.start(text), sheet = Stylesheet.new(), open = List<OpenRule>()
  while input.skip_to_token() is some(byte) {
    if open.is_empty() or byte is '*' | '#' | '[' {
      open.push(open_rule(edit input, edit sheet, open.last()))
    } else if input.eat("}") {
      _ = open.pop()
    } else {
      sheet.add_declaration(parse_declaration(edit input, open[open.size - 1]))
    }
  }

  if open.last() is some(rule) {
    fail syntax_error(rule.brace_offset, "this `\{` is never closed")
  }

  sheet
}

fn open_rule(edit input: Scanner, edit sheet: Stylesheet, parent: read OpenRule?) -> OpenRule {
  selectors = parse_selectors(edit input)
  brace_offset = next_offset(edit input)
  punctuation(edit input, "\{")

  var zooms = List<Zoom>()
  for zoom in 0..=max_zoom {
    is_inherited = parent?.zooms.has(zoom) else true
    if is_inherited and selectors.any(selector => selector.allows(zoom)) { zooms.push(zoom) }
  }

  OpenRule { index: sheet.add_rule(Rule { parent: parent?.index, selectors }), brace_offset, zooms }
}

fn parse_declaration(edit input: Scanner, rule: OpenRule) -> Declaration {
  offset = next_offset(edit input)
  if not tokens.is_at_letter(edit input) {
    fail expected(edit input, "a property, a selector or `}`")
  }

  word = input.eat_word(name_bytes)
  property = Property.all.first_where(each => each.word == word) else {
    known = Property.all.map(each => each.word).join(", ")
    fail syntax_error(offset, "`{word}` isn't a property. The properties are {known}")
  }

  punctuation(edit input, ":")
  expression = parse_expression(edit input)
  if input.skip_to_token() != '}' { punctuation(edit input, ";") }

  expression.check_type(property.domain.value_type, property.word)
  Declaration {
    offset,
    rule: rule.index,
    property,
    values: tabulate(expression, property, rule.zooms),
  }
}

// Every value is worked out now, so that a mistake shows up whichever zoom is asked for.
fn tabulate(expression: Expression, property: Property, zooms: [Zoom]) -> ValueByZoom {
  var values = List.filled<Text?>(max_zoom + 1, none)
  for zoom in zooms {
    value = expression.evaluate(zoom)
    if not property.domain.accepts(value) {
      rule = "{property.word} must be {property.domain.description}"
      place = if expression.form is :literal(_) { "" } else { " at zoom {zoom}" }
      fail value_error(expression.offset, "{rule}, but this is {value.show()}{place}")
    }

    values[zoom] = value.show()
  }

  values
}
