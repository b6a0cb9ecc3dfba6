// Reads a whole stylesheet, and checks every declaration in it. It fails at the first mistake.
import scan { Scanner }
import ./expression_parser { parse_literal }
import ./properties { Property }
import ./selector_parser { parse_selectors }
import ./source { syntax_error, type_error, value_error }
import ./stylesheet { Declaration, Rule, Stylesheet, ValueByZoom }
import ./tokens { expected, name_bytes, next_offset, punctuation }
import ./zooms { max_zoom }

// A rule whose `}` hasn't been read yet.
data OpenRule { index: Size, brace_offset: Size }

pub fn parse(text: Str) -> Stylesheet {
  var input = tokens.start(text), sheet = Stylesheet.new(), open = List<OpenRule>()
  while input.skip_to_token() is some(byte) {
    if open.is_empty() or byte is '*' | '#' | '[' {
      open.push(open_rule(edit input, edit sheet, open.last()))
    } else if input.eat("}") {
      _ = open.pop()
    } else {
      sheet.add_declaration(parse_declaration(edit input, open[open.size - 1]))
    }
  }

  if open.last() is some(rule) {
    fail syntax_error(rule.brace_offset, "this `\{` is never closed")
  }

  sheet
}

fn open_rule(edit input: Scanner, edit sheet: Stylesheet, parent: OpenRule?) -> OpenRule {
  selectors = parse_selectors(edit input)
  brace_offset = next_offset(edit input)
  punctuation(edit input, "\{")
  OpenRule { index: sheet.add_rule(Rule { parent: parent?.index, selectors }), brace_offset }
}

fn parse_declaration(edit input: Scanner, rule: OpenRule) -> Declaration {
  offset = next_offset(edit input)
  if not tokens.is_at_letter(edit input) {
    fail expected(edit input, "a property, a selector or `}`")
  }

  word = input.eat_word(name_bytes)
  property = Property.all.first_where(each => each.word == word) else {
    known = Property.all.map(each => each.word).join(", ")
    fail syntax_error(offset, "`{word}` isn't a property. The properties are {known}")
  }

  punctuation(edit input, ":")
  values = parse_values(edit input, property)
  Declaration { offset, rule: rule.index, property, values }
}

fn parse_values(edit input: Scanner, property: Property) -> ValueByZoom {
  offset = next_offset(edit input)
  value = parse_literal(edit input)
  if input.skip_to_token() != '}' { punctuation(edit input, ";") }

  domain = property.domain
  if value.type_of() != domain.value_type {
    wanted = domain.value_type.noun
    fail type_error(offset, "{property.word} needs {wanted}, but this is {value.type_of().noun}")
  }

  if not domain.accepts(value) {
    message = "{property.word} must be {domain.description}, but this is {value.show()}"
    fail value_error(offset, message)
  }

  List.filled<Text?>(max_zoom + 1, value.show())
}
