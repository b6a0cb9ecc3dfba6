// Reads a whole stylesheet, and checks every declaration in it. It fails at the first mistake.
import scan { Scanner }
import ./expression_parser { parse_expression }
import ./expressions { Expression, NoValue, type_of }
import ./formulas { Formula }
import ./layers { Layers }
import ./properties { Property }
import ./selector_parser { parse_selectors }
import ./source { syntax_error, value_error }
import ./stylesheet {
  Declaration, Definition, Rule, Stylesheet, ValueByZoom, admits, allows_zoom, is_in_range,
  points_into,
}
import ./tokens { expected, name_bytes, next_offset, punctuation }
import ./zooms { Zoom, max_zoom }

// A rule whose `}` hasn't been read yet. `layers` has, for each zoom, those that get through its
// selectors and its parents'. `zooms` are those at which any does.
data OpenRule { index: Size, brace_offset: Size, layers: LayersByZoom, zooms: List<Zoom> }

type LayersByZoom = List<Layers> where it.size == max_zoom + 1

spec fn knows_its_zooms(rule: OpenRule, rules: [Rule]) -> Bool {
  rule.index < rules.size
    and every zoom in 0..=max_zoom { rule.zooms.has(zoom) == allows_zoom(rules, rule.index, zoom) }
    and every zoom in 0..=max_zoom {
      every layer: Text {
        rule.layers[zoom].has(layer) == admits(rules, rule.index, layer, zoom)
      }
    }
}

pub fn parse(text: Str) -> Stylesheet {
  claim if succeeds { points_into(result, text) }

  var input = tokens.start(text), sheet = Stylesheet.new(), open = List<OpenRule>()
  while input.skip_to_token() is some(byte) {
    invariant every rule in open { knows_its_zooms(rule, sheet.rules) }

    if open.is_empty() or byte is '*' | '#' | '[' {
      open.push(open_rule(edit input, edit sheet, open.last()))
    } else if input.eat("}") {
      _ = open.pop()
    } else {
      sheet.add_declaration(parse_declaration(edit input, open[open.size - 1]))
    }
  }

  if open.last() is some(rule) {
    fail syntax_error(rule.brace_offset, "this `\{` is never closed")
  }

  sheet
}

fn open_rule(edit input: Scanner, edit sheet: Stylesheet, parent: read OpenRule?) -> OpenRule {
  proved require if parent is some(outer) { knows_its_zooms(outer, sheet.rules) }
  claim if succeeds { knows_its_zooms(result, sheet.rules) }
  claim every rule: OpenRule {
    if knows_its_zooms(rule, old sheet.rules) { knows_its_zooms(rule, sheet.rules) }
  }

  selectors = parse_selectors(edit input)
  brace_offset = next_offset(edit input)
  punctuation(edit input, "\{")

  layers = List.filled_by(max_zoom + 1, zoom => {
    inherited: Layers = parent?.layers[zoom] else :every_layer
    inherited.narrowed(selectors, zoom)
  })

  zooms = allowed_zooms(layers)
  index = sheet.add_rule(Rule { parent: parent?.index, selectors })
  OpenRule { index, brace_offset, layers, zooms }
}

fn allowed_zooms(layers: LayersByZoom) -> List<Zoom> {
  claim every zoom in 0..=max_zoom { result.has(zoom) == layers[zoom].has_any() }

  var zooms = List<Zoom>()
  for zoom in 0..max_zoom + 1 {
    invariant every each in 0..=max_zoom {
      zooms.has(each) == (each < zoom and layers[each].has_any())
    }

    if layers[zoom].has_any() { zooms.push(zoom) }
  }

  zooms
}

fn parse_declaration(edit input: Scanner, rule: OpenRule) -> Declaration {
  claim if succeeds {
    appears_at((old input).text, result.property.word, result.offset)
  }

  (offset, property) = parse_property(edit input)
  punctuation(edit input, ":")
  (expression, notes) = parse_expression(edit input)
  if input.skip_to_token() != '}' { punctuation(edit input, ";") }

  expression.check_type(property.domain.value_type, property.word)
  definition: Definition = if notes.readings.is_empty() {
    values = tabulate(expression, property, rule.zooms) catch NoValue(_) {
      panic("the notes have every attribute that a value reads")
    }

    :fixed(values)
  } else {
    :formula(Formula(expression, notes.readings, notes.uses_zoom))
  }

  Declaration { offset, rule: rule.index, property, definition }
}

// Returns where the property's name starts, and the property.
fn parse_property(edit input: Scanner) -> (Size, Property) {
  claim if succeeds { appears_at((old input).text, result.1.word, result.0) }

  offset = next_offset(edit input)
  if not tokens.is_at_letter(edit input) {
    fail expected(edit input, "a property, a selector or `}`")
  }

  input.skip_while(name_bytes)
  word = input.text[offset..input.offset()]
  property = Property.all.first_where(each => each.word == word) else {
    known = Property.all.map(each => each.word).join(", ")
    fail syntax_error(offset, "`{word}` isn't a property. The properties are {known}")
  }

  (offset, property)
}

// Every value is worked out now, so that a mistake shows up whichever zoom is asked for.
fn tabulate(expression: Expression, property: Property, zooms: [Zoom]) -> ValueByZoom {
  proved require type_of(expression) is not none
  claim never panics except ["deep recursion"]
  claim if succeeds {
    every zoom in zooms { result[zoom] is some(text) and is_in_range(text, property) }
  }

  var values = List.filled<Text?>(max_zoom + 1, none)
  for zoom in zooms {
    value = expression.evaluate(zoom, :loading)
    if not property.domain.accepts(value) {
      rule = "{property.word} must be {property.domain.description}"
      place = if expression.form is :literal(_) { "" } else { " at zoom {zoom}" }
      fail value_error(expression.offset, "{rule}, but this is {value.show()}{place}")
    }

    values[zoom] = value.show()
  }

  values
}
