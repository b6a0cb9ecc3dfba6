// Reads the value of a declaration.
import colors
import scan { Scanner }
import ./expressions { Expression, Form, Function, Operation, Operator, Stop, Stops }
import ./readers { Reader, Reading }
import ./selector_parser { parse_comparison, parse_name, parse_zoom }
import ./source { syntax_error, value_error }
import ./tokens { expected, name_bytes, next_offset, punctuation, word_bytes }
import ./values { Value }

const max_nesting = 200

// What has been seen in a value so far: the attributes that it reads, and whether it has `zoom` or
// a curve.
pub data Notes { readings: List<Reading> = [], uses_zoom: Bool = false }

pub fn parse_expression(edit input: Scanner) -> (Expression, Notes) {
  var notes = Notes {}
  expression = parse_relation(edit input, edit notes) catch TooDeep(_) {
    message = "an expression can't be nested more than {max_nesting} deep"
    fail syntax_error(next_offset(edit input), message)
  }

  (expression, notes)
}

fn parse_relation(edit input: Scanner, edit notes: Notes) -> Expression {
  left = parse_sum(edit input, edit notes)
  comparison = parse_comparison(edit input) else return left
  Expression {
    offset: left.offset,
    form: :compare(left, comparison, parse_sum(edit input, edit notes)),
  }
}

fn parse_sum(edit input: Scanner, edit notes: Notes) -> Expression {
  first = parse_product(edit input, edit notes)
  var operations = List<Operation>()
  while eat_operator(edit input, [:add, :subtract]) is some((offset, operator)) {
    operations.push(Operation { offset, operator, operand: parse_product(edit input, edit notes) })
  }

  chain(first, operations)
}

fn parse_product(edit input: Scanner, edit notes: Notes) -> Expression {
  first = parse_operand(edit input, edit notes)
  var operations = List<Operation>()
  while eat_operator(edit input, [:multiply, :divide]) is some((offset, operator)) {
    operations.push(Operation { offset, operator, operand: parse_operand(edit input, edit notes) })
  }

  chain(first, operations)
}

fn eat_operator(edit input: Scanner, operators: [Operator]) -> (Size, Operator)? {
  offset = next_offset(edit input)
  if input.rest.starts_with("/*") { return none }  // This is a comment that's never closed.

  for operator in operators {
    if input.eat(operator.symbol) { return (offset, operator) }
  }

  none
}

fn chain(take first: Expression, take operations: List<Operation>) -> Expression {
  if operations.is_empty() { return first }
  Expression { offset: first.offset, form: :arithmetic(first, operations) }
}

fn parse_operand(edit input: Scanner, edit notes: Notes) -> Expression {
  max_depth max_nesting

  offset = next_offset(edit input)
  Expression { offset, form: parse_form(edit input, edit notes) }
}

fn parse_form(edit input: Scanner, edit notes: Notes) -> Form {
  if input.eat_token("-") { return :negate(parse_operand(edit input, edit notes)) }
  if input.eat_keyword("zoom", word_bytes) {
    notes.uses_zoom = true
    return :zoom
  }

  if input.eat_token("(") {
    inner = parse_relation(edit input, edit notes)
    punctuation(edit input, ")")
    return take inner.form
  }

  if tokens.is_at_letter(edit input) { return parse_word(edit input, edit notes) }

  :literal(parse_literal(edit input))
}

fn parse_word(edit input: Scanner, edit notes: Notes) -> Form {
  offset = next_offset(edit input)
  word = input.eat_word(word_bytes)
  if input.eat_token("(") {
    call: Form = match word {
      "step" => :curve(:step, parse_stops(edit input, edit notes))
      "linear" => :curve(:smooth(1.0), parse_stops(edit input, edit notes))
      "exponential" => :curve(:smooth(parse_base(edit input)), parse_stops(edit input, edit notes))
      else => if Reader.from_name(word) is some(reader) {
        name = parse_attribute_name(edit input)
        notes.readings.push(Reading { reader, name })
        :attribute(reader, name)
      } else {
        :call(function_named(word, offset), parse_arguments(edit input, edit notes))
      }
    }

    punctuation(edit input, ")")
    return call
  }

  if word is "true" | "false" { return :literal(:boolean(word == "true")) }

  color = colors.parse(word)
    else fail syntax_error(offset, "`{word}` isn't a color's name. Text needs double quotes")
  :literal(:color(color))
}

fn function_named(word: Str, offset: Size) -> Function {
  Function.all.first_where(each => each.word == word) else {
    words = Function.all.map(each => each.word) + Reader.all.map(each => each.name)
    known = "step, linear, exponential, " + words.join(", ")
    fail syntax_error(offset, "`{word}` isn't a function. The functions are {known}")
  }
}

fn parse_attribute_name(edit input: Scanner) -> Text {
  offset = next_offset(edit input)
  if input.eat_keyword("zoom", name_bytes) {
    fail syntax_error(offset, "an attribute that's called zoom needs double quotes")
  }

  parse_name(edit input, "an attribute's name")
}

fn parse_arguments(edit input: Scanner, edit notes: Notes) -> List<Expression> {
  var arguments: List<Expression> = [parse_relation(edit input, edit notes)]
  while input.eat_token(",") { arguments.push(parse_relation(edit input, edit notes)) }
  arguments
}

fn parse_base(edit input: Scanner) -> F64 {
  offset = next_offset(edit input)
  wanted = "a base, such as 1.5"
  if not tokens.is_at_number(edit input) { fail expected(edit input, wanted) }

  base = parse_number(edit input)
  if input.eat_token(":") {
    fail syntax_error(offset, "expected {wanted}, before the stops")
  }

  if base <= 0.0 { fail value_error(offset, "the base must be more than 0") }
  punctuation(edit input, ",")
  base
}

fn parse_stops(edit input: Scanner, edit notes: Notes) -> Stops {
  notes.uses_zoom = true
  var stops = List<Stop>()
  while stops.is_empty() or input.eat_token(",") {
    offset = next_offset(edit input)
    zoom = parse_zoom(edit input)
    if stops.last() is some(last) and zoom <= last.zoom {
      fail value_error(offset, "stops must go up in zoom, but this one follows {last.zoom}")
    }

    punctuation(edit input, ":")
    stops.push(Stop { zoom, value: parse_relation(edit input, edit notes) })
  }

  stops
}

fn parse_literal(edit input: Scanner) -> Value {
  offset = next_offset(edit input)
  if tokens.string(edit input) is some(text) { return :text(text) }
  if tokens.is_at_digit(edit input) { return :number(parse_number(edit input)) }
  if not input.eat("#") { fail expected(edit input, "a value") }

  color = colors.parse("#{input.eat_while(word_bytes)}")
    else fail syntax_error(offset, "a color has 3, 4, 6 or 8 hex digits after its #")
  :color(color)
}

fn parse_number(edit input: Scanner) -> F64 {
  offset = next_offset(edit input)
  tokens.number(edit input).float() else fail value_error(offset, "this number is too large")
}
