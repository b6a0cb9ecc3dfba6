// Expressions: their types, and their values for a feature at a zoom.
import ./features { Feature }
import ./readers { Reader }
import ./selectors { Comparison }
import ./source { type_error, value_error }
import ./values { Share, Type, Value }
import ./zooms { Zoom }

pub data Expression { offset: Size, form: Form }

// A run such as a + b - c is one list, so that a long one doesn't make a deep tree.
pub type Form =
  | literal(Value)
  | zoom
  | attribute(Reader, name: Text)
  | negate(Expression)
  | arithmetic(Expression, Operations)
  | compare(Expression, Comparison, Expression)
  | call(Function, List<Expression>)
  | curve(Curve, Stops)

pub data Operation { offset: Size, operator: Operator, operand: Expression }

pub type Operations = List<Operation> where it.size > 0

pub table Operator | symbol: Str {
  add              | "+"
  subtract         | "-"
  multiply         | "*"
  divide           | "/"
}

pub table Function | word: Str | argument_count: Int | takes_more: Bool {
  choose           | "if"      | 3                   | false
  min              | "min"     | 2                   | false
  max              | "max"     | 2                   | false
  power            | "pow"     | 2                   | false
  round            | "round"   | 1                   | false
  mix              | "mix"     | 3                   | false
  join             | "join"    | 1                   | true
  first            | "first"   | 2                   | true
}

// How a value gets from one stop to the next. In a smooth curve, each zoom level changes it by
// `base` times as much as the one before did.
pub type Curve = step | smooth(base: F64)

pub data Stop { zoom: Zoom, value: Expression }

pub type Stops = List<Stop>
  where it.size > 0 and every i in 1..it.size { it[i - 1].zoom < it[i].zoom }

// The typing rules. An expression has no type if any part of it breaks one.
pub spec fn type_of(expression: Expression) -> Type? {
  match expression.form {
    :literal(value) => value.type_of()
    :zoom => :number
    :attribute(reader, _) => reader.value_type
    :negate(operand) => if type_of(operand) == :number { :number } else { none }
    :arithmetic(first, operations) => {
      are_numbers = type_of(first) == :number
        and every each in operations { type_of(each.operand) == :number }
      if are_numbers { :number } else { none }
    }
    :compare(left, _, right) => if type_of(left) == :number and type_of(right) == :number {
      :boolean
    } else {
      none
    }
    :call(function, arguments) => type_of_call(function, arguments.map(each => type_of(each)))
    :curve(curve, stops) => {
      first = try type_of(stops[0].value)
      are_alike = every stop in stops { type_of(stop.value) == first }
      if are_alike and (curve is :step or first is :number | :color) { first } else { none }
    }
  }
}

spec fn type_of_call(function: Function, arguments: [Type?]) -> Type? {
  match (function, arguments) {
    (:choose, [some(:boolean), a, b]) if a == b => a
    (:min | :max | :power, [some(:number), some(:number)]) => :number
    (:round, [some(:number)]) => :number
    (:mix, [a, b, some(:number)]) if a == b and a is some(:number | :color) => a
    (:join, [_, ..]) if every each in arguments { each is some(:text | :number) } => :text
    (:first, [a, _, ..]) if every each in arguments { each == a } => a
    else => none
  }
}

// Fails unless the expression and all its parts are well typed. `user` is what needs the value.
pub fn Expression.check_type(self, wanted: Type, user: Str) fails source.Mistake {
  claim succeeds == (type_of(self) == wanted)
  claim never panics except ["deep recursion"]

  found = @infer_type()
  if found != wanted {
    fail type_error(@offset, "{user} needs {wanted.noun}, but this is {found.noun}")
  }
}

fn Expression.infer_type(self) -> Type {
  claim if succeeds { type_of(self) == result } else { type_of(self) is none }

  match @form {
    :literal(value) => value.type_of()
    :zoom => :number
    :attribute(reader, _) => reader.value_type
    :negate(operand) => {
      operand.check_type(:number, "`-`")
      :number
    }
    :arithmetic(first, operations) => {
      first.check_type(:number, "`{operations[0].operator.symbol}`")
      for each in operations { each.operand.check_type(:number, "`{each.operator.symbol}`") }
      :number
    }
    :compare(left, comparison, right) => {
      left.check_type(:number, "`{comparison.symbol}`")
      right.check_type(:number, "`{comparison.symbol}`")
      :boolean
    }
    :call(function, arguments) => call_type(function, arguments, @offset)
    :curve(curve, stops) => {
      common = match curve {
        :step => stops[0].value.infer_type()
        :smooth(_) => stops[0].value.blendable_type("a smooth curve")
      }

      for stop in stops[1..] {
        stop.value.check_type(common, "to match the first stop, this one")
      }

      common
    }
  }
}

fn call_type(function: Function, arguments: [Expression], offset: Size) -> Type {
  spec found = type_of_call(function, arguments.map(each => type_of(each)))
  claim if succeeds { found == result } else { found is none }

  name = "`{function.word}`"
  extra = arguments.size - function.argument_count
  if extra < 0 or (extra > 0 and not function.takes_more) {
    wanted = function.argument_count.with_noun("argument", "arguments")
    or_more = if function.takes_more { " or more" } else { "" }
    fail type_error(offset, "{name} takes {wanted}{or_more}, but has {arguments.size}")
  }

  match function {
    :choose => {
      arguments[0].check_type(:boolean, name)
      common = arguments[1].infer_type()
      arguments[2].check_type(common, "to match its other branch, {name}")
      common
    }
    :min | :max | :power | :round => {
      for argument in arguments { argument.check_type(:number, name) }
      :number
    }
    :mix => {
      common = arguments[0].blendable_type(name)
      arguments[1].check_type(common, "to match its first argument, {name}")
      arguments[2].check_type(:number, name)
      common
    }
    :join => {
      for argument in arguments {
        found_type = argument.infer_type()
        if found_type is not :text | :number {
          message = "{name} needs text or a number, but this is {found_type.noun}"
          fail type_error(argument.offset, message)
        }
      }

      :text
    }
    :first => {
      common = arguments[0].infer_type()
      for argument in arguments[1..] {
        argument.check_type(common, "to match its first argument, {name}")
      }

      common
    }
  }
}

fn Expression.blendable_type(self, user: Str) -> Type {
  claim succeeds == (type_of(self) is some(:number | :color))
  claim if succeeds { type_of(self) == result }

  found = @infer_type()
  if found is not :number | :color {
    fail type_error(@offset, "{user} needs a number or a color, but this is {found.noun}")
  }

  found
}

// A value that reads no attribute is worked out as the stylesheet is loaded, and any other is
// worked out for each feature that's drawn. Only attributes and `first` depend on the stage.
pub type Stage = loading | drawing(read Feature)

// An attribute is missing, or can't be read as asked. That's no mistake in the stylesheet.
pub data NoValue {}

// Fails with a Mistake for a value error, such as a division by zero, or else with NoValue.
pub fn Expression.evaluate(self, zoom: Zoom, stage: Stage) -> Value {
  proved require type_of(self) is not none
  claim if succeeds { result.type_of() == type_of(self) }
  claim never panics except ["deep recursion"]
  claim terminates

  match @form {
    :literal(value) => value
    :zoom => :number(F64(zoom))
    :attribute(reader, name) => {
      :drawing(feature) = stage else fail NoValue {}
      found = feature.attributes.get(name) else fail NoValue {}
      reader.read(found) else fail NoValue {}
    }
    :negate(operand) => :number(-operand.number(zoom, stage))
    :arithmetic(first, operations) => {
      var total = first.number(zoom, stage)
      for operation in operations { total = operation.apply(total, zoom, stage) }
      :number(total)
    }
    :compare(left, comparison, right) => {
      (a, b) = (left.number(zoom, stage), right.number(zoom, stage))
      order = if a < b { -1 } else if a > b { 1 } else { 0 }
      :boolean(comparison.holds(order, 0))
    }
    :call(function, arguments) => call(function, arguments, @offset, zoom, stage)
    :curve(curve, stops) => follow_curve(curve, stops, @offset, zoom, stage)
  }
}

// A curve is flat before its first stop and after its last.
fn follow_curve(curve: Curve, stops: Stops, offset: Size, zoom: Zoom, stage: Stage) -> Value {
  spec common = type_of(stops[0].value)
  proved require common is not none and every stop in stops { type_of(stop.value) == common }
  proved require curve is :step or common is some(:number | :color)
  claim if succeeds { result.type_of() == common }

  index = stops.find_last_where(stop => stop.zoom <= zoom)
    else return stops[0].value.evaluate(zoom, stage)
  from = stops[index]
  if curve is :smooth(base) and from.zoom < zoom and stops.get(index + 1) is some(to) {
    share = share_of(growth(base, zoom - from.zoom), growth(base, to.zoom - from.zoom))
      else fail no_finite_value(offset, zoom)
    return values.blend(from.value.evaluate(zoom, stage), to.value.evaluate(zoom, stage), share)
  }

  from.value.evaluate(zoom, stage)
}

// Returns 1 + base + base² + …, with a term for each level. Unlike the closed form, this stays
// accurate for a base at or near 1.
fn growth(base: F64, levels: Int) -> F64 {
  var total = 0.0
  for level in 0..levels { total += base.powi(level) }
  total
}

// This is for a zoom between two stops, and returns none if the growth overflowed. Tests show that
// the share is otherwise always from 0 to 1, but the prover can't follow `powi`.
fn share_of(part: F64, whole: F64) -> Share? {
  if whole.is_finite() and 0.0 <= part / whole <= 1.0 { Share { part, whole } } else { none }
}

fn call(
  function: Function,
  arguments: [Expression],
  offset: Size,
  zoom: Zoom,
  stage: Stage,
) -> Value {
  spec expected = type_of_call(function, arguments.map(each => type_of(each)))
  proved require expected is not none
  claim if succeeds { result.type_of() == expected }

  match function {
    // Only the chosen branch is evaluated, so a condition can guard a division.
    :choose => {
      branch = if arguments[0].evaluate(zoom, stage) is :boolean(true) { 1 } else { 2 }
      arguments[branch].evaluate(zoom, stage)
    }
    :min =>
      :number(arguments[0].number(zoom, stage).min_ignoring_nan(arguments[1].number(zoom, stage)))
    :max =>
      :number(arguments[0].number(zoom, stage).max_ignoring_nan(arguments[1].number(zoom, stage)))
    :power => :number(
      finite(arguments[0].number(zoom, stage).pow(arguments[1].number(zoom, stage)), offset, zoom)
    )
    :round => :number(arguments[0].number(zoom, stage).round())
    :mix => mix(arguments[0], arguments[1], arguments[2], zoom, stage)
    :join => {
      var joined = ""
      for argument in arguments { joined.add(argument.evaluate(zoom, stage).into_text()) }
      :text(joined)
    }
    :first => first_value(arguments, zoom, stage)
  }
}

fn mix(from: Expression, to: Expression, share: Expression, zoom: Zoom, stage: Stage) -> Value {
  proved require type_of(from) is some(:number | :color) and type_of(to) == type_of(from)
  proved require type_of(share) == :number
  claim if succeeds { result.type_of() == type_of(from) }

  (a, b) = (from.evaluate(zoom, stage), to.evaluate(zoom, stage))
  part = share.number(zoom, stage)
  if not (0.0 <= values.rounded(part) <= 1.0) {
    found = "{Value.number(part).show()} at zoom {zoom}"
    fail value_error(share.offset, "`mix` needs a share from 0 to 1, but this is {found}")
  }

  // At an end, or a rounding error past it, there's nothing to blend, as at a curve's stop.
  if 0.0 < part < 1.0 { values.blend(a, b, Share { part }) } else if part <= 0.0 { a } else { b }
}

fn first_value(arguments: [Expression], zoom: Zoom, stage: Stage) -> Value {
  proved require arguments.size > 0 and type_of(arguments[0]) is not none
  proved require every argument in arguments { type_of(argument) == type_of(arguments[0]) }
  claim if succeeds { result.type_of() == type_of(arguments[0]) }

  match stage {
    // A value error is a mistake to report here, so no argument is passed over or left out.
    :loading => {
      value = arguments[0].evaluate(zoom, stage)
      for argument in arguments[1..] { _ = argument.evaluate(zoom, stage) }
      value
    }
    // A value error only leaves an argument with no value, just as a missing attribute does.
    :drawing(_) => {
      for argument in arguments[..arguments.size - 1] {
        return argument.evaluate(zoom, stage) catch _ { continue }
      }

      arguments[arguments.size - 1].evaluate(zoom, stage)
    }
  }
}

fn Expression.number(self, zoom: Zoom, stage: Stage) -> F64 {
  proved require type_of(self) == :number

  :number(number) = @evaluate(zoom, stage) else panic("the types were checked")
  number
}

fn Operation.apply(self, left: F64, zoom: Zoom, stage: Stage) -> F64 {
  proved require type_of(@operand) == :number

  right = @operand.number(zoom, stage)
  if @operator is :divide and right == 0.0 {
    fail value_error(@offset, "this divides by zero at zoom {zoom}")
  }

  answer = match @operator {
    :add => left + right
    :subtract => left - right
    :multiply => left * right
    :divide => left / right
  }

  finite(answer, @offset, zoom)
}

fn finite(number: F64, offset: Size, zoom: Zoom) -> F64 {
  if not number.is_finite() { fail no_finite_value(offset, zoom) }
  number
}

fn no_finite_value(offset: Size, zoom: Zoom) -> source.Mistake {
  value_error(offset, "this has no finite value at zoom {zoom}")
}
