import random
import ./expression_parser { parse_expression }
import ./helpers { show_mistake }
import ./layouts { lay_out }
import ./terms { Known, Sort, Writer }
import ./tokens

fn loaded(expression: Expression, zoom: Zoom) -> Value {
  expression.evaluate(zoom, :loading) catch NoValue(_) { panic("these tests read no attribute") }
}

// Returns the value as it's printed, or else the mistake.
fn at(zoom: Zoom, text: Str) -> Text {
  var input = tokens.start(text)
  {
    (expression, _) = parse_expression(edit input)
    _ = expression.infer_type()
    loaded(expression, zoom).show()
  } catch e {
    show_mistake(e, text)
  }
}

test "arithmetic has the usual precedence, and goes from left to right" {
  expect at(4, "1 + 2 * zoom") == "9"
  expect at(4, "(1 + 2) * zoom") == "12"
  expect at(4, "10-zoom-1") == "5"
  expect at(4, "1 / zoom / 2 * 3") == "0.375"
  expect at(4, "-zoom * 2 - -1") == "-7"
  expect at(4, "zoom /* a */ / // b\n 2") == "2"
}

test "each comparison of two numbers gives true or false" {
  expect Comparison.all.map(each => at(4, "zoom + 1 {each.symbol} 5")).join(" ")
    == "true false true true false false"
  expect Comparison.all.map(each => at(4, "zoom {each.symbol} 4.5")).join(" ")
    == "false true true false true false"
}

test "a type error points to the operand" {
  expect at(0, "red + 1") == "red + 1 <- type error: `+` needs a number, but this is a color"
  expect at(0, `1 + 2 * "a"`) == `"a" <- type error: ` + "`*` needs a number, but this is text"
  expect at(0, "-(1 < 2)") == "(1 < 2) <- type error: `-` needs a number, but this is true or false"
  expect at(0, "1 = red") == "red <- type error: `=` needs a number, but this is a color"
}

test "a value error points to the operator" {
  expect at(5, "1 + 2 / (zoom - 5)")
    == "/ (zoom - 5) <- value error: this divides by zero at zoom 5"
  expect at(9, "{"9".repeat(308)} * zoom")
    == "* zoom <- value error: this has no finite value at zoom 9"
}

test "a syntax error in an expression has its place and its message" {
  expect at(0, "(1 + 2;") == "; <- syntax error: expected `)`, but found `;`"
  expect at(0, "1 + * 2") == "* 2 <- syntax error: expected a value, but found `*`"
  expect at(0, "(1 /* 2)") == "/* 2) <- syntax error: this comment is never closed"
}

test "an expression can be very long, but not very deep" {
  expect at(0, "1" + " + 1".repeat(99_999)) == "100000"
  expect at(0, "(".repeat(199) + "1" + ")".repeat(199)) == "1"
  expect at(0, each("(", "-", "round(").repeat(200) + "1")
    == "1 <- syntax error: an expression can't be nested more than 200 deep"
}

test "`min`, `max`, `pow` and `round` give the usual values" {
  expect at(3, "min(zoom, 5) * 10 + max(zoom, 5)") == "35"
  expect at(8, "min(zoom, 5) * 10 + max(zoom, 5)") == "58"
  expect at(3, "pow(2, zoom)") == "8"
  expect at(5, "round(zoom / 2)") == "3"
  expect at(5, "round(-zoom / 2)") == "-3"
  expect at(0, each("pow(zoom, -1)", "pow(-1, 0.5)", "pow(10, 999)"))
    .ends_with(") <- value error: this has no finite value at zoom 0")
}

test "`if` evaluates one branch, but checks the types of both" {
  expect at(0, "if(zoom = 0, 7, 1 / zoom)") == "7"
  expect at(2, "if(zoom = 0, 7, 1 / zoom)") == "0.5"
  expect at(0, "if(true, 1, red)")
    == "red) <- type error: to match its other branch, `if` needs a number, but this is a color"
  expect at(0, "if(1, 2, 3)")
    == "1, 2, 3) <- type error: `if` needs true or false, but this is a number"
}

test "`mix` blends numbers, and each channel of colors" {
  expect at(1, "mix(10, 2, zoom / 4)") == "8"
  expect at(0, "mix(#00ff10, #ff002000, 0.5)") == "#00ff1080"
  expect at(0, "mix(#00ff10, #ff0020, 0.5)") == "#808018"
  expect at(3, "mix(red, blue, zoom * 0.1 / 0.3)") == "#0000ff"
  expect at(2, "mix(1, 2, zoom)")
    == "zoom) <- value error: `mix` needs a share from 0 to 1, but this is 2 at zoom 2"
  expect at(0, "mix(true, false, 0)")
    .ends_with("type error: `mix` needs a number or a color, but this is true or false")
  expect at(0, "mix(red, 1, 0)")
    == "1, 0) <- type error: to match its first argument, `mix` needs a color, but this is a number"
  expect at(0, "mix(1, 2, red)") == "red) <- type error: `mix` needs a number, but this is a color"
}

test "`mix` gives an end itself for a share of 0 or 1, or one that's only a rounding error past" {
  expect at(0, "mix(#12345600, #ff8801, {each("0", "-0.0004")})") == "#12345600"
  expect at(0, "mix(#ff8801, #12345600, {each("1", "1.0004")})") == "#12345600"
  expect at(0, "mix(#12345600, #ff8801, 0.0004)") == "#ff880100"
  expect at(0, "mix(#ff8801, #12345600, 0.9996)") == "#ff880100"
  expect at(0, "mix(0, 10000, 1.0004) - mix(0, 10000, -0.0004)") == "10000"
}

test "`join` runs texts and numbers together" {
  expect at(2, `join("z", zoom, " ", zoom / 3, "", -0, join("\""))`) == `"z2 0.6670\""`
  expect at(0, "join(1.50)") == `"1.5"`
  expect at(0, "join(1, red)")
    == "red) <- type error: `join` needs text or a number, but this is a color"
  expect at(0, "join(true)").starts_with("true) <- type error")
  expect at(0, "join()") == ") <- syntax error: expected a value, but found `)`"
}

test "`first` takes two or more of one type, and hides no mistake" {
  expect at(2, "first(1 / zoom, 2, 3)") == "0.5"
  expect at(0, "first(1 / zoom, 2)") == "/ zoom, 2) <- value error: this divides by zero at zoom 0"
  expect at(0, "first(2, 1 / zoom)") == "/ zoom) <- value error: this divides by zero at zoom 0"
  expect at(0, "first(1)") == "first(1) <- type error: `first` takes 2 arguments or more, but has 1"
  expect at(0, "first(1, 2, red)")
    == "red) <- type error: to match its first argument, `first` needs a number, but this is a color"
}

test "a call with the wrong name or arguments is refused" {
  expect at(0, "1 + min(1)") == "min(1) <- type error: `min` takes 2 arguments, but has 1"
  expect at(0, "max(1, red)") == "red) <- type error: `max` needs a number, but this is a color"
  expect at(0, "sin(1)").starts_with("sin(1) <- syntax error: `sin` isn't a function. The")
}

fn first_seven(text: Str) -> Text { List.filled_by(7, zoom => at(zoom, text)).join(" ") }

test "curves pass through their stops, and are flat outside them" {
  expect first_seven("step(2: 1, 4: 5, 5: 0)") == "1 1 1 1 5 0 0"
  expect first_seven("linear(1: 2, 3: 10, 5: 0)") == "2 2 6 10 5 0 0"
  expect first_seven("exponential(2, 1: 1, 5: 16)") == "1 1 2 4 8 16 16"
  expect first_seven("exponential(0.5, 0: 0, 3: 7)") == "0 4 6 7 7 7 7"
  expect first_seven("exponential(1.000000000000001, 0: 0, 6: 6)") == "0 1 2 3 4 5 6"
  expect first_seven("linear(3: zoom * 2)") == "0 2 4 6 8 10 12"
  expect at(1, "linear(0: black, 4: #80ff08)") == "#204002"
  expect at(22, `step(0: "dot", 22: "pin")`) == `"pin"`
}

test "a curve's value isn't a hair off when it's rounded or compared" {
  expect at(13, "round(linear(10: 6, 20: 1))") == "5"
  expect at(15, "linear(0: 0, 22: 22) >= 15") == "true"
}

test "a curve's ends can be the largest numbers" {
  largest = F64.max_value().without_exponent()
  expect first_seven("linear(0: -{largest}, 4: {largest}) / {largest}") == "-1 -0.5 0 0.5 1 1 1"
}

test "a smooth curve never turns back between two stops" (
  tenths: u8,
  low: u16,
  rise: u16,
  zoom: Zoom,
) {
  base = F64(Int(tenths) + 1) / 10.0
  curve = "exponential({base}, 2: {low}, 20: {Int(low) + rise})"
  here = at(zoom, curve).to_float() else panic("not a number")
  before = at(max(zoom - 1, 0), curve).to_float() else panic("not a number")
  expect F64(low) <= before <= here <= F64(Int(low) + rise)
}

test "a curve with bad stops or a bad base is refused" {
  expect at(0, "linear(5: 1, 5: 2)")
    == "5: 2) <- value error: stops must go up in zoom, but this one follows 5"
  expect at(0, "step(23: 1)")
    == "23: 1) <- value error: a zoom level is a whole number from 0 to 22"
  expect at(0, "step()") == ") <- syntax error: expected a zoom level, but found `)`"
  expect at(0, "step(1: 1, 2: red)")
    == "red) <- type error: to match the first stop, this one needs a number, but this is a color"
  expect at(0, `linear(1: "a")`)
    == `"a") <- type error: a smooth curve needs a number or a color, but this is text`
  expect at(0, "exponential(0, 1: 1)") == "0, 1: 1) <- value error: the base must be more than 0"
  expect at(1, "exponential(1{"0".repeat(20)}, 0: 1, 22: 2)")
    .ends_with("value error: this has no finite value at zoom 1")
}

test "an exponential curve without its base is told that it needs one" {
  expect at(0, "exponential()") == ") <- syntax error: expected a base, such as 1.5, but found `)`"
  expect at(0, "exponential(/* 2") == "/* 2 <- syntax error: this comment is never closed"

  stops = each("0: 1, 9: 2)", "5: 1, 9: 2)")
  expect at(0, "exponential({stops}")
    == "{stops} <- syntax error: expected a base, such as 1.5, before the stops"
}

// `share_of` refuses nothing but an overflow, even with the bases that are hardest on floats.
test "any base gives a value between the stops, unless its growth is too large" {
  base = each(
    F64.from_bits(1),
    1e-300,
    1e-17,
    0.5,
    1.0 - 1e-16,
    1.0,
    1.0 + 3e-16,
    3.0,
    4e14,
    1e154,
    F64.max_value(),
  )
  for levels in 2..=22 {
    text = "exponential({base.without_exponent()}, 0: 1, {levels}: 2)"
    overflows = F64(levels - 1) * base.log10() > 309.0  // The largest float is about 1.8e308.
    for zoom in 1..levels {
      if overflows {
        expect at(zoom, text) == "{text} <- value error: this has no finite value at zoom {zoom}"
      } else {
        expect at(zoom, text).to_float() is some(value) and 1.0 <= value <= 2.0
      }
    }
  }
}

type Outcome = value(Known) | mistake(title: Text, offset: Size)

fn outcome_of(text: Str, sort: Sort, zoom: Zoom) -> Outcome {
  var input = tokens.start(text)
  value = {
    (expression, _) = parse_expression(edit input)
    if input.skip_to_token() is not none { fail tokens.expected(edit input, "the end") }
    expression.check_type(Type.all[Int(sort)], "the test")
    loaded(expression, zoom)
  } catch e {
    return :mistake(e.kind.title, e.offset)
  }

  :value(match value {
    :number(number) => :number(number)
    :color(c) => :color([c.red(), c.green(), c.blue(), c.alpha()])
    :text(words) => :text(words)
    :boolean(truth) => :truth(truth)
  })
}

test "a drawn expression has the model's value, or its first mistake, at every zoom" (
  seed: u64,
  has_slips: Bool,
) {
  var writer = Writer { rng: random.new(seed), slips: if has_slips { 0.1 } else { 0.0 } }
  sort = writer.pick([Sort.number, :number, :color, :text, :truth])
  term = writer.term(sort, writer.rng.between(1, 4))
  layout = lay_out(edit writer.rng, writer.tokens)
  for zoom in 0..=22 {
    expected: Outcome = {
      _ = term.must_be([sort])
      :value(term.value(zoom))
    } catch flaw {
      :mistake(flaw.title, layout.offsets[flaw.token])
    }

    // The text is here to be shown if the test fails.
    expect (layout.text, outcome_of(layout.text, sort, zoom)) == (layout.text, expected)
  }
}

type WholeBase = Int where 1 <= it <= 3

// The model of drawn expressions works a curve out just as the program does, so the next two tests
// check how. This one uses whole numbers up to the last division, so it has the nearest float to
// the true value, and that's the value itself if it's a whole number or a half.
test "a curve between whole numbers has the nearest float to its true value" (
  base: WholeBase,
  first: i16,
  last: i16,
) {
  start = if base == 1 { "linear(" } else { "exponential({base}, " }
  for levels in 1..=22 {
    for zoom in 0..=levels {
      (done, total) = if base == 1 {
        (zoom, levels)
      } else {
        ((base.pow(zoom) - 1) / (base - 1), (base.pow(levels) - 1) / (base - 1))
      }

      exact = F64(first * total + (Int(last) - first) * done) / F64(total)
      expect outcome_of("{start}0: {first}, {levels}: {last})", :number, zoom)
        == :value(:number(exact))
    }
  }
}

test "an exponential curve agrees with its closed form" (tenths: u8, from: Zoom, to: Zoom) {
  base = F64(Int(tenths) + 1) / 10.0
  for zoom in from + 1..to {
    (done, levels) = (F64(zoom - from), F64(to - from))
    share = if base == 1.0 {
      done / levels
    } else {
      (base.pow(done) - 1.0) / (base.pow(levels) - 1.0)
    }

    expect outcome_of("exponential({base}, {from}: 700, {to}: -300)", :number, zoom)
        is :value(:number(found))
      and (found - (700.0 - 1000.0 * share)).abs() < 1e-9
  }
}

fn hex_color(channels: [u8]) -> Text { "#" + channels.map(each => Int(each).hex(2)).join("") }

// Blends two colors whose shares are in this ratio, in whole numbers.
fn exact_blend(a: [u8; 4], b: [u8; 4], shares: (Int, Int)) -> Outcome {
  weights = (shares.0 * a[3], shares.1 * b[3])
  var channels = [0; 4]
  for index in 0..4 {
    (first, second) = if index == 3 or weights == (0, 0) { shares } else { weights }
    total = first + second
    channels[index] = (2 * (first * a[index] + second * b[index]) + total) / (2 * total)
  }

  :value(:color(channels))
}

test "a color counts in any blend by its share times its alpha" (first: [u8; 4], second: [u8; 4]) {
  for alphas in [
    (first[3], second[3]),
    (first[3], first[3]),
    (first[3], 0),
    (0, second[3]),
    (0, 0),
  ] {
    a: [u8; 4] = [first[0], first[1], first[2], u8(alphas.0)]
    b: [u8; 4] = [second[0], second[1], second[2], u8(alphas.1)]
    (from, to) = (hex_color(a), hex_color(b))
    stops = "0: {from}, 20: {to}"
    for zoom in 0..=20 {
      (done, left) = (2.pow(zoom), 2.pow(20 - zoom))
      for (text, shares) in [
        ("mix({from}, {to}, zoom * 0.05)", (20 - zoom, zoom)),
        ("linear({stops})", (20 - zoom, zoom)),
        ("exponential(2, {stops})", (2.pow(20) - done, done - 1)),
        ("exponential(0.5, {stops})", (left - 1, 2.pow(20) - left)),
      ] {
        expect (text, zoom, outcome_of(text, :color, zoom))
          == (text, zoom, exact_blend(a, b, shares))
      }
    }
  }
}

test "a fade keeps its hue between the stops, however steep its curve is" {
  base = each(1e-300, 0.01, 0.1, 1.5, 100.0, 4.7e14).without_exponent()
  stops = each("0: #ff8801, 22: transparent", "0: transparent, 22: #ff8801")
  for zoom in 1..22 {
    expect at(zoom, "exponential({base}, {stops})").starts_with("#ff8801")
  }
}
