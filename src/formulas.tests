import random
import ./helpers { feature_with, show_mistake }
import ./parser
import ./samples { Sample, Setting }
import ./terms { Writer }

const attributes = `{"two": 2, "bad": "2;3", "name:en": "Ring", "zoom": 7, "ref-2": "round"}`

// Returns the declaration's value as it's printed.
fn at(zoom: Zoom, declaration: Str) -> Text? {
  parser.parse("* \{ {declaration} }").declarations[0].value(feature_with(attributes), zoom)
}

fn mistake(declaration: Str) -> Text {
  text = "* \{ {declaration}"
  _ = parser.parse(text + " }") catch e { return show_mistake(e, text) }
  "no mistake"
}

test "an attribute is named as in a selector" {
  expect at(0, `label: join(text("name:en"), text( ref-2 ), number("zoom"))`) == `"Ringround7"`
  expect mistake("width: number(zoom)")
    == "zoom) <- syntax error: an attribute that's called zoom needs double quotes"
  expect mistake("label: text()")
    == ") <- syntax error: expected an attribute's name, but found `)`"
  expect mistake("label: text(name:en)") == ":en) <- syntax error: expected `)`, but found `:`"
}

test "whatever needs a missing value has none" {
  missing = each("number(bad)", "number(gone)")
  for value in ["X", "-X", "0 * X", "min(1, X)", "if(X > 0, 1, 1)", "mix(1, X, 0)", "first(X, X)"] {
    expect at(0, "width: {value.replace("X", missing)}") is none
  }

  expect at(0, "label: join(1, {missing})") is none
}

test "`if` needs only the chosen branch, and a curve only the stops that it uses" {
  expect at(0, "width: if(number(two) = 2, 1, number(bad))") == "1"
  for (start, expected) in [("step(", "- - - 1 1 3 3 - -"), ("linear(", "- - - 1 2 3 - - -")] {
    curve = "width: {start}1: number(bad), 3: 1, 5: 3, 7: number(bad))"
    expect List.filled_by(9, zoom => at(zoom, curve) else "-").join(" ") == expected
  }
}

test "a value error gives no value, and `first` passes over it" {
  error = each("1 / 0", "pow(10, 999)", "mix(0, 1, number(two))", "2 / (number(two) - 2)")
  expect at(0, "width: number(two) + {error}") is none
  expect at(0, "width: first({error}, number(bad), number(two), {error})") == "2"
  expect at(0, "width: if(true, first({error}, 5), number(gone))") == "5"
}

test "a result outside the property's range gives no value, and `first` doesn't see that" {
  for declaration in [
    "width: first(-number(two), 1)",
    "opacity: number(two)",
    "z-index: number(two) / 3",
    `cap: text("name:en")`,
  ] {
    expect at(0, declaration) is none
  }

  expect at(0, "cap: text(ref-2)") == `"round"`
  expect at(0, "opacity: 1 + number(two) / 10000") == "1"
}

test "a curve or a number that's written wrongly is a mistake, even if an attribute is read" {
  huge = "9".repeat(400)
  for error in [
    huge,
    "linear(5: 1, 5: 2)",
    "step(0: 1, 23: 2)",
    "step(-1: 1, 2.5: 2)",
    "exponential(0, 0: 1)",
    "exponential(-2, 0: 1)",
    "exponential({huge}, 0: 1)",
  ] {
    expect mistake("width: {error}").contains("<- value error")
    expect mistake("width: if(true, 1, {error}) + ?").contains("<- value error")

    // It has the message and the place that it has with a number in place of the attribute.
    for value in ["X * {error}", "{error} + X", "first(X, {error}, 4)", "if(true, X, {error})"] {
      expect mistake("width: {value.replace("X", "number(two)")}").replace("number(two)", "2")
        == mistake("width: {value.replace("X", "2")}")
    }
  }

  expect mistake("width: step(0: first(step(1: 1, 0: 1), number(two)))")
    .starts_with("0: 1), number(two))) <- value error")
}

test "a value that reads an attribute has its syntax and its types checked" {
  expect mistake("width: step(5: number(two), 6: red)").starts_with("red) <- type error")
  expect mistake("label: exponential(2, 0: text(two))").starts_with("text(two)) <- type error")
  expect mistake(`width: step(0: number(two), "5": 1)`).starts_with(`"5": 1) <- type error`)
  expect mistake("width: step(2: number(two), 5 1)").starts_with("1) <- syntax error")
}

test "a badly written curve is shown before a later mistake in the same value" {
  expect mistake("width: step(5: number(two), 5: red)").starts_with("5: red) <- value error")
  expect mistake("label: exponential(0, 0: text(two))").starts_with("0, 0: text(two)) <- value")
  expect mistake("width: step(23: number(two), 5 1)").starts_with("23: number(two), 5 1) <- value")
}

test "a value that reads an attribute has only its types checked, and then agrees with the model" (
  seed: u64,
  has_slips: Bool,
) {
  var sample = Sample { writer: Writer { rng: random.new(seed), slips: 0.0, reads: true } }
  setting = sample.writer.pick(Setting.all)
  sample.writer.tokens = ["*", "\{", Text(setting.word), ":"]
  if has_slips { sample.writer.slips = 0.1 }

  var term = sample.writer.term(setting.sort, 3)
  while not sample.writer.tokens.any(token => terms.is_reading(token)) {
    sample.writer.tokens.truncate(4)
    term = sample.writer.term(setting.sort, sample.writer.rng.below(4))
  }

  sample.writer.tokens.push("}")
  flaw = setting.flaw(term, [])
  sample.expect_flaw(flaw)
  if flaw is not none { return }

  style = sample.writer.tokens.join(" ")
  declaration = parser.parse(style).declarations[0]
  feature = feature_with(terms.attributes)
  for zoom in 0..=22 {
    expected: Text? = match term.value_if_any(zoom) {
      some(:text(text)) => "\"{text}\""
      some(known) if setting.allows(known) => terms.written(known)
      else => none
    }

    expect (style, declaration.value(feature, zoom)) == (style, expected)
  }
}
