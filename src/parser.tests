import ./features { Feature }
import ./helpers { show_mistake }
import ./layouts { lay_out }
import ./samples { draw_sample }

fn mistake(text: Str) -> Text {
  _ = parse(text) catch e { return show_mistake(e, text) }
  "no mistake"
}

fn value_of(declaration: Str) -> Text? {
  feature = Feature { id: "1", layer: "road", attributes: Map() }
  parse("* \{ {declaration} }").declarations[0].value(feature, 0)
}

test "rules nest, and a declaration may follow a nested rule" {
  sheet = parse(`#a { [b] { width: 1 } color: red; * {} } #c, #d { /* none */ } // end`)
  expect sheet.rules.map(rule => rule.parent) == [none, 0, 0, none]
  expect sheet.rules.map(rule => rule.selectors.size) == [1, 1, 1, 2]
  expect sheet.declarations.map(each => (each.offset, each.rule, each.property))
    == [(11, 1, :width), (22, 0, :color)]
  expect parse("").rules.is_empty()
}

test "rules can nest to any depth" {
  expect parse("*\{".repeat(50_000) + "}".repeat(50_000)).rules.size == 50_000
}

test "each kind of literal is read as a value" {
  expect value_of("width: 1.50") == "1.5"
  expect value_of("color: #F80") == "#ff8800"
  expect value_of("color: #ff880080") == "#ff880080"
  expect value_of("fill: steelblue") == "#4682b4"
  for cap in [`"butt"`, `"round"`, `"square"`] { expect value_of("cap: {cap}") == cap }
  expect value_of(`icon: "a;}"`) == `"a;}"`
  expect value_of("visible: false") == "false"
}

test "a syntax error in a rule has its place and its message" {
  expect mistake(`#a { #b {}`) == "\{ #b \{} <- syntax error: this `\{` is never closed"
  expect mistake(`#a width`) == "width <- syntax error: expected `\{`, but found `width`"
  expect mistake(`* { width 1 }`) == "1 } <- syntax error: expected `:`, but found `1`"
  expect mistake(`* { width: 1 dash }`) == "dash } <- syntax error: expected `;`, but found `dash`"
  expect mistake(`* { width: ; }`) == "; } <- syntax error: expected a value, but found `;`"
  expect mistake(`* { ; }`)
    == "; } <- syntax error: expected a property, a selector or `}`, but found `;`"
  expect mistake(`* {} }`).starts_with("} <- syntax error: expected a selector")
  expect mistake(`* { colour: red }`)
    .starts_with("colour: red } <- syntax error: `colour` isn't a property. The properties are ")
  expect mistake(`* { color: #12345 }`)
    == "#12345 } <- syntax error: a color has 3, 4, 6 or 8 hex digits after its #"
  expect mistake(`* { cap: round }`)
    == "round } <- syntax error: `round` isn't a color's name. Text needs double quotes"
}

test "a value of the wrong type or range for its property is refused" {
  expect mistake(`* { width: red }`)
    == "red } <- type error: width needs a number, but this is a color"
  expect mistake(`* { color: "red" }`)
    == `"red" } <- type error: color needs a color, but this is text`
  expect mistake(`* { opacity: 1.5 }`)
    == "1.5 } <- value error: opacity must be from 0 to 1, but this is 1.5"
  expect mistake(`* { z-index: 0.5 }`)
    == "0.5 } <- value error: z-index must be a whole number, but this is 0.5"
  expect mistake(`* { cap: "flat" }`)
    == `"flat" } <- value error: cap must be "butt", "round" or "square", but this is "flat"`
  expect mistake("* \{ width: {"9".repeat(400)} }").ends_with("error: this number is too large")
}

test "a value only has to be valid at the zooms that its selectors allow" {
  expect mistake(`[zoom > 5] { #a { width: 1 / (zoom - 5) } }`) == "no mistake"
  expect mistake(`[zoom > 5], [zoom = 3] { width: zoom - 5 }`)
    == "zoom - 5 } <- value error: width must be 0 or more, but this is -2 at zoom 3"
  expect mistake(`[zoom > 22] { width: red }`).contains("type error")
}

test "one layer has to get through all the rules around a value" {
  expect mistake(`#a, #b { #b, #c { #a, #c { width: -1 } } }`) == "no mistake"
  expect mistake(`#a, #b[zoom > 5] { * { [x] { #"b" { width: zoom - 6 } } } }`) == "no mistake"
  expect mistake(`#a, #b[zoom > 5] { #b, [zoom = 2] { width: zoom - 6 } }`).ends_with("at zoom 2")
  expect mistake(`#a, #b { #a {} #b { width: -1 } }`).contains("value error")
  expect mistake(`#a { #b { width: red } }`).contains("type error")
}

test "conditions on attributes rule out no zoom" {
  expect mistake(`[x] { [!x] { width: -1 } }`).contains("value error")
}

test "a rounding error doesn't put a value out of range" {
  expect value_of("width: 0.3 - 0.1 * 3") == "0"
  expect value_of("z-index: 0.1 * 3 * 10") == "3"
}

test "a valid stylesheet loads, with values at just the zooms that each rule allows" (seed: u64) {
  var sample = draw_sample(seed)
  sheet = parse(lay_out(edit sample.writer.rng, sample.writer.tokens).text)
  feature = Feature { id: "1", layer: "road", attributes: Map() }
  expect sheet.declarations.map(
    each => (each.property.word, List.filled_by(23, zoom => each.value(feature, zoom) is not none))
  )
    == sample.sites.map(
      site => (site.setting.word, List.filled_by(23, zoom => site.zooms.has(zoom)))
    )
}
