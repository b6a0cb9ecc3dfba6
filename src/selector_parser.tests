import ./helpers { show_mistake }

fn conditions(text: Str) -> List<List<Condition>> {
  var input = tokens.start(text)
  parse_selectors(edit input).map(selector => selector.conditions)
}

fn mistake(text: Str) -> Text {
  _ = conditions(text) catch e { return show_mistake(e, text) }
  "no mistake"
}

test "each kind of selector is read as its conditions" {
  expect conditions(`*, #main-road, #"rivière\u0021"`)
    == [[], [:layer("main-road")], [:layer("rivière!")]]
  expect conditions(`#a [zoom>=3] /* note */ [name][!"addr:city"]`) == [
    [
      :layer("a"),
      :zoom(:at_least, 3),
      :attribute("name", :present),
      :attribute("addr:city", :absent),
    ],
  ]
  expect conditions(`[kind != "a\"b"][toll = false]["zoom" < -2][zoom-level]`) == [
    [
      :attribute("kind", :compare(:not_equal, :text(`a"b`))),
      :attribute("toll", :compare(:equal, :boolean(false))),
      :attribute("zoom", :compare(:less, :number(numbers.parse("-2") else panic("not a number")))),
      :attribute("zoom-level", :present),
    ],
  ]
}

test "a syntax error in a selector has its place and its message" {
  expect mistake("road")
    == "road <- syntax error: expected a selector, such as #road or [zoom > 5], but found `road`"
  expect mistake("#") == " <- syntax error: expected a layer's name, but found the end of the file"
  expect mistake("[a = b]")
    == "b] <- syntax error: expected a number, text in double quotes, true or false, but found `b`"
  expect mistake("[a ≥ 1]") == "≥ 1] <- syntax error: expected `]`, but found U+2265"
  expect mistake("[zoom]") == "] <- syntax error: expected a comparison, but found `]`"
  expect mistake("[zoom > x]") == "x] <- syntax error: expected a zoom level, but found `x`"
  expect mistake("[!zoom]") == "zoom] <- syntax error: `!` needs an attribute, and zoom isn't one"
  expect mistake("[a /* b]") == "/* b] <- syntax error: this comment is never closed"
  expect mistake("#\"a\n\"") == "\"a\n\" <- syntax error: this string is never closed"
}

test "a badly written number or string in a selector is refused" {
  number = each("2px", "01", "1.", "1.2.3", "1e5", "-", "50%")
  expect mistake("[a = {number}]")
    == "{number}] <- syntax error: write a number like 12 or 0.5, with no unit or leading zero"

  string = each(`"\q"`, `"\ud83d"`, "\"\t\"")
  expect mistake("#{string}")
    == "{string} <- syntax error: this string has an invalid escape or a control character"
}

test "a condition with a constant of the wrong type, or a bad zoom level, is refused" {
  expect mistake(`[a < "b"]`) == "\"b\"] <- type error: `<` needs a number"
  expect mistake(`[zoom = "3"]`) == `"3"] <- type error: a zoom level is a number, but this is text`

  level = each("-1", "23", "2.5", "99999999999999999999")
  expect mistake("[zoom < {level}]")
    == "{level}] <- value error: a zoom level is a whole number from 0 to 22"
}
