// The values of expressions, and how they're printed.
import colors { Color }
import json

// A number is always finite.
pub type Value = number(F64) | color(Color) | text(Text) | boolean(Bool)

pub table Type | noun: Str {
  number       | "a number"
  color        | "a color"
  text         | "text"
  boolean      | "true or false"
}

pub fn Value.type_of(self) -> Type {
  match self {
    :number(_) => :number
    :color(_) => :color
    :text(_) => :text
    :boolean(_) => :boolean
  }
}

// Numbers are printed to three decimal places, which is far finer than a pixel.
pub fn rounded(number: F64) -> F64 {
  near = if number == number.trunc() { number } else { number.round_to(3) }
  if near == 0.0 { 0.0 } else { near }  // This turns -0 into 0.
}

pub fn Value.show(self) -> Text {
  match self {
    :number(number) => rounded(number).without_exponent()
    :color(color) if color.alpha() == 255 => "#{Int(color.rgba >> 8).hex(6)}"
    :color(color) => "#{Int(color.rgba).hex(8)}"
    :text(text) => quoted(text)
    :boolean(truth) => "{truth}"
  }
}

// Returns a JSON string, with everything escaped that a terminal would act on.
pub fn quoted(text: Str) -> Text {
  var escaped = ""
  for char in json.quote(text).chars {
    if char.is_unsafe_to_print() {
      escaped.add("\\u{Int(char).hex(4)}")
    } else {
      escaped.push_char(char)
    }
  }

  escaped
}

expect Value.number(2.0).show() == "2"
expect Value.number(2.0 / 3.0).show() == "0.667"
expect Value.number(-0.0001).show() == "0"
expect Value.number(F64.max_value()).show().size == 309
expect Value.color(colors.rgb(0, 1, 255)).show() == "#0001ff"
expect Value.color(colors.rgb(0, 1, 255).with_alpha(0)).show() == "#0001ff00"
expect Value.text("é\n\u{202e}").show() == `"é\n\u202e"`
