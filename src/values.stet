// The values of expressions, and how they're blended and printed.
import colors { Color }
import json

// A number is always finite.
pub type Value = number(F64) | color(Color) | text(Text) | boolean(Bool)

pub table Type | noun: Str {
  number       | "a number"
  color        | "a color"
  text         | "text"
  boolean      | "true or false"
}

pub fn Value.type_of(self) -> Type {
  match self {
    :number(_) => :number
    :color(_) => :color
    :text(_) => :text
    :boolean(_) => :boolean
  }
}

// How far a point is on the way between two ends. It's never at either end, though on a steep curve
// `part` may round to `whole`. It's kept as a fraction, since one such as 3/10 has no exact float.
pub data Share { part: F64, whole: F64 = 1.0 } where 0.0 <= part / whole <= 1.0

// Returns the value that's `share` of the way between two numbers or two colors.
pub fn blend(from: Value, to: Value, share: Share) -> Value {
  proved require from.type_of() == to.type_of() and from.type_of() is :number | :color
  claim result.type_of() == from.type_of()

  if from is :number(a) and to is :number(b) { return :number(between(a, b, share)) }
  (:color(a), :color(b)) = (from, to) else panic("only numbers and colors are blended")
  :color(blend_hues(a, b, share).with_alpha(blend_channel(a.alpha(), b.alpha(), share)))
}

// Blends red, green and blue, where each color weighs its share times its alpha.
fn blend_hues(a: Color, b: Color, share: Share) -> Color {
  // Equal alphas cancel out, and two transparent colors go by their shares alone too.
  if a.alpha() == b.alpha() { return blend_rgb(a, b, share) }

  // A transparent color weighs nothing, so a fade keeps the other's hue, however near its end it
  // is.
  if a.alpha() == 0 { return b }
  if b.alpha() == 0 { return a }

  blend_rgb(a, b, share.weighted(a.alpha(), b.alpha()))
}

fn blend_rgb(a: Color, b: Color, share: Share) -> Color {
  red = blend_channel(a.red(), b.red(), share)
  green = blend_channel(a.green(), b.green(), share)
  blue = blend_channel(a.blue(), b.blue(), share)
  colors.rgb(red, green, blue)
}

// Returns the second color's share of the two weights.
fn Share.weighted(self, from_alpha: u8, to_alpha: u8) -> Share {
  proved require from_alpha > 0 and to_alpha > 0
  claim never panics

  ratio = @part / @whole
  part = ratio * F64(to_alpha)
  Share { part, whole: part + (1.0 - ratio) * F64(from_alpha) }
}

// Dividing last keeps a whole number or a half exact, for `round` and comparisons. Dividing first
// is for ends so large that this overflows. The clamp keeps a rounding error from passing an end.
fn between(a: F64, b: F64, share: Share) -> F64 {
  total = a * (share.whole - share.part) + b * share.part
  ratio = share.part / share.whole
  mixed = if total.is_finite() { total / share.whole } else { a * (1.0 - ratio) + b * ratio }
  if a <= b { mixed.clamp(a, b) } else { mixed.clamp(b, a) }
}

// A half rounds up, even if floating point has left it a hair below.
fn blend_channel(a: u8, b: u8, share: Share) -> u8 {
  claim never panics

  blended = between(F64(a), F64(b), share)
  prove 0.0 <= blended <= 255.0
  near = blended.round_to(9)
  prove -0.1 <= near <= 255.1
  level = near.round()
  prove 0.0 <= level <= 255.0
  u8(level.to_int(0, 255) else panic("a blend is between its ends"))
}

// Numbers are printed to three decimal places, which is far finer than a pixel.
pub fn rounded(number: F64) -> F64 {
  near = if number == number.trunc() { number } else { number.round_to(3) }
  if near == 0.0 { 0.0 } else { near }  // This turns -0 into 0.
}

pub fn Value.show(self) -> Text {
  match self {
    :number(number) => rounded(number).without_exponent()
    :color(color) if color.alpha() == 255 => "#{Int(color.rgba >> 8).hex(6)}"
    :color(color) => "#{Int(color.rgba).hex(8)}"
    :text(text) => quoted(text)
    :boolean(truth) => "{truth}"
  }
}

// Text stays as it is, and anything else is written as it's printed.
pub fn Value.into_text(take self) -> Text {
  match take self {
    :text(text) => text
    other => other.show()
  }
}

// Returns a JSON string, with everything escaped that a terminal would act on.
pub fn quoted(text: Str) -> Text {
  var escaped = ""
  for char in json.quote(text).chars {
    if char.is_unsafe_to_print() { escaped.add(json_escape(char)) } else { escaped.push_char(char) }
  }

  escaped
}

// An escape has four digits, so a character above U+FFFF takes a surrogate pair.
fn json_escape(char: Char) -> Text {
  code = Int(char)
  if code <= 0xffff { return "\\u{code.hex(4)}" }
  above = code - 0x10000
  "\\u{(0xd800 + above / 0x400).hex(4)}\\u{(0xdc00 + above % 0x400).hex(4)}"
}

expect Value.number(2.0).show() == "2"
expect Value.number(2.0 / 3.0).show() == "0.667"
expect Value.number(-0.0001).show() == "0"
expect Value.number(F64.max_value()).show().size == 309
expect Value.color(colors.rgb(0, 1, 255)).show() == "#0001ff"
expect Value.color(colors.rgb(0, 1, 255).with_alpha(0)).show() == "#0001ff00"
expect Value.text("é\n\u{202e}").show() == `"é\n\u202e"`
expect Value.text("\u{10fe80}").show() == `"\udbff\ude80"`

test "any character is printed in a form that reads back the same" {
  for code in 0..=0x10ffff {
    char = Char.of(u32(code)) else continue
    if char.is_unsafe_to_print() or code < 0x100 {
      shown = quoted("{char}")
      expect json.unquote(shown) == "{char}"
        and not shown.chars.any(each => each.is_unsafe_to_print())
    }
  }
}
