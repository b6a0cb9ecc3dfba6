// How an expression reads an attribute as text, a number or a color.
import colors
import ./features { Attribute }
import ./tokens { word_bytes }
import ./values { Type, Value }

// A reader is called by its name, as in `number(lanes)`.
pub table Reader | value_type: Type {
  text           | :text
  number         | :number
  color          | :color
}

// A place in a value that reads an attribute.
pub data Reading { reader: Reader, name: Text }

// Returns none if the attribute can't be read this way.
pub fn Reader.read(self, attribute: Attribute) -> Value? {
  claim if result is some(value) { value.type_of() == @value_type }

  match (self, attribute) {
    (:text, :text(text)) => :text(text)
    (:text, :number(number)) => :text(try number.rounded_text())
    (:text, :boolean(truth)) => :text(Value.boolean(truth).show())
    (:number, :number(number)) => :number(try number.float())
    (:number, :text(text)) if is_plain_number(text) => :number(try text.to_float())
    (:color, :text(text)) if is_one_word(text) => :color(try colors.parse(text))
    else => none
  }
}

fn is_plain_number(text: Str) -> Bool {
  (whole, fraction) = text.trim_prefix("-").cut('.')
  is_digits(whole) and is_digits(fraction else "0")
}

fn is_digits(text: Str) -> Bool {
  not text.is_empty() and text.bytes.all(byte => byte.is_digit())
}

// CSS has other ways to write a color, such as rgb(0 0 0), which a stylesheet doesn't.
fn is_one_word(text: Str) -> Bool {
  text.trim_prefix("#").bytes.all(byte => word_bytes.has(byte))
}
