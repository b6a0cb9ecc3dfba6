// The drawing properties that a stylesheet can set, and the values that each one takes.
import ./values { Type, Value, rounded }

pub table Domain | value_type: Type | description: Str {
  boolean        | :boolean         | "true or false"
  whole_number   | :number          | "a whole number"
  length         | :number          | "0 or more"
  fraction       | :number          | "from 0 to 1"
  color          | :color           | "a color"
  text           | :text            | "text"
  line_cap       | :text            | `"butt", "round" or "square"`
}

// A number is judged as it's printed, so that a rounding error can't put it out of range.
pub fn Domain.accepts(self, value: Value) -> Bool {
  match self {
    :whole_number => value is :number(number) and rounded(number) == rounded(number).trunc()
    :length => value is :number(number) and rounded(number) >= 0.0
    :fraction => value is :number(number) and 0.0 <= rounded(number) <= 1.0
    :line_cap => value is :text("butt" | "round" | "square")
    :boolean | :color | :text => value.type_of() == @value_type
  }
}

// Properties are always printed in this order, so that deleting a declaration can't reorder them.
pub table Property | word: Str      | domain: Domain {
  visible          | "visible"      | :boolean
  z_index          | "z-index"      | :whole_number
  color            | "color"        | :color
  width            | "width"        | :length
  opacity          | "opacity"      | :fraction
  dash             | "dash"         | :length
  cap              | "cap"          | :line_cap
  casing_color     | "casing-color" | :color
  casing_width     | "casing-width" | :length
  fill             | "fill"         | :color
  icon             | "icon"         | :text
  label            | "label"        | :text
  label_color      | "label-color"  | :color
  label_size       | "label-size"   | :length
}
