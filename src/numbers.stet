// The numbers in attributes and selectors. They're compared exactly, so that two 64-bit ids never
// match through rounding.
import json

// Stands for sign × 0.digits × 10^exponent. The digits don't begin or end with 0.
pub type Number { sign: Int, exponent: Int, digits: Text }

// Returns none unless the text is a JSON number whose exponent is within about two billion of 0.
pub fn parse(text: Str) -> Number? {
  source = (try json.Number.of(text)).source.lower_ascii()
  (mantissa, written_exponent) = source.cut('e')
  shift = try i32.of(try (written_exponent else "0").to_int())
  (whole, fraction) = mantissa.trim_prefix("-").cut('.')
  all_digits = "{whole}{fraction else ""}"
  leading_zeros = all_digits.bytes.find_where(digit => digit != '0')
    else return Number { sign: 0, exponent: 0, digits: "" }

  Number {
    sign: if mantissa.starts_with("-") { -1 } else { 1 },
    exponent: whole.size - leading_zeros + shift,
    digits: all_digits.trim_chars("0"),
  }
}

// Returns -1, 0 or 1 if this number is less than, equal to or greater than the other.
pub fn Number.compare(self, other: Number) -> Int {
  if self == other { return 0 }
  if @sign != other.sign {
    return if @sign < other.sign { -1 } else { 1 }
  }

  is_nearer_zero = (@exponent, @digits[..]) < (other.exponent, other.digits[..])
  if is_nearer_zero == (@sign > 0) { -1 } else { 1 }
}
