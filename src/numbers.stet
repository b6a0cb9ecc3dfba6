// The numbers in attributes and selectors. They're compared exactly, so that two 64-bit ids never
// match through rounding.
import json

// Stands for sign × 0.digits × 10^exponent. Each value has only one form, so `==` compares values.
pub type Number { sign: Int, exponent: Int, digits: Digits }
  where if digits.is_empty() { sign == 0 and exponent == 0 } else { sign is -1 | 1 }

type Digits = Text
  where it.bytes.all(byte => byte is '0'..='9')
    and it.bytes.first() != '0'
    and it.bytes.last() != '0'

// Returns none unless the text is a JSON number whose exponent is within about two billion of 0.
pub fn parse(text: Str) -> Number? {
  source = (try json.Number.of(text)).source.lower_ascii()
  (mantissa, written_exponent) = source.cut('e')
  shift = try i32.of(try (written_exponent else "0").to_int())
  (whole, fraction) = mantissa.trim_prefix("-").cut('.')
  all_digits = "{whole}{fraction else ""}"
  leading_zeros = all_digits.bytes.find_where(digit => digit != '0')
    else return Number { sign: 0, exponent: 0, digits: "" }

  Number {
    sign: if mantissa.starts_with("-") { -1 } else { 1 },
    exponent: whole.size - leading_zeros + shift,
    digits: all_digits.trim_chars("0"),
  }
}

// Returns the nearest float, or none if the number is too large for one.
pub fn Number.float(self) -> F64? {
  // Most are short whole numbers, which a float holds exactly.
  if @digits.size <= @exponent <= 15 {
    var whole = 0.0
    for place in 0..@exponent { whole = whole * 10.0 + F64(@digit(place)) }

    return F64(@sign) * whole
  }

  "{if @sign < 0 { "-" } else { "" }}0.{@digits}e{@exponent}".to_float()
}

// The largest float is about 0.18 × 10^309.
const max_float_exponent = 309

// Writes the number out, rounded to three places with halves away from 0. Returns none if it's too
// large for a float.
pub fn Number.rounded_text(self) -> Text? {
  if @exponent > max_float_exponent or (@exponent == max_float_exponent and @float() is none) {
    return none
  }

  if @exponent < -3 { return "0" }

  // Rounding up turns the last nines into zeros. `last` is the index of the last digit that won't
  // be 0, and is -1 if the carry makes a new one.
  kept = @digits.bytes.first_items(@exponent + 3)
  rounds_up = @digit(kept.size) >= 5
  last = kept.find_last_where(digit => digit != if rounds_up { '9' } else { '0' }) else -1
  if last < 0 and not rounds_up { return "0" }

  var text: Text = if @sign < 0 { "-" } else { "" }
  for index in min(min(last, 0), @exponent - 1)..max(last + 1, @exponent) {
    if index == @exponent { text.push('.') }
    text.add_int(if index > last { 0 } else { @digit(index) + Int(rounds_up and index == last) })
  }

  text
}

// There are zeros before and after the digits that are stored.
fn Number.digit(self, index: Int) -> Int { Int(@digits.get(index) else '0') - '0' }

// The digit that's worth 10^place, when the number is written out in full.
spec fn digit_at(number: Number, place: Int) -> Int {
  index = number.exponent - 1 - place
  if 0 <= index < number.digits.size { Int(number.digits[index]) - '0' } else { 0 }
}

// `a` has the smaller digit at this place, and the same ones at all the places above it.
spec fn is_decided_at(a: Number, b: Number, place: Int) -> Bool {
  digit_at(a, place) < digit_at(b, place)
    and every higher in place + 1..max(a.exponent, b.exponent) {
      digit_at(a, higher) == digit_at(b, higher)
    }
}

spec fn has_smaller_magnitude(a: Number, b: Number) -> Bool {
  any place in b.exponent - b.digits.size..b.exponent { is_decided_at(a, b, place) }
}

// The order of numbers, as it's worked out by hand with their decimal points lined up.
spec fn is_below(a: Number, b: Number) -> Bool {
  a.sign < b.sign
    or (a.sign == 1 and b.sign == 1 and has_smaller_magnitude(a, b))
    or (a.sign == -1 and b.sign == -1 and has_smaller_magnitude(b, a))
}

// Returns -1, 0 or 1 if this number is less than, equal to or greater than the other.
pub fn Number.compare(self, other: Number) -> Int {
  claim result == if is_below(self, other) { -1 } else if is_below(other, self) { 1 } else { 0 }
  claim (result == 0) == (self == other)

  proof magnitudes_follow_digits(self, other)
  if self == other { return 0 }
  if @sign != other.sign {
    return if @sign < other.sign { -1 } else { 1 }
  }

  is_nearer_zero = (@exponent, @digits[..]) < (other.exponent, other.digits[..])
  if is_nearer_zero == (@sign > 0) { -1 } else { 1 }
}

// How many bytes the two have in common at the start.
spec fn shared_size(a: [u8], b: [u8]) -> Int {
  decreases a.size
  claim 0 <= result <= min(a.size, b.size) and every i in 0..result { a[i] == b[i] }
  claim result == a.size or result == b.size or a[result] != b[result]
  claim a.less(b) == (result < b.size and (result == a.size or a[result] < b[result]))

  if a.size == 0 or b.size == 0 or a[0] != b[0] { 0 } else { 1 + shared_size(a[1..], b[1..]) }
}

proof fn magnitudes_follow_digits(a: Number, b: Number) {
  claim if a.sign != 0 and b.sign != 0 {
    has_smaller_magnitude(a, b)
      == (a.exponent < b.exponent or (a.exponent == b.exponent and a.digits < b.digits))
  }

  if a.sign == 0 or b.sign == 0 { return }
  if a.exponent != b.exponent {
    // The first digit of the one with the higher exponent decides.
    prove digit_at(a, a.exponent - 1) > 0 and digit_at(b, b.exponent - 1) > 0
    return
  }

  same = shared_size(a.digits, b.digits)
  if not (a.digits < b.digits) { return }
  if same < a.digits.size {
    // The first digit that differs decides.
    prove is_decided_at(a, b, a.exponent - 1 - same)
  } else if b.digits.bytes[same..].find_where(digit => digit != '0') is some(zeros) {
    // `b` goes on after `a` ends, so its next digit other than 0 decides.
    prove is_decided_at(a, b, a.exponent - 1 - same - zeros)
  }
}
