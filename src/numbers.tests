const samples: List<Text> = [
  "0", "-0", "0.00e5", "1", "1.0", "10e-1", "0.1E+1", "-1", "0.05", "0.5", "-0.5", "9", "10", "12",
  "12.3", "-12", "-12.3", "100", "101", "9007199254740992", "9007199254740993", "1e400", "-1e-400",
]

test "numbers compare as the JSON library's do" {
  for a in samples {
    for b in samples {
      reference = json.Number.of(a)?.compare(json.Number.of(b) else panic("not a number"))
      expect parse(a)?.compare(parse(b) else panic("not a number")) == reference
    }
  }
}

expect parse(each("", "-", "01", "1.", "x", "1e3000000000", "1e99999999999999999999")) is none

type Units = Int where -1200 <= it <= 1200
type Shift = Int where -4 <= it <= 4
type Padding = Int where 0 <= it <= 2

// One of the ways to write units / 100: the point is moved by `shift`, and the exponent undoes
// that.
data Spelling { units: Units, shift: Shift, zeros: Padding, letter_is_upper: Bool }

fn Spelling.text(self) -> Text {
  places = 2 + @shift
  scaled = @units.abs() * 10.pow(max(-places, 0))
  unit = 10.pow(max(places, 0))
  fraction = (if places > 0 { (scaled % unit).zero_pad(places) } else { "" }) + "0".repeat(@zeros)
  sign = if @units < 0 { "-" } else { "" }
  point = if fraction.is_empty() { "" } else { "." }
  letter = if @letter_is_upper { "E" } else { "e" }
  exponent: Text = if @shift == 0 { "" } else { "{letter}{@shift}" }
  "{sign}{scaled / unit}{point}{fraction}{exponent}"
}

expect Spelling { units: -5, shift: 1, zeros: 2, letter_is_upper: true }.text() == "-0.00500E1"

test "a number's value doesn't depend on how it's written" (a: Spelling, b: Spelling) {
  for other in [b, Spelling { ..b, units: a.units }] {
    right = parse(other.text()) else panic("not a number")
    expect parse(a.text())?.compare(right) == (a.units - other.units).sign()
  }
}

test "a number's float is the nearest one to what was written" (
  digits: Int,
  dropped: u8,
  exponent: i8,
  is_extreme: Bool,
) {
  text =
    "{digits / 10.pow(dropped % 19)}e{if is_extreme { Int(exponent) * 3 } else { exponent / 4 }}"
  for each in samples + [text] { expect parse(each)?.float() == each.to_float() }
}
