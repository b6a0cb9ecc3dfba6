import ./helpers { feature_with }

// Reads an attribute that's written in JSON, and returns the value as it's printed.
fn reading(reader: Reader, json: Str) -> Text? {
  feature = feature_with("\{\"x\": {json}}")
  reader.read(feature.attributes.get("x") else panic("it's there"))?.show()
}

test "text is a string as it is, or anything else as a property prints it" {
  string = each(`""`, `" é\n"`, `"007.50"`, "\"{"9".repeat(400)}\"")
  expect reading(:text, string) == string
  expect reading(:text, "true") == `"true"`
  expect reading(:text, "7.50") == `"7.5"`
  expect reading(:text, "-2.34567e1") == `"-23.457"`
  expect reading(:text, "1e21") == `"1000000000000000000000"`
  expect reading(:text, each("-0", "-0.0001", "1e-400")) == `"0"`
}

test "text keeps digits that a float would lose, and number doesn't" {
  expect reading(:text, "9100000000000094e2") == `"910000000000009400"`
  expect reading(:text, "9".repeat(308) + ".9995") == "\"1{"0".repeat(308)}\""
  expect reading(:text, "0.0004" + "9".repeat(1000)) == `"0"`
  expect reading(:text, "-5e-4") == `"-0.001"`
  expect reading(:number, "9007199254740993") == "9007199254740992"
}

test "a number can be a string of digits, with a sign and a point" {
  expect reading(:number, each("2", "0.2e1", `"2"`, `"002"`, `"2.00"`)) == "2"
  expect reading(:number, `"-0.25"`) == "-0.25"
  expect reading(:number, `"-0"`) == "0"
}

test "a boolean, or a string that isn't plain digits, can't be read as a number" {
  for text in ["", "-", "--2", "+2", "2.", ".5", "-.5", "1.2.3", "1e3", " 2", "2;3", "3 m", "٣"] {
    expect reading(:number, "\"{text}\"") is none
  }

  expect reading(:number, each("true", `"inf"`, `"NaN"`, `"2\n"`)) is none
}

test "a number that's too large for a float has no value" {
  reader = each(Reader.text, Reader.number)
  expect reading(reader, "1.7976931348623157e308") is not none
  expect reading(reader, each("1.7976931348623159e308", "-1e400", "1e2000000000")) is none
  expect reading(reader, "1e-2000000000") is not none
  expect reading(:number, "\"{"9".repeat(309)}\"") is none
}

test "a color is written just as in a stylesheet" {
  expect reading(:color, each(`"#F80"`, `"#ff8800"`, `"#f80f"`, `"#FF8800ff"`)) == "#ff8800"
  expect reading(:color, `"Blue"`) == "#0000ff"
  for text in [
    "",
    "#",
    "f80",
    "##f80",
    "#f8001",
    "#red",
    " red",
    "red;",
    "rgb(0 0 0)",
    "blac\u{212a}",
  ] {
    expect reading(:color, "\"{text}\"") is none
  }

  expect reading(:color, each("255", "true")) is none
}

// These make halves, long carries and trailing zeros likely.
table Digit | value: Int {
  zero      | 0
  one       | 1
  four      | 4
  five      | 5
  nine      | 9
}

// That's more digits than a float has, and few enough for an i128 to hold the thousandths.
type Digits = List<Digit> where it.size <= 26

test "a number's text is its exact value, to the nearest thousandth" (
  digits: Digits,
  is_negative: Bool,
) {
  var units: i128 = 0
  for digit in digits { units = units * 10 + digit.value }

  sign = if is_negative { "-" } else { "" }
  for exponent in -30..=8 {
    var ten_thousandths = units
    for _ in 0..exponent + 4 { ten_thousandths *= 10 }
    for _ in exponent + 4..0 { ten_thousandths /= 10 }

    thousandths = (ten_thousandths + 5) / 10
    var expected = "{sign}{thousandths / 1000}.{Int(thousandths % 1000).zero_pad(3)}"
    while expected.ends_with("0") { _ = expected.pop() }
    expect reading(:text, "{sign}{units}e{exponent}")
      == "\"{if thousandths == 0 { "0" } else { expected.trim_suffix(".") }}\""
  }
}
