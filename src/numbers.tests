const samples: List<Text> = [
  "0", "-0", "0.00e5", "1", "1.0", "10e-1", "0.1E+1", "-1", "0.05", "0.5", "-0.5", "9", "10", "12",
  "12.3", "-12", "-12.3", "100", "101", "9007199254740992", "9007199254740993", "1e400", "-1e-400",
]

test "numbers compare as the JSON library's do" {
  for a in samples {
    for b in samples {
      reference = json.Number.of(a)?.compare(json.Number.of(b) else panic("not a number"))
      expect parse(a)?.compare(parse(b) else panic("not a number")) == reference
    }
  }
}

expect parse(each("", "-", "01", "1.", "x", "1e3000000000", "1e99999999999999999999")) is none
