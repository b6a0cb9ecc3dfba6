// Tries README.md's table of conditions from the text of both files. Matching is proved only for
// what has been read, so this is what would catch a value that's read as another.
import ./cascade
import ./helpers { feature_with }
import ./parser

// Both files spell these the same way. Those with the same `value` are equal, and numbers are in
// its order.
table Constant | text: Str          | value: Int | is_number: Bool {
  minus_two    | "-2"               | 0          | true
  minus_half   | "-0.5"             | 1          | true
  minus_zero   | "-0"               | 2          | true
  zero         | "0"                | 2          | true
  half         | "0.50"             | 3          | true
  two          | "2"                | 4          | true
  two_point_0  | "2.0"              | 4          | true
  ten          | "10"               | 5          | true
  large        | "9007199254740992" | 6          | true
  larger       | "9007199254740993" | 7          | true
  yes          | "true"             | 8          | false
  no           | "false"            | 9          | false
  empty        | `""`               | 10         | false
  quoted_two   | `"2"`              | 11         | false
  quoted_yes   | `"true"`           | 12         | false
  word         | `"aé"`             | 13         | false
  escaped_word | `"\u0061\u00e9"`   | 13         | false
  upper_word   | `"Aé"`             | 14         | false
  spaced_word  | `"aé "`            | 15         | false
}

fn is_matched(selector: Str, layer: Str, attributes: Str) -> Bool {
  feature = feature_with("\{{attributes}}", layer)
  sheet = parser.parse("{selector} \{ width: 1 }")
  cascade.resolve(sheet, feature, 0).any(value => value is not none)
}

// Lists the comparisons with `wanted` that hold, of those that it can be used in.
fn true_of(attributes: Str, wanted: Constant) -> Text {
  symbols: List<Text> = ["=", "!=", "<", "<=", ">", ">="]
  symbols[..if wanted.is_number { 6 } else { 2 }]
    .filter(symbol => is_matched("[a {symbol} {wanted.text}]", `"road"`, attributes))
    .join(" ")
}

test "each comparison of each attribute with each constant" {
  (actual, wanted) = (each(Constant.all), each(Constant.all))
  expected = if not (actual.is_number and wanted.is_number) {
    if actual.value == wanted.value { "=" } else { "!=" }
  } else if actual.value == wanted.value {
    "= <= >="
  } else if actual.value < wanted.value {
    "!= < <="
  } else {
    "!= > >="
  }

  expect true_of("\"a\": {actual.text}", wanted) == expected
}

test "an attribute is present with any value but null" {
  constant = each(Constant.all)
  for (attributes, is_present) in [("\"a\": {constant.text}", true), (Text(`"a": null`), false)] {
    expect is_matched("[a]", `"road"`, attributes) == is_present
    expect is_matched("[!a]", `"road"`, attributes) != is_present
  }

  expect true_of(each("", `"a": null`), constant) == "!="
}

test "a layer or an attribute is found by just its own name" {
  names = Constant.all.filter(constant => constant.text.starts_with("\""))
  (actual, wanted) = (each(names), each(names))
  is_same = actual.value == wanted.value
  expect is_matched("#{wanted.text}", actual.text, "") == is_same
  expect is_matched("[{wanted.text}]", `"road"`, "{actual.text}: 1") == is_same
}
