// A stylesheet's text, the mistakes in it, and how they're shown to its author.
import printf
import scan
import unicode

pub data SourceFile { name: Text, text: Text }

pub table Kind | title: Str {
  syntax       | "syntax error"
  wrong_type   | "type error"
  bad_value    | "value error"
}

// `offset` counts bytes from the start of the text.
pub data Mistake { kind: Kind, offset: Size, message: Text }

pub fn syntax_error(offset: Size, take message: Text) -> Mistake {
  Mistake { kind: :syntax, offset, message }
}

pub fn type_error(offset: Size, take message: Text) -> Mistake {
  Mistake { kind: :wrong_type, offset, message }
}

pub fn value_error(offset: Size, take message: Text) -> Mistake {
  Mistake { kind: :bad_value, offset, message }
}

// Returns "line:column" for each offset. It goes through the text once, where looking each one up
// would take quadratic time in a stylesheet that's all on one line.
pub fn places(text: Str, offsets: [Size]) -> List<Text> {
  require offsets.is_sorted()

  var found = List<Text>(), line = 1, column = 1, previous: Size = 0
  for offset in offsets {
    step = scan.position(text[previous..offset], offset - previous)
    column = if step.line == 1 { column + step.column - 1 } else { step.column }
    line += step.line - 1
    previous = offset
    found.push("{line}:{column}")
  }

  found
}

expect places("aé b\n\ncd", [0, 1, 4, 7, 8]) == ["1:1", "1:2", "1:4", "3:1", "3:2"]

// Returns the offset of the first byte that isn't valid UTF-8, if there is one.
pub fn find_bad_byte(bytes: [u8]) -> Size? {
  var offset: Size = 0
  while offset < bytes.size {
    (_, size) = bytes.decode_char(offset) else return offset
    offset += size
  }

  none
}

// A generated stylesheet may be one huge line, so only this much is shown on each side of a
// mistake.
const context_bytes = 100

// Returns three lines: the place and the message, the line of text, and a caret under the mistake.
pub fn Mistake.show(self, file_name: Str, text: Str) -> Text {
  position = scan.position(text, @offset)
  line_start = (text[..@offset].find_last('\n') else -1) + 1
  before = printable(text[line_start..@offset].last_bytes(context_bytes))
  after = printable(text[@offset..].cut('\n').0.trim_end().first_bytes(context_bytes))
  indent = " ".repeat(unicode.display_width(before))
  place = "{file_name}:{position.line}:{position.column}"
  "{place}: {@kind.title}: {@message}\n  | {before}{after}\n  | {indent}^"
}

fn printable(text: Str) -> Text { printf.replace_control_chars(text.replace("\t", "  ")) }

test "the caret stays under the mistake after tabs and wide characters" {
  text = "a\r\n\t\"東京\" oops\r\nb"
  expect syntax_error(13, "no").show("s", text)
    == "s:2:7: syntax error: no\n  |   \"東京\" oops\n  |          ^"
}

test "a mistake can be at the very end" {
  expect type_error(2, "no").show("s", "a\n") == "s:2:1: type error: no\n  | \n  | ^"
}
