// A stylesheet's text, the mistakes in it, and how they're shown to its author.
import printf
import unicode

pub data SourceFile { name: Text, text: Text }

pub table Kind | title: Str {
  syntax       | "syntax error"
  wrong_type   | "type error"
  bad_value    | "value error"
}

// `offset` counts bytes from the start of the text.
pub data Mistake { kind: Kind, offset: Size, message: Text }

pub fn syntax_error(offset: Size, take message: Text) -> Mistake {
  Mistake { kind: :syntax, offset, message }
}

pub fn type_error(offset: Size, take message: Text) -> Mistake {
  Mistake { kind: :wrong_type, offset, message }
}

pub fn value_error(offset: Size, take message: Text) -> Mistake {
  Mistake { kind: :bad_value, offset, message }
}

// A file's lines may end in LF, CR LF or CR, but comments and places only know of LF.
pub fn with_line_feeds(bytes: [u8]) -> List<u8> { bytes.replace("\r\n", "\n").replace("\r", "\n") }

pub data Place { line: Int, column: Int }

pub fn Place.show(self) -> Text { "{@line}:{@column}" }

// Lines start at 1, and each ends at a line feed.
pub spec fn line_at(text: [u8], offset: Int) -> Int {
  1 + text[..offset.clamp(0, text.size)].count(byte => byte == '\n')
}

// Columns start at 1, and count characters.
pub spec fn column_at(text: [u8], offset: Int) -> Int {
  before = text[..offset.clamp(0, text.size)]
  1 + before[(before.find_last('\n') else -1) + 1..].char_count()
}

// Returns the place of each offset. It goes through the text once, where looking each one up would
// take quadratic time in a stylesheet that's all on one line.
pub fn places(text: Str, offsets: [Size]) -> List<Place> {
  require offsets.is_sorted() and offsets.all(offset => offset <= text.size)
  claim result.size == offsets.size
  claim every index, place in result {
    place.line == line_at(text, offsets[index]) and place.column == column_at(text, offsets[index])
  }

  var found = List<Place>(), place = Place { line: 1, column: 1 }, previous: Size = 0
  for index, offset in offsets {
    invariant previous == if index == 0 { 0 } else { offsets[index - 1] }

    for at in previous..offset {
      invariant place.line == line_at(text, at) and place.column == column_at(text, at)

      if text[at] == '\n' {
        place = Place { line: place.line + 1, column: 1 }
      } else if starts_character(text[at]) {
        place.column += 1
      }
    }

    previous = offset
    found.push(place)
  }

  found
}

// In UTF-8, a character's other bytes are all 10xxxxxx.
fn starts_character(byte: u8) -> Bool { (byte & 0xc0) != 0x80 }

expect places("aé b\n\ncd", [0, 1, 4, 7, 8]).map(place => place.show())
  == ["1:1", "1:2", "1:4", "3:1", "3:2"]

// Returns the offset of the first byte that isn't valid UTF-8, if there is one.
pub fn find_bad_byte(bytes: [u8]) -> Size? {
  var offset: Size = 0
  while offset < bytes.size {
    (_, size) = bytes.decode_char(offset) else return offset
    offset += size
  }

  none
}

// A generated stylesheet may be one huge line, so only this much is shown on each side of a
// mistake.
const context_bytes = 100

// Returns three lines: the place and the message, the line of text, and a caret under the mistake.
pub fn Mistake.show(self, file_name: Str, text: Str) -> Text {
  claim appears_at(result, "{file_name}:{line_at(text, @offset)}:{column_at(text, @offset)}: ", 0)

  place = places(text, [@offset])[0]
  line_start = (text[..@offset].find_last('\n') else -1) + 1
  before = printable(text[line_start..@offset].last_bytes(context_bytes))
  after = printable(text[@offset..].cut('\n').0.trim_end().first_bytes(context_bytes))
  indent = " ".repeat(unicode.display_width(before))
  "{file_name}:{place.show()}: {@kind.title}: {@message}\n  | {before}{after}\n  | {indent}^"
}

fn printable(text: Str) -> Text { printf.replace_control_chars(text.replace("\t", "  ")) }

test "the caret stays under the mistake after tabs and wide characters" {
  text = "a\r\n\t\"東京\" oops\r\nb"
  expect syntax_error(13, "no").show("s", text)
    == "s:2:7: syntax error: no\n  |   \"東京\" oops\n  |          ^"
}

test "a mistake can be at the very end" {
  expect type_error(2, "no").show("s", "a\n") == "s:2:1: type error: no\n  | \n  | ^"
}

test "on a long line, only the text next to the mistake is shown" {
  (near_before, near_after) = ("é".repeat(49) + "b", "X" + "é".repeat(49))
  text = "far é{near_before}{near_after}é far"
  expect type_error(105, "no").show("s", text)
    == "s:1:56: type error: no\n  | {near_before}{near_after}\n  | {" ".repeat(50)}^"
}
