// For tests: joins the pieces of a stylesheet with drawn spaces, line breaks and comments, and
// keeps its own count of where each piece lands.
import random { Rng }

// `offsets` and `places` have an item for each piece, and a last one for the end of the text. A
// place is "line:column".
pub data Layout { text: Text, offsets: List<Size>, places: List<Text> }

const gaps: List<Text> = [
  " ",
  " ",
  "  ",
  "\t",
  "\n",
  "\r\n",
  "\n\n  ",
  " /* é東😀 */",
  " /* width: 1;\n} */ ",
  " // é }\n",
]

const stands_alone = ascii_set("\{}[]();:,")

pub fn one_of<T: Copy>(edit rng: Rng, items: [T]) -> T { items[rng.below(items.size)] }

pub fn lay_out(edit rng: Rng, pieces: [Text]) -> Layout {
  var layout = Layout { text: "", offsets: [], places: [] }, line = 1, column = 1
  var is_in_comment = false
  for piece in pieces + [""] {
    may_touch = layout.text.is_empty()
      or piece.is_empty()
      or stands_alone.has(layout.text[layout.text.size - 1])
      or stands_alone.has(piece[0])

    // A comment in a gap would close one that a piece had left open.
    gap: Text = if is_in_comment or (may_touch and rng.chance(0.4)) {
      ""
    } else {
      one_of(edit rng, gaps)
    }

    advance(edit line, edit column, gap)
    layout.offsets.push(layout.text.size + gap.size)
    layout.places.push("{line}:{column}")
    advance(edit line, edit column, piece)
    layout.text.add(gap + piece)
    if piece.starts_with("/*") { is_in_comment = true }
  }

  layout
}

fn advance(edit line: Int, edit column: Int, text: Str) {
  for char in text.chars {
    if char == '\n' { line += 1 }
    column = if char == '\n' { 1 } else { column + 1 }
  }
}
