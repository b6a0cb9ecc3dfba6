// For tests: draws valid stylesheets as tokens, and has a model of each property's range.
import random
import ./layouts { lay_out }
import ./parser
import ./terms { Flaw, Known, Sort, Term, Writer }

pub table Setting | word: Str      | sort: Sort {
  visible         | "visible"      | :truth
  z_index         | "z-index"      | :number
  color           | "color"        | :color
  width           | "width"        | :number
  opacity         | "opacity"      | :number
  dash            | "dash"         | :number
  casing_color    | "casing-color" | :color
  casing_width    | "casing-width" | :number
  fill            | "fill"         | :color
  icon            | "icon"         | :text
  label           | "label"        | :text
  label_color     | "label-color"  | :color
  label_size      | "label-size"   | :number
}

pub fn Setting.allows(self, value: Known) -> Bool {
  :number(number) = value else return true
  thousandths = (number * 1000.0).round()
  match self {
    :z_index => number == number.round() or thousandths == number.round() * 1000.0
    :opacity => 0.0 <= thousandths <= 1000.0
    else => thousandths >= 0.0
  }
}

// Returns the first mistake in a declaration's value, if its rule allows these zooms.
pub fn Setting.flaw(self, term: Term, zooms: [Int]) -> Flaw? {
  {
    _ = term.must_be([@sort])
    for zoom in zooms {
      if not @allows(term.value(zoom)) { return Flaw { title: "value error", token: term.start } }
    }

    none
  } catch flaw {
    flaw
  }
}

// A declaration whose value is the tokens in `first..end`.
pub data Site { setting: Setting, zooms: List<Int>, first: Size, end: Size }

// `limits` are the tokens that follow `<` and the like in a condition on an attribute.
pub data Sample { writer: Writer, sites: List<Site> = [], limits: List<Size> = [] }

// A layer as a selector writes it, at one zoom. No selector names the last of these layers.
data Spot { layer: Text, zoom: Int }

const layers: List<Text> = ["#road", `#"rivière"`, "#other"]

fn all_spots() -> List<Spot> {
  layers.flat_map(layer => List.filled_by(23, zoom => Spot { layer, zoom }))
}

pub fn draw_sample(seed: u64, reads: Bool = false) -> Sample {
  var sample = Sample { writer: Writer { rng: random.new(seed), slips: 0.0, reads } }
  for _ in 0..sample.writer.rng.between(1, 3) { sample.rule(all_spots(), 2) }
  sample
}

fn Sample.rule(edit self, inherited: [Spot], depth: Int) {
  var allowed = @selector()
  while @writer.rng.chance(0.3) {
    @writer.tokens.push(",")
    allowed += @selector()
  }

  spots = inherited.filter(spot => allowed.has(spot))
  zooms = List.filled_by(23, zoom => zoom).filter(zoom => spots.any(spot => spot.zoom == zoom))
  @writer.tokens.push("\{")
  for _ in 0..@writer.rng.below(3) {
    if depth > 0 and @writer.rng.chance(0.5) {
      @rule(spots, depth - 1)
    } else {
      @declaration(zooms)
    }
  }

  @declaration(zooms)
  if @writer.rng.chance(0.5) { _ = @writer.tokens.pop() }  // The last `;` is optional.
  @writer.tokens.push("}")
}

// Returns the spots that the selector allows.
fn Sample.selector(edit self) -> List<Spot> {
  head = @writer.pick<Text>(["*", "#road", `#"rivière"`, ""])
  if head != "" { @writer.tokens.push(head) }
  if head == "*" { return all_spots() }

  var spots = all_spots().filter(spot => head == "" or spot.layer == head)
  for _ in 0..@writer.rng.between(Int(head == ""), 2) {
    name = @writer.pick<Text>(["kind", "zoom-level", `"名前"`])
    symbol = @writer.pick<Text>(["=", "!=", "<", "<=", ">", ">="])
    match @writer.rng.below(4) {
      0 => @writer.tokens += ["[", name, "]"]
      1 => @writer.tokens += ["[", "!", name, "]"]
      2 => {
        is_limit = symbol is not "=" | "!="
        if is_limit { @limits.push(@writer.tokens.size + 3) }
        constants: List<Text> = ["2", "-0.5", "true", `"é\"]"`]
        @writer.tokens += [
          "[",
          name,
          symbol,
          @writer.pick(constants[..if is_limit { 2 } else { 4 }]),
          "]",
        ]
      }
      else => {
        level = @writer.rng.below(23)
        @writer.tokens += ["[", "zoom", symbol, "{level}", "]"]
        spots.retain(spot => if spot.zoom == level {
          symbol is "=" | "<=" | ">="
        } else {
          symbol == "!=" or symbol.starts_with(if spot.zoom < level { "<" } else { ">" })
        })
      }
    }
  }

  spots
}

fn Sample.declaration(edit self, take zooms: List<Int>) {
  setting = @writer.pick(Setting.all)
  @writer.tokens += [Text(setting.word), ":"]
  first = @writer.tokens.size
  while setting.flaw(@writer.term(setting.sort, @writer.rng.below(3)), zooms) is not none {
    @writer.tokens.truncate(first)
  }

  @sites.push(Site { setting, zooms, first, end: @writer.tokens.size })
  @writer.tokens.push(";")
}

// Expects the stylesheet to have this mistake first, or else none.
pub fn Sample.expect_flaw(edit self, expected: Flaw?) {
  layout = lay_out(edit @writer.rng, @writer.tokens)
  shown: Text = {
    _ = parser.parse(layout.text)
    "no mistake"
  } catch mistake {
    mistake.show("s", layout.text)
  }

  // The text is here to be shown if the test fails.
  heading = expected.map(flaw => "s:{layout.places[flaw.token]}: {flaw.title}: ") else "no mistake"
  expect (layout.text, shown.first_bytes(heading.size)) == (layout.text, heading)
  if expected is some(flaw) {
    expect above_caret(shown) == @writer.tokens.get(flaw.token)?.chars.first()
  }
}

fn above_caret(shown: Str) -> Char? {
  [_, line, caret] = shown.lines() else panic("a mistake is shown in three lines")
  var column = 0
  for char in line.chars {
    if column == caret.size - 1 { return char }
    column += if "東😀名前".contains("{char}") { 2 } else { 1 }
  }

  none
}
