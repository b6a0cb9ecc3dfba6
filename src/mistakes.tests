// Draws valid stylesheets, puts one mistake at a drawn place in each, and expects it to be shown
// there.
import random
import ./features { Feature }
import ./helpers { feature_with }
import ./layouts { lay_out }
import ./parser
import ./terms { Flaw, Known, Sort, Term, Writer }
import ./warnings

table Setting  | word: Str      | sort: Sort {
  visible      | "visible"      | :truth
  z_index      | "z-index"      | :number
  color        | "color"        | :color
  width        | "width"        | :number
  opacity      | "opacity"      | :number
  dash         | "dash"         | :number
  casing_color | "casing-color" | :color
  casing_width | "casing-width" | :number
  fill         | "fill"         | :color
  icon         | "icon"         | :text
  label        | "label"        | :text
  label_color  | "label-color"  | :color
  label_size   | "label-size"   | :number
}

fn Setting.allows(self, value: Known) -> Bool {
  :number(number) = value else return true
  thousandths = (number * 1000.0).round()
  match self {
    :z_index => number == number.round() or thousandths == number.round() * 1000.0
    :opacity => 0.0 <= thousandths <= 1000.0
    else => thousandths >= 0.0
  }
}

// Returns the first mistake in a declaration's value, if its rule allows these zooms.
fn Setting.flaw(self, term: Term, zooms: [Int]) -> Flaw? {
  {
    _ = term.must_be([@sort])
    for zoom in zooms {
      if not @allows(term.value(zoom)) { return Flaw { title: "value error", token: term.start } }
    }

    none
  } catch flaw {
    flaw
  }
}

// A declaration whose value is the tokens in `first..end`.
data Site { setting: Setting, zooms: List<Int>, first: Size, end: Size }

// `limits` are the tokens that follow `<` and the like in a condition on an attribute.
data Sample { writer: Writer, sites: List<Site> = [], limits: List<Size> = [] }

// A layer as a selector writes it, at one zoom. No selector names the last of these layers.
data Spot { layer: Text, zoom: Int }

const layers: List<Text> = ["#road", `#"rivière"`, "#other"]

fn all_spots() -> List<Spot> {
  layers.flat_map(layer => List.filled_by(23, zoom => Spot { layer, zoom }))
}

fn draw_sample(seed: u64, reads: Bool = false) -> Sample {
  var sample = Sample { writer: Writer { rng: random.new(seed), slips: 0.0, reads } }
  for _ in 0..sample.writer.rng.between(1, 3) { sample.rule(all_spots(), 2) }
  sample
}

fn Sample.rule(edit self, inherited: [Spot], depth: Int) {
  var allowed = @selector()
  while @writer.rng.chance(0.3) {
    @writer.tokens.push(",")
    allowed += @selector()
  }

  spots = inherited.filter(spot => allowed.has(spot))
  zooms = List.filled_by(23, zoom => zoom).filter(zoom => spots.any(spot => spot.zoom == zoom))
  @writer.tokens.push("\{")
  for _ in 0..@writer.rng.below(3) {
    if depth > 0 and @writer.rng.chance(0.5) {
      @rule(spots, depth - 1)
    } else {
      @declaration(zooms)
    }
  }

  @declaration(zooms)
  if @writer.rng.chance(0.5) { _ = @writer.tokens.pop() }  // The last `;` is optional.
  @writer.tokens.push("}")
}

// Returns the spots that the selector allows.
fn Sample.selector(edit self) -> List<Spot> {
  head = @writer.pick<Text>(["*", "#road", `#"rivière"`, ""])
  if head != "" { @writer.tokens.push(head) }
  if head == "*" { return all_spots() }

  var spots = all_spots().filter(spot => head == "" or spot.layer == head)
  for _ in 0..@writer.rng.between(Int(head == ""), 2) {
    name = @writer.pick<Text>(["kind", "zoom-level", `"名前"`])
    symbol = @writer.pick<Text>(["=", "!=", "<", "<=", ">", ">="])
    match @writer.rng.below(4) {
      0 => @writer.tokens += ["[", name, "]"]
      1 => @writer.tokens += ["[", "!", name, "]"]
      2 => {
        is_limit = symbol is not "=" | "!="
        if is_limit { @limits.push(@writer.tokens.size + 3) }
        constants: List<Text> = ["2", "-0.5", "true", `"é\"]"`]
        @writer.tokens += [
          "[",
          name,
          symbol,
          @writer.pick(constants[..if is_limit { 2 } else { 4 }]),
          "]",
        ]
      }
      else => {
        level = @writer.rng.below(23)
        @writer.tokens += ["[", "zoom", symbol, "{level}", "]"]
        spots.retain(spot => if spot.zoom == level {
          symbol is "=" | "<=" | ">="
        } else {
          symbol == "!=" or symbol.starts_with(if spot.zoom < level { "<" } else { ">" })
        })
      }
    }
  }

  spots
}

fn Sample.declaration(edit self, take zooms: List<Int>) {
  setting = @writer.pick(Setting.all)
  @writer.tokens += [Text(setting.word), ":"]
  first = @writer.tokens.size
  while setting.flaw(@writer.term(setting.sort, @writer.rng.below(3)), zooms) is not none {
    @writer.tokens.truncate(first)
  }

  @sites.push(Site { setting, zooms, first, end: @writer.tokens.size })
  @writer.tokens.push(";")
}

// Expects the stylesheet to have this mistake first, or else none.
fn Sample.expect_flaw(edit self, expected: Flaw?) {
  layout = lay_out(edit @writer.rng, @writer.tokens)
  shown: Text = {
    _ = parser.parse(layout.text)
    "no mistake"
  } catch mistake {
    mistake.show("s", layout.text)
  }

  // The text is here to be shown if the test fails.
  heading = expected.map(flaw => "s:{layout.places[flaw.token]}: {flaw.title}: ") else "no mistake"
  expect (layout.text, shown.first_bytes(heading.size)) == (layout.text, heading)
  if expected is some(flaw) {
    expect above_caret(shown) == @writer.tokens.get(flaw.token)?.chars.first()
  }
}

fn above_caret(shown: Str) -> Char? {
  [_, line, caret] = shown.lines() else panic("a mistake is shown in three lines")
  var column = 0
  for char in line.chars {
    if column == caret.size - 1 { return char }
    column += if "東😀名前".contains("{char}") { 2 } else { 1 }
  }

  none
}

fn syntax_flaw(token: Size) -> Flaw { Flaw { title: "syntax error", token } }

test "a valid stylesheet loads, with values at just the zooms that each rule allows" (seed: u64) {
  var sample = draw_sample(seed)
  sheet = parser.parse(lay_out(edit sample.writer.rng, sample.writer.tokens).text)
  feature = Feature { id: "1", layer: "road", attributes: Map() }
  expect sheet.declarations.map(
    each => (each.property.word, List.filled_by(23, zoom => each.value(feature, zoom) is not none))
  )
    == sample.sites.map(
      site => (site.setting.word, List.filled_by(23, zoom => site.zooms.has(zoom)))
    )
}

test "a stray character is shown where it is" (seed: u64) {
  var sample = draw_sample(seed)
  token = sample.writer.rng.between(0, sample.writer.tokens.size)
  sample.writer.tokens.insert(token, sample.writer.pick<Text>([
    "@",
    "'a'",
    "≥",
    "é",
    "\u{a0}",
    "\\",
  ]))
  sample.expect_flaw(syntax_flaw(token))
}

// Returns tokens that would be a mistake in place of this one, each with the kind of mistake.
fn Sample.wrong_tokens(self, index: Size) -> List<(Text, Text)> {
  tokens = @writer.tokens
  token = tokens[index]
  if @limits.has(index) { return [(`"2"`, "type"), ("true", "type"), ("1.", "syntax")] }
  if @sites.any(site => site.first == index + 2) {
    return [("colour", "syntax"), ("Width", "syntax")]
  }

  if token[0].is_digit() {
    is_level =
      tokens[index + 1] == ":" or (tokens[index + 1] == "]" and tokens[index - 2] == "zoom")
    if is_level {
      return [("23", "value"), ("-1", "value"), ("2.5", "value"), (`"3"`, "type")]
    }

    if tokens[index - 1] == "exponential(" { return [("0", "value"), ("-2", "value")] }
    return [("2px", "syntax"), ("01", "syntax"), ("1.2.3", "syntax")]
  }

  if token.starts_with("\"") { return [(`"\q"`, "syntax"), ("\"open\n", "syntax")] }
  if token is "\{" | "}" | "]" | ")" | ":" | ";" | "," { return [("oops", "syntax")] }
  if token.size > 1 and token.ends_with("(") { return [("sine(", "syntax")] }
  if token is "#f80" | "#1230" | "Navy" { return [("#12345", "syntax"), ("reddish", "syntax")] }
  [("?", "syntax")]
}

test "a wrong token is shown where it is" (seed: u64) {
  var sample = draw_sample(seed, reads: each(false, true))
  for _ in 0..10 {
    token = sample.writer.rng.below(sample.writer.tokens.size)
    (wrong, kind) = sample.writer.pick(sample.wrong_tokens(token))
    right = replace(edit sample.writer.tokens[token], wrong)
    sample.expect_flaw(Flaw { title: "{kind} error", token })
    sample.writer.tokens[token] = right
  }
}

test "a value of the wrong type, or out of range at one of its zooms, is shown where it is" (
  seed: u64,
) {
  var sample = draw_sample(seed)
  site = sample.writer.pick(sample.sites)
  rest = sample.writer.tokens.split_off(site.end)
  for slips in [0.0, 0.0, 0.1, 0.3] {
    sample.writer.tokens.truncate(site.first)
    sample.writer.slips = slips
    term = sample.writer.term(site.setting.sort, sample.writer.rng.below(4))
    sample.writer.tokens += rest
    sample.expect_flaw(site.setting.flaw(term, site.zooms))
  }
}

fn is_reading(token: Str) -> Bool { token.cut('(') is ("text" | "number" | "color", some(_)) }

test "a value that reads an attribute has only its types checked, and then agrees with the model" (
  seed: u64,
  has_slips: Bool,
) {
  var sample = Sample { writer: Writer { rng: random.new(seed), slips: 0.0, reads: true } }
  setting = sample.writer.pick(Setting.all)
  sample.writer.tokens = ["*", "\{", Text(setting.word), ":"]
  if has_slips { sample.writer.slips = 0.1 }

  var term = sample.writer.term(setting.sort, 3)
  while not sample.writer.tokens.any(token => is_reading(token)) {
    sample.writer.tokens.truncate(4)
    term = sample.writer.term(setting.sort, sample.writer.rng.below(4))
  }

  sample.writer.tokens.push("}")
  flaw = setting.flaw(term, [])
  sample.expect_flaw(flaw)
  if flaw is not none { return }

  style = sample.writer.tokens.join(" ")
  declaration = parser.parse(style).declarations[0]
  feature = feature_with(terms.attributes)
  for zoom in 0..=22 {
    expected: Text? = match term.value_if_any(zoom) {
      some(:text(text)) => "\"{text}\""
      some(known) if setting.allows(known) => terms.written(known)
      else => none
    }

    expect (style, declaration.value(feature, zoom)) == (style, expected)
  }
}

test "a lost value gets a warning, unless a missing attribute may be all that's wrong" (seed: u64) {
  var writer = Writer { rng: random.new(seed), slips: 0.0, reads: true }
  feature = feature_with(terms.attributes)
  for _ in 0..10 {
    setting = writer.pick(Setting.all)
    writer.tokens.clear()
    term = writer.term(setting.sort, writer.rng.between(1, 3))
    if not writer.tokens.any(token => is_reading(token)) { continue }

    style = "* \{ {setting.word}: {writer.tokens.join(" ")} }"
    sheet = parser.parse(style)
    lacks_one = writer.tokens.any(token => terms.is_missing(token))
    has_unreadable = writer.tokens.any(token => terms.is_unreadable(token))
    for zoom in 0..=22 {
      is_counted = match term.value_if_any(zoom) {
        some(known) => not setting.allows(known)
        none => has_unreadable or not lacks_one
      }

      expect (style, warnings.tally(sheet, [feature], zoom)[0].count) == (style, Int(is_counted))
    }
  }
}

test "a stylesheet that's cut short is shown at its end, or at the brace that's left open" (
  seed: u64,
) {
  var sample = draw_sample(seed)
  size = sample.writer.rng.between(0, sample.writer.tokens.size)
  sample.writer.tokens.truncate(size)
  var open = List<Size>()
  for index, token in sample.writer.tokens {
    if token == "\{" { open.push(index) }
    if token == "}" { _ = open.pop() }
  }

  is_between_statements = sample.writer.tokens.last() is none | some("\{" | "}" | ";")
  sample.expect_flaw(
    if is_between_statements {
      open.last().map(brace => syntax_flaw(brace))
    } else {
      syntax_flaw(size)
    }
  )
}

test "a comment that's never closed is shown where it starts" (seed: u64) {
  var sample = draw_sample(seed)
  token = sample.writer.rng.between(0, sample.writer.tokens.size)
  sample.writer.tokens.truncate(token)
  sample.writer.tokens.push("/* and")
  sample.expect_flaw(syntax_flaw(token))
}

test "whatever was expected, the message names what's there in its place" (seed: u64) {
  var sample = draw_sample(seed)
  for size in 0..=sample.writer.tokens.size {
    start = lay_out(edit sample.writer.rng, sample.writer.tokens[..size]).text
    expect message_for("{start}@").ends_with(", but found `@`")
    expect message_for("{start} /* and") == "this comment is never closed"
    if sample.writer.tokens[..size].last() is not none | some("\{" | "}" | ";") {
      expect message_for(start).ends_with(", but found the end of the file")
    }
  }
}

fn message_for(text: Str) -> Text {
  _ = parser.parse(text) catch mistake { return mistake.message }
  "no mistake"
}

test "a damaged stylesheet loads or has a mistake to show, and never panics" (seed: u64) {
  var sample = draw_sample(seed)
  var chars = lay_out(edit sample.writer.rng, sample.writer.tokens).text.char_list()
  for _ in 0..10 {
    chars[sample.writer.rng.below(chars.size)] =
      sample.writer.pick(chars + "\\\"\r\u{0}-.9e".char_list())
    text = chars.map(char => "{char}").join("")
    _ = parser.parse(text) catch mistake { expect mistake.show("s", text).lines().size == 3 }
  }
}
