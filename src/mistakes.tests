// Draws valid stylesheets, puts one mistake at a drawn place in each, and expects it to be shown
// there.
import ./layouts { lay_out }
import ./parser
import ./samples { Sample, draw_sample }
import ./terms { Flaw }

fn syntax_flaw(token: Size) -> Flaw { Flaw { title: "syntax error", token } }

test "a stray character is shown where it is" (seed: u64) {
  var sample = draw_sample(seed)
  token = sample.writer.rng.between(0, sample.writer.tokens.size)
  sample.writer.tokens.insert(token, sample.writer.pick<Text>([
    "@",
    "'a'",
    "≥",
    "é",
    "\u{a0}",
    "\\",
  ]))
  sample.expect_flaw(syntax_flaw(token))
}

// Returns tokens that would be a mistake in place of this one, each with the kind of mistake.
fn wrong_tokens(sample: Sample, index: Size) -> List<(Text, Text)> {
  tokens = sample.writer.tokens
  token = tokens[index]
  if sample.limits.has(index) { return [(`"2"`, "type"), ("true", "type"), ("1.", "syntax")] }
  if sample.sites.any(site => site.first == index + 2) {
    return [("colour", "syntax"), ("Width", "syntax")]
  }

  if token[0].is_digit() {
    is_level =
      tokens[index + 1] == ":" or (tokens[index + 1] == "]" and tokens[index - 2] == "zoom")
    if is_level {
      return [("23", "value"), ("-1", "value"), ("2.5", "value"), (`"3"`, "type")]
    }

    if tokens[index - 1] == "exponential(" { return [("0", "value"), ("-2", "value")] }
    return [("2px", "syntax"), ("01", "syntax"), ("1.2.3", "syntax")]
  }

  if token.starts_with("\"") { return [(`"\q"`, "syntax"), ("\"open\n", "syntax")] }
  if token is "\{" | "}" | "]" | ")" | ":" | ";" | "," { return [("oops", "syntax")] }
  if token.size > 1 and token.ends_with("(") { return [("sine(", "syntax")] }
  if token is "#f80" | "#1230" | "Navy" { return [("#12345", "syntax"), ("reddish", "syntax")] }
  [("?", "syntax")]
}

test "a wrong token is shown where it is" (seed: u64) {
  var sample = draw_sample(seed, reads: each(false, true))
  for _ in 0..10 {
    token = sample.writer.rng.below(sample.writer.tokens.size)
    (wrong, kind) = sample.writer.pick(wrong_tokens(sample, token))
    right = replace(edit sample.writer.tokens[token], wrong)
    sample.expect_flaw(Flaw { title: "{kind} error", token })
    sample.writer.tokens[token] = right
  }
}

test "a value of the wrong type, or out of range at one of its zooms, is shown where it is" (
  seed: u64,
) {
  var sample = draw_sample(seed)
  site = sample.writer.pick(sample.sites)
  rest = sample.writer.tokens.split_off(site.end)
  for slips in [0.0, 0.0, 0.1, 0.3] {
    sample.writer.tokens.truncate(site.first)
    sample.writer.slips = slips
    term = sample.writer.term(site.setting.sort, sample.writer.rng.below(4))
    sample.writer.tokens += rest
    sample.expect_flaw(site.setting.flaw(term, site.zooms))
  }
}

test "a stylesheet that's cut short is shown at its end, or at the brace that's left open" (
  seed: u64,
) {
  var sample = draw_sample(seed)
  size = sample.writer.rng.between(0, sample.writer.tokens.size)
  sample.writer.tokens.truncate(size)
  var open = List<Size>()
  for index, token in sample.writer.tokens {
    if token == "\{" { open.push(index) }
    if token == "}" { _ = open.pop() }
  }

  is_between_statements = sample.writer.tokens.last() is none | some("\{" | "}" | ";")
  sample.expect_flaw(
    if is_between_statements {
      open.last().map(brace => syntax_flaw(brace))
    } else {
      syntax_flaw(size)
    }
  )
}

test "a comment that's never closed is shown where it starts" (seed: u64) {
  var sample = draw_sample(seed)
  token = sample.writer.rng.between(0, sample.writer.tokens.size)
  sample.writer.tokens.truncate(token)
  sample.writer.tokens.push("/* and")
  sample.expect_flaw(syntax_flaw(token))
}

test "whatever was expected, the message names what's there in its place" (seed: u64) {
  var sample = draw_sample(seed)
  for size in 0..=sample.writer.tokens.size {
    start = lay_out(edit sample.writer.rng, sample.writer.tokens[..size]).text
    expect message_for("{start}@").ends_with(", but found `@`")
    expect message_for("{start} /* and") == "this comment is never closed"
    if sample.writer.tokens[..size].last() is not none | some("\{" | "}" | ";") {
      expect message_for(start).ends_with(", but found the end of the file")
    }
  }
}

fn message_for(text: Str) -> Text {
  _ = parser.parse(text) catch mistake { return mistake.message }
  "no mistake"
}

test "a damaged stylesheet loads or has a mistake to show, and never panics" (seed: u64) {
  var sample = draw_sample(seed)
  var chars = lay_out(edit sample.writer.rng, sample.writer.tokens).text.char_list()
  for _ in 0..10 {
    chars[sample.writer.rng.below(chars.size)] =
      sample.writer.pick(chars + "\\\"\r\u{0}-.9e".char_list())
    text = chars.map(char => "{char}").join("")
    _ = parser.parse(text) catch mistake { expect mistake.show("s", text).lines().size == 3 }
  }
}
