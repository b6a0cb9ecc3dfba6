// Compares the reports and the warnings with a slow model that's written from README.md. The model
// multiplies nested selectors out, and calls none of the program's code.
import random
import ./features { parse }
import ./findings { Extras }
import ./layouts { Layout, lay_out, one_of }
import ./parser

table Layer | text: Str {
  anything  | ""
  road      | "#road"
  river     | "#river"
}

table Filter | text: Str        | is_on_zoom: Bool {
  nothing    | ""               | false
  main       | `[kind="main"]`  | false
  not_main   | `[kind!="main"]` | false
  wide       | "[lanes>2]"      | false
  narrow     | "[lanes<=2]"     | false
  has_lanes  | "[lanes]"        | false
  no_kind    | "[!kind]"        | false
  far        | "[zoom<10]"      | true
  near       | "[zoom>=10]"     | true
  closest    | "[zoom=22]"      | true
  not_world  | "[zoom!=0]"      | true
}

data Pick { layer: Layer, filters: [Filter; 2] }

type Setting = width | dash
type Kind = main | side
type Lanes = Int where 1 <= it <= 4

// No selector looks at a span, so things that fit the same ones can still differ in their values.
type Span = known(Lanes) | garbled
data Thing { id: u8, is_road: Bool, kind: Kind?, lanes: Lanes?, span: Span? }

// What's added to its base, to make a declaration's value.
table Source | text: Str {
  fixed      | "zoom"
  two        | "2"
  capped     | "min(zoom, 9)"
  span       | "number(span)"
  fading     | "if(zoom < number(span) * 7, zoom, -999999)"
  either     | "first(number(span), 6 / (number(lanes) - 1))"
  late       | "step(0: number(lanes), 15: 0)"
  sinking    | "if(zoom < first(number(span), number(lanes)) * 6, zoom, -999999)"
}

// Each step is one piece of the stylesheet.
type Step = open(Pick, Pick?) | close | set(Setting) | set_both | set_from(Setting, Source)

// A chain has one selector from each enclosing rule.
data Written { piece: Int, base: Int, setting: Setting, source: Source, chains: List<List<Pick>> }

// A declaration's base is its piece times `spread`, so values can be alike only if that's 0.
data Model { spread: Int, pieces: List<Text>, written: List<Written> }

fn Pick.text(self) -> Text {
  joined = "{@layer.text}{@filters[0].text}{@filters[1].text}"
  if joined.is_empty() { "*" } else { joined }
}

fn Pick.fits(self, thing: Thing, zoom: Int) -> Bool {
  (@layer is :anything or thing.is_road == (@layer is :road))
    and @filters.all(filter => match filter {
      :nothing => true
      :main => thing.kind == :main
      :not_main => thing.kind != :main
      :wide => thing.lanes is some(3 | 4)
      :narrow => thing.lanes is some(1 | 2)
      :has_lanes => thing.lanes is not none
      :no_kind => thing.kind is none
      :far => zoom < 10
      :near => zoom >= 10
      :closest => zoom == 22
      :not_world => zoom != 0
    })
}

fn Written.value(self, thing: Thing, zoom: Int) -> Int? {
  span: Int? = if thing.span is some(:known(number)) { number } else { none }
  added: Int? = match @source {
    :fixed => zoom
    :two => 2
    :capped => min(zoom, 9)
    :span => span
    :fading => if span is some(number) and zoom < number * 7 { zoom } else { none }
    :either if span is none and thing.lanes is some(lanes) and lanes > 1 => 6 / (lanes - 1)
    :either => span
    :late => if zoom < 15 { thing.lanes } else { 0 }
    :sinking => if (span else thing.lanes) is some(number) and zoom < number * 6 {
      zoom
    } else {
      none
    }
  }

  @base + try added
}

fn Source.has_its_attributes(self, thing: Thing) -> Bool {
  (thing.span is not none or not @text.contains("span"))
    and (thing.lanes is not none or not @text.contains("lanes"))
}

// This is for a thing that gets no value. Only `sinking` can be out of range with an attribute
// missing.
fn Source.warns_of(self, thing: Thing) -> Bool {
  @has_its_attributes(thing)
    or (thing.span is some(:garbled) and @text.contains("span"))
    or (self is :sinking and (thing.span is some(:known(_)) or thing.lanes is not none))
}

fn Thing.layer(self) -> Str {
  if @is_road { "road" } else { "river" }
}

fn Thing.name(self) -> Text { "{@id} ({@layer()})" }

fn Thing.json(self) -> Text {
  kind = @kind.map(kind => "\"{kind.name}\"") else "null"
  lanes = @lanes.map(lanes => "{lanes}") else "null"
  span: Text = match @span {
    some(:known(number)) => "\"{number}\""
    some(:garbled) => `"2;3"`
    none => "null"
  }

  attributes = "\{\"kind\": {kind}, \"lanes\": {lanes}, \"span\": {span}}"
  "\{\"id\": {@id}, \"layer\": \"{@layer()}\", \"attributes\": {attributes}}"
}

fn build(steps: [Step], spread: Int = 100) -> Model {
  var model = Model { spread, pieces: ["* \{"], written: [] }
  var open: List<List<List<Pick>>> = [[[]]]
  for step in steps {
    chains = copy open[open.size - 1]
    match step {
      :open(first, second) => if open.size < 5 {
        picks: List<Pick> = if second is some(other) { [first, other] } else { [first] }
        model.pieces.push(picks.map(pick => pick.text()).join(", ") + " \{")
        open.push(chains.flat_map(chain => picks.map(pick => chain + [pick])))
      }
      :close => if open.size > 1 {
        model.pieces.push("}")
        _ = open.pop()
      }
      :set(setting) => model.set(setting, :fixed, chains)
      :set_from(setting, source) => model.set(setting, source, chains)
      :set_both => for setting in Setting.all { model.set(setting, :fixed, chains) }
    }
  }

  model.pieces.push("}".repeat(open.size))
  model
}

fn Model.set(edit self, setting: Setting, source: Source, take chains: List<List<Pick>>) {
  (piece, base) = (@pieces.size, @pieces.size * @spread)
  @pieces.push("{setting.name}: {base} + {source.text};")
  @written.push(Written { piece, base, setting, source, chains })
}

// Returns (layers, attributes, zooms, piece) for each chain that matches, lowest first. The
// declaration at the piece `excused` is taken to have a value.
fn Model.entries(
  self,
  setting: Setting,
  thing: Thing,
  zoom: Int,
  excused: Int? = none,
) -> List<(Int, Int, Int, Int)> {
  var entries = List<(Int, Int, Int, Int)>()
  for each in @written {
    if each.value(thing, zoom) is none and each.piece != excused { continue }
    for chain in each.chains {
      if each.setting != setting or not chain.all(pick => pick.fits(thing, zoom)) { continue }
      filters = chain.flat_map(pick => pick.filters.filter(filter => filter is not :nothing))
      layers = chain.count(pick => pick.layer is not :anything)
      zooms = filters.count(filter => filter.is_on_zoom)
      entries.push((layers, filters.size - zooms, zooms, each.piece))
    }
  }

  entries.sorted()
}

fn Model.drawn(self, things: [Thing]) -> Text {
  var text = ""
  for thing in things {
    for zoom in 0..=22 {
      text.add("{thing.name()}\n")
      for setting in Setting.all {
        winner = @entries(setting, thing, zoom).last() else continue
        value = @written.first_where(each => each.piece == winner.3)?.value(thing, zoom)
        text.add("  {setting.name}: {value else panic("it matched")}\n")
      }
    }
  }

  text
}

fn Model.counts(self, own: Written, thing: Thing, zoom: Int) -> Bool {
  own.value(thing, zoom) is none
    and own.source.warns_of(thing)
    and @entries(own.setting, thing, zoom, own.piece).last()?.3 == own.piece
}

// Returns the line that ends the declaration's entry, which is empty if no thing counts against it.
fn Model.caution(self, own: Written, things: [Thing]) -> Text {
  for thing in things {
    for zoom in 0..=22 {
      if @counts(own, thing, zoom) {
        scene = "{thing.name()} at zoom {zoom}"
        return "  check the data first: it would win for {scene}, but has no value there\n"
      }
    }
  }

  ""
}

fn Model.warnings(self, things: [Thing], places: [Text], zoom: Int) -> List<Text> {
  @written.filter_map(each => {
    counted = things.filter(thing => @counts(each, thing, zoom))
    first = try counted.first()
    count = if counted.size == 1 { "1 feature" } else { "{counted.size} features" }
    "s:{places[each.piece]}: warning: {each.setting.name} has no value for {count}, first {first.name()}"
  })
}

fn Model.laid_out(self, seed: u64) -> Layout {
  var rng = random.new(seed)
  lay_out(edit rng, @pieces)
}

type Fate = wins | loses(example: Text)

// Returns the fate of each declaration that matches somewhere, by its piece.
fn Model.fates(self, things: [Thing], places: [Text]) -> Map<Int, Fate> {
  var fates = Map<Int, Fate>()
  for thing in things {
    for zoom in 0..=22 {
      for setting in Setting.all {
        entries = @entries(setting, thing, zoom)
        best = entries.last() else continue
        fates[best.3] = :wins
        for own in reverse entries {
          if fates.has(own.3) { continue }
          winner = "the one at {places[best.3]} {reason(best, own)}"
          fates[own.3] = :loses("for {thing.name()} at zoom {zoom}, {winner}")
        }
      }
    }
  }

  fates
}

fn reason(winner: (Int, Int, Int, Int), loser: (Int, Int, Int, Int)) -> Text {
  (high, low) = ("{winner.0},{winner.1},{winner.2}", "{loser.0},{loser.1},{loser.2}")
  if high == low {
    "comes later with the same rank, {low}"
  } else {
    "has rank {high} against {low}"
  }
}

// Returns the example, if the declaration is redundant in the words of README.md.
fn Model.repeat(self, own: Written, things: [Thing], places: [Text]) -> Text? {
  var examples = List<Text>()
  for thing in things {
    for zoom in 0..=22 {
      entries = @entries(own.setting, thing, zoom)
      if entries.last()?.3 != own.piece { continue }
      runner_up = try entries.last_where(entry => entry.3 != own.piece)?.3
      value = try @written.first_where(each => each.piece == runner_up)?.value(thing, zoom)
      if own.value(thing, zoom) != value { return none }
      examples.push(
        "for {thing.name()} at zoom {zoom}, the one at {places[runner_up]} also gives {value}"
      )
    }
  }

  examples.first()
}

// Returns the pieces to list as redundant. It tries each deletion, and draws everything again.
fn Model.redundant(self, things: [Thing], places: [Text]) -> List<Int> {
  fates = @fates(things, places)
  winners = @written.filter(each => fates.get(each.piece) is some(:wins))
  candidates =
    winners.filter(each => @repeat(each, things, places) is not none).map(each => each.piece)
  before = @drawn(things)
  if @drawn_without(winners, candidates, things) == before { return candidates }

  var listed = List<Int>()
  loop {
    count = listed.size
    for piece in candidates {
      if not listed.has(piece) and @drawn_without(winners, listed + [piece], things) == before {
        listed.push(piece)
      }
    }

    if listed.size == count { return listed }
  }
}

fn Model.drawn_without(self, winners: [Written], pieces: [Int], things: [Thing]) -> Text {
  Model { ..self, written: winners.filter(each => not pieces.has(each.piece)) }.drawn(things)
}

// Returns all that `check` should print.
fn Model.report(self, things: [Thing], places: [Text], extras: Extras) -> Text {
  fates = @fates(things, places)
  redundant: List<Int> = if extras.redundant { @redundant(things, places) } else { [] }
  var text = "", overridden = 0, unmatched = 0
  for each in @written {
    (place, word) = (places[each.piece], each.setting.name)
    match fates.get(each.piece) {
      some(:wins) => if redundant.has(each.piece)
          and @repeat(each, things, places) is some(example) {
        text.add("s:{place}: redundant: {word} only repeats the value it beats\n  {example}\n")
        text.add(@caution(each, things))
      }
      none => {
        unmatched += 1
        if extras.unmatched {
          text.add("s:{place}: unmatched: {word} matches no feature at any zoom\n")
          text.add(@caution(each, things))
        }
      }
      some(:loses(example)) => {
        overridden += 1
        text.add("s:{place}: overridden: {word} loses everywhere it matches\n  {example}\n")
        text.add(@caution(each, things))
      }
    }
  }

  noun = if @written.size == 1 { "declaration" } else { "declarations" }
  more: Text = if extras.redundant { ", {redundant.size} redundant" } else { "" }
  "{text}{@written.size} {noun}: {overridden} overridden, {unmatched} unmatched{more}\n"
}

fn read_things(things: [Thing]) -> List<Feature> {
  parse("[{things.map(thing => thing.json()).join(",")}]")
}

fn really_drawn(style: Str, things: [Thing]) -> Text {
  sheet = parser.parse(style)
  var text = ""
  for feature in read_things(things) {
    for zoom in 0..=22 { text.add(drawing_properties(sheet, feature, zoom)) }
  }

  text
}

data Printed { entries: List<Text>, summary: Text }

fn really_found(style: Str, things: [Thing], extras: Extras) -> Printed {
  file = SourceFile { name: "s", text: style }
  (sheet, all_features) = (parser.parse(style), read_things(things))
  found = findings.gather(sheet, all_features, extras)
  Printed {
    entries: entries(file, sheet, all_features, found.listed),
    summary: summary(found.counts),
  }
}

// Does what a user would: goes to each entry's line and column, and deletes up to the semicolon.
fn delete_listed(style: Str, entries: [Text]) -> Text {
  var lines = style.split('\n').map(line => line.char_list())
  for entry in reverse entries {
    ["s", line, column, ..] = entry.split(':').list() else panic("not an entry")
    (some(row), some(start)) = (line.to_int(), column.to_int()) else panic("not a place")
    edit chars = lines[row - 1]
    length = chars[start - 1..].find(';') else panic("not a declaration")
    chars.remove_range(start - 1, start + length)
  }

  lines.map(chars => chars.map(char => "{char}").join("")).join("\n")
}

test "resolve agrees with the model at every zoom" (
  steps: List<Step>,
  things: [Thing; 3],
  seed: u64,
) {
  model = build(steps)
  expect really_drawn(model.laid_out(seed).text, things) == model.drawn(things)
}

test "the warnings agree with the model" (
  steps: List<Step>,
  things: List<Thing>,
  zoom: Zoom,
  seed: u64,
) {
  model = build(steps)
  layout = model.laid_out(seed)
  file = SourceFile { name: "s", text: layout.text }
  expect warning_lines(file, parser.parse(layout.text), read_things(things), zoom)
    == model.warnings(things, layout.places, zoom)
}

test "check agrees with the model" (steps: List<Step>, things: List<Thing>, seed: u64) {
  model = build(steps)
  layout = model.laid_out(seed)
  for extras in [Extras {}, Extras { unmatched: true }] {
    found = really_found(layout.text, things, extras)
    expect found.entries.join("") + found.summary == model.report(things, layout.places, extras)
  }
}

// The things differ only in what no selector looks at.
test "an entry says to check the data exactly when resolve warns about it at some zoom" (
  rules: [(Pick, Source); 4],
  like: Thing,
  spans: [Span?; 5],
  seed: u64,
) {
  model = build(
    rules.flat_map(((pick, source)) => [Step.open(pick, none), :set_from(:width, source), :close]),
    spread: 0,
  )
  things = List.filled_by(spans.size, index => Thing { ..like, id: u8(index), span: spans[index] })
  layout = model.laid_out(seed)
  file = SourceFile { name: "s", text: layout.text }
  (sheet, all_features) = (parser.parse(layout.text), read_things(things))
  var warned = List<Text>()
  for zoom in 0..=22 { warned += warning_lines(file, sheet, all_features, zoom) }

  extras = Extras { unmatched: true, redundant: true }
  found = really_found(layout.text, things, extras)
  for entry in found.entries {
    expect entry.contains("check the data first")
      == warned.any(line => line.cut(' ').0 == entry.cut(' ').0)
  }

  expect found.entries.join("") + found.summary == model.report(things, layout.places, extras)
}

test "deleting what's at the reported places changes nothing, and leaves nothing to report" (
  steps: List<Step>,
  things: [Thing; 3],
  seed: u64,
) {
  before = build(steps).laid_out(seed).text
  for extras in [Extras {}, Extras { unmatched: true }] {
    after = delete_listed(before, really_found(before, things, extras).entries)
    expect really_drawn(after, things) == really_drawn(before, things)
    expect really_found(after, things, extras).entries.is_empty()
  }
}

// Also deletes what's listed, as a user would.
fn expect_redundant_as_modeled(
  steps: [Step],
  things: [Thing],
  seed: u64,
  lists_unmatched: Bool = false,
) {
  model = build(steps, spread: 0)
  layout = model.laid_out(seed)
  extras = Extras { unmatched: lists_unmatched, redundant: true }
  found = really_found(layout.text, things, extras)
  expect (layout.text, found.entries.join("") + found.summary)
    == (layout.text, model.report(things, layout.places, extras))
  expect really_drawn(delete_listed(layout.text, found.entries), things)
    == really_drawn(layout.text, things)
}

test "check --redundant agrees with the model, and what it lists can be deleted" (
  steps: List<Step>,
  things: List<Thing>,
  seed: u64,
  lists_unmatched: Bool,
) {
  expect_redundant_as_modeled(steps, things, seed, lists_unmatched)
}

// Short selectors, one property and few kinds of value make declarations fall back on each other.
test "check --redundant agrees with the model where many declarations repeat each other" (
  drawn: [Thing; 4],
  seed: u64,
) {
  // Each thing comes after a twin that fits the same selectors, and whose span is 2.
  things = drawn.map(thing => Thing { ..thing, span: :known(2) }) + drawn
  var rng = random.new(seed), steps = List<Step>()
  sources: List<Source> = if rng.chance(0.5) {
    [:fixed, :capped, one_of(edit rng, Source.all)]
  } else {
    [:two, :two, :span, :either]
  }

  for _ in 0..rng.between(3, 9) {
    picks = List.filled_by(2, _ => Pick {
      layer: one_of(edit rng, [Layer.anything, :anything, :road]),
      filters: [one_of(edit rng, Filter.all), :nothing],
    })

    steps.push(:open(picks[0], if rng.chance(0.3) { picks[1] } else { none }))
    for _ in 0..one_of(edit rng, [1, 1, 1, 2]) {
      steps.push(:set_from(:width, one_of(edit rng, sources)))
    }

    if rng.chance(0.6) { steps.push(:close) }
  }

  expect_redundant_as_modeled([Step.set_from(:width, sources[0])] + steps, things, seed)
}
