// Compares both reports with a slow model that's written from README.md. The model multiplies
// nested selectors out, and calls none of the program's code.
import ./features { parse }
import ./parser

table Layer | text: Str {
  anything  | ""
  road      | "#road"
  river     | "#river"
}

table Filter | text: Str        | is_on_zoom: Bool {
  nothing    | ""               | false
  main       | `[kind="main"]`  | false
  not_main   | `[kind!="main"]` | false
  wide       | "[lanes>2]"      | false
  narrow     | "[lanes<=2]"     | false
  has_lanes  | "[lanes]"        | false
  no_kind    | "[!kind]"        | false
  far        | "[zoom<10]"      | true
  near       | "[zoom>=10]"     | true
  closest    | "[zoom=22]"      | true
  not_world  | "[zoom!=0]"      | true
}

data Pick { layer: Layer, filters: [Filter; 2] }

type Setting = width | dash
type Kind = main | side
type Lanes = Int where 1 <= it <= 4
data Thing { is_road: Bool, kind: Kind?, lanes: Lanes? }

// Each step is one line of the stylesheet.
type Step = open(Pick, Pick?) | close | set(Setting) | set_both

// A chain has one selector from each enclosing rule. The value is 100 * line + zoom.
data Written { line: Int, setting: Setting, chains: List<List<Pick>> }

data Model { lines: List<Text>, written: List<Written> }

fn Pick.text(self) -> Text {
  joined = "{@layer.text}{@filters[0].text}{@filters[1].text}"
  if joined.is_empty() { "*" } else { joined }
}

fn Pick.fits(self, thing: Thing, zoom: Int) -> Bool {
  (@layer is :anything or thing.is_road == (@layer is :road))
    and @filters.all(filter => match filter {
      :nothing => true
      :main => thing.kind == :main
      :not_main => thing.kind != :main
      :wide => thing.lanes is some(3 | 4)
      :narrow => thing.lanes is some(1 | 2)
      :has_lanes => thing.lanes is not none
      :no_kind => thing.kind is none
      :far => zoom < 10
      :near => zoom >= 10
      :closest => zoom == 22
      :not_world => zoom != 0
    })
}

fn Thing.json(self) -> Text {
  layer = if @is_road { "road" } else { "river" }
  kind = @kind.map(kind => "\"{kind.name}\"") else "null"
  lanes = @lanes.map(lanes => "{lanes}") else "null"
  `{"id": "x", "layer": "` + layer + `", "attributes": {"kind": ` + "{kind}, \"lanes\": {lanes}}}"
}

fn build(steps: [Step]) -> Model {
  var model = Model { lines: ["* \{"], written: [] }
  var open: List<List<List<Pick>>> = [[[]]]
  for step in steps {
    chains = copy open[open.size - 1]
    match step {
      :open(first, second) => if open.size < 5 {
        picks: List<Pick> = if second is some(other) { [first, other] } else { [first] }
        model.lines.push(picks.map(pick => pick.text()).join(", ") + " \{")
        open.push(chains.flat_map(chain => picks.map(pick => chain + [pick])))
      }
      :close => if open.size > 1 {
        model.lines.push("}")
        _ = open.pop()
      }
      :set(setting) => model.set(setting, chains)
      :set_both => for setting in Setting.all { model.set(setting, chains) }
    }
  }

  model.lines.push("}".repeat(open.size))
  model
}

fn Model.set(edit self, setting: Setting, take chains: List<List<Pick>>) {
  line = @lines.size + 1
  @lines.push("{setting.name}: {line}00 + zoom;")
  @written.push(Written { line, setting, chains })
}

// Returns (layers, attributes, zooms, line) for each chain that matches, lowest first.
fn Model.entries(self, setting: Setting, thing: Thing, zoom: Int) -> List<(Int, Int, Int, Int)> {
  var entries = List<(Int, Int, Int, Int)>()
  for each in @written {
    for chain in each.chains {
      if each.setting != setting or not chain.all(pick => pick.fits(thing, zoom)) { continue }
      filters = chain.flat_map(pick => pick.filters.filter(filter => filter is not :nothing))
      layers = chain.count(pick => pick.layer is not :anything)
      zooms = filters.count(filter => filter.is_on_zoom)
      entries.push((layers, filters.size - zooms, zooms, each.line))
    }
  }

  entries.sorted()
}

fn Model.drawn(self, things: [Thing]) -> Text {
  var text = ""
  for thing in things {
    for zoom in 0..=22 {
      text.add(if thing.is_road { "x (road)\n" } else { "x (river)\n" })
      for setting in Setting.all {
        winner = @entries(setting, thing, zoom).last() else continue
        text.add("  {setting.name}: {winner.3 * 100 + zoom}\n")
      }
    }
  }

  text
}

fn Model.findings(self, things: [Thing]) -> List<(Int, Text)> {
  var matched = Set<Int>(), won = Set<Int>()
  for thing in things {
    for zoom in 0..=22 {
      for setting in Setting.all {
        entries = @entries(setting, thing, zoom)
        matched.extend(entries.map(entry => entry.3))
        if entries.last() is some(winner) { _ = won.add(winner.3) }
      }
    }
  }

  @written
    .filter(each => not won.has(each.line))
    .map(each => (each.line, Text(if matched.has(each.line) { "overridden" } else { "unmatched" })))
}

fn read_things(things: [Thing]) -> List<Feature> {
  parse("[{things.map(thing => thing.json()).join(",")}]")
}

fn really_drawn(style: Str, things: [Thing]) -> Text {
  sheet = parser.parse(style)
  var text = ""
  for feature in read_things(things) {
    for zoom in 0..=22 { text.add(drawing_properties(sheet, feature, zoom)) }
  }

  text
}

// Reads the line numbers and verdicts back from the printed report.
fn really_found(style: Str, things: [Thing]) -> List<(Int, Text)> {
  file = SourceFile { name: "s", text: style }
  report = findings(file, parser.parse(style), read_things(things), lists_unmatched: true)
  var found = List<(Int, Text)>()
  for line in report.entries.join("").lines() {
    if line.split(':').list() is ["s", number, "1", verdict, _] {
      found.push((number.to_int() else panic("not a line number"), verdict.trim()))
    }
  }

  found
}

test "resolve agrees with the model at every zoom" (steps: List<Step>, things: [Thing; 3]) {
  model = build(steps)
  expect really_drawn(model.lines.join("\n"), things) == model.drawn(things)
}

test "check agrees with the model" (steps: List<Step>, things: List<Thing>) {
  model = build(steps)
  expect really_found(model.lines.join("\n"), things) == model.findings(things)
}

test "deleting the reported lines changes nothing, and leaves nothing to report" (
  steps: List<Step>,
  things: [Thing; 3],
) {
  var lines = build(steps).lines
  before = lines.join("\n")
  for (line, _) in really_found(before, things) { lines[line - 1] = "" }
  after = lines.join("\n")

  expect really_drawn(after, things) == really_drawn(before, things)
  expect really_found(after, things).is_empty()
}
