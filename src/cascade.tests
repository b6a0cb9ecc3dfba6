import ./parser
import ./selectors { Condition, Selector }
import ./zooms { max_zoom }

fn Stylesheet.rule(edit self, parent: Size?, take conditions: List<Condition>) -> Size {
  @add_rule(Rule { parent, selectors: [Selector { conditions }] })
}

fn Stylesheet.set(edit self, rule: Size, property: Property, value: Str) {
  values = List.filled<Text?>(max_zoom + 1, Text(value))
  @add_declaration(Declaration {
    offset: @declarations.size,
    rule,
    property,
    definition: :fixed(values),
  })
}

fn value_of(sheet: Stylesheet, property: Property, layer: Str, zoom: Zoom) -> Text? {
  resolve(sheet, Feature { id: "1", layer, attributes: Map() }, zoom)[Int(property)]
}

test "the higher rank wins each property, even if it comes first" {
  var sheet = Stylesheet.new()
  road = sheet.rule(none, [:layer("road")])
  sheet.set(road, :width, "2")
  everything = sheet.rule(none, [])
  sheet.set(everything, :width, "1")
  sheet.set(everything, :opacity, "0.5")

  expect value_of(sheet, :width, "road", 0) == "2"
  expect value_of(sheet, :opacity, "road", 0) == "0.5"
  expect value_of(sheet, :width, "river", 0) == "1"
  expect value_of(sheet, :color, "road", 0) is none
}

test "a tie goes to the later declaration, even if its rule began first" {
  var sheet = Stylesheet.new()
  outer = sheet.rule(none, [:layer("road")])
  inner = sheet.rule(outer, [])
  sheet.set(inner, :width, "1")
  sheet.set(outer, :width, "2")

  expect value_of(sheet, :width, "road", 0) == "2"
}

test "a nested rule inherits its parent's conditions and rank" {
  var sheet = Stylesheet.new()
  road = sheet.rule(none, [:layer("road")])
  close_road = sheet.rule(road, [:zoom(:at_least, 10)])
  sheet.set(close_road, :width, "5")
  later_road = sheet.rule(none, [:layer("road")])
  sheet.set(later_road, :width, "1")

  expect value_of(sheet, :width, "road", 10) == "5"
  expect value_of(sheet, :width, "road", 9) == "1"
  expect value_of(sheet, :width, "river", 10) is none
}

test "the standings go by rank, then by place, and leave out what doesn't match" {
  sheet = parser.parse(`
    #road { width: 0 }
    * { width: 1; dash: 2 }
    #road { [zoom > 9] { width: 3 } width: 4; width: number(lanes) }
    #river { width: 6 }
    `)
  road = Feature { id: "1", layer: "road", attributes: Map() }

  expect standings(sheet, run(sheet, road, 10), :width, road, 10) == [3, 4, 0, 1]
  expect standings(sheet, run(sheet, road, 9), :width, road, 9) == [4, 0, 1]
  expect standings(sheet, run(sheet, road, 9), :color, road, 9).is_empty()
}
