import ./features { parse }
import ./parser

const roads = `
  [{"id": "M1", "layer": "road", "attributes": {"kind": "motorway"}},
   {"id": "B2", "layer": "road", "attributes": {"kind": "lane"}}]
  `

fn judged(sheet: Stylesheet, features: [Feature]) -> List<Verdict> {
  judge(sheet, features, profiles.lookalikes(sheet, features))
}

fn verdicts(style: Str, features: Str = roads) -> Text {
  judged(parser.parse(style), parse(features))
    .map(verdict => match verdict {
      :unmatched => "unmatched"
      :overridden(_) => "overridden"
      :needed(_) => "needed"
    })
    .join(" ")
}

test "of identical declarations, the last is kept" {
  expect verdicts(`#road { width: 1; width: 1; dash: 1; width: 1 }`)
    == "overridden overridden needed needed"
}

test "several declarations can override one between them" {
  expect verdicts(`* { width: 1 } [zoom < 9] { width: 2 } [zoom >= 9] { width: 3 }`)
    == "overridden needed needed"
  expect verdicts(`* { width: 1 } [kind = "lane"] { width: 2 } [kind = "motorway"] { width: 3 }`)
    == "overridden needed needed"
}

test "one win at any zoom keeps a declaration from being overridden" {
  zoom = each(0..=max_zoom)
  expect verdicts("* \{ width: 1 } [zoom != {zoom}], [kind = \"motorway\"] \{ width: 2 }")
    == "needed needed"
}

test "a declaration that matches nothing isn't overridden" {
  expect verdicts(`#rail { width: 1; width: 2 } [zoom < 5] { [zoom > 5] { width: 3 } }`)
    == "unmatched unmatched unmatched"
  expect verdicts(`* { width: 1; width: 2 }`, "[]") == "unmatched unmatched"
}

test "the example is the first place where the declaration loses" {
  sheet = parser.parse(`[kind = "lane"][zoom > 6] { width: 1 } #road { width: 2 }`)
  expect judged(sheet, parse(roads))[0] == :overridden(Loss {
    scene: Scene { feature: 1, zoom: 7 },
    rank: Rank { layers: 0, attributes: 1, zooms: 1 },
    winner: Winner { declaration: 1, rank: Rank { layers: 1, attributes: 0, zooms: 0 } },
  })
}

test "a fallback is needed if one feature lacks a value at one zoom" {
  style = `#road { width: 1; width: number(lanes) * 6 - zoom }`
  four = `{"id": "A", "layer": "road", "attributes": {"lanes": 4}}`
  expect verdicts(style, "[{four}]") == "overridden needed"
  expect verdicts(style, "[{four}, {four.replace("4", "3.5")}]") == "needed needed"
}

test "a declaration that never has a value where its rule matches is unmatched" {
  expect verdicts(`* { label: "none"; label: text(name) }`) == "needed unmatched"
  expect verdicts(`[zoom < 5] { width: first(number(kind), zoom - 5) }`) == "unmatched"
}
