// Which selectors match, and which one wins, as `resolve` shows it.
import server/scenarios { CommandResult }
import /src/main { expect_run }

test "a rank counts layers, then attributes, then zooms, each as often as it's written"
    with scenarios {
  style = `
    #road { width: 1 }
    [toll][bridge][zoom > 5] { width: 2 }
    [toll] { dash: 1 }
    [zoom > 5][zoom < 20] { dash: 2 }
    [toll][toll] { z-index: 1 }
    [bridge] { z-index: 2 }
    #rail, [toll], #road[bridge] { [zoom > 5] { opacity: 0.1 } }
    #road[toll], #rail[zoom > 9] { opacity: 0.2 }

    `
  features = `
    [
    {"id": "A", "layer": "road", "attributes": {"toll": false, "bridge": true}},
    {"id": "B", "layer": "road", "attributes": {"toll": true}},
    {"id": "T", "layer": "rail"}
    ]

    `
  stdout = `
    A (road)
      z-index: 1
      width: 1
      opacity: 0.1
      dash: 1
    B (road)
      z-index: 1
      width: 1
      opacity: 0.2
      dash: 1
    T (rail)
      opacity: 0.2
      dash: 2

    `

  expect_run("resolve a.style f.json --zoom 12", style, features, CommandResult { stdout })
}

test "a selector compares large numbers exactly, and its names can be quoted" with scenarios {
  style = `
    [osm = 9007199254740993] { icon: "this one" }
    [osm < 9007199254740993] { icon: "below" }
    ["zoom" = 1] { width: 1 }
    #"bus stop"[kind != "tram"] { visible: false }

    `
  features = `
    [
    {"id": 7, "layer": "poi", "attributes": {"osm": 9007199254740993, "zoom": 1.0}},
    {"id": "High Street", "layer": "bus stop", "attributes": {"osm": 9007199254740992, "zoom": "1"}},
    {"id": "", "layer": "bus stop", "attributes": {"osm": "5", "kind": "tram"}}
    ]

    `
  stdout = `
    7 (poi)
      width: 1
      icon: "this one"
    "High Street" ("bus stop")
      visible: false
      icon: "below"
    "" ("bus stop")

    `

  expect_run("resolve a.style f.json --zoom 0", style, features, CommandResult { stdout })
}
