import ./features
import ./parser

test "the earliest feature comes before the lowest zoom, even if its group comes later" {
  sheet = parser.parse(`* { width: number(lanes) - zoom }`)
  mixed = features.parse(`
    [{"id": 0, "layer": "road"},
     {"id": 1, "layer": "road", "attributes": {"lanes": 20}},
     {"id": 2, "layer": "road", "attributes": {"lanes": "2;3"}},
     {"id": 3, "layer": "road", "attributes": {"lanes": 5}}]
    `)

  expect find_earliest(sheet, mixed, profiles.lookalikes(sheet, mixed), [true])[0]
    == Scene { feature: 1, zoom: 21 }
}
