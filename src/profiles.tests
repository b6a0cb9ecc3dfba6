import ./features
import ./parser

test "a profile ignores what the stylesheet can't see" {
  sheet = parser.parse(`#rail, #road { [lanes > 2][zoom > 9] {} } #river { [toll] {} }`)
  roads = features.parse(`
    [{"id": 1, "layer": "road", "attributes": {"lanes": 3}},
     {"id": 2, "layer": "road", "attributes": {"lanes": 4, "toll": true}},
     {"id": 3, "layer": "road", "attributes": {"lanes": 2}}]
    `)

  expect profile_of(sheet, roads[0]) == [(0, 1), (1, 0)]
  expect profile_of(sheet, roads[1]) == [(0, 1), (1, 0)]
  expect profile_of(sheet, roads[2]) == [(0, 1)]
}
