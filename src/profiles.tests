import ./features
import ./parser

test "a profile ignores what the stylesheet can't see" {
  sheet = parser.parse(`#rail, #road { [lanes > 2][zoom > 9] {} } #river { [toll] {} }`)
  roads = features.parse(`
    [{"id": 1, "layer": "road", "attributes": {"lanes": 3}},
     {"id": 2, "layer": "road", "attributes": {"lanes": 4, "toll": true}},
     {"id": 3, "layer": "road", "attributes": {"lanes": 2}}]
    `)

  expect profile_of(sheet, [], roads[0]).selectors == [(0, 1), (1, 0)]
  expect profile_of(sheet, [], roads[1]).selectors == [(0, 1), (1, 0)]
  expect profile_of(sheet, [], roads[2]).selectors == [(0, 1)]
}

test "a profile has where each value is missing, but not what it is" {
  sheet = parser.parse(
    `#road { label: text(name); width: number(lanes) - zoom } #rail { icon: text(ref) }`
  )
  profiles = features.parse(`
    [{"id": 1, "layer": "road", "attributes": {"name": "Ring", "lanes": 3}},
     {"id": 2, "layer": "road", "attributes": {"name": "Mall", "lanes": 3.5, "ref": "B2"}},
     {"id": 3, "layer": "road", "attributes": {"name": "Ring", "lanes": 4}},
     {"id": 4, "layer": "road", "attributes": {"lanes": 3}}]
    `)
    .map(road => profile_of(sheet, sheet.formulas(), road))

  expect profiles.map(profile => profile == profiles[0]) == [true, true, false, false]
}

test "features are grouped by profile, in the order of the file" {
  sheet = parser.parse(`#road { label: text(name) }`)
  mixed = features.parse(`
    [{"id": 0, "layer": "road", "attributes": {"name": "Ring"}},
     {"id": 1, "layer": "river"},
     {"id": 2, "layer": "road"},
     {"id": 3, "layer": "road", "attributes": {"name": "Mall"}},
     {"id": 4, "layer": "rail"}]
    `)

  expect lookalikes(sheet, mixed).values() == [[0, 3], [1, 4], [2]]
  expect lookalikes(sheet, []).is_empty()
}
