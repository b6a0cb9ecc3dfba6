import ./features { parse }
import ./parser

// M1 and M2 fit the same selectors, and have the same attributes with different values.
const roads = `
  [{"id": "B1", "layer": "road", "attributes": {"kind": "lane"}},
   {"id": "M1", "layer": "road", "attributes": {"kind": "motorway", "lanes": 2, "ref": "M1"}},
   {"id": "M2", "layer": "road", "attributes": {"kind": "motorway", "lanes": 3, "ref": "M2"}}]
  `

fn repeats_in(style: Str) -> List<Repeat?> {
  (sheet, all_roads) = (parser.parse(style), parse(roads))
  groups = profiles.lookalikes(sheet, all_roads)
  find(sheet, all_roads, groups, overrides.judge(sheet, all_roads, groups))
}

// Returns the indexes of the declarations that are found.
fn found(style: Str) -> List<Int> {
  var indexes = List<Int>()
  for index, repeat in repeats_in(style) {
    if repeat is not none { indexes.push(index) }
  }

  indexes
}

test "values are compared as they're printed" {
  expect found(`* { color: red } [ref] { color: #f00 }`) == [1]
  expect found(`* { color: red } [ref] { color: #f00e }`) == []
  expect found(`* { width: 3 } [ref] { width: 3.0004 }`) == [1]
  expect found(`* { width: 3 } [ref] { width: 3.0006 }`) == []
  expect found(`* { label: "M1" } [lanes = 2] { label: text(ref) }`) == [1]
}

test "nothing is repeated where there's no runner-up" {
  expect found(`* { width: 1; dash: 1 }`) == []
  expect found(`[!ref], [lanes = 2] { width: 1 } #road[ref] { width: 1 }`) == []
}

test "one different value at any zoom keeps a declaration from being redundant" {
  zoom = each(0..=max_zoom)
  expect found("* \{ width: 1 } [ref] \{ width: if(zoom = {zoom}, 2, 1) }") == []
  expect found("* \{ width: 1 } [ref][zoom != {zoom}] \{ width: if(zoom = {zoom}, 2, 1) }") == [1]
}

test "one different value for a later lookalike keeps a declaration from being redundant" {
  expect found(`* { width: 2; width: number(lanes) }`) == []
  expect found(`* { width: number(lanes) } [ref][zoom > 0] { width: 2 }`) == []
  expect found(`* { width: 2; width: min(2, number(lanes)) }`) == [1]
}

test "only the runner-up counts, and only where the declaration wins" {
  expect found(`* { width: 1 } #road[zoom > 5] { width: 2; [ref] { width: 1 } }`) == []
  expect found(`* { width: 2 } [ref] { width: number(lanes) } #road[lanes = 3] { width: 9 }`) == [1]
}

test "a declaration with no value isn't the runner-up" {
  expect found(`* { width: 1; width: number(lanes) } [!ref][zoom > 5] { width: 1 }`) == [2]
}

test "the example is the first feature that the declaration wins for, at its lowest zoom" {
  expect repeats_in(`* { width: zoom } [lanes = 3], [lanes = 2][zoom > 6] { width: zoom }`)[1]
    == Repeat { scene: Scene { feature: 1, zoom: 7 }, runner_up: 0, value: "7" }
}

test "a declaration that only repeats an overridden one is left out, since both can't go" {
  expect found(`* { width: 1; width: 1 }`) == []
  expect found(`* { width: 2 } [ref] { width: 1; width: 1 }`) == []
  expect found(`* { width: 1; width: 1 } [ref] { width: 1 }`) == [2]
}

test "a repeat of an overridden declaration is listed if what's left agrees for every lookalike" {
  expect found(`* { width: 1 } [ref] { width: 2; width: 1; width: 1 }`) == [3]
  expect found(`* { width: min(2, number(lanes)) } [ref][zoom > 0] { width: 2; width: 2 }`) == [2]
  expect found(`* { width: number(lanes) } [ref][zoom > 0] { width: 2; width: 2 }`) == []
}

test "a declaration that repeats a redundant one is listed only if both can go" {
  expect found(`* { width: 1; [ref] { width: 1; [lanes = 3] { width: 1 } } }`) == [1, 2]
  expect found(`* { width: 2; [ref] { width: number(lanes); [lanes = 3] { width: 3 } } }`) == [1]
}

test "the example names the runner-up, even if that's overridden" {
  expect repeats_in(`* { width: 1 } [ref] { width: 1; width: 1 }`)[2]?.runner_up == 1
}
