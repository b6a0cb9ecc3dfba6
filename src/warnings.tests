import random
import ./features
import ./helpers { feature_with }
import ./parser
import ./samples { Setting }
import ./terms { Writer }

const roads = `
  [{"id": "A", "layer": "road", "attributes": {"lanes": 2, "name": "Ring"}},
   {"id": "B", "layer": "road", "attributes": {"lanes": "2;3"}},
   {"id": "C", "layer": "road", "attributes": {"lanes": null}},
   {"id": "D", "layer": "road", "attributes": {"lanes": -1, "name": "Mall"}}]
  `

fn counts(style: Str, zoom: Zoom = 0) -> List<Size> {
  tally(parser.parse(style), features.parse(roads), zoom).map(each => each.count)
}

test "a bad value counts, but a missing one doesn't" {
  expect tally(parser.parse(`* { width: 1; width: number(lanes) }`), features.parse(roads), 0)
    == [Tally {}, Tally { count: 2, first: 1 }]
}

test "a declaration counts only where it would have won" {
  expect counts(`* { width: number(lanes); width: 1 }`) == [0, 0]
  expect counts(`* { width: number(lanes) } [name] { width: 1 }`) == [1, 0]
  expect counts(`#road { width: number(lanes) } [name] { width: 1 }`) == [2, 0]
  expect counts(`#rail { width: number(lanes) } * { dash: number(lanes); width: 1 }`) == [0, 2, 0]
}

test "a declaration with no value doesn't hide the warning for one below it" {
  expect counts(`* { width: number(lanes); width: number(lanes) - 3 }`) == [2, 3]
}

test "an attribute that can't be read counts anywhere in the value, whatever else is missing" {
  expect counts(`* { width: if(true, number(gone), number(name)) }`) == [2]
  expect counts(`* { width: number(gone) + number(lanes) }`) == [1]
  expect counts(`* { label: join(text(gone), text(lanes)) }`) == [0]
  expect counts(`* { label: join(text(gone), text(lanes), number(lanes)) }`) == [1]
}

test "a result that's out of range counts, whatever is missing" {
  expect counts(`* { width: if(true, number(lanes), number(name)) }`) == [2]
  expect counts(`* { width: first(number(lanes), number(gone)) }`) == [2]
  expect counts(`* { width: first(number(gone), -1) }`) == [4]
}

test "an error in arithmetic counts in a warning only if no attribute is missing" {
  expect counts(`[name] { width: number(lanes) / 0 }`) == [2]
  expect counts(`[name] { width: first(number(lanes) / 0, number(gone)) }`) == [0]
}

test "an attribute that can't be read doesn't count if there's a value anyway" {
  expect counts(`* { width: first(number(name), number(gone), 1) }`) == [0]
}

test "only the zoom that's asked for counts" {
  expect [0, 1, 4].map(zoom => counts(`[zoom > 0] { width: number(lanes) + 1 - zoom }`, zoom)[0])
    == [0, 2, 3]
}

test "a lost value gets a warning, unless a missing attribute may be all that's wrong" (seed: u64) {
  var writer = Writer { rng: random.new(seed), slips: 0.0, reads: true }
  feature = feature_with(terms.attributes)
  for _ in 0..10 {
    setting = writer.pick(Setting.all)
    writer.tokens.clear()
    term = writer.term(setting.sort, writer.rng.between(1, 3))
    if not writer.tokens.any(token => terms.is_reading(token)) { continue }

    style = "* \{ {setting.word}: {writer.tokens.join(" ")} }"
    sheet = parser.parse(style)
    lacks_one = writer.tokens.any(token => terms.is_missing(token))
    has_unreadable = writer.tokens.any(token => terms.is_unreadable(token))
    for zoom in 0..=22 {
      is_counted = match term.value_if_any(zoom) {
        some(known) => not setting.allows(known)
        none => has_unreadable or not lacks_one
      }

      expect (style, tally(sheet, [feature], zoom)[0].count) == (style, Int(is_counted))
    }
  }
}
