// The line that ends an entry of `check` if bad data cost its declaration a win.
import server/scenarios { CommandResult }
import /src/main { expect_run }

test "an overridden declaration's entry says if bad data cost it a win" with scenarios {
  style = `
    #road { width: number(lanes) }
    #road[toll] { width: 5 }

    `
  features = `
    [
    {"id": "A", "layer": "road", "attributes": {"lanes": 2, "toll": true}},
    {"id": "N", "layer": "road", "attributes": {}},
    {"id": "B", "layer": "road", "attributes": {"lanes": "2;3"}}
    ]

    `
  stdout = `
    a.style:1:9: overridden: width loses everywhere it matches
      for A (road) at zoom 0, the one at 2:15 has rank 1,1,0 against 1,0,0
      check the data first: it would win for B (road) at zoom 0, but has no value there
    2 declarations: 1 overridden, 0 unmatched

    `

  expect_run("check a.style f.json", style, features, CommandResult { exit_code: 1, stdout })
}

test "a redundant or unmatched declaration's entry says if bad data cost it a win" with scenarios {
  style = `
    #road {
      width: 2;
      width: number(lanes);
      [zoom >= 9], [toll] { color: first(color(colour), color(paint)) }
      icon: text(shield);
      dash: number(lanes);
      dash: 3;
    }

    `
  features = `
    [
    {"id": "A", "layer": "road", "attributes": {"lanes": 2}},
    {"id": "B", "layer": "road", "attributes": {"colour": "f80"}},
    {"id": "C", "layer": "road", "attributes": {"lanes": "many", "colour": "reddish", "toll": true}}
    ]

    `
  stdout = `
    a.style:3:3: redundant: width only repeats the value it beats
      for A (road) at zoom 0, the one at 2:3 also gives 2
      check the data first: it would win for C (road) at zoom 0, but has no value there
    a.style:4:25: unmatched: color matches no feature at any zoom
      check the data first: it would win for B (road) at zoom 9, but has no value there
    a.style:5:3: unmatched: icon matches no feature at any zoom
    a.style:6:3: overridden: dash loses everywhere it matches
      for A (road) at zoom 0, the one at 7:3 comes later with the same rank, 1,0,0
    6 declarations: 1 overridden, 2 unmatched, 1 redundant

    `

  expect_run("check a.style f.json --unmatched --redundant", style, features, CommandResult {
    exit_code: 1,
    stdout,
  })
}
