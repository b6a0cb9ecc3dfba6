// What `check --redundant` prints.
import server/scenarios { CommandResult, run_command, write_file }
import /src/main { expect_run, sample_features, with_tool }

test "check lists what's redundant only if it's asked to" with scenarios {
  style = `
    #road {
      color: #888;
      [kind = "minor"] { color: #888888 }
      [kind = "major"] { color: red }
    }

    `
  features = `
    [
    {"id": "A", "layer": "road", "attributes": {"kind": "path"}},
    {"id": "B", "layer": "road", "attributes": {"kind": "minor"}},
    {"id": "C", "layer": "road", "attributes": {"kind": "major"}}
    ]

    `
  stdout = `
    a.style:3:22: redundant: color only repeats the value it beats
      for B (road) at zoom 0, the one at 2:3 also gives #888888
    3 declarations: 0 overridden, 0 unmatched, 1 redundant

    `

  with_tool(() => {
    write_file("a.style", style)
    write_file("f.json", features)
    expect run_command("check a.style f.json --redundant") == CommandResult { exit_code: 1, stdout }
    expect run_command("check a.style f.json")
      == CommandResult { stdout: "3 declarations: 0 overridden, 0 unmatched\n" }
  })
}

test "a value is redundant only if it's printed the same at every zoom that it wins"
    with scenarios {
  style = `
    #road {
      width: linear(10: 1, 14: 3);
      [zoom >= 14] { width: 3.0004 }
      dash: linear(10: 1, 14: 3);
      [zoom >= 13] { dash: 3 }
    }

    `
  features = `
    [
    {"id": "R", "layer": "river"},
    {"id": "A", "layer": "road"}
    ]

    `
  stdout = `
    a.style:3:18: redundant: width only repeats the value it beats
      for A (road) at zoom 14, the one at 2:3 also gives 3
    4 declarations: 0 overridden, 0 unmatched, 1 redundant

    `

  expect_run("check a.style f.json --redundant", style, features, CommandResult {
    exit_code: 1,
    stdout,
  })
}

test "a declaration that has no runner-up somewhere isn't redundant" with scenarios {
  style = `
    #road { cap: "round" }
    #road[bridge], #rail[bridge] { cap: "round" }
    #river { color: blue }

    `
  features = `
    [
    {"id": "A", "layer": "road"},
    {"id": "B", "layer": "road", "attributes": {"bridge": true}},
    {"id": "T", "layer": "rail", "attributes": {"bridge": true}},
    {"id": "R", "layer": "river"}
    ]

    `
  stdout = `
    3 declarations: 0 overridden, 0 unmatched, 0 redundant

    `

  expect_run("check a.style f.json --redundant", style, features, CommandResult { stdout })
}

test "values from attributes are compared for each feature" with scenarios {
  style = `
    #road {
      width: 2;
      width: number(lanes);
      label: text(ref);
      label: text(name);
    }

    `
  features = `
    [
    {"id": "A", "layer": "road", "attributes": {"ref": "A1"}},
    {"id": "B", "layer": "road", "attributes": {"lanes": 2, "ref": "B2", "name": "B2"}},
    {"id": "C", "layer": "road", "attributes": {"lanes": "3", "ref": "C3", "name": "C3"}}
    ]

    `
  stdout = `
    a.style:5:3: redundant: label only repeats the value it beats
      for B (road) at zoom 0, the one at 4:3 also gives "B2"
    4 declarations: 0 overridden, 0 unmatched, 1 redundant

    `

  expect_run("check a.style f.json --redundant", style, features, CommandResult {
    exit_code: 1,
    stdout,
  })
}

test "entries of all kinds come in the stylesheet's order" with scenarios {
  style = `
    #rail { color: black }
    #road[toll] { color: #f00 }
    #road {
      color: red;
      width: 1;
      width: 2;
    }

    `
  features = `
    [
    {"id": "A", "layer": "road"},
    {"id": "B", "layer": "road", "attributes": {"toll": true}}
    ]

    `
  stdout = `
    a.style:1:9: unmatched: color matches no feature at any zoom
    a.style:2:15: redundant: color only repeats the value it beats
      for B (road) at zoom 0, the one at 4:3 also gives #ff0000
    a.style:5:3: overridden: width loses everywhere it matches
      for A (road) at zoom 0, the one at 6:3 comes later with the same rank, 1,0,0
    5 declarations: 1 overridden, 1 unmatched, 1 redundant

    `

  expect_run("check a.style f.json --unmatched --redundant", style, features, CommandResult {
    exit_code: 1,
    stdout,
  })
}

test "a line that's written twice is listed once, so that one copy stays" with scenarios {
  stdout = `
    a.style:1:9: overridden: width loses everywhere it matches
      for M1 (road) at zoom 0, the one at 1:19 comes later with the same rank, 1,0,0
    2 declarations: 1 overridden, 0 unmatched, 0 redundant

    `

  expect_run(
    "check a.style f.json --redundant",
    `#road { width: 1; width: 1 }`,
    sample_features,
    CommandResult { exit_code: 1, stdout },
  )
}

test "a repeat of a line that's written twice is redundant, and one copy stays" with scenarios {
  style = `
    #road {
      width: 1;
      width: 1;
      [toll] { width: 1 }
    }

    `
  features = `
    [
    {"id": "A", "layer": "road"},
    {"id": "B", "layer": "road", "attributes": {"toll": true}}
    ]

    `
  stdout = `
    a.style:2:3: overridden: width loses everywhere it matches
      for A (road) at zoom 0, the one at 3:3 comes later with the same rank, 1,0,0
    a.style:4:12: redundant: width only repeats the value it beats
      for B (road) at zoom 0, the one at 3:3 also gives 1
    3 declarations: 1 overridden, 0 unmatched, 1 redundant

    `

  expect_run("check a.style f.json --redundant", style, features, CommandResult {
    exit_code: 1,
    stdout,
  })
}
