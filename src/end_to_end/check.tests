// What `check` prints of overridden and unmatched declarations.
import server/scenarios { CommandResult, run_command, write_file }
import /src/main { expect_run, with_tool }

test "check lists what's overridden, with an example" with scenarios {
  expected = `
    s:1:9: overridden: dash loses everywhere it matches
      for M1 (road) at zoom 0, the one at 2:22 comes later with the same rank, 1,0,0
    s:3:22: overridden: dash loses everywhere it matches
      for M1 (road) at zoom 4, the one at 2:22 has rank 1,0,0 against 0,1,1
    4 declarations: 2 overridden, 1 unmatched

    `

  with_tool(() => {
    write_file(
      "s",
      "#road \{ dash: 1 }\n#\"é\", #river, #road \{dash: 2 }\n[lanes] [zoom > 3] \{ dash: 3 } #rail \{ dash: 4 }",
    )
    expect run_command("check s f") == CommandResult { exit_code: 1, stdout: expected }
  })
}

test "check lists what's unmatched only if it's asked to" with scenarios {
  summary = "1 declaration: 0 overridden, 1 unmatched\n"
  with_tool(() => {
    write_file("s", `#rail { width: 1 }`)
    expect run_command("check s f") == CommandResult { stdout: summary }
    expect run_command("check s f --unmatched") == CommandResult {
      exit_code: 1,
      stdout: "s:1:9: unmatched: width matches no feature at any zoom\n{summary}",
    }
  })
}

test "a fallback that one feature needs at one zoom isn't overridden" with scenarios {
  style = `
    #road {
      width: 1;
      width: number(lanes) * 6 - zoom;
    }

    `
  features = `
    [
    {"id": "A", "layer": "road", "attributes": {"lanes": 4}},
    {"id": "B", "layer": "road", "attributes": {"lanes": 3.5}},
    {"id": "C", "layer": "road", "attributes": {"lanes": 6}}
    ]

    `
  stdout = `
    2 declarations: 0 overridden, 0 unmatched

    `

  expect_run("check a.style f.json", style, features, CommandResult { stdout })
}

test "check's examples are where a declaration has a value" with scenarios {
  style = `
    #road {
      width: zoom - number(from);
      width: 2;
      label: text(name);
      label: text(ref);
      icon: text(shield);
    }

    `
  features = `
    [
    {"id": "A", "layer": "road", "attributes": {"ref": "A1"}},
    {"id": "B", "layer": "road", "attributes": {"name": "Ring", "ref": "B2", "from": 5}}
    ]

    `
  stdout = `
    a.style:2:3: overridden: width loses everywhere it matches
      for B (road) at zoom 5, the one at 3:3 comes later with the same rank, 1,0,0
    a.style:4:3: overridden: label loses everywhere it matches
      for B (road) at zoom 0, the one at 5:3 comes later with the same rank, 1,0,0
    a.style:6:3: unmatched: icon matches no feature at any zoom
    5 declarations: 2 overridden, 1 unmatched

    `

  expect_run("check a.style f.json --unmatched", style, features, CommandResult {
    exit_code: 1,
    stdout,
  })
}
