// The warnings that `resolve` prints.
import server/scenarios { CommandResult, run_command, write_file }
import /src/main { expect_run, with_tool }

test "resolve warns of bad data in the stylesheet's order, and check doesn't" with scenarios {
  bad = List.filled(1200, `{"id": "a b", "layer": "road", "attributes": {"lanes": "many"}}`)
  expected = `
    s:1:5: warning: dash has no value for 1,200 features, first "a b" (road)
    s:2:11: warning: z-index has no value for 1 feature, first 7 (river)

    `

  with_tool(() => {
    write_file("s", "* \{ dash: number(lanes) }\n #river \{ z-index: number(lanes) }")
    write_file(
      "f",
      `[{"id": 7, "layer": "river", "attributes": {"lanes": 0.5}}, ` + bad.join(",") + "]",
    )
    result = run_command("resolve s f -z 0")
    expect result.exit_code == 0 and result.stderr == expected
    expect run_command("check s f").stderr == ""
  })
}

test "bad data gets a warning though another attribute is missing" with scenarios {
  style = `
    #road {
      width: 1;
      width: first(number(x), number(y));
    }

    `
  features = `
    [
    {"id": "A", "layer": "road", "attributes": {}},
    {"id": "B", "layer": "road", "attributes": {"x": "2;3"}},
    {"id": "C", "layer": "road", "attributes": {"x": "2;3", "y": 4}},
    {"id": "D", "layer": "road", "attributes": {"x": -2}},
    {"id": "E", "layer": "road", "attributes": {"x": null, "y": "wide"}}
    ]

    `
  stdout = `
    A (road)
      width: 1
    B (road)
      width: 1
    C (road)
      width: 4
    D (road)
      width: 1
    E (road)
      width: 1

    `
  stderr = "a.style:3:3: warning: width has no value for 3 features, first B (road)\n"

  expect_run("resolve a.style f.json --zoom 5", style, features, CommandResult { stdout, stderr })
}
