// These tests run the real main on a simulated machine.
import server/scenarios { CommandResult, run_command, start_command, write_file }

const sample_style = `
  #road, #rail {
    width: 1;
    color: #888;
    [kind = "motorway"] { color: orange; [zoom >= 10] { width: 4; cap: "round" } }
  }

  `

const sample_features = `
  [{"id": "M1", "layer": "road", "attributes": {"kind": "motorway", "lanes": 6, "toll": false}},
   {"id": "High Street", "layer": "road"},
   {"id": 7, "layer": "river"}]
  `

// Runs a test's commands on a machine that has a stylesheet in s, and features in f.
fn with_tool(scene: fn()) {
  scenarios.run(main, autostart: false, files: [("s", sample_style), ("f", sample_features)], scene)
}

fn refused(message: Str) -> CommandResult { CommandResult { exit_code: 2, stderr: "{message}\n" } }

test "resolve prints each feature's properties" with scenarios {
  expected = `
    M1 (road)
      color: #ffa500
      width: 4
      cap: "round"
    "High Street" (road)
      color: #888888
      width: 1
    7 (river)

    `

  with_tool(() => {
    expect run_command("resolve s f --zoom 10") == CommandResult { stdout: expected }
    expect run_command("resolve s f -z 9").stdout.contains("#ffa500\n  width: 1\n\"High")
  })
}

test "a label is printed between the icon and the label's color" with scenarios {
  with_tool(() => {
    write_file("s", `#river { label-color: red; label: "Avon\n"; icon: "wave" }`)
    expect run_command("resolve s f -z 0").stdout
      .ends_with("  icon: \"wave\"\n  label: \"Avon\\n\"\n  label-color: #ff0000\n")
  })
}

test "check lists what's overridden, with an example" with scenarios {
  expected = `
    s:1:9: overridden: dash loses everywhere it matches
      for M1 (road) at zoom 0, the one at 2:22 comes later with the same rank, 1,0,0
    s:3:22: overridden: dash loses everywhere it matches
      for M1 (road) at zoom 4, the one at 2:22 has rank 1,0,0 against 0,1,1
    4 declarations: 2 overridden, 1 unmatched

    `

  with_tool(() => {
    write_file(
      "s",
      "#road \{ dash: 1 }\n#\"é\", #river, #road \{dash: 2 }\n[lanes] [zoom > 3] \{ dash: 3 } #rail \{ dash: 4 }",
    )
    expect run_command("check s f") == CommandResult { exit_code: 1, stdout: expected }
  })
}

test "check lists what's unmatched only if it's asked to" with scenarios {
  summary = "1 declaration: 0 overridden, 1 unmatched\n"
  with_tool(() => {
    write_file("s", `#rail { width: 1 }`)
    expect run_command("check s f") == CommandResult { stdout: summary }
    expect run_command("check s f --unmatched") == CommandResult {
      exit_code: 1,
      stdout: "s:1:9: unmatched: width matches no feature at any zoom\n{summary}",
    }
  })
}

test "resolve warns of bad data in the stylesheet's order, and check doesn't" with scenarios {
  bad = List.filled(1200, `{"id": "a b", "layer": "road", "attributes": {"lanes": "many"}}`)
  expected = `
    s:1:5: warning: dash has no value for 1,200 features, first "a b" (road)
    s:2:11: warning: z-index has no value for 1 feature, first 7 (river)

    `

  with_tool(() => {
    write_file("s", "* \{ dash: number(lanes) }\n #river \{ z-index: number(lanes) }")
    write_file(
      "f",
      `[{"id": 7, "layer": "river", "attributes": {"lanes": 0.5}}, ` + bad.join(",") + "]",
    )
    result = run_command("resolve s f -z 0")
    expect result.exit_code == 0 and result.stderr == expected
    expect run_command("check s f").stderr == ""
  })
}

const town_style: [u8] = embed "../examples/town.style"
const town_features: [u8] = embed "../examples/town.json"

test "the examples in README.md" with scenarios {
  resolved = `
    M1 (road)
      color: #ffa500
      width: 2.856
    "High Street" (road)
      color: #888888
      width: 2
    Avon (river)
      color: #689fc5
      width: 3

    `
  checked = `
    s:3:3: overridden: width loses everywhere it matches
      for M1 (road) at zoom 0, the one at 4:17 has rank 1,0,1 against 1,0,0
    9 declarations: 1 overridden, 1 unmatched

    `

  with_tool(() => {
    write_file("s", town_style)
    write_file("f", town_features)
    expect run_command("resolve s f --zoom 12") == CommandResult { stdout: resolved }
    expect run_command("check s f") == CommandResult { exit_code: 1, stdout: checked }
  })
}

test "a mistake in the stylesheet is shown in its place" with scenarios {
  with_tool(() => {
    write_file("s", "\u{feff}#unused \{\n  width: red;\n}")
    expect run_command("resolve s f -z 0") == refused(`
      s:2:10: type error: width needs a number, but this is a color
        |   width: red;
        |          ^
      `)

    write_file("s", concat(["// caf", [u8(0xe9)]]))
    expect run_command("resolve s f -z 0")
      == refused("s:1:7: syntax error: this isn't valid UTF-8\n  | // caf\u{fffd}\n  |       ^")
  })
}

test "a carriage return alone ends a line, and so a comment" with scenarios {
  with_tool(() => {
    write_file("s", "// Rivers\r#river \{ width: 2 }\r")
    expect run_command("resolve s f -z 0").stdout.ends_with("7 (river)\n  width: 2\n")

    write_file("s", "#river \{\r  width: red;\r}")
    expect run_command("resolve s f -z 0").stderr.starts_with("s:2:10: type error")
  })
}

table Line  | text: Str {
  blank     | " "
  rule      | "#road \{ width: 1 }"
  remark    | "// #road \{ width: 2 }"
  remarked  | "* \{ width: 3 } // thick"
  opening   | "#river \{ /* for now"
  closing   | "  that is */ width: 4 }"
  misfit    | "* \{ width: red }"
  open_text | `* { icon: "pin }`
}

table Ending | text: Str {
  lf         | "\n"
  cr_lf      | "\r\n"
  cr         | "\r"
}

test "how its lines end changes nothing that's said about a stylesheet" (
  lines: List<(Line, Ending)>,
) with scenarios {
  with_tool(() => {
    for command in ["resolve s f -z 0", "check s f --unmatched"] {
      write_file("s", lines.map(((line, _)) => "{line.text}\n").join(""))
      expected = run_command(command)
      write_file("s", lines.map(((line, ending)) => "{line.text}{ending.text}").join(""))
      expect run_command(command) == expected
    }
  })
}

test "bad features and missing files are refused" with scenarios {
  with_tool(() => {
    expect run_command("resolve x f -z 0") == refused(`mapstyle: "x": no such file or folder`)
    write_file("f", `[{"id": 1}]`)
    expect run_command("resolve s f -z 0") == refused(`f: "[0].layer": is needed`)
    write_file("f", "[\n\n,")
    expect run_command("resolve s f -z 0")
      == refused("f: must be JSON, but has a syntax error at line 3, column 1")
  })
}

test "a file's name can't add a line or send the terminal a command" with scenarios {
  (name, shown) = ("a b\n\u{1b}[31m", "a b\u{fffd}\u{fffd}[31m")
  with_tool(() => {
    write_file(name, `* { width: 1; width: 2 }`)
    expect run_command("check '{name}' f").stdout.starts_with("{shown}:1:5: overridden: ")
    expect run_command("check s '{name}'").stderr.starts_with("{shown}: must be JSON")

    write_file(name, "@")
    expect run_command("check '{name}' f").stderr.starts_with("{shown}:1:1: syntax error: ")
  })
}

test "the zoom is a whole number from 0 to 22" with scenarios {
  with_tool(() => {
    expect run_command("resolve s f -z 22").exit_code == 0
    for option in ["", "-z 23", "-z -1", "-z 1.5"] {
      result = run_command("resolve s f {option}")
      expect result.exit_code == 2 and result.stdout == "" and result.stderr.contains("-z")
    }
  })
}

test "a reader that goes away ends the tool with 141" with scenarios {
  with_tool(() => {
    process = start_command("resolve s f -z 0")
    process.close_output()
    expect process.wait_for_exit(1m) == 141
  })
}
