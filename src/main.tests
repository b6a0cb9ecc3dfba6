// These tests run the real main on a simulated machine.
import server/scenarios { CommandResult, run_command, start_command, write_file }

const sample_style = `
  #road, #rail {
    width: 1;
    color: #888;
    [kind = "motorway"] { color: orange; [zoom >= 10] { width: 4; cap: "round" } }
  }

  `

const sample_features = `
  [{"id": "M1", "layer": "road", "attributes": {"kind": "motorway", "lanes": 6, "toll": false}},
   {"id": "High Street", "layer": "road"},
   {"id": 7, "layer": "river"}]
  `

// Runs a test's commands on a machine that has a stylesheet in s, and features in f.
fn with_tool(scene: fn()) {
  scenarios.run(main, autostart: false, files: [("s", sample_style), ("f", sample_features)], scene)
}

fn refused(message: Str) -> CommandResult { CommandResult { exit_code: 2, stderr: "{message}\n" } }

test "resolve prints each feature's properties" with scenarios {
  expected = `
    M1 (road)
      color: #ffa500
      width: 4
      cap: "round"
    "High Street" (road)
      color: #888888
      width: 1
    7 (river)

    `

  with_tool(() => {
    expect run_command("resolve s f --zoom 10") == CommandResult { stdout: expected }
    expect run_command("resolve s f -z 9").stdout.contains("#ffa500\n  width: 1\n\"High")
  })
}

test "a label is printed between the icon and the label's color" with scenarios {
  with_tool(() => {
    write_file("s", `#river { label-color: red; label: "Avon\n"; icon: "wave" }`)
    expect run_command("resolve s f -z 0").stdout
      .ends_with("  icon: \"wave\"\n  label: \"Avon\\n\"\n  label-color: #ff0000\n")
  })
}

test "check lists what's overridden, with an example" with scenarios {
  expected = `
    s:1:9: overridden: dash loses everywhere it matches
      for M1 (road) at zoom 0, the one at 2:22 comes later with the same rank, 1,0,0
    s:3:22: overridden: dash loses everywhere it matches
      for M1 (road) at zoom 4, the one at 2:22 has rank 1,0,0 against 0,1,1
    4 declarations: 2 overridden, 1 unmatched

    `

  with_tool(() => {
    write_file(
      "s",
      "#road \{ dash: 1 }\n#\"é\", #river, #road \{dash: 2 }\n[lanes] [zoom > 3] \{ dash: 3 } #rail \{ dash: 4 }",
    )
    expect run_command("check s f") == CommandResult { exit_code: 1, stdout: expected }
  })
}

test "check lists what's unmatched only if it's asked to" with scenarios {
  summary = "1 declaration: 0 overridden, 1 unmatched\n"
  with_tool(() => {
    write_file("s", `#rail { width: 1 }`)
    expect run_command("check s f") == CommandResult { stdout: summary }
    expect run_command("check s f --unmatched") == CommandResult {
      exit_code: 1,
      stdout: "s:1:9: unmatched: width matches no feature at any zoom\n{summary}",
    }
  })
}

test "resolve warns of bad data in the stylesheet's order, and check doesn't" with scenarios {
  bad = List.filled(1200, `{"id": "a b", "layer": "road", "attributes": {"lanes": "many"}}`)
  expected = `
    s:1:5: warning: dash has no value for 1,200 features, first "a b" (road)
    s:2:11: warning: z-index has no value for 1 feature, first 7 (river)

    `

  with_tool(() => {
    write_file("s", "* \{ dash: number(lanes) }\n #river \{ z-index: number(lanes) }")
    write_file(
      "f",
      `[{"id": 7, "layer": "river", "attributes": {"lanes": 0.5}}, ` + bad.join(",") + "]",
    )
    result = run_command("resolve s f -z 0")
    expect result.exit_code == 0 and result.stderr == expected
    expect run_command("check s f").stderr == ""
  })
}

const town_style: [u8] = embed "../examples/town.style"
const town_features: [u8] = embed "../examples/town.json"

test "the examples in README.md" with scenarios {
  resolved = `
    M1 (road)
      color: #ffa500
      width: 2.856
    "High Street" (road)
      color: #888888
      width: 2
    Avon (river)
      color: #689fc5
      width: 3

    `
  checked = `
    s:3:3: overridden: width loses everywhere it matches
      for M1 (road) at zoom 0, the one at 4:17 has rank 1,0,1 against 1,0,0
    9 declarations: 1 overridden, 1 unmatched

    `

  with_tool(() => {
    write_file("s", town_style)
    write_file("f", town_features)
    expect run_command("resolve s f --zoom 12") == CommandResult { stdout: resolved }
    expect run_command("check s f") == CommandResult { exit_code: 1, stdout: checked }
  })
}

test "a mistake in the stylesheet is shown in its place" with scenarios {
  with_tool(() => {
    write_file("s", "\u{feff}#unused \{\n  width: red;\n}")
    expect run_command("resolve s f -z 0") == refused(`
      s:2:10: type error: width needs a number, but this is a color
        |   width: red;
        |          ^
      `)

    write_file("s", concat(["// caf", [u8(0xe9)]]))
    expect run_command("resolve s f -z 0")
      == refused("s:1:7: syntax error: this isn't valid UTF-8\n  | // caf\u{fffd}\n  |       ^")
  })
}

test "a carriage return alone ends a line, and so a comment" with scenarios {
  with_tool(() => {
    write_file("s", "// Rivers\r#river \{ width: 2 }\r")
    expect run_command("resolve s f -z 0").stdout.ends_with("7 (river)\n  width: 2\n")

    write_file("s", "#river \{\r  width: red;\r}")
    expect run_command("resolve s f -z 0").stderr.starts_with("s:2:10: type error")
  })
}

table Line  | text: Str {
  blank     | " "
  rule      | "#road \{ width: 1 }"
  remark    | "// #road \{ width: 2 }"
  remarked  | "* \{ width: 3 } // thick"
  opening   | "#river \{ /* for now"
  closing   | "  that is */ width: 4 }"
  misfit    | "* \{ width: red }"
  open_text | `* { icon: "pin }`
}

table Ending | text: Str {
  lf         | "\n"
  cr_lf      | "\r\n"
  cr         | "\r"
}

test "how its lines end changes nothing that's said about a stylesheet" (
  lines: List<(Line, Ending)>,
) with scenarios {
  with_tool(() => {
    for command in ["resolve s f -z 0", "check s f --unmatched"] {
      write_file("s", lines.map(((line, _)) => "{line.text}\n").join(""))
      expected = run_command(command)
      write_file("s", lines.map(((line, ending)) => "{line.text}{ending.text}").join(""))
      expect run_command(command) == expected
    }
  })
}

test "bad features and missing files are refused" with scenarios {
  with_tool(() => {
    expect run_command("resolve x f -z 0") == refused(`mapstyle: "x": no such file or folder`)
    write_file("f", `[{"id": 1}]`)
    expect run_command("resolve s f -z 0") == refused(`f: "[0].layer": is needed`)
    write_file("f", "[\n\n,")
    expect run_command("resolve s f -z 0")
      == refused("f: must be JSON, but has a syntax error at line 3, column 1")
  })
}

test "a file's name can't add a line or send the terminal a command" with scenarios {
  (name, shown) = ("a b\n\u{1b}[31m", "a b\u{fffd}\u{fffd}[31m")
  with_tool(() => {
    write_file(name, `* { width: 1; width: 2 }`)
    expect run_command("check '{name}' f").stdout.starts_with("{shown}:1:5: overridden: ")
    expect run_command("check s '{name}'").stderr.starts_with("{shown}: must be JSON")

    write_file(name, "@")
    expect run_command("check '{name}' f").stderr.starts_with("{shown}:1:1: syntax error: ")
  })
}

test "the zoom is a whole number from 0 to 22" with scenarios {
  with_tool(() => {
    expect run_command("resolve s f -z 22").exit_code == 0
    for option in ["", "-z 23", "-z -1", "-z 1.5"] {
      result = run_command("resolve s f {option}")
      expect result.exit_code == 2 and result.stdout == "" and result.stderr.contains("-z")
    }
  })
}

test "a reader that goes away ends the tool with 141" with scenarios {
  with_tool(() => {
    process = start_command("resolve s f -z 0")
    process.close_output()
    expect process.wait_for_exit(1m) == 141
  })
}

fn expect_run(command: Str, style: Str, features: Str, expected: CommandResult) {
  with_tool(() => {
    write_file("a.style", style)
    write_file("f.json", features)
    expect run_command(command) == expected
  })
}

test "labels fall back from one name to another" with scenarios {
  style = `
    #peak {
      label-color: black;
      label: first(text("name:en"), text(name), text(ref));
      [ele] { label: join(text(name), " ", round(number(ele) / 0.3048), " ft") }
      icon: "peak";
    }

    `
  features = `
    [
    {"id": "A", "layer": "peak", "attributes": {"name": "Zugspitze", "ele": "2962"}},
    {"id": "B", "layer": "peak", "attributes": {"name": "Cervino", "name:en": "Matterhorn"}},
    {"id": "C", "layer": "peak", "attributes": {"ref": 7.5, "ele": 100}},
    {"id": "D", "layer": "peak", "attributes": {"name": ""}},
    {"id": "E", "layer": "peak", "attributes": {"name": null}}
    ]

    `
  stdout = `
    A (peak)
      icon: "peak"
      label: "Zugspitze 9718 ft"
      label-color: #000000
    B (peak)
      icon: "peak"
      label: "Matterhorn"
      label-color: #000000
    C (peak)
      icon: "peak"
      label: "7.5"
      label-color: #000000
    D (peak)
      icon: "peak"
      label: ""
      label-color: #000000
    E (peak)
      icon: "peak"
      label-color: #000000

    `

  expect_run("resolve a.style f.json --zoom 12", style, features, CommandResult { stdout })
}

test "a width goes by lanes, where they can be read" with scenarios {
  style = `
    #road {
      width: 1;
      width: number(lanes) * linear(10: 1, 18: 2);
      [lanes > 1] { cap: "round" }
    }

    `
  features = `
    [
    {"id": "A", "layer": "road", "attributes": {"lanes": 2}},
    {"id": "B", "layer": "road", "attributes": {"lanes": "2;3"}},
    {"id": "C", "layer": "road", "attributes": {"lanes": "03"}},
    {"id": "D", "layer": "road", "attributes": {}},
    {"id": "E", "layer": "road", "attributes": {"lanes": -1}}
    ]

    `
  stdout = `
    A (road)
      width: 3
      cap: "round"
    B (road)
      width: 1
    C (road)
      width: 4.5
    D (road)
      width: 1
    E (road)
      width: 1

    `
  stderr = "a.style:3:3: warning: width has no value for 2 features, first B (road)\n"

  expect_run("resolve a.style f.json --zoom 14", style, features, CommandResult { stdout, stderr })
}

test "each way to read an attribute, on patchy data" with scenarios {
  style = `
    #route {
      color: first(color(colour), #888);
      dash: first(12 / number(trips), 99);
      width: linear(10: 2, 12: number(tracks));
      z-index: number(level);
      label: if(zoom < 12, text(night), text(name));
    }

    `
  features = `
    [
    {"id": "U1", "layer": "route", "attributes": {"colour": "#F80", "trips": 8, "level": "-1", "night": true}},
    {"id": "U2", "layer": "route", "attributes": {"colour": "Blue", "trips": 0, "level": 1.5, "name": "Ring"}},
    {"id": "U3", "layer": "route", "attributes": {"colour": "f80"}}
    ]

    `
  stdout = `
    U1 (route)
      z-index: -1
      color: #ff8800
      width: 2
      dash: 1.5
      label: "true"
    U2 (route)
      color: #0000ff
      width: 2
      dash: 99
    U3 (route)
      color: #888888
      width: 2
      dash: 99

    `
  stderr = "a.style:5:3: warning: z-index has no value for 1 feature, first U2 (route)\n"

  expect_run("resolve a.style f.json --zoom 10", style, features, CommandResult { stdout, stderr })
}

test "a fallback that one feature needs at one zoom isn't overridden" with scenarios {
  style = `
    #road {
      width: 1;
      width: number(lanes) * 6 - zoom;
    }

    `
  features = `
    [
    {"id": "A", "layer": "road", "attributes": {"lanes": 4}},
    {"id": "B", "layer": "road", "attributes": {"lanes": 3.5}},
    {"id": "C", "layer": "road", "attributes": {"lanes": 6}}
    ]

    `
  stdout = `
    2 declarations: 0 overridden, 0 unmatched

    `

  expect_run("check a.style f.json", style, features, CommandResult { stdout })
}

test "check's examples are where a declaration has a value" with scenarios {
  style = `
    #road {
      width: zoom - number(from);
      width: 2;
      label: text(name);
      label: text(ref);
      icon: text(shield);
    }

    `
  features = `
    [
    {"id": "A", "layer": "road", "attributes": {"ref": "A1"}},
    {"id": "B", "layer": "road", "attributes": {"name": "Ring", "ref": "B2", "from": 5}}
    ]

    `
  stdout = `
    a.style:2:3: overridden: width loses everywhere it matches
      for B (road) at zoom 5, the one at 3:3 comes later with the same rank, 1,0,0
    a.style:4:3: overridden: label loses everywhere it matches
      for B (road) at zoom 0, the one at 5:3 comes later with the same rank, 1,0,0
    a.style:6:3: unmatched: icon matches no feature at any zoom
    5 declarations: 2 overridden, 1 unmatched

    `

  expect_run("check a.style f.json --unmatched", style, features, CommandResult {
    exit_code: 1,
    stdout,
  })
}

test "types are checked whatever a declaration reads, and `first` hides no mistake" with scenarios {
  with_tool(() => {
    write_file("f", "[]")
    for (style, start) in [
      (`#road { label: number(lanes) }`, "s:1:16: type error"),
      (`#road { width: first(1 / zoom, 2) }`, "s:1:24: value error"),
      (`#road { width: first(2, 1 / 0) }`, "s:1:27: value error"),
      (`#road { width: first(number(lanes), text(lanes)) }`, "s:1:37: type error"),
    ] {
      write_file("s", style)
      for command in ["resolve s f --zoom 5", "check s f"] {
        result = run_command(command)
        expect result.exit_code == 2 and result.stdout == "" and result.stderr.starts_with(start)
      }
    }
  })
}

test "a badly written curve is refused, though its declaration reads an attribute" with scenarios {
  with_tool(() => {
    write_file("f", "[]")
    for (style, start) in [
      (
        `#road { width: number(lanes) * linear(18: 2, 10: 1) }`,
        "s:1:46: value error: stops must go up in zoom",
      ),
      (
        `#road { width: first(number(lanes) * linear(10: 1, 25: 2), 1) }`,
        "s:1:52: value error: a zoom level is a whole number from 0 to 22",
      ),
    ] {
      write_file("s", style)
      for command in ["resolve s f --zoom 12", "check s f"] {
        result = run_command(command)
        expect result.exit_code == 2 and result.stdout == "" and result.stderr.starts_with(start)
      }
    }
  })
}

test "check lists what's redundant only if it's asked to" with scenarios {
  style = `
    #road {
      color: #888;
      [kind = "minor"] { color: #888888 }
      [kind = "major"] { color: red }
    }

    `
  features = `
    [
    {"id": "A", "layer": "road", "attributes": {"kind": "path"}},
    {"id": "B", "layer": "road", "attributes": {"kind": "minor"}},
    {"id": "C", "layer": "road", "attributes": {"kind": "major"}}
    ]

    `
  stdout = `
    a.style:3:22: redundant: color only repeats the value it beats
      for B (road) at zoom 0, the one at 2:3 also gives #888888
    3 declarations: 0 overridden, 0 unmatched, 1 redundant

    `

  with_tool(() => {
    write_file("a.style", style)
    write_file("f.json", features)
    expect run_command("check a.style f.json --redundant") == CommandResult { exit_code: 1, stdout }
    expect run_command("check a.style f.json")
      == CommandResult { stdout: "3 declarations: 0 overridden, 0 unmatched\n" }
  })
}

test "a value is redundant only if it's printed the same at every zoom that it wins"
    with scenarios {
  style = `
    #road {
      width: linear(10: 1, 14: 3);
      [zoom >= 14] { width: 3.0004 }
      dash: linear(10: 1, 14: 3);
      [zoom >= 13] { dash: 3 }
    }

    `
  features = `
    [
    {"id": "R", "layer": "river"},
    {"id": "A", "layer": "road"}
    ]

    `
  stdout = `
    a.style:3:18: redundant: width only repeats the value it beats
      for A (road) at zoom 14, the one at 2:3 also gives 3
    4 declarations: 0 overridden, 0 unmatched, 1 redundant

    `

  expect_run("check a.style f.json --redundant", style, features, CommandResult {
    exit_code: 1,
    stdout,
  })
}

test "a declaration that has no runner-up somewhere isn't redundant" with scenarios {
  style = `
    #road { cap: "round" }
    #road[bridge], #rail[bridge] { cap: "round" }
    #river { color: blue }

    `
  features = `
    [
    {"id": "A", "layer": "road"},
    {"id": "B", "layer": "road", "attributes": {"bridge": true}},
    {"id": "T", "layer": "rail", "attributes": {"bridge": true}},
    {"id": "R", "layer": "river"}
    ]

    `
  stdout = `
    3 declarations: 0 overridden, 0 unmatched, 0 redundant

    `

  expect_run("check a.style f.json --redundant", style, features, CommandResult { stdout })
}

test "values from attributes are compared for each feature" with scenarios {
  style = `
    #road {
      width: 2;
      width: number(lanes);
      label: text(ref);
      label: text(name);
    }

    `
  features = `
    [
    {"id": "A", "layer": "road", "attributes": {"ref": "A1"}},
    {"id": "B", "layer": "road", "attributes": {"lanes": 2, "ref": "B2", "name": "B2"}},
    {"id": "C", "layer": "road", "attributes": {"lanes": "3", "ref": "C3", "name": "C3"}}
    ]

    `
  stdout = `
    a.style:5:3: redundant: label only repeats the value it beats
      for B (road) at zoom 0, the one at 4:3 also gives "B2"
    4 declarations: 0 overridden, 0 unmatched, 1 redundant

    `

  expect_run("check a.style f.json --redundant", style, features, CommandResult {
    exit_code: 1,
    stdout,
  })
}

test "entries of all kinds come in the stylesheet's order" with scenarios {
  style = `
    #rail { color: black }
    #road[toll] { color: #f00 }
    #road {
      color: red;
      width: 1;
      width: 2;
    }

    `
  features = `
    [
    {"id": "A", "layer": "road"},
    {"id": "B", "layer": "road", "attributes": {"toll": true}}
    ]

    `
  stdout = `
    a.style:1:9: unmatched: color matches no feature at any zoom
    a.style:2:15: redundant: color only repeats the value it beats
      for B (road) at zoom 0, the one at 4:3 also gives #ff0000
    a.style:5:3: overridden: width loses everywhere it matches
      for A (road) at zoom 0, the one at 6:3 comes later with the same rank, 1,0,0
    5 declarations: 1 overridden, 1 unmatched, 1 redundant

    `

  expect_run("check a.style f.json --unmatched --redundant", style, features, CommandResult {
    exit_code: 1,
    stdout,
  })
}

test "a line that's written twice is listed once, so that one copy stays" with scenarios {
  stdout = `
    a.style:1:9: overridden: width loses everywhere it matches
      for M1 (road) at zoom 0, the one at 1:19 comes later with the same rank, 1,0,0
    2 declarations: 1 overridden, 0 unmatched, 0 redundant

    `

  expect_run(
    "check a.style f.json --redundant",
    `#road { width: 1; width: 1 }`,
    sample_features,
    CommandResult { exit_code: 1, stdout },
  )
}

test "bad data gets a warning though another attribute is missing" with scenarios {
  style = `
    #road {
      width: 1;
      width: first(number(x), number(y));
    }

    `
  features = `
    [
    {"id": "A", "layer": "road", "attributes": {}},
    {"id": "B", "layer": "road", "attributes": {"x": "2;3"}},
    {"id": "C", "layer": "road", "attributes": {"x": "2;3", "y": 4}},
    {"id": "D", "layer": "road", "attributes": {"x": -2}},
    {"id": "E", "layer": "road", "attributes": {"x": null, "y": "wide"}}
    ]

    `
  stdout = `
    A (road)
      width: 1
    B (road)
      width: 1
    C (road)
      width: 4
    D (road)
      width: 1
    E (road)
      width: 1

    `
  stderr = "a.style:3:3: warning: width has no value for 3 features, first B (road)\n"

  expect_run("resolve a.style f.json --zoom 5", style, features, CommandResult { stdout, stderr })
}

test "an overridden declaration's entry says if bad data cost it a win" with scenarios {
  style = `
    #road { width: number(lanes) }
    #road[toll] { width: 5 }

    `
  features = `
    [
    {"id": "A", "layer": "road", "attributes": {"lanes": 2, "toll": true}},
    {"id": "N", "layer": "road", "attributes": {}},
    {"id": "B", "layer": "road", "attributes": {"lanes": "2;3"}}
    ]

    `
  stdout = `
    a.style:1:9: overridden: width loses everywhere it matches
      for A (road) at zoom 0, the one at 2:15 has rank 1,1,0 against 1,0,0
      check the data first: it would win for B (road) at zoom 0, but has no value there
    2 declarations: 1 overridden, 0 unmatched

    `

  expect_run("check a.style f.json", style, features, CommandResult { exit_code: 1, stdout })
}

test "so does an entry of any other kind" with scenarios {
  style = `
    #road {
      width: 2;
      width: number(lanes);
      [zoom >= 9], [toll] { color: first(color(colour), color(paint)) }
      icon: text(shield);
      dash: number(lanes);
      dash: 3;
    }

    `
  features = `
    [
    {"id": "A", "layer": "road", "attributes": {"lanes": 2}},
    {"id": "B", "layer": "road", "attributes": {"colour": "f80"}},
    {"id": "C", "layer": "road", "attributes": {"lanes": "many", "colour": "reddish", "toll": true}}
    ]

    `
  stdout = `
    a.style:3:3: redundant: width only repeats the value it beats
      for A (road) at zoom 0, the one at 2:3 also gives 2
      check the data first: it would win for C (road) at zoom 0, but has no value there
    a.style:4:25: unmatched: color matches no feature at any zoom
      check the data first: it would win for B (road) at zoom 9, but has no value there
    a.style:5:3: unmatched: icon matches no feature at any zoom
    a.style:6:3: overridden: dash loses everywhere it matches
      for A (road) at zoom 0, the one at 7:3 comes later with the same rank, 1,0,0
    6 declarations: 1 overridden, 2 unmatched, 1 redundant

    `

  expect_run("check a.style f.json --unmatched --redundant", style, features, CommandResult {
    exit_code: 1,
    stdout,
  })
}

test "a label goes by a number's exact digits" with scenarios {
  style = `
    #cell { label: text(x) }

    `
  features = `
    [
    {"id": "A", "layer": "cell", "attributes": {"x": 9007199254740993}},
    {"id": "B", "layer": "cell", "attributes": {"x": 9007199254740992}},
    {"id": "C", "layer": "cell", "attributes": {"x": 47.37689}},
    {"id": "D", "layer": "cell", "attributes": {"x": -0.5005}},
    {"id": "E", "layer": "cell", "attributes": {"x": -0.0004}},
    {"id": "F", "layer": "cell", "attributes": {"x": 99999999999999999.9995}},
    {"id": "G", "layer": "cell", "attributes": {"x": 1.50e3}},
    {"id": "H", "layer": "cell", "attributes": {"x": 1e-400}},
    {"id": "I", "layer": "cell", "attributes": {"x": 1e400}}
    ]

    `
  stdout = `
    A (cell)
      label: "9007199254740993"
    B (cell)
      label: "9007199254740992"
    C (cell)
      label: "47.377"
    D (cell)
      label: "-0.501"
    E (cell)
      label: "0"
    F (cell)
      label: "100000000000000000"
    G (cell)
      label: "1500"
    H (cell)
      label: "0"
    I (cell)

    `
  stderr = "a.style:1:9: warning: label has no value for 1 feature, first I (cell)\n"

  expect_run("resolve a.style f.json --zoom 5", style, features, CommandResult { stdout, stderr })
}

test "a fade from transparent doesn't go through gray" with scenarios {
  style = `
    #road {
      color: linear(10: transparent, 12: white);
      casing-color: exponential(2, 10: red, 12: transparent);
      fill: mix(#ff000040, #0000ffc0, 0.5);
    }
    #park {
      color: mix(#ff000080, #0000ff80, 0.5);
      casing-color: mix(#ff000000, #0000ff00, 0.5);
      fill: mix(#12345600, white, 0);
    }

    `
  features = `
    [
    {"id": "A", "layer": "road", "attributes": {}},
    {"id": "P", "layer": "park", "attributes": {}}
    ]

    `
  stdout = `
    A (road)
      color: #ffffff80
      casing-color: #ff0000aa
      fill: #4000bf80
    P (park)
      color: #80008080
      casing-color: #80008000
      fill: #12345600

    `

  expect_run("resolve a.style f.json --zoom 11", style, features, CommandResult { stdout })
}

test "a value needn't be valid at a zoom that no layer reaches it at" with scenarios {
  style = `
    #road[zoom >= 10], #rail[zoom >= 14] { #rail { width: zoom - 14 } }
    #road { #rail { dash: -1 } }

    `
  features = `
    [
    {"id": "A", "layer": "road", "attributes": {}},
    {"id": "T", "layer": "rail", "attributes": {}}
    ]

    `
  stdout = `
    A (road)
    T (rail)
      width: 1

    `

  expect_run("resolve a.style f.json --zoom 15", style, features, CommandResult { stdout })
}

test "a selector with no layer lets any layer through" with scenarios {
  style = `
    #road[zoom >= 10], #rail[zoom >= 14], [bridge][zoom >= 12] {
      #rail { width: zoom - 14 }
    }

    `

  expect_run("check a.style f.json", style, "[]", refused(`
    a.style:2:18: value error: width must be 0 or more, but this is -2 at zoom 12
      |   #rail { width: zoom - 14 }
      |                  ^
    `))
}
