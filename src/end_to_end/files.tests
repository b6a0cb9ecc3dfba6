// How the two files are read and named, and which ones are refused.
import server/scenarios { CommandResult, run_command, write_file }
import /src/main { expect_run, refused, with_tool }

test "a carriage return alone ends a line, and so a comment" with scenarios {
  with_tool(() => {
    write_file("s", "// Rivers\r#river \{ width: 2 }\r")
    expect run_command("resolve s f -z 0").stdout.ends_with("7 (river)\n  width: 2\n")

    write_file("s", "#river \{\r  width: red;\r}")
    expect run_command("resolve s f -z 0").stderr.starts_with("s:2:10: type error")
  })
}

table Line  | text: Str {
  blank     | " "
  rule      | "#road \{ width: 1 }"
  remark    | "// #road \{ width: 2 }"
  remarked  | "* \{ width: 3 } // thick"
  opening   | "#river \{ /* for now"
  closing   | "  that is */ width: 4 }"
  misfit    | "* \{ width: red }"
  open_text | `* { icon: "pin }`
}

table Ending | text: Str {
  lf         | "\n"
  cr_lf      | "\r\n"
  cr         | "\r"
}

test "how its lines end changes nothing that's said about a stylesheet" (
  lines: List<(Line, Ending)>,
) with scenarios {
  with_tool(() => {
    for command in ["resolve s f -z 0", "check s f --unmatched"] {
      write_file("s", lines.map(((line, _)) => "{line.text}\n").join(""))
      expected = run_command(command)
      write_file("s", lines.map(((line, ending)) => "{line.text}{ending.text}").join(""))
      expect run_command(command) == expected
    }
  })
}

test "bad features and missing files are refused" with scenarios {
  with_tool(() => {
    expect run_command("resolve x f -z 0") == refused(`mapstyle: "x": no such file or folder`)
    write_file("f", `[{"id": 1}]`)
    expect run_command("resolve s f -z 0") == refused(`f: "[0].layer": is needed`)
    write_file("f", "[\n\n,")
    expect run_command("resolve s f -z 0")
      == refused("f: must be JSON, but has a syntax error at line 3, column 1")
  })
}

test "a file's name can't add a line or send the terminal a command" with scenarios {
  (name, shown) = ("a b\n\u{1b}[31m", "a b\u{fffd}\u{fffd}[31m")
  with_tool(() => {
    write_file(name, `* { width: 1; width: 2 }`)
    expect run_command("check '{name}' f").stdout.starts_with("{shown}:1:5: overridden: ")
    expect run_command("check s '{name}'").stderr.starts_with("{shown}: must be JSON")

    write_file(name, "@")
    expect run_command("check '{name}' f").stderr.starts_with("{shown}:1:1: syntax error: ")
  })
}

test "places allow for a byte-order mark, mixed line endings, tabs and accents" with scenarios {
  style = "\u{feff}#road \{ width: 1 } // old\r"
    + "\t/* é */ #road \{ width: 2 }\r\n"
    + "#road[zoom < 9], #road[zoom >= 9] \{ width: 3 }\n"
  features = "\u{feff}[\n\{\"id\": \"A\", \"layer\": \"road\"}\n]\n"
  stdout = `
    a.style:1:9: overridden: width loses everywhere it matches
      for A (road) at zoom 0, the one at 3:37 has rank 1,0,1 against 1,0,0
    a.style:2:18: overridden: width loses everywhere it matches
      for A (road) at zoom 0, the one at 3:37 has rank 1,0,1 against 1,0,0
    3 declarations: 2 overridden, 0 unmatched

    `

  expect_run("check a.style f.json", style, features, CommandResult { exit_code: 1, stdout })
}

test "a feature with a misspelled member is refused" with scenarios {
  features = `
    [
    {"id": "A", "layer": "road"},
    {"id": "B", "layer": "road", "atributes": {"toll": true}}
    ]

    `
  message = `f.json: "[1].atributes": isn't allowed here. Did you mean attributes?`

  expect_run("resolve a.style f.json --zoom 5", "#road \{ width: 1 }\n", features, refused(message))
}
