// Tests the command line, by running the real main on a simulated machine. The tests in
// end_to_end/ do the same for each subject, with the helpers here.
import server/scenarios { CommandResult, run_command, start_command, write_file }

const sample_style = `
  #road, #rail {
    width: 1;
    color: #888;
    [kind = "motorway"] { color: orange; [zoom >= 10] { width: 4; cap: "round" } }
  }

  `

pub const sample_features = `
  [{"id": "M1", "layer": "road", "attributes": {"kind": "motorway", "lanes": 6, "toll": false}},
   {"id": "High Street", "layer": "road"},
   {"id": 7, "layer": "river"}]
  `

// Runs a test's commands on a machine that has a stylesheet in s, and features in f.
pub fn with_tool(scene: fn()) {
  scenarios.run(main, autostart: false, files: [("s", sample_style), ("f", sample_features)], scene)
}

pub fn refused(message: Str) -> CommandResult {
  CommandResult { exit_code: 2, stderr: "{message}\n" }
}

// Runs one command, with the stylesheet in a.style and the features in f.json.
pub fn expect_run(command: Str, style: Str, features: Str, expected: CommandResult) {
  with_tool(() => {
    write_file("a.style", style)
    write_file("f.json", features)
    expect run_command(command) == expected
  })
}

test "resolve prints each feature's properties" with scenarios {
  expected = `
    M1 (road)
      color: #ffa500
      width: 4
      cap: "round"
    "High Street" (road)
      color: #888888
      width: 1
    7 (river)

    `

  with_tool(() => {
    expect run_command("resolve s f --zoom 10") == CommandResult { stdout: expected }
    expect run_command("resolve s f -z 9").stdout.contains("#ffa500\n  width: 1\n\"High")
  })
}

const town_style: [u8] = embed "../examples/town.style"
const town_features: [u8] = embed "../examples/town.json"

test "the town in examples/ is drawn, and has one overridden width" with scenarios {
  resolved = `
    M1 (road)
      color: #ffa500
      width: 2.856
    "High Street" (road)
      color: #888888
      width: 2
    Avon (river)
      color: #689fc5
      width: 3

    `
  checked = `
    s:3:3: overridden: width loses everywhere it matches
      for M1 (road) at zoom 0, the one at 4:17 has rank 1,0,1 against 1,0,0
    9 declarations: 1 overridden, 1 unmatched

    `

  with_tool(() => {
    write_file("s", town_style)
    write_file("f", town_features)
    expect run_command("resolve s f --zoom 12") == CommandResult { stdout: resolved }
    expect run_command("check s f") == CommandResult { exit_code: 1, stdout: checked }
  })
}

const readme: Str = embed "../README.md"
const example_files = embed "../examples/"

// Returns a command and its output as README.md shows them, up to the blank line that follows.
fn as_shown(command: Str, output: Str) -> Text {
  lines = "$ {command}\n{output}".lines()
  lines.map(line => if line.is_empty() { "\n" } else { "    {line}\n" }).join("") + "\n"
}

test "README.md shows each example's files, and each command prints what it shows" with scenarios {
  commands = readme.lines().filter_map(line => line.strip_prefix("    $ out/mapstyle "))
  expect commands.size == 5

  with_tool(() => {
    for (name, contents) in example_files {
      expect readme.contains(as_shown("cat examples/{name}", contents.utf8_lossy()))
      write_file("examples/{name}", contents)
    }

    for command in commands {
      result = run_command(command)
      expect readme.contains(as_shown("out/mapstyle {command}", result.stdout + result.stderr))
    }
  })
}

test "the zoom is a whole number from 0 to 22" with scenarios {
  with_tool(() => {
    expect run_command("resolve s f -z 22").exit_code == 0
    for option in ["", "-z 23", "-z -1", "-z 1.5"] {
      result = run_command("resolve s f {option}")
      expect result.exit_code == 2 and result.stdout == "" and result.stderr.contains("-z")
    }
  })
}

test "a reader that goes away ends the tool with 141" with scenarios {
  with_tool(() => {
    process = start_command("resolve s f -z 0")
    process.close_output()
    expect process.wait_for_exit(1m) == 141
  })
}
