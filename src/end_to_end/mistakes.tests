// Which stylesheets the commands refuse, and how they show the mistake.
import server/scenarios { CommandResult, run_command, write_file }
import /src/main { expect_run, refused, with_tool }

test "a mistake in the stylesheet is shown in its place" with scenarios {
  with_tool(() => {
    write_file("s", "\u{feff}#unused \{\n  width: red;\n}")
    expect run_command("resolve s f -z 0") == refused(`
      s:2:10: type error: width needs a number, but this is a color
        |   width: red;
        |          ^
      `)

    write_file("s", concat(["// caf", [u8(0xe9)]]))
    expect run_command("resolve s f -z 0")
      == refused("s:1:7: syntax error: this isn't valid UTF-8\n  | // caf\u{fffd}\n  |       ^")
  })
}

test "types are checked whatever a declaration reads, and `first` hides no mistake" with scenarios {
  with_tool(() => {
    write_file("f", "[]")
    for (style, start) in [
      (`#road { label: number(lanes) }`, "s:1:16: type error"),
      (`#road { width: first(1 / zoom, 2) }`, "s:1:24: value error"),
      (`#road { width: first(2, 1 / 0) }`, "s:1:27: value error"),
      (`#road { width: first(number(lanes), text(lanes)) }`, "s:1:37: type error"),
    ] {
      write_file("s", style)
      for command in ["resolve s f --zoom 5", "check s f"] {
        result = run_command(command)
        expect result.exit_code == 2 and result.stdout == "" and result.stderr.starts_with(start)
      }
    }
  })
}

test "a badly written curve is refused, though its declaration reads an attribute" with scenarios {
  with_tool(() => {
    write_file("f", "[]")
    for (style, start) in [
      (
        `#road { width: number(lanes) * linear(18: 2, 10: 1) }`,
        "s:1:46: value error: stops must go up in zoom",
      ),
      (
        `#road { width: first(number(lanes) * linear(10: 1, 25: 2), 1) }`,
        "s:1:52: value error: a zoom level is a whole number from 0 to 22",
      ),
    ] {
      write_file("s", style)
      for command in ["resolve s f --zoom 12", "check s f"] {
        result = run_command(command)
        expect result.exit_code == 2 and result.stdout == "" and result.stderr.starts_with(start)
      }
    }
  })
}

test "a value needn't be valid at a zoom that no layer reaches it at" with scenarios {
  style = `
    #road[zoom >= 10], #rail[zoom >= 14] { #rail { width: zoom - 14 } }
    #road { #rail { dash: -1 } }

    `
  features = `
    [
    {"id": "A", "layer": "road", "attributes": {}},
    {"id": "T", "layer": "rail", "attributes": {}}
    ]

    `
  stdout = `
    A (road)
    T (rail)
      width: 1

    `

  expect_run("resolve a.style f.json --zoom 15", style, features, CommandResult { stdout })
}

test "a selector with no layer lets any layer through" with scenarios {
  style = `
    #road[zoom >= 10], #rail[zoom >= 14], [bridge][zoom >= 12] {
      #rail { width: zoom - 14 }
    }

    `

  expect_run("check a.style f.json", style, "[]", refused(`
    a.style:2:18: value error: width must be 0 or more, but this is -2 at zoom 12
      |   #rail { width: zoom - 14 }
      |                  ^
    `))
}

test "a stylesheet that ends inside a rule is shown at the innermost open brace" with scenarios {
  style = `
    #road {
      [toll] { width: 2 }
      [bridge] { width: 3;

    `
  message = """
    a.style:3:12: syntax error: this `\{` is never closed
      |   [bridge] \{ width: 3;
      |            ^
    """

  expect_run("check a.style f.json", style, "[]\n", refused(message))
}
