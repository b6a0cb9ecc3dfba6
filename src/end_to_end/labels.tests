// The labels that `resolve` prints.
import server/scenarios { CommandResult, run_command, write_file }
import /src/main { expect_run, with_tool }

test "a label is printed between the icon and the label's color" with scenarios {
  with_tool(() => {
    write_file("s", `#river { label-color: red; label: "Avon\n"; icon: "wave" }`)
    expect run_command("resolve s f -z 0").stdout
      .ends_with("  icon: \"wave\"\n  label: \"Avon\\n\"\n  label-color: #ff0000\n")
  })
}

test "labels fall back from one name to another" with scenarios {
  style = `
    #peak {
      label-color: black;
      label: first(text("name:en"), text(name), text(ref));
      [ele] { label: join(text(name), " ", round(number(ele) / 0.3048), " ft") }
      icon: "peak";
    }

    `
  features = `
    [
    {"id": "A", "layer": "peak", "attributes": {"name": "Zugspitze", "ele": "2962"}},
    {"id": "B", "layer": "peak", "attributes": {"name": "Cervino", "name:en": "Matterhorn"}},
    {"id": "C", "layer": "peak", "attributes": {"ref": 7.5, "ele": 100}},
    {"id": "D", "layer": "peak", "attributes": {"name": ""}},
    {"id": "E", "layer": "peak", "attributes": {"name": null}}
    ]

    `
  stdout = `
    A (peak)
      icon: "peak"
      label: "Zugspitze 9718 ft"
      label-color: #000000
    B (peak)
      icon: "peak"
      label: "Matterhorn"
      label-color: #000000
    C (peak)
      icon: "peak"
      label: "7.5"
      label-color: #000000
    D (peak)
      icon: "peak"
      label: ""
      label-color: #000000
    E (peak)
      icon: "peak"
      label-color: #000000

    `

  expect_run("resolve a.style f.json --zoom 12", style, features, CommandResult { stdout })
}

test "a label goes by a number's exact digits" with scenarios {
  style = `
    #cell { label: text(x) }

    `
  features = `
    [
    {"id": "A", "layer": "cell", "attributes": {"x": 9007199254740993}},
    {"id": "B", "layer": "cell", "attributes": {"x": 9007199254740992}},
    {"id": "C", "layer": "cell", "attributes": {"x": 47.37689}},
    {"id": "D", "layer": "cell", "attributes": {"x": -0.5005}},
    {"id": "E", "layer": "cell", "attributes": {"x": -0.0004}},
    {"id": "F", "layer": "cell", "attributes": {"x": 99999999999999999.9995}},
    {"id": "G", "layer": "cell", "attributes": {"x": 1.50e3}},
    {"id": "H", "layer": "cell", "attributes": {"x": 1e-400}},
    {"id": "I", "layer": "cell", "attributes": {"x": 1e400}}
    ]

    `
  stdout = `
    A (cell)
      label: "9007199254740993"
    B (cell)
      label: "9007199254740992"
    C (cell)
      label: "47.377"
    D (cell)
      label: "-0.501"
    E (cell)
      label: "0"
    F (cell)
      label: "100000000000000000"
    G (cell)
      label: "1500"
    H (cell)
      label: "0"
    I (cell)

    `
  stderr = "a.style:1:9: warning: label has no value for 1 feature, first I (cell)\n"

  expect_run("resolve a.style f.json --zoom 5", style, features, CommandResult { stdout, stderr })
}
