// What `resolve` prints for values that read attributes.
import server/scenarios { CommandResult }
import /src/main { expect_run }

test "a width goes by lanes, where they can be read" with scenarios {
  style = `
    #road {
      width: 1;
      width: number(lanes) * linear(10: 1, 18: 2);
      [lanes > 1] { cap: "round" }
    }

    `
  features = `
    [
    {"id": "A", "layer": "road", "attributes": {"lanes": 2}},
    {"id": "B", "layer": "road", "attributes": {"lanes": "2;3"}},
    {"id": "C", "layer": "road", "attributes": {"lanes": "03"}},
    {"id": "D", "layer": "road", "attributes": {}},
    {"id": "E", "layer": "road", "attributes": {"lanes": -1}}
    ]

    `
  stdout = `
    A (road)
      width: 3
      cap: "round"
    B (road)
      width: 1
    C (road)
      width: 4.5
    D (road)
      width: 1
    E (road)
      width: 1

    `
  stderr = "a.style:3:3: warning: width has no value for 2 features, first B (road)\n"

  expect_run("resolve a.style f.json --zoom 14", style, features, CommandResult { stdout, stderr })
}

test "each way to read an attribute, on patchy data" with scenarios {
  style = `
    #route {
      color: first(color(colour), #888);
      dash: first(12 / number(trips), 99);
      width: linear(10: 2, 12: number(tracks));
      z-index: number(level);
      label: if(zoom < 12, text(night), text(name));
    }

    `
  features = `
    [
    {"id": "U1", "layer": "route", "attributes": {"colour": "#F80", "trips": 8, "level": "-1", "night": true}},
    {"id": "U2", "layer": "route", "attributes": {"colour": "Blue", "trips": 0, "level": 1.5, "name": "Ring"}},
    {"id": "U3", "layer": "route", "attributes": {"colour": "f80"}}
    ]

    `
  stdout = `
    U1 (route)
      z-index: -1
      color: #ff8800
      width: 2
      dash: 1.5
      label: "true"
    U2 (route)
      color: #0000ff
      width: 2
      dash: 99
    U3 (route)
      color: #888888
      width: 2
      dash: 99

    `
  stderr = "a.style:5:3: warning: z-index has no value for 1 feature, first U2 (route)\n"

  expect_run("resolve a.style f.json --zoom 10", style, features, CommandResult { stdout, stderr })
}
