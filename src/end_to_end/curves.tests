// What `resolve` prints for curves, fades and other blends.
import server/scenarios { CommandResult }
import /src/main { expect_run }

test "a fade from transparent doesn't go through gray" with scenarios {
  style = `
    #road {
      color: linear(10: transparent, 12: white);
      casing-color: exponential(2, 10: red, 12: transparent);
      fill: mix(#ff000040, #0000ffc0, 0.5);
    }
    #park {
      color: mix(#ff000080, #0000ff80, 0.5);
      casing-color: mix(#ff000000, #0000ff00, 0.5);
      fill: mix(#12345600, white, 0);
    }

    `
  features = `
    [
    {"id": "A", "layer": "road", "attributes": {}},
    {"id": "P", "layer": "park", "attributes": {}}
    ]

    `
  stdout = `
    A (road)
      color: #ffffff80
      casing-color: #ff0000aa
      fill: #4000bf80
    P (park)
      color: #80008080
      casing-color: #80008000
      fill: #12345600

    `

  expect_run("resolve a.style f.json --zoom 11", style, features, CommandResult { stdout })
}

test "each kind of curve and function gives its value at the zoom that's asked for" with scenarios {
  style = `
    #road {
      label-size: linear(14: 9, 18: 12);
      casing-width: exponential(0.5, 10: 0, 13: 7);
      cap: step(5: "butt", 12: "round", 13: "square");
      dash: max(pow(2, zoom - 10), 3) / 3;
      opacity: mix(1, 0.5, 0.25);
      width: exponential(2, 10: 1, 14: 16);
      z-index: round(-zoom / 8);
      visible: zoom >= 12;
    }

    `
  features = `
    [
    {"id": "A", "layer": "road"}
    ]

    `
  stdout = `
    A (road)
      visible: true
      z-index: -2
      width: 4
      opacity: 0.875
      dash: 1.333
      cap: "round"
      casing-width: 6
      label-size: 9

    `

  expect_run("resolve a.style f.json --zoom 12", style, features, CommandResult { stdout })
}

test "a fade keeps its hue until its end, and `first` passes over a value error" with scenarios {
  style = `
    #road {
      color: exponential(0.01, 0: #ff8801, 22: transparent);
      fill: mix(#ff8801, transparent, 1);
      width: first(1 / 0, number(lanes));
      dash: if(true, first(1 / 0, 5), number(gone));
    }

    `
  features = `
    [
    {"id": "A", "layer": "road", "attributes": {"lanes": 2}}
    ]

    `
  stdout = `
    A (road)
      color: #ff880100
      width: 2
      dash: 5
      fill: #00000000

    `

  expect_run("resolve a.style f.json --zoom 21", style, features, CommandResult { stdout })
}
