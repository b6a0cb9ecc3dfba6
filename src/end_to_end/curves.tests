// What `resolve` prints for curves, fades and other blends.
import server/scenarios { CommandResult }
import /src/main { expect_run }

test "a fade from transparent doesn't go through gray" with scenarios {
  style = `
    #road {
      color: linear(10: transparent, 12: white);
      casing-color: exponential(2, 10: red, 12: transparent);
      fill: mix(#ff000040, #0000ffc0, 0.5);
    }
    #park {
      color: mix(#ff000080, #0000ff80, 0.5);
      casing-color: mix(#ff000000, #0000ff00, 0.5);
      fill: mix(#12345600, white, 0);
    }

    `
  features = `
    [
    {"id": "A", "layer": "road", "attributes": {}},
    {"id": "P", "layer": "park", "attributes": {}}
    ]

    `
  stdout = `
    A (road)
      color: #ffffff80
      casing-color: #ff0000aa
      fill: #4000bf80
    P (park)
      color: #80008080
      casing-color: #80008000
      fill: #12345600

    `

  expect_run("resolve a.style f.json --zoom 11", style, features, CommandResult { stdout })
}
