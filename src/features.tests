fn problem(source: Str) -> Text {
  _ = parse(source) catch e { return e.public_message() }
  "no problem"
}

test "features are read in order, with each kind of attribute" {
  features = parse(`
    [{"id": "A1", "layer": "road", "attributes": {"kind": "a", "lanes": 4, "toll": true, "x": null}},
     {"id": 7, "layer": "river"}]
    `)

  attributes = Map.of_pairs([
    (Text("kind"), Attribute.text("a")),
    (Text("lanes"), Attribute.number(numbers.parse("4") else panic("not a number"))),
    (Text("toll"), Attribute.boolean(true)),
  ])
  expect features == [
    Feature { id: "A1", layer: "road", attributes },
    Feature { id: "7", layer: "river", attributes: Map() },
  ]
  expect parse("[]").is_empty()
}

test "a mistake is named by its path" {
  expect problem(`{}`) == `must be a list`
  expect problem(`[{"id": 1}]`) == `"[0].layer": is needed`
  expect problem(`[{"layer": "a"}]`) == `"[0].id": is needed`
  expect problem(`[{"id": 1, "layer": "a", "atributes": {}}]`)
    == `"[0].atributes": isn't allowed here. Did you mean attributes?`
  expect problem(`[{"id": 1, "layer": "a", "attributes": {"b": []}}]`)
    == `"[0].attributes.b": must be a string, a number, true, false or null`
  expect problem(`[{"id": 1, "layer": "a", "attributes": {"b": 1e1000000000000000}}]`)
    == `"[0].attributes.b": has a huge exponent`
  expect problem(`[{"id": 1, "layer": "a", "attributes": {"b": 0e1000000000000000}}]`)
    == `"[0].attributes.b": has a huge exponent`
  expect problem(`[{"id": 1,]`) == "must be JSON, but has a syntax error at byte 10"
}
