[
  {"id": "M1", "layer": "road", "attributes": {"kind": "motorway", "lanes": 6}},
  {"id": "High Street", "layer": "road", "attributes": {"kind": "residential"}},
  {"id": "Avon", "layer": "river"}
]
