[
  {"id": "A1", "layer": "road", "attributes": {"name": "Ring Road", "lanes": 4, "toll": true}},
  {"id": "B2", "layer": "road", "attributes": {"ref": "B2", "lanes": "2;3", "bridge": true}}
]
