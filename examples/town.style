#road {
  color: #888;
  width: 1;
  [zoom < 10] { width: 0.5 }
  [zoom >= 10] { width: linear(10: 1, 18: 5) }
  [kind = "motorway"] {
    color: orange;
    [zoom >= 6] { width: exponential(1.5, 6: 1, 18: 24) }
  }
}

#river, #canal {
  color: linear(4: lightblue, 16: steelblue);
  width: max(1, zoom / 4);
  [seasonal = true] { dash: 3 }
}
