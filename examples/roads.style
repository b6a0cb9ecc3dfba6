#road {
  color: #888;
  width: 1;  // for a road whose lanes can't be read
  width: number(lanes) * linear(10: 1, 18: 2);
  label: first(text("name:en"), text(name), text(ref));
  [toll] { color: #888888 }
  [bridge] { casing-width: number(lanes) + 2 }
}
