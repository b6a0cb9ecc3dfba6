// The layers that can get through a rule, and all those around it, at one zoom.
import ./selectors { Selector }
import ./zooms { Zoom }

// The names are shared, so that a rule which lets them all through keeps no copy.
pub type Layers = every_layer | only(Frozen<Set<Text>>)

pub fn Layers.has(self, layer: Text) -> Bool {
  if self is :only(names) { names.value.has(layer) } else { true }
}

pub fn Layers.has_any(self) -> Bool {
  claim result == any layer: Text { @has(layer) }

  :only(names) = self else return true
  not names.value.is_empty()
}

// Returns those that one of the selectors admits at this zoom.
pub fn Layers.narrowed(self, selectors: [Selector], zoom: Zoom) -> Layers {
  claim every layer: Text {
    result.has(layer)
      == (@has(layer) and any selector in selectors { selector.admits(layer, zoom) })
  }

  var names = Set<Text>()
  for selector in selectors {
    if not selector.allows(zoom) { continue }
    name = selector.layer() else return self
    if @has(name) and selector.admits(name, zoom) { names.add(name) }
  }

  if self is :only(before) and before.value == names { self } else { :only(Frozen.of(names)) }
}
