// A value that reads attributes, and so has to be worked out for each feature.
import ./expressions { Expression, type_of }
import ./features { Feature }
import ./properties { Domain }
import ./values { Value }
import ./zooms { Zoom, max_zoom }

// `names` are the expression's attributes, and `uses_zoom` says that it has `zoom` or a curve.
pub type Formula { expression: Expression, pub readonly names: List<Text>, uses_zoom: Bool }
  claim type_of(@expression) is not none

pub fn Formula.new(
  take expression: Expression,
  take names: List<Text>,
  uses_zoom: Bool,
) -> Formula {
  proved require type_of(expression) is not none

  Formula { expression, names, uses_zoom }
}

// Returns none for whatever would be a value error in a declaration that reads no attribute.
pub fn Formula.value(self, domain: Domain, feature: Feature, zoom: Zoom) -> Value? {
  claim if result is some(value) { domain.accepts(value) }

  value = @expression.evaluate(if @uses_zoom { zoom } else { 0 }, feature) catch _ { return none }
  if domain.accepts(value) { value } else { none }
}

pub type ZoomSet = [Bool; max_zoom + 1]

pub fn Formula.zooms_with_value(self, domain: Domain, feature: Feature) -> ZoomSet {
  claim every zoom in 0..=max_zoom { result[zoom] == (@value(domain, feature, zoom) is not none) }

  var zooms = [@value(domain, feature, 0) is not none; max_zoom + 1]
  if @uses_zoom {
    for zoom in 1..max_zoom + 1 { zooms[zoom] = @value(domain, feature, zoom) is not none }
  }

  zooms
}
