// A value that reads attributes, and so has to be worked out for each feature.
import ./expressions { Expression, type_of }
import ./features { Feature }
import ./properties { Domain }
import ./readers { Reading }
import ./values { Value }
import ./zooms { Zoom, max_zoom }

// `readings` are all of those in the expression, and `uses_zoom` says that it has `zoom` or a
// curve.
pub type Formula { expression: Expression, readings: List<Reading>, uses_zoom: Bool }
  claim type_of(@expression) is not none

pub fn Formula.new(
  take expression: Expression,
  take readings: List<Reading>,
  uses_zoom: Bool,
) -> Formula {
  proved require type_of(expression) is not none

  Formula { expression, readings, uses_zoom }
}

// Returns none if an attribute that's needed has no value, and for whatever would be a value error
// in a declaration that reads no attribute.
pub fn Formula.value(self, domain: Domain, feature: Feature, zoom: Zoom) -> Value? {
  claim if result is some(value) { domain.accepts(value) }

  value = try @work_out(feature, zoom)
  if domain.accepts(value) { value } else { none }
}

// The result may be outside the property's range.
fn Formula.work_out(self, feature: Feature, zoom: Zoom) -> Value? {
  // Without `zoom` or a curve, any zoom gives the same result. Always using 0 lets the prover see
  // that, so `zooms_with_value` and `first_blamed` are proved right to try just one.
  zoom_to_use = if @uses_zoom { zoom } else { 0 }
  @expression.evaluate(zoom_to_use, :drawing(feature)) catch _ { return none }
}

// If the feature gets no value, a missing attribute can't be all that's wrong: none is missing, or
// one can't be read as asked, or there's a result, which must then be out of range.
pub spec fn is_to_blame(formula: Formula, feature: Feature, zoom: Zoom) -> Bool {
  every reading in formula.readings { feature.attributes.has(reading.name) }
    or any reading in formula.readings {
      feature.attributes.get(reading.name) is some(found) and reading.reader.read(found) is none
    }
    or formula.work_out(feature, zoom) is not none
}

pub fn Formula.blames_data(self, feature: Feature, zoom: Zoom) -> Bool {
  claim result == is_to_blame(self, feature, zoom)

  @readings.all(reading => feature.attributes.has(reading.name))
    or @readings.any(reading => is_unreadable(reading, feature))
    or @work_out(feature, zoom) is not none
}

// The attribute is there, but can't be read as asked.
fn is_unreadable(reading: Reading, feature: Feature) -> Bool {
  found = feature.attributes.get(reading.name) else return false
  reading.reader.read(found) is none
}

pub type ZoomSet = [Bool; max_zoom + 1]

pub fn Formula.zooms_with_value(self, domain: Domain, feature: Feature) -> ZoomSet {
  claim every zoom in 0..=max_zoom { result[zoom] == (@value(domain, feature, zoom) is not none) }

  var zooms = [@value(domain, feature, 0) is not none; max_zoom + 1]
  if @uses_zoom {
    for zoom in 1..max_zoom + 1 { zooms[zoom] = @value(domain, feature, zoom) is not none }
  }

  zooms
}

// Returns the lowest of these zooms at which the feature's data is to blame.
pub fn Formula.first_blamed(self, feature: Feature, zooms: [Bool]) -> Zoom? {
  proved require zooms.size == max_zoom + 1
  claim if result is some(first) { zooms[first] and is_to_blame(self, feature, first) }
  claim every zoom in 0..=max_zoom {
    if zooms[zoom] and is_to_blame(self, feature, zoom) { result is some(first) and first <= zoom }
  }

  lowest = try zooms.find(true)
  if @blames_data(feature, lowest) { return lowest }
  if not @uses_zoom { return none }

  // The attributes are the same at every zoom, so only the result is left to look at.
  for zoom in lowest + 1..max_zoom + 1 {
    if zooms[zoom] and @work_out(feature, zoom) is not none { return zoom }
  }

  none
}
