// A value that reads attributes, and so has to be worked out for each feature.
import ./expressions { Expression, type_of }
import ./features { Feature }
import ./properties { Domain }
import ./readers { Reading }
import ./values { Value }
import ./zooms { Zoom, max_zoom }

// `readings` are all of those in the expression, and `uses_zoom` says that it has `zoom` or a
// curve.
pub type Formula { expression: Expression, readings: List<Reading>, uses_zoom: Bool }
  claim type_of(@expression) is not none

pub fn Formula.new(
  take expression: Expression,
  take readings: List<Reading>,
  uses_zoom: Bool,
) -> Formula {
  proved require type_of(expression) is not none

  Formula { expression, readings, uses_zoom }
}

// Returns none for whatever would be a value error in a declaration that reads no attribute.
pub fn Formula.value(self, domain: Domain, feature: Feature, zoom: Zoom) -> Value? {
  claim if result is some(value) { domain.accepts(value) }

  value = try @work_out(feature, zoom)
  if domain.accepts(value) { value } else { none }
}

// The result may be outside the property's range.
fn Formula.work_out(self, feature: Feature, zoom: Zoom) -> Value? {
  @expression.evaluate(if @uses_zoom { zoom } else { 0 }, feature) catch _ { return none }
}

// There's no value, and a missing attribute can't be all that's wrong: none is missing, or one
// can't be read as asked, or the result is out of range.
pub spec fn has_bad_data(formula: Formula, domain: Domain, feature: Feature, zoom: Zoom) -> Bool {
  formula.value(domain, feature, zoom) is none
    and (every reading in formula.readings { feature.attributes.has(reading.name) }
      or any reading in formula.readings {
        feature.attributes.get(reading.name) is some(found) and reading.reader.read(found) is none
      }
      or (formula.work_out(feature, zoom) is some(value) and not domain.accepts(value)))
}

// Returns whether the feature's data is to blame, if it gets no value at this zoom.
pub fn Formula.blames_data(self, feature: Feature, zoom: Zoom) -> Bool {
  @readings.all(reading => feature.attributes.has(reading.name))
    or @readings.any(reading => is_unreadable(reading, feature))
    or @work_out(feature, zoom) is not none
}

fn is_unreadable(reading: Reading, feature: Feature) -> Bool {
  found = feature.attributes.get(reading.name) else return false
  reading.reader.read(found) is none
}

pub type ZoomSet = [Bool; max_zoom + 1]

pub fn Formula.zooms_with_value(self, domain: Domain, feature: Feature) -> ZoomSet {
  claim every zoom in 0..=max_zoom { result[zoom] == (@value(domain, feature, zoom) is not none) }

  var zooms = [@value(domain, feature, 0) is not none; max_zoom + 1]
  if @uses_zoom {
    for zoom in 1..max_zoom + 1 { zooms[zoom] = @value(domain, feature, zoom) is not none }
  }

  zooms
}
