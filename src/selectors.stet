// Selectors: what they match, and how specific they are.
import ./features { Attribute, Feature }
import ./zooms { Zoom }

// A symbol comes before any that it starts with, so that a parser can try them in order.
pub table Comparison | symbol: Str {
  equal              | "="
  not_equal          | "!="
  at_most            | "<="
  at_least           | ">="
  less               | "<"
  greater            | ">"
}

pub fn Comparison.holds(self, left: Int, right: Int) -> Bool {
  match self {
    :equal => left == right
    :not_equal => left != right
    :at_most => left <= right
    :at_least => left >= right
    :less => left < right
    :greater => left > right
  }
}

pub fn Comparison.needs_numbers(self) -> Bool { self is not :equal | :not_equal }

pub type AttributeTest = present | absent | compare(Comparison, Attribute)

// `found` is none if the feature lacks the attribute.
fn AttributeTest.passes(self, found: read Attribute?) -> Bool {
  match self {
    :present => found is not none
    :absent => found is none
    :compare(comparison, wanted) => {
      actual = found else return comparison is :not_equal
      if actual is :number(left) and wanted is :number(right) {
        return comparison.holds(left.compare(right), 0)
      }

      not comparison.needs_numbers() and (actual == wanted) == (comparison is :equal)
    }
  }
}

pub type Condition = layer(Text) | attribute(Text, AttributeTest) | zoom(Comparison, Zoom)

fn Condition.fits(self, feature: Feature) -> Bool {
  match self {
    :layer(name) => feature.layer == name
    :attribute(name, test) => test.passes(feature.attributes.get(name))
    :zoom(_, _) => true
  }
}

fn Condition.allows(self, zoom: Zoom) -> Bool {
  if self is :zoom(comparison, level) { comparison.holds(zoom, level) } else { true }
}

// How many conditions of each kind there are. Ranks are compared field by field, in this order.
pub data Rank { layers: Int, attributes: Int, zooms: Int }

pub Rank is Ordered

pub Rank is Shown {
  fn text(self) -> Text { "{@layers},{@attributes},{@zooms}" }
}

pub fn Rank.plus(self, other: Rank) -> Rank {
  Rank {
    layers: @layers.checked_add(other.layers) else too_many_conditions(),
    attributes: @attributes.checked_add(other.attributes) else too_many_conditions(),
    zooms: @zooms.checked_add(other.zooms) else too_many_conditions(),
  }
}

// It takes 2^63 conditions to get here. They wouldn't fit in memory, but a proof can't see that.
pub fn too_many_conditions() -> never { panic("a rank fits in an Int") }

// Conditions that must all hold. `*` has none.
pub data Selector { conditions: List<Condition> }

// The table of conditions in README.md, a row at a time. It shares no code with `matches`, apart
// from `Number.compare`.
pub spec fn is_met(condition: Condition, feature: Feature, zoom: Zoom) -> Bool {
  match condition {
    :layer(name) => feature.layer == name
    :attribute(name, :present) => feature.attributes.has(name)
    :attribute(name, :absent) => not feature.attributes.has(name)
    :attribute(name, :compare(:equal, wanted)) => feature.attributes.get(name) == wanted
    :attribute(name, :compare(:not_equal, wanted)) => feature.attributes.get(name) != wanted
    :attribute(name, :compare(comparison, wanted)) => feature.attributes.get(name)
        is some(:number(actual))
      and wanted is :number(limit)
      and is_written_true(actual.compare(limit), comparison.symbol, 0)
    :zoom(comparison, level) => is_written_true(zoom, comparison.symbol, level)
  }
}

// This goes by the symbol, so that it also checks the table of comparisons.
spec fn is_written_true(left: Int, symbol: Str, right: Int) -> Bool {
  (left < right and symbol is "<" | "<=" | "!=")
    or (left == right and symbol is "=" | "<=" | ">=")
    or (left > right and symbol is ">" | ">=" | "!=")
}

pub fn Selector.matches(self, feature: Feature, zoom: Zoom) -> Bool {
  claim result == every condition in @conditions { is_met(condition, feature, zoom) }

  @fits(feature) and @allows(zoom)
}

// Returns whether the conditions on the layer and the attributes hold.
pub fn Selector.fits(self, feature: Feature) -> Bool {
  @conditions.all(condition => condition.fits(feature))
}

// Returns whether the conditions on the zoom hold.
pub fn Selector.allows(self, zoom: Zoom) -> Bool {
  claim result == every condition in @conditions {
    if condition is :zoom(comparison, level) { is_written_true(zoom, comparison.symbol, level) }
  }

  @conditions.all(condition => condition.allows(zoom))
}

// Returns whether the conditions on the layer and the zoom hold.
pub fn Selector.admits(self, layer: Str, zoom: Zoom) -> Bool {
  @allows(zoom)
    and @conditions.all(condition => if condition is :layer(name) { name == layer } else { true })
}

// Returns the layer that the selector asks for, or none if any will do.
pub fn Selector.layer(self) -> read Text? {
  for condition in @conditions {
    if condition is :layer(name) { return name }
  }

  none
}

// What one condition adds to a rank, as (layers, attributes, zooms).
spec fn weight(condition: Condition) -> (Int, Int, Int) {
  match condition {
    :layer(_) => (1, 0, 0)
    :attribute(_, _) => (0, 1, 0)
    :zoom(_, _) => (0, 0, 1)
  }
}

pub fn Selector.rank(self) -> Rank {
  claim result.layers == @conditions.sum(condition => weight(condition).0)
  claim result.attributes == @conditions.sum(condition => weight(condition).1)
  claim result.zooms == @conditions.sum(condition => weight(condition).2)

  // No condition is left out or counted twice, even if it's repeated.
  claim result.layers + result.attributes + result.zooms == @conditions.size

  Rank {
    layers: @conditions.count(condition => condition is :layer(_)),
    attributes: @conditions.count(condition => condition is :attribute(_, _)),
    zooms: @conditions.count(condition => condition is :zoom(_, _)),
  }
}

// Returns the rank of the most specific selector that matches, or none if none does.
pub fn best_rank(selectors: [Selector], feature: Feature, zoom: Zoom) -> Rank? {
  claim if result is some(best) {
    any selector in selectors { selector.matches(feature, zoom) and selector.rank() == best }
  }

  claim every selector in selectors {
    if selector.matches(feature, zoom) { result is some(best) and selector.rank() <= best }
  }

  var best: Rank? = none
  for selector in selectors {
    if not selector.matches(feature, zoom) { continue }
    rank = selector.rank()
    if best is some(so_far) and so_far >= rank { continue }
    best = rank
  }

  best
}

// One condition of a kind outweighs any number of the kinds after it.
pub proof fn layers_then_attributes_then_zooms(a: Rank, b: Rank) {
  claim if a.layers > b.layers { a > b }
  claim if a.layers == b.layers and a.attributes > b.attributes { a > b }
  claim if a.layers == b.layers and a.attributes == b.attributes { (a > b) == (a.zooms > b.zooms) }
}

// An author can always override a selector by adding conditions to it: that makes it outrank the
// original, and match nothing new.
pub proof fn narrowing_outranks(wide: Selector, narrow: Selector, feature: Feature, zoom: Zoom) {
  require wide.conditions.is_prefix_of(narrow.conditions)
  require wide.conditions.size < narrow.conditions.size
  claim narrow.rank() > wide.rank()
  claim if narrow.matches(feature, zoom) { wide.matches(feature, zoom) }
}
