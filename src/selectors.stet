// Selectors: what they match, and how specific they are.
import ./features { Attribute, Feature }
import ./zooms { Zoom }

// A symbol comes before any that it starts with, so that a parser can try them in order.
pub table Comparison | symbol: Str {
  equal              | "="
  not_equal          | "!="
  at_most            | "<="
  at_least           | ">="
  less               | "<"
  greater            | ">"
}

pub fn Comparison.holds(self, left: Int, right: Int) -> Bool {
  match self {
    :equal => left == right
    :not_equal => left != right
    :at_most => left <= right
    :at_least => left >= right
    :less => left < right
    :greater => left > right
  }
}

pub fn Comparison.needs_numbers(self) -> Bool { self is not :equal | :not_equal }

pub type AttributeTest = present | absent | compare(Comparison, Attribute)

// `found` is none if the feature lacks the attribute.
fn AttributeTest.passes(self, found: read Attribute?) -> Bool {
  match self {
    :present => found is not none
    :absent => found is none
    :compare(comparison, wanted) => {
      actual = found else return comparison is :not_equal
      if actual is :number(left) and wanted is :number(right) {
        return comparison.holds(left.compare(right), 0)
      }

      not comparison.needs_numbers() and (actual == wanted) == (comparison is :equal)
    }
  }
}

pub type Condition = layer(Text) | attribute(Text, AttributeTest) | zoom(Comparison, Zoom)

fn Condition.fits(self, feature: Feature) -> Bool {
  match self {
    :layer(name) => feature.layer == name
    :attribute(name, test) => test.passes(feature.attributes.get(name))
    :zoom(_, _) => true
  }
}

fn Condition.allows(self, zoom: Zoom) -> Bool {
  if self is :zoom(comparison, level) { comparison.holds(zoom, level) } else { true }
}

// How many conditions of each kind there are. Ranks are compared field by field, in this order.
pub data Rank { layers: Int, attributes: Int, zooms: Int }

pub Rank is Ordered

pub Rank is Shown {
  fn text(self) -> Text { "{@layers},{@attributes},{@zooms}" }
}

pub fn Rank.plus(self, other: Rank) -> Rank {
  Rank {
    layers: @layers + other.layers,
    attributes: @attributes + other.attributes,
    zooms: @zooms + other.zooms,
  }
}

// Conditions that must all hold. `*` has none.
pub data Selector { conditions: List<Condition> }

pub fn Selector.matches(self, feature: Feature, zoom: Zoom) -> Bool {
  @fits(feature) and @allows(zoom)
}

// Returns whether the conditions on the layer and the attributes hold.
pub fn Selector.fits(self, feature: Feature) -> Bool {
  @conditions.all(condition => condition.fits(feature))
}

// Returns whether the conditions on the zoom hold.
pub fn Selector.allows(self, zoom: Zoom) -> Bool {
  @conditions.all(condition => condition.allows(zoom))
}

pub fn Selector.rank(self) -> Rank {
  Rank {
    layers: @conditions.count(condition => condition is :layer(_)),
    attributes: @conditions.count(condition => condition is :attribute(_, _)),
    zooms: @conditions.count(condition => condition is :zoom(_, _)),
  }
}

// Returns the rank of the most specific selector that matches, or none if none does.
pub fn best_rank(selectors: [Selector], feature: Feature, zoom: Zoom) -> Rank? {
  claim if result is some(best) {
    any selector in selectors { selector.matches(feature, zoom) and selector.rank() == best }
  }

  claim every selector in selectors {
    if selector.matches(feature, zoom) { result is some(best) and selector.rank() <= best }
  }

  var best: Rank? = none
  for selector in selectors {
    if not selector.matches(feature, zoom) { continue }
    rank = selector.rank()
    if best is some(so_far) and so_far >= rank { continue }
    best = rank
  }

  best
}

// One condition of a kind outweighs any number of the kinds after it.
pub proof fn layers_then_attributes_then_zooms(a: Rank, b: Rank) {
  claim if a.layers > b.layers { a > b }
  claim if a.layers == b.layers and a.attributes > b.attributes { a > b }
  claim if a.layers == b.layers and a.attributes == b.attributes { (a > b) == (a.zooms > b.zooms) }
}
