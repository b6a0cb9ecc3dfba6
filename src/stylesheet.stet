// A stylesheet that has been read: its rules and its declarations, each in the order of the text.
import ./features { Feature }
import ./formulas { Formula }
import ./properties { Property }
import ./selectors { Selector }
import ./values { Value }
import ./zooms { Zoom, max_zoom }

// `parent` is the index of the rule that this one is nested in. Selectors aren't multiplied out
// with their parents', since nested lists would give exponentially many.
pub data Rule { parent: Size?, selectors: List<Selector> }

// A value as it's printed at each zoom, or none at a zoom that the rule's selectors exclude.
pub type ValueByZoom = List<Text?> where it.size == max_zoom + 1

// A value that reads no attribute is worked out as it's loaded.
pub type Definition = fixed(ValueByZoom) | formula(Formula)

// `offset` is where the declaration starts in the text, and `rule` is the index of its rule.
pub data Declaration { offset: Size, rule: Size, property: Property, definition: Definition }

// This is for a zoom that the declaration's rule allows, where a fixed value is always there.
pub spec fn is_defined(declaration: Declaration, feature: Feature, zoom: Zoom) -> Bool {
  opaque

  match declaration.definition {
    :fixed(_) => true
    :formula(formula) => formula.value(declaration.property.domain, feature, zoom) is not none
  }
}

pub fn Declaration.has_value(self, feature: Feature, zoom: Zoom) -> Bool {
  claim result == is_defined(self, feature, zoom)

  :formula(formula) = @definition else return true
  formula.value(@property.domain, feature, zoom) is not none
}

// The text is how some value in the property's range is printed.
pub spec fn is_in_range(text: Text, property: Property) -> Bool {
  any value: Value { property.domain.accepts(value) and text == value.show() }
}

// Returns the value as it's printed.
pub fn Declaration.value(self, feature: Feature, zoom: Zoom) -> Text? {
  // No attribute can give a property a value outside its range.
  claim if @definition is :formula(_) and result is some(text) { is_in_range(text, @property) }

  match @definition {
    :fixed(values) => values[zoom]
    :formula(formula) => formula.value(@property.domain, feature, zoom)?.show()
  }
}

// The rule's conditions on the layer and the zoom hold, and so do those that it inherits.
pub spec fn admits(rules: [Rule], index: Int, layer: Text, zoom: Zoom) -> Bool {
  decreases index

  rule = rules.get(index) else return false
  any selector in rule.selectors { selector.admits(layer, zoom) }
    and if rule.parent is some(parent) {
      parent < index and admits(rules, parent, layer, zoom)
    } else {
      true
    }
}

// Some one layer gets through the rule and all those around it.
pub spec fn allows_zoom(rules: [Rule], index: Int, zoom: Zoom) -> Bool {
  any layer: Text { admits(rules, index, layer, zoom) }
}

// A declaration that reads no attribute has a value in range wherever its rule could match.
pub spec fn has_its_values(declaration: Declaration, rules: [Rule]) -> Bool {
  :fixed(values) = declaration.definition else return true
  every zoom in 0..=max_zoom {
    if allows_zoom(rules, declaration.rule, zoom) {
      values[zoom] is some(text) and is_in_range(text, declaration.property)
    }
  }
}

pub type Stylesheet {
  pub readonly rules: List<Rule> = [],
  pub readonly declarations: List<Declaration> = [],
}
  claim every index, rule in @rules {
    if rule.parent is some(parent) { parent < index }
  }
  claim every declaration in @declarations { declaration.rule < @rules.size }
  claim every declaration in @declarations { has_its_values(declaration, @rules) }
  claim every later in 0..@declarations.size {
    every earlier in 0..later { @declarations[earlier].offset < @declarations[later].offset }
  }

// A declaration may hold floats, so this doesn't go by `==`.
pub spec fn holds(sheet: Stylesheet, declaration: Declaration) -> Bool {
  any each in sheet.declarations { identical(each, declaration) }
}

// Each declaration's offset is where its property's name is in the text.
pub spec fn points_into(sheet: Stylesheet, text: [u8]) -> Bool {
  every declaration in sheet.declarations {
    appears_at(text, declaration.property.word, declaration.offset)
  }
}

pub fn Stylesheet.new() -> Stylesheet { Stylesheet {} }

// `indexes` has those of all the declarations that read attributes.
pub spec fn are_formulas(indexes: [Size], sheet: Stylesheet) -> Bool {
  every index in indexes { index < sheet.declarations.size }
    and every index, declaration in sheet.declarations {
      if declaration.definition is :formula(_) { indexes.has(index) }
    }
}

pub fn Stylesheet.formulas(self) -> List<Size> {
  claim are_formulas(result, self)
  claim every later in 0..result.size {
    every earlier in 0..later { result[earlier] < result[later] }
  }

  var indexes = List<Size>()
  for index, declaration in @declarations {
    if declaration.definition is :formula(_) { indexes.push(index) }
  }

  indexes
}

// Returns the new rule's index.
pub fn Stylesheet.add_rule(edit self, take rule: Rule) -> Size {
  require if rule.parent is some(parent) { parent < @rules.size }
  claim result == (old @rules).size and @rules == old @rules + [rule]
  claim identical(@declarations, old @declarations)
  claim every index in 0..result {
    every zoom in 0..=max_zoom {
      every layer: Text {
        admits(@rules, index, layer, zoom) == admits(old @rules, index, layer, zoom)
      }
    }
  }

  @rules.push(rule)
  @rules.size - 1
}

pub fn Stylesheet.add_declaration(edit self, take declaration: Declaration) {
  require declaration.rule < @rules.size
  require if @declarations.last() is some(last) { last.offset < declaration.offset }
  proved require has_its_values(declaration, @rules)

  @declarations.push(declaration)
}
