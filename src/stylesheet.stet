// A stylesheet that has been read: its rules and its declarations, each in the order of the text.
import ./properties { Property }
import ./selectors { Selector }
import ./zooms { Zoom, max_zoom }

// `parent` is the index of the rule that this one is nested in. Selectors aren't multiplied out
// with their parents', since nested lists would give exponentially many.
pub data Rule { parent: Size?, selectors: List<Selector> }

// A value as it's printed at each zoom, or none at a zoom that the rule's selectors exclude.
pub type ValueByZoom = List<Text?> where it.size == max_zoom + 1

// `offset` is where the declaration starts in the text, and `rule` is the index of its rule.
pub data Declaration { offset: Size, rule: Size, property: Property, values: ValueByZoom }

// The rule's conditions on the zoom hold, and so do those that it inherits.
pub spec fn allows_zoom(rules: [Rule], index: Int, zoom: Zoom) -> Bool {
  decreases index

  rule = rules.get(index) else return false
  any selector in rule.selectors { selector.allows(zoom) }
    and if rule.parent is some(parent) {
      parent < index and allows_zoom(rules, parent, zoom)
    } else {
      true
    }
}

// The declaration has a value wherever its rule could match.
pub spec fn has_its_values(declaration: Declaration, rules: [Rule]) -> Bool {
  every zoom in 0..=max_zoom {
    if allows_zoom(rules, declaration.rule, zoom) { declaration.values[zoom] is not none }
  }
}

pub type Stylesheet {
  pub readonly rules: List<Rule> = [],
  pub readonly declarations: List<Declaration> = [],
}
  claim every index, rule in @rules {
    if rule.parent is some(parent) { parent < index }
  }
  claim every declaration in @declarations { declaration.rule < @rules.size }
  claim every declaration in @declarations { has_its_values(declaration, @rules) }
  claim every later in 0..@declarations.size {
    every earlier in 0..later { @declarations[earlier].offset < @declarations[later].offset }
  }

// Each declaration's offset is where its property's name is in the text.
pub spec fn points_into(sheet: Stylesheet, text: [u8]) -> Bool {
  every declaration in sheet.declarations {
    appears_at(text, declaration.property.word, declaration.offset)
  }
}

pub fn Stylesheet.new() -> Stylesheet { Stylesheet {} }

// Returns the new rule's index.
pub fn Stylesheet.add_rule(edit self, take rule: Rule) -> Size {
  require if rule.parent is some(parent) { parent < @rules.size }
  claim result == (old @rules).size and @rules == old @rules + [rule]
  claim @declarations == old @declarations
  claim every index in 0..result {
    every zoom in 0..=max_zoom {
      allows_zoom(@rules, index, zoom) == allows_zoom(old @rules, index, zoom)
    }
  }

  @rules.push(rule)
  @rules.size - 1
}

pub fn Stylesheet.add_declaration(edit self, take declaration: Declaration) {
  require declaration.rule < @rules.size
  require if @declarations.last() is some(last) { last.offset < declaration.offset }
  proved require has_its_values(declaration, @rules)

  @declarations.push(declaration)
}
