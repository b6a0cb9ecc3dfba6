// A stylesheet that has been read: its rules and its declarations, each in the order of the text.
import ./properties { Property }
import ./selectors { Selector }
import ./zooms { max_zoom }

// `parent` is the index of the rule that this one is nested in. Selectors aren't multiplied out
// with their parents', since nested lists would give exponentially many.
pub data Rule { parent: Size?, selectors: List<Selector> }

// A value as it's printed at each zoom, or none at a zoom that the rule's selectors exclude.
pub type ValueByZoom = List<Text?> where it.size == max_zoom + 1

// `offset` is where the declaration starts in the text, and `rule` is the index of its rule.
pub data Declaration { offset: Size, rule: Size, property: Property, values: ValueByZoom }

pub type Stylesheet {
  pub readonly rules: List<Rule> = [],
  pub readonly declarations: List<Declaration> = [],
}
  claim every index, rule in @rules {
    if rule.parent is some(parent) { parent < index }
  }
  claim every declaration in @declarations { declaration.rule < @rules.size }
  claim every later in 0..@declarations.size {
    every earlier in 0..later { @declarations[earlier].offset < @declarations[later].offset }
  }

pub fn Stylesheet.new() -> Stylesheet { Stylesheet {} }

// Returns the new rule's index.
pub fn Stylesheet.add_rule(edit self, take rule: Rule) -> Size {
  require if rule.parent is some(parent) { parent < @rules.size }

  @rules.push(rule)
  @rules.size - 1
}

pub fn Stylesheet.add_declaration(edit self, take declaration: Declaration) {
  require declaration.rule < @rules.size
  require if @declarations.last() is some(last) { last.offset < declaration.offset }

  @declarations.push(declaration)
}
