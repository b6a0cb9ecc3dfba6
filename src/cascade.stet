// The cascade: which declaration sets each property of a feature at a zoom.
import ./features { Feature }
import ./properties { Property }
import ./selectors { Rank, best_rank, too_many_conditions }
import ./stylesheet {
  Declaration, Rule, Stylesheet, admits, allows_zoom, holds, is_defined, is_in_range,
}
import ./zooms { Zoom }

// A rule matches if one of its selectors does and its parent does. Its rank is then that of its
// best matching selector plus its parent's. This gives it as (layers, attributes, zooms).
pub spec fn rule_rank(rules: [Rule], index: Int, feature: Feature, zoom: Zoom) -> (Int, Int, Int)? {
  decreases index

  rule = try rules.get(index)
  own = try best_rank(rule.selectors, feature, zoom)
  parent = rule.parent else return counts(own)
  if parent >= index { return none }  // No Stylesheet has such a rule.
  inherited = try rule_rank(rules, parent, feature, zoom)
  (inherited.0 + own.layers, inherited.1 + own.attributes, inherited.2 + own.zooms)
}

pub spec fn counts(rank: Rank) -> (Int, Int, Int) { (rank.layers, rank.attributes, rank.zooms) }

// A declaration matches where its rule does and it has a value.
pub spec fn matches(
  sheet: Stylesheet,
  declaration: Declaration,
  feature: Feature,
  zoom: Zoom,
) -> Bool {
  rule_rank(sheet.rules, declaration.rule, feature, zoom) is not none
    and is_defined(declaration, feature, zoom)
}

// Both set the same property and their rules match, `a` has a value, and it has a higher rank, or
// the same one and is later.
pub spec fn beats(
  rules: [Rule],
  a: Declaration,
  b: Declaration,
  feature: Feature,
  zoom: Zoom,
) -> Bool {
  rank_a = rule_rank(rules, a.rule, feature, zoom) else return false
  rank_b = rule_rank(rules, b.rule, feature, zoom) else return false
  a.property == b.property
    and is_defined(a, feature, zoom)
    and (rank_a > rank_b or (rank_a == rank_b and a.offset > b.offset))
}

// The declaration's rule matches and nothing beats it, so it wins if it has a value.
pub spec fn is_unbeaten(
  sheet: Stylesheet,
  declaration: Declaration,
  feature: Feature,
  zoom: Zoom,
) -> Bool {
  rule_rank(sheet.rules, declaration.rule, feature, zoom) is not none
    and every other in sheet.declarations {
      not beats(sheet.rules, other, declaration, feature, zoom)
    }
}

pub spec fn wins(
  sheet: Stylesheet,
  declaration: Declaration,
  feature: Feature,
  zoom: Zoom,
) -> Bool {
  matches(sheet, declaration, feature, zoom) and is_unbeaten(sheet, declaration, feature, zoom)
}

spec fn are_ranks(ranks: [Rank?], rules: [Rule], feature: Feature, zoom: Zoom) -> Bool {
  every index, found in ranks {
    match found {
      some(rank) => rule_rank(rules, index, feature, zoom) == counts(rank)
      none => rule_rank(rules, index, feature, zoom) is none
    }
  }
}

// Returns each rule's rank, or none for a rule that doesn't match.
fn rank_rules(sheet: Stylesheet, feature: Feature, zoom: Zoom) -> List<Rank?> {
  claim result.size == sheet.rules.size and are_ranks(result, sheet.rules, feature, zoom)

  var ranks = List<Rank?>()
  for rule in sheet.rules { ranks.push(rank_rule(rule, ranks, feature, zoom)) }

  ranks
}

fn rank_rule(rule: Rule, earlier: [Rank?], feature: Feature, zoom: Zoom) -> Rank? {
  parent = rule.parent else return best_rank(rule.selectors, feature, zoom)
  inherited = try earlier[parent]
  inherited.plus(try best_rank(rule.selectors, feature, zoom))
}

// `declaration` is an index into the stylesheet's declarations.
pub data Winner { declaration: Size, rank: Rank }

// Each leader is one of the first `count` declarations and has a value, and none of those beats it.
spec fn are_leaders(
  leaders: [Winner?],
  sheet: Stylesheet,
  ranks: [Rank?],
  count: Int,
  feature: Feature,
  zoom: Zoom,
) -> Bool {
  leaders.size == Property.all.size
    and ranks.size == sheet.rules.size
    and count <= sheet.declarations.size
    and every slot, found in leaders {
      if found is some(leader) {
        leader.declaration < count
          and Int(sheet.declarations[leader.declaration].property) == slot
          and ranks[sheet.declarations[leader.declaration].rule] == leader.rank
          and is_defined(sheet.declarations[leader.declaration], feature, zoom)
      }
    }
    and every index in 0..count {
      if ranks[sheet.declarations[index].rule] is some(rank)
          and is_defined(sheet.declarations[index], feature, zoom) {
        leaders[Int(sheet.declarations[index].property)] is some(leader)
          and (leader.rank > rank or (leader.rank == rank and leader.declaration >= index))
      }
    }
}

fn find_winners(sheet: Stylesheet, ranks: [Rank?], feature: Feature, zoom: Zoom) -> List<Winner?> {
  require ranks.size == sheet.rules.size
  claim are_leaders(result, sheet, ranks, sheet.declarations.size, feature, zoom)

  var leaders = List.filled<Winner?>(Property.all.size, none)
  for index, declaration in sheet.declarations {
    // A tie replaces the leader, since the declarations are in the order of the text.
    invariant are_leaders(leaders, sheet, ranks, index, feature, zoom)

    rank = ranks[declaration.rule] else continue
    slot = Int(declaration.property)
    if leaders[slot] is some(leader) and leader.rank > rank { continue }
    if declaration.has_value(feature, zoom) { leaders[slot] = Winner { declaration: index, rank } }
  }

  leaders
}

// `ranks` has an item for each rule, and `winners` has one for each of `Property.all`.
pub data Outcome { ranks: List<Rank?>, winners: List<Winner?> }

pub spec fn is_outcome(outcome: Outcome, sheet: Stylesheet, feature: Feature, zoom: Zoom) -> Bool {
  are_ranks(outcome.ranks, sheet.rules, feature, zoom)
    and are_leaders(outcome.winners, sheet, outcome.ranks, sheet.declarations.size, feature, zoom)
}

pub fn run(sheet: Stylesheet, feature: Feature, zoom: Zoom) -> Outcome {
  claim is_outcome(result, sheet, feature, zoom)
  claim result.ranks.size == sheet.rules.size and result.winners.size == Property.all.size
  claim every slot, found in result.winners {
    if found is some(winner) {
      winner.declaration < sheet.declarations.size
        and Int(sheet.declarations[winner.declaration].property) == slot
        and wins(sheet, sheet.declarations[winner.declaration], feature, zoom)
    }
  }

  claim every declaration in sheet.declarations {
    matches(sheet, declaration, feature, zoom)
      == (result.ranks[declaration.rule] is not none and is_defined(declaration, feature, zoom))
  }

  claim every index, declaration in sheet.declarations {
    if matches(sheet, declaration, feature, zoom) {
      result.winners[Int(declaration.property)] is some(winner)
        and wins(sheet, declaration, feature, zoom) == (winner.declaration == index)
    }
  }

  ranks = rank_rules(sheet, feature, zoom)
  winners = find_winners(sheet, ranks, feature, zoom)
  Outcome { ranks, winners }
}

// `order` has the index of each declaration of the property that matches, and each beats the rest.
pub spec fn are_standings(
  order: [Size],
  sheet: Stylesheet,
  property: Property,
  feature: Feature,
  zoom: Zoom,
) -> Bool {
  every index in order { index < sheet.declarations.size }
    and every index, declaration in sheet.declarations {
      order.has(index)
        == (declaration.property == property and matches(sheet, declaration, feature, zoom))
    }
    and every later in 0..order.size {
      every earlier in 0..later {
        beats(
          sheet.rules,
          sheet.declarations[order[earlier]],
          sheet.declarations[order[later]],
          feature,
          zoom,
        )
      }
    }
}

// Returns the declarations of a property that match: the winner, then the runner-up, and so on.
pub fn standings(
  sheet: Stylesheet,
  outcome: Outcome,
  property: Property,
  feature: Feature,
  zoom: Zoom,
) -> List<Size> {
  proved require is_outcome(outcome, sheet, feature, zoom)
  claim are_standings(result, sheet, property, feature, zoom)

  var ranked = List<(Rank, Size)>()
  for index, declaration in sheet.declarations {
    invariant every entry in ranked {
      entry.1 < index and outcome.ranks[sheet.declarations[entry.1].rule] == entry.0
    }

    invariant every entry in ranked {
      sheet.declarations[entry.1].property == property
        and is_defined(sheet.declarations[entry.1], feature, zoom)
    }

    invariant every done in 0..index {
      if sheet.declarations[done].property == property
          and matches(sheet, sheet.declarations[done], feature, zoom) {
        any entry in ranked { entry.1 == done }
      }
    }

    invariant every later in 0..ranked.size {
      every earlier in 0..later { ranked[earlier].1 != ranked[later].1 }
    }

    if declaration.property == property
        and outcome.ranks[declaration.rule] is some(rank)
        and declaration.has_value(feature, zoom) {
      ranked.push((rank, index))
    }
  }

  ranked.sort()

  prove every later in 0..ranked.size {
    every earlier in 0..later {
      beats(
        sheet.rules,
        sheet.declarations[ranked[later].1],
        sheet.declarations[ranked[earlier].1],
        feature,
        zoom,
      )
    }
  }

  order = ranked.reversed().map(((_, index)) => index)
  prove order.size == ranked.size
    and every place in 0..order.size { order[place] == ranked[ranked.size - 1 - place].1 }
  prove every place, entry in ranked { order[ranked.size - 1 - place] == entry.1 }
  order
}

// A property is set if any declaration of it matches, and then it has the winner's value.
pub spec fn is_drawn_as(sheet: Stylesheet, feature: Feature, zoom: Zoom, values: [Text?]) -> Bool {
  values.size == Property.all.size
    and every declaration in sheet.declarations {
      if matches(sheet, declaration, feature, zoom) {
        values[Int(declaration.property)] is not none
      }
    }
    and every slot, value in values {
      value is none or any declaration in sheet.declarations {
        Int(declaration.property) == slot
          and wins(sheet, declaration, feature, zoom)
          and value == declaration.value(feature, zoom)
      }
    }
}

// Returns the value of each property in `Property.all`, or none if no declaration of it matches.
pub fn resolve(sheet: Stylesheet, feature: Feature, zoom: Zoom) -> List<Text?> {
  claim is_drawn_as(sheet, feature, zoom, result)
  claim never panics except [too_many_conditions, "deep recursion"]
  claim terminates

  // A rule that matches allows the zoom, so its fixed declarations have values there.
  prove every index in 0..sheet.rules.size {
    if rule_rank(sheet.rules, index, feature, zoom) is not none {
      allows_zoom(sheet.rules, index, zoom)
    }
  } by {
    match_is_allowed(sheet.rules, index, feature, zoom)
  }

  run(sheet, feature, zoom).winners.map(found => {
    winner = try found
    sheet.declarations[winner.declaration].value(feature, zoom) else panic("a winner has a value")
  })
}

pub proof fn winner_is_unique(
  sheet: Stylesheet,
  a: Declaration,
  b: Declaration,
  feature: Feature,
  zoom: Zoom,
) {
  require holds(sheet, a) and holds(sheet, b) and a.property == b.property
  require wins(sheet, a, feature, zoom) and wins(sheet, b, feature, zoom)
  claim identical(a, b)
}

pub proof fn match_has_value(sheet: Stylesheet, index: Size, feature: Feature, zoom: Zoom) {
  require index < sheet.declarations.size
    and matches(sheet, sheet.declarations[index], feature, zoom)
  claim sheet.declarations[index].value(feature, zoom) is not none

  match_is_allowed(sheet.rules, sheet.declarations[index].rule, feature, zoom)
}

// The harm that skipping a zoom on loading must never do: leave a value that reads no attribute
// missing or out of range for a feature that gets there.
pub proof fn fixed_value_is_in_range(sheet: Stylesheet, index: Size, feature: Feature, zoom: Zoom) {
  require index < sheet.declarations.size

  spec declaration = sheet.declarations[index]

  require declaration.definition is :fixed(_)
  require rule_rank(sheet.rules, declaration.rule, feature, zoom) is not none

  claim declaration.value(feature, zoom) is some(text) and is_in_range(text, declaration.property)

  match_is_allowed(sheet.rules, declaration.rule, feature, zoom)
}

proof fn match_is_allowed(rules: [Rule], index: Int, feature: Feature, zoom: Zoom) {
  decreases index
  claim if rule_rank(rules, index, feature, zoom) is not none {
    admits(rules, index, feature.layer, zoom) and allows_zoom(rules, index, zoom)
  }

  if rules.get(index)?.parent is some(parent) and parent < index {
    match_is_allowed(rules, parent, feature, zoom)
  }
}
