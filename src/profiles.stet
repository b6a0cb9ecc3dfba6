// Tells when two features look the same to a stylesheet, so that only one has to be checked.
import ./cascade { are_standings, beats, is_unbeaten, matches, rule_rank, wins }
import ./features { Feature }
import ./formulas { ZoomSet }
import ./properties { Property }
import ./selectors { best_rank }
import ./stylesheet { Rule, Stylesheet, are_formulas, is_defined }
import ./zooms { Zoom, max_zoom }

// `selectors` are those that a feature fits, leaving out the rules that are nested in one that it
// doesn't. Each is given by its rule's index and its own. `formulas` are the declarations in the
// rules that it fits that read attributes, by index, with the zooms at which each has a value. The
// values themselves decide nothing, so features with different names can share a profile.
pub data Profile { selectors: List<(Int, Int)>, formulas: List<(Size, ZoomSet)> }

spec fn fits_rule(rules: [Rule], index: Int, feature: Feature) -> Bool {
  decreases index

  rule = rules.get(index) else return false
  any selector in rule.selectors { selector.fits(feature) }
    and if rule.parent is some(parent) {
      parent < index and fits_rule(rules, parent, feature)
    } else {
      true
    }
}

spec fn reaches(rules: [Rule], rule: Rule, feature: Feature) -> Bool {
  if rule.parent is some(parent) { fits_rule(rules, parent, feature) } else { true }
}

// `selectors` is right about the first `count` rules.
spec fn are_fitted(selectors: [(Int, Int)], rules: [Rule], count: Int, feature: Feature) -> Bool {
  count <= rules.size and every index in 0..count {
    every position, selector in rules[index].selectors {
      selectors.has((index, position))
        == (reaches(rules, rules[index], feature) and selector.fits(feature))
    }
  }
}

// The entry says at just which zooms its declaration has a value.
spec fn is_true_of(entry: (Size, ZoomSet), sheet: Stylesheet, feature: Feature) -> Bool {
  entry.0 < sheet.declarations.size and every zoom in 0..=max_zoom {
    entry.1[zoom] == is_defined(sheet.declarations[entry.0], feature, zoom)
  }
}

pub spec fn describes(profile: Profile, sheet: Stylesheet, feature: Feature) -> Bool {
  are_fitted(profile.selectors, sheet.rules, sheet.rules.size, feature)
    and every entry in profile.formulas { is_true_of(entry, sheet, feature) }
    and every index, declaration in sheet.declarations {
      if declaration.definition is :formula(_)
          and fits_rule(sheet.rules, declaration.rule, feature) {
        any entry in profile.formulas { entry.0 == index }
      }
    }
}

fn profile_of(sheet: Stylesheet, formulas: [Size], feature: Feature) -> Profile {
  proved require are_formulas(formulas, sheet)
  claim describes(result, sheet, feature)

  var selectors = List<(Int, Int)>(), fitted = List<Bool>()
  for index, rule in sheet.rules {
    invariant fitted.size == index
    invariant every done, fits in fitted { fits == fits_rule(sheet.rules, done, feature) }
    invariant every entry in selectors { entry.0 < index }

    // A parent comes before its children, so each rule is settled when the loop reaches it.
    invariant are_fitted(selectors, sheet.rules, index, feature)

    is_reached = if rule.parent is some(parent) { fitted[parent] } else { true }
    fitted.push(is_reached and add_selectors(edit selectors, index, rule, feature))
  }

  var profile = Profile { selectors, formulas: [] }
  for index in formulas {
    declaration = sheet.declarations[index]
    if fitted[declaration.rule] and declaration.definition is :formula(formula) {
      profile.formulas.push((index, formula.zooms_with_value(declaration.property.domain, feature)))
    }
  }

  profile
}

// Returns whether the feature fits any of the rule's selectors.
fn add_selectors(
  edit selectors: List<(Int, Int)>,
  index: Int,
  rule: Rule,
  feature: Feature,
) -> Bool {
  claim result == any selector in rule.selectors { selector.fits(feature) }
  claim every entry: (Int, Int) {
    selectors.has(entry)
      == ((old selectors).has(entry)
        or (entry.0 == index
          and 0 <= entry.1 < rule.selectors.size
          and rule.selectors[entry.1].fits(feature)))
  }

  var fits_any = false
  for position, selector in rule.selectors {
    if selector.fits(feature) {
      selectors.push((index, position))
      fits_any = true
    }
  }

  fits_any
}

pub spec fn is_group(
  profile: Profile,
  group: [Size],
  sheet: Stylesheet,
  features: [Feature],
) -> Bool {
  group.size > 0 and every index in group {
    index < features.size and describes(profile, sheet, features[index])
  }
}

// The indexes of the features that have each profile.
pub type Groups = Map<Profile, List<Size>>

pub spec fn are_groups(groups: Groups, sheet: Stylesheet, features: [Feature]) -> Bool {
  every profile, group in groups { is_group(profile, group, sheet, features) }
    and every index in 0..features.size {
      any _, group in groups { group.has(index) }
    }
}

// The groups are in the order of their first features, and each is in the order of the file.
pub fn lookalikes(sheet: Stylesheet, features: [Feature]) -> Groups {
  claim are_groups(result, sheet, features)

  formulas = sheet.formulas()
  var groups = Map<Profile, List<Size>>()
  for index, feature in features {
    groups.get_or_insert(profile_of(sheet, formulas, feature), []).push(index)
  }

  groups
}

pub proof fn same_profile_same_rank(
  sheet: Stylesheet,
  profile: Profile,
  a: Feature,
  b: Feature,
  index: Int,
  zoom: Zoom,
) {
  require describes(profile, sheet, a)
  require describes(profile, sheet, b)
  require 0 <= index < sheet.rules.size
  decreases index
  claim rule_rank(sheet.rules, index, a, zoom) == rule_rank(sheet.rules, index, b, zoom)
  claim if rule_rank(sheet.rules, index, a, zoom) is not none {
    fits_rule(sheet.rules, index, a) and fits_rule(sheet.rules, index, b)
  }

  rule = sheet.rules[index]
  if rule.parent is some(parent) { same_profile_same_rank(sheet, profile, a, b, parent, zoom) }
}

// A profile shows every value that's lacking in a rule that matches.
pub proof fn lacking_value_is_seen(
  sheet: Stylesheet,
  profile: Profile,
  feature: Feature,
  index: Size,
  zoom: Zoom,
) {
  require describes(profile, sheet, feature) and index < sheet.declarations.size

  spec declaration = sheet.declarations[index]
  claim rule_rank(sheet.rules, declaration.rule, feature, zoom) is none
    or is_defined(declaration, feature, zoom)
    or any entry in profile.formulas { entry.0 == index and not entry.1[zoom] }

  same_profile_same_rank(sheet, profile, feature, feature, declaration.rule, zoom)
}

proof fn same_profile_same_match(
  sheet: Stylesheet,
  profile: Profile,
  a: Feature,
  b: Feature,
  index: Int,
  zoom: Zoom,
) {
  require describes(profile, sheet, a) and describes(profile, sheet, b)
  require 0 <= index < sheet.declarations.size
  claim matches(sheet, sheet.declarations[index], a, zoom)
    == matches(sheet, sheet.declarations[index], b, zoom)

  same_profile_same_rank(sheet, profile, a, b, sheet.declarations[index].rule, zoom)
}

pub proof fn same_profile_same_fate(
  sheet: Stylesheet,
  profile: Profile,
  a: Feature,
  b: Feature,
  index: Int,
  zoom: Zoom,
) {
  require describes(profile, sheet, a) and describes(profile, sheet, b)
  require 0 <= index < sheet.declarations.size

  spec declaration = sheet.declarations[index]
  claim matches(sheet, declaration, a, zoom) == matches(sheet, declaration, b, zoom)
  claim wins(sheet, declaration, a, zoom) == wins(sheet, declaration, b, zoom)
  claim is_unbeaten(sheet, declaration, a, zoom) == is_unbeaten(sheet, declaration, b, zoom)

  same_profile_same_rank(sheet, profile, a, b, declaration.rule, zoom)
  prove every position, other in sheet.declarations {
    beats(sheet.rules, other, declaration, a, zoom)
      == beats(sheet.rules, other, declaration, b, zoom)
  } by {
    same_profile_same_rank(sheet, profile, a, b, other.rule, zoom)
    same_profile_same_match(sheet, profile, a, b, position, zoom)
  }
}

pub proof fn same_profile_same_standings(
  sheet: Stylesheet,
  profile: Profile,
  a: Feature,
  b: Feature,
  order: [Size],
  property: Property,
  zoom: Zoom,
) {
  require describes(profile, sheet, a) and describes(profile, sheet, b)
  require are_standings(order, sheet, property, a, zoom)
  claim are_standings(order, sheet, property, b, zoom)

  prove every index, declaration in sheet.declarations {
    matches(sheet, declaration, a, zoom) == matches(sheet, declaration, b, zoom)
      and rule_rank(sheet.rules, declaration.rule, a, zoom)
        == rule_rank(sheet.rules, declaration.rule, b, zoom)
  } by {
    same_profile_same_rank(sheet, profile, a, b, declaration.rule, zoom)
    same_profile_same_match(sheet, profile, a, b, index, zoom)
  }
}
