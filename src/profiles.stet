// Tells when two features look the same to a stylesheet, so that only one has to be checked.
import ./cascade { rule_rank }
import ./features { Feature }
import ./selectors { best_rank }
import ./stylesheet { Rule, Stylesheet }
import ./zooms { Zoom }

// The selectors that a feature fits, leaving out the rules that are nested in one that it doesn't.
// Each is given by its rule's index and its own.
pub type Profile = List<(Int, Int)>

spec fn fits_rule(rules: [Rule], index: Int, feature: Feature) -> Bool {
  decreases index

  rule = rules.get(index) else return false
  any selector in rule.selectors { selector.fits(feature) }
    and if rule.parent is some(parent) {
      parent < index and fits_rule(rules, parent, feature)
    } else {
      true
    }
}

spec fn reaches(rules: [Rule], rule: Rule, feature: Feature) -> Bool {
  if rule.parent is some(parent) { fits_rule(rules, parent, feature) } else { true }
}

// `profile` is right about the first `count` rules.
pub spec fn describes(profile: [(Int, Int)], rules: [Rule], count: Int, feature: Feature) -> Bool {
  count <= rules.size and every index in 0..count {
    every position, selector in rules[index].selectors {
      profile.has((index, position))
        == (reaches(rules, rules[index], feature) and selector.fits(feature))
    }
  }
}

pub fn profile_of(sheet: Stylesheet, feature: Feature) -> Profile {
  claim describes(result, sheet.rules, sheet.rules.size, feature)

  var profile: Profile = [], fitted = List<Bool>()
  for index, rule in sheet.rules {
    invariant fitted.size == index
    invariant every done, fits in fitted { fits == fits_rule(sheet.rules, done, feature) }
    invariant every entry in profile { entry.0 < index }

    // A parent comes before its children, so each rule is settled when the loop reaches it.
    invariant describes(profile, sheet.rules, index, feature)

    is_reached = if rule.parent is some(parent) { fitted[parent] } else { true }
    fitted.push(is_reached and add_selectors(edit profile, index, rule, feature))
  }

  profile
}

// Returns whether the feature fits any of the rule's selectors.
fn add_selectors(edit profile: Profile, index: Int, rule: Rule, feature: Feature) -> Bool {
  claim result == any selector in rule.selectors { selector.fits(feature) }
  claim every entry: (Int, Int) {
    profile.has(entry)
      == ((old profile).has(entry)
        or (entry.0 == index
          and 0 <= entry.1 < rule.selectors.size
          and rule.selectors[entry.1].fits(feature)))
  }

  var fits_any = false
  for position, selector in rule.selectors {
    if selector.fits(feature) {
      profile.push((index, position))
      fits_any = true
    }
  }

  fits_any
}

pub proof fn same_profile_same_rank(
  sheet: Stylesheet,
  profile: [(Int, Int)],
  a: Feature,
  b: Feature,
  index: Int,
  zoom: Zoom,
) {
  require describes(profile, sheet.rules, sheet.rules.size, a)
  require describes(profile, sheet.rules, sheet.rules.size, b)
  require 0 <= index < sheet.rules.size
  decreases index
  claim rule_rank(sheet.rules, index, a, zoom) == rule_rank(sheet.rules, index, b, zoom)
  claim if rule_rank(sheet.rules, index, a, zoom) is not none {
    fits_rule(sheet.rules, index, a) and fits_rule(sheet.rules, index, b)
  }

  rule = sheet.rules[index]
  if rule.parent is some(parent) { same_profile_same_rank(sheet, profile, a, b, parent, zoom) }
}
