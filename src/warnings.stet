// Finds the features whose attributes cost a declaration a win.
import ./cascade { Outcome, is_outcome, is_unbeaten }
import ./features { Feature }
import ./formulas { is_to_blame }
import ./profiles { Groups, Profile, are_groups, is_group }
import ./scenes { Scene }
import ./stylesheet { Declaration, Stylesheet, is_defined }
import ./zooms { Zoom, max_zoom }

// The declaration has no value, but would have won with one.
spec fn misses_win(
  sheet: Stylesheet,
  declaration: Declaration,
  feature: Feature,
  zoom: Zoom,
) -> Bool {
  not is_defined(declaration, feature, zoom) and is_unbeaten(sheet, declaration, feature, zoom)
}

// It misses a win, and the feature's data is to blame.
pub spec fn counts_against(
  sheet: Stylesheet,
  declaration: Declaration,
  feature: Feature,
  zoom: Zoom,
) -> Bool {
  misses_win(sheet, declaration, feature, zoom)
    and declaration.definition is :formula(formula)
    and is_to_blame(formula, feature, zoom)
}

// How many features count against a declaration, and the index of the earliest.
pub data Tally { count: Size = 0, first: Size? = none }

spec fn is_tally(
  tally: Tally,
  sheet: Stylesheet,
  declaration: Declaration,
  features: [Feature],
  zoom: Zoom,
) -> Bool {
  tally.count == features.count(feature => counts_against(sheet, declaration, feature, zoom))
    and tally.first
      == features.find_where(feature => counts_against(sheet, declaration, feature, zoom))
}

// Returns a tally for each declaration.
pub fn tally(sheet: Stylesheet, features: [Feature], zoom: Zoom) -> List<Tally> {
  claim result.size == sheet.declarations.size
  claim every index, declaration in sheet.declarations {
    is_tally(result[index], sheet, declaration, features, zoom)
  }

  var tallies = List.filled(sheet.declarations.size, Tally {})
  formulas = sheet.formulas()
  if formulas.is_empty() { return tallies }

  for position, feature in features {
    outcome = cascade.run(sheet, feature, zoom)
    for done, index in formulas {
      // Each tally is right for the earlier features, and those that are done count this one too.
      invariant every each, declaration in sheet.declarations {
        is_tally(
          tallies[each],
          sheet,
          declaration,
          features[..if formulas[..done].has(each) { position + 1 } else { position }],
          zoom,
        )
      }

      if is_counted(sheet, index, outcome, feature, zoom) {
        tallies[index] = Tally {
          count: tallies[index].count + 1,
          first: tallies[index].first else position,
        }
      }
    }
  }

  tallies
}

fn is_counted(
  sheet: Stylesheet,
  index: Size,
  outcome: Outcome,
  feature: Feature,
  zoom: Zoom,
) -> Bool {
  proved require index < sheet.declarations.size and is_outcome(outcome, sheet, feature, zoom)
  claim result == counts_against(sheet, sheet.declarations[index], feature, zoom)

  is_ahead_of_winner(sheet, index, outcome)
    and sheet.declarations[index].definition is :formula(formula)
    and formula.blames_data(feature, zoom)
}

// Only a declaration with no value can be ahead of the winner.
fn is_ahead_of_winner(sheet: Stylesheet, index: Size, outcome: Outcome) -> Bool {
  declaration = sheet.declarations[index]
  rank = outcome.ranks[declaration.rule] else return false
  winner = outcome.winners[Int(declaration.property)] else return true
  rank > winner.rank or (rank == winner.rank and index > winner.declaration)
}

proof fn ahead_misses_win(
  sheet: Stylesheet,
  index: Size,
  outcome: Outcome,
  feature: Feature,
  zoom: Zoom,
) {
  require index < sheet.declarations.size and is_outcome(outcome, sheet, feature, zoom)
  claim is_ahead_of_winner(sheet, index, outcome)
    == misses_win(sheet, sheet.declarations[index], feature, zoom)
}

// If the feature at this position counts at any zoom, `found` is that scene or an earlier one.
spec fn is_searched(
  found: Scene?,
  sheet: Stylesheet,
  declaration: Declaration,
  features: [Feature],
  position: Int,
) -> Bool {
  0 <= position < features.size and every zoom in 0..=max_zoom {
    if counts_against(sheet, declaration, features[position], zoom) {
      found is some(scene)
        and (scene.feature < position or (scene.feature == position and scene.zoom <= zoom))
    }
  }
}

// A scene that's found is the lowest zoom at which its feature counts.
spec fn is_justified(
  found: Scene?,
  sheet: Stylesheet,
  declaration: Declaration,
  features: [Feature],
) -> Bool {
  scene = found else return true
  is_searched(found, sheet, declaration, features, scene.feature)
    and counts_against(sheet, declaration, features[scene.feature], scene.zoom)
}

// `found` is the earliest feature that counts at any zoom, at its lowest such zoom. It's none only
// if no feature ever counts.
pub spec fn is_earliest(
  found: Scene?,
  sheet: Stylesheet,
  declaration: Declaration,
  features: [Feature],
) -> Bool {
  is_justified(found, sheet, declaration, features) and every position in 0..features.size {
    is_searched(found, sheet, declaration, features, position)
  }
}

spec fn is_no_later(after: Scene?, before: Scene?) -> Bool {
  if before is some(was) {
    after is some(now) and (now == was or now.feature < was.feature)
  } else {
    true
  }
}

// Returns an item for each declaration. For those that are wanted, it's the earliest scene that
// `resolve` would warn of.
pub fn find_earliest(
  sheet: Stylesheet,
  features: [Feature],
  groups: Groups,
  wanted: [Bool],
) -> List<Scene?> {
  proved require are_groups(groups, sheet, features) and wanted.size == sheet.declarations.size
  claim result.size == sheet.declarations.size
  claim every index, declaration in sheet.declarations {
    if wanted[index] { is_earliest(result[index], sheet, declaration, features) }
  }

  var scenes = List.filled<Scene?>(wanted.size, none)
  for profile, group in groups {
    invariant are_justified(scenes, sheet, features)
    invariant every seen, members in groups {
      _rest.has(seen) or is_group_searched(scenes, sheet, features, wanted, members)
    }

    search_group(edit scenes, sheet, features, wanted, profile, group)
  }

  scenes
}

spec fn are_justified(scenes: [Scene?], sheet: Stylesheet, features: [Feature]) -> Bool {
  scenes.size == sheet.declarations.size and every index, declaration in sheet.declarations {
    is_justified(scenes[index], sheet, declaration, features)
  }
}

spec fn is_group_searched(
  scenes: [Scene?],
  sheet: Stylesheet,
  features: [Feature],
  wanted: [Bool],
  group: [Size],
) -> Bool {
  scenes.size == sheet.declarations.size and every index, declaration in sheet.declarations {
    if wanted.get(index) == true {
      every member in group {
        is_searched(scenes[index], sheet, declaration, features, member)
      }
    }
  }
}

// The features in a group miss the same wins, so the cascade runs just once for them all.
fn search_group(
  edit scenes: List<Scene?>,
  sheet: Stylesheet,
  features: [Feature],
  wanted: [Bool],
  profile: Profile,
  group: [Size],
) {
  proved require is_group(profile, group, sheet, features) and wanted.size == scenes.size
  proved require are_justified(scenes, sheet, features)
  claim are_justified(scenes, sheet, features)
    and is_group_searched(scenes, sheet, features, wanted, group)
  claim every index, found in scenes { is_no_later(found, (old scenes)[index]) }

  lacking = profile.formulas.filter(((index, has_value)) => wanted[index] and has_value.has(false))
  prove every index, declaration in sheet.declarations {
    every member in group {
      every zoom in 0..=max_zoom {
        if wanted[index] and misses_win(sheet, declaration, features[member], zoom) {
          any entry in lacking { entry.0 == index }
        }
      }
    }
  } by {
    profiles.lacking_value_is_seen(sheet, profile, features[member], index, zoom)
  }

  if lacking.is_empty() { return }

  first = features[group[0]]
  outcomes = List.filled_by(max_zoom + 1, zoom => cascade.run(sheet, first, zoom))
  for done, (index, _) in lacking {
    invariant are_justified(scenes, sheet, features)
    invariant every each, found in scenes { is_no_later(found, (old scenes)[each]) }
    invariant every entry in lacking[..done] {
      every member in group {
        is_searched(scenes[entry.0], sheet, sheet.declarations[entry.0], features, member)
      }
    }

    missed = outcomes.map(outcome => is_ahead_of_winner(sheet, index, outcome))
    prove every member in group {
      every zoom in 0..=max_zoom {
        missed[zoom] == misses_win(sheet, sheet.declarations[index], features[member], zoom)
      }
    } by {
      ahead_misses_win(sheet, index, outcomes[zoom], first, zoom)
      profiles.same_profile_same_fate(sheet, profile, first, features[member], index, zoom)
    }

    search_members(edit scenes[index], sheet, index, features, group, missed)
  }
}

// Lookalikes can still differ in why they have no value, so each has to be looked at.
fn search_members(
  edit found: Scene?,
  sheet: Stylesheet,
  index: Size,
  features: [Feature],
  group: [Size],
  missed: [Bool],
) {
  proved require index < sheet.declarations.size and missed.size == max_zoom + 1

  spec declaration = sheet.declarations[index]
  proved require is_justified(found, sheet, declaration, features)
  proved require every member in group {
    member < features.size and every zoom in 0..=max_zoom {
      missed[zoom] == misses_win(sheet, declaration, features[member], zoom)
    }
  }

  claim is_justified(found, sheet, declaration, features) and is_no_later(found, old found)
  claim every member in group { is_searched(found, sheet, declaration, features, member) }

  :formula(formula) = sheet.declarations[index].definition else return
  for done, member in group {
    invariant is_justified(found, sheet, declaration, features) and is_no_later(found, old found)
    invariant every earlier in group[..done] {
      is_searched(found, sheet, declaration, features, earlier)
    }

    if found is some(scene) and scene.feature <= member { continue }
    if formula.first_blamed(features[member], missed) is some(zoom) {
      found = Scene { feature: member, zoom }
    }
  }
}
