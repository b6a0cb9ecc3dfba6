// Finds, for `check`, the earliest scene in which `resolve` would warn about a declaration.
part bad_data_proofs

import ./cascade { Outcome, is_outcome }
import ./features { Feature }
import ./profiles { Groups, Profile, are_groups, is_group }
import ./scenes { Scene }
import ./stylesheet { Declaration, Stylesheet }
import ./warnings { counts_against, is_ahead_of_winner, misses_win }
import ./zooms { max_zoom }

// If the feature at this position counts at any zoom, `found` is that scene or an earlier one.
spec fn is_searched(
  found: Scene?,
  sheet: Stylesheet,
  declaration: Declaration,
  features: [Feature],
  position: Int,
) -> Bool {
  0 <= position < features.size and every zoom in 0..=max_zoom {
    if counts_against(sheet, declaration, features[position], zoom) {
      found is some(scene)
        and (scene.feature < position or (scene.feature == position and scene.zoom <= zoom))
    }
  }
}

// A scene that's found is the lowest zoom at which its feature counts.
spec fn is_justified(
  found: Scene?,
  sheet: Stylesheet,
  declaration: Declaration,
  features: [Feature],
) -> Bool {
  scene = found else return true
  is_searched(found, sheet, declaration, features, scene.feature)
    and counts_against(sheet, declaration, features[scene.feature], scene.zoom)
}

// `found` is the earliest feature that counts at any zoom, at its lowest such zoom. It's none only
// if no feature ever counts.
pub spec fn is_earliest(
  found: Scene?,
  sheet: Stylesheet,
  declaration: Declaration,
  features: [Feature],
) -> Bool {
  is_justified(found, sheet, declaration, features) and every position in 0..features.size {
    is_searched(found, sheet, declaration, features, position)
  }
}

// Returns an item for each declaration. For those that are wanted, it's the earliest scene that
// `resolve` would warn of.
pub fn find_earliest(
  sheet: Stylesheet,
  features: [Feature],
  groups: Groups,
  wanted: [Bool],
) -> List<Scene?> {
  proved require are_groups(groups, sheet, features) and wanted.size == sheet.declarations.size
  claim result.size == sheet.declarations.size
  claim every index, declaration in sheet.declarations {
    if wanted[index] { is_earliest(result[index], sheet, declaration, features) }
  }

  var scenes = List.filled<Scene?>(wanted.size, none)
  for profile, group in groups {
    invariant are_justified(scenes, sheet, features)
    invariant every seen, members in groups {
      _rest.has(seen) or is_group_searched(scenes, sheet, features, wanted, members)
    }

    search_group(edit scenes, sheet, features, wanted, profile, group)
  }

  scenes
}

// The features in a group miss the same wins, so the cascade runs just once for them all.
fn search_group(
  edit scenes: List<Scene?>,
  sheet: Stylesheet,
  features: [Feature],
  wanted: [Bool],
  profile: Profile,
  group: [Size],
) {
  proved require is_group(profile, group, sheet, features) and wanted.size == scenes.size
  proved require are_justified(scenes, sheet, features)
  claim are_justified(scenes, sheet, features) and are_no_later(scenes, old scenes)
  claim is_group_searched(scenes, sheet, features, wanted, group)

  lacking = profile.formulas.filter(((index, has_value)) => wanted[index] and has_value.has(false))
  proof missed_win_is_in_profile(sheet, features, profile, group)
  if lacking.is_empty() { return }

  outcomes = List.filled_by(max_zoom + 1, zoom => cascade.run(sheet, features[group[0]], zoom))
  for done, (index, _) in lacking {
    invariant are_justified(scenes, sheet, features) and are_no_later(scenes, old scenes)
    invariant every entry in lacking[..done] {
      are_searched(scenes[entry.0], sheet, sheet.declarations[entry.0], features, group)
    }

    missed = outcomes.map(outcome => is_ahead_of_winner(sheet, index, outcome))
    proof lookalikes_miss_alike(sheet, features, profile, group, index, outcomes, missed)
    search_members(edit scenes[index], sheet, sheet.declarations[index], features, group, missed)
  }
}

// Lookalikes can still differ in why they have no value, so each has to be looked at.
fn search_members(
  edit found: Scene?,
  sheet: Stylesheet,
  declaration: Declaration,
  features: [Feature],
  group: [Size],
  missed: [Bool],
) {
  proved require are_missed_wins(missed, sheet, declaration, features, group)
  proved require is_justified(found, sheet, declaration, features)
  claim is_justified(found, sheet, declaration, features) and is_no_later(found, old found)
  claim are_searched(found, sheet, declaration, features, group)

  :formula(formula) = declaration.definition else return
  for done, member in group {
    invariant is_justified(found, sheet, declaration, features) and is_no_later(found, old found)
    invariant are_searched(found, sheet, declaration, features, group[..done])

    if found is some(scene) and scene.feature <= member { continue }
    if formula.first_blamed(features[member], missed) is some(zoom) {
      found = Scene { feature: member, zoom }
    }
  }
}
