// Finds the declarations that never win for a list of features.
import ./cascade { Winner, matches, wins }
import ./features { Feature }
import ./profiles { Groups, Profile, are_groups, describes }
import ./scenes { Scene }
import ./selectors { Rank, too_many_conditions }
import ./stylesheet { Declaration, Stylesheet }
import ./zooms { Zoom, max_zoom }

// A scene that a declaration matches with this rank, and what wins there instead.
pub data Loss { scene: Scene, rank: Rank, winner: Winner }

// Each verdict has an example.
pub type Verdict = unmatched | overridden(Loss) | needed(Scene)

pub spec fn ever_matches(sheet: Stylesheet, declaration: Declaration, features: [Feature]) -> Bool {
  any feature in features {
    any zoom in 0..=max_zoom { matches(sheet, declaration, feature, zoom) }
  }
}

pub spec fn ever_wins(sheet: Stylesheet, declaration: Declaration, features: [Feature]) -> Bool {
  any feature in features {
    any zoom in 0..=max_zoom { wins(sheet, declaration, feature, zoom) }
  }
}

// Each verdict's example is true.
spec fn are_justified(verdicts: [Verdict], sheet: Stylesheet, features: [Feature]) -> Bool {
  verdicts.size == sheet.declarations.size and every index, declaration in sheet.declarations {
    match verdicts[index] {
      :unmatched => true
      :overridden(Loss { scene, winner, .. }) => scene.feature < features.size
        and matches(sheet, declaration, features[scene.feature], scene.zoom)
        and winner.declaration < sheet.declarations.size
        and sheet.declarations[winner.declaration].property == declaration.property
        and wins(sheet, sheet.declarations[winner.declaration], features[scene.feature], scene.zoom)
      :needed(scene) => scene.feature < features.size
        and wins(sheet, declaration, features[scene.feature], scene.zoom)
    }
  }
}

// No verdict overlooks a match or a win for this feature at this zoom.
spec fn is_accounted_for(
  verdicts: [Verdict],
  sheet: Stylesheet,
  feature: Feature,
  zoom: Zoom,
) -> Bool {
  verdicts.size == sheet.declarations.size and every index, declaration in sheet.declarations {
    (not matches(sheet, declaration, feature, zoom) or verdicts[index] is not :unmatched)
      and (not wins(sheet, declaration, feature, zoom) or verdicts[index] is :needed(_))
  }
}

// A verdict can only go from unmatched to overridden to needed.
spec fn only_rise(before: [Verdict], after: [Verdict]) -> Bool {
  before.size == after.size and every index, verdict in before {
    (verdict is :unmatched or after[index] is not :unmatched)
      and (verdict is not :needed(_) or after[index] is :needed(_))
  }
}

// Returns a verdict for each declaration.
pub fn judge(sheet: Stylesheet, features: [Feature], groups: Groups) -> List<Verdict> {
  proved require are_groups(groups, sheet, features)
  claim result.size == sheet.declarations.size
  claim every index, declaration in sheet.declarations {
    (result[index] is :overridden(_))
      == (ever_matches(sheet, declaration, features)
        and not ever_wins(sheet, declaration, features))
  }

  claim every index, declaration in sheet.declarations {
    (result[index] is :unmatched) == not ever_matches(sheet, declaration, features)
  }

  claim are_justified(result, sheet, features)
  claim never panics except [too_many_conditions, "deep recursion"]
  claim terminates

  var verdicts = List.filled(sheet.declarations.size, Verdict.unmatched)
  for profile, group in groups {
    invariant are_justified(verdicts, sheet, features)
    invariant every seen, members in groups {
      _rest.has(seen) or every index in members {
        every zoom in 0..=max_zoom { is_accounted_for(verdicts, sheet, features[index], zoom) }
      }
    }

    // The rest of the group look just like its first feature, and so have nothing to add.
    observe_feature(edit verdicts, sheet, features, group[0])
    prove every index in group {
      every zoom in 0..=max_zoom { is_accounted_for(verdicts, sheet, features[index], zoom) }
    } by {
      lookalike_is_accounted_for(
        verdicts,
        sheet,
        profile,
        features[group[0]],
        features[index],
        zoom,
      )
    }
  }

  verdicts
}

proof fn lookalike_is_accounted_for(
  verdicts: [Verdict],
  sheet: Stylesheet,
  profile: Profile,
  a: Feature,
  b: Feature,
  zoom: Zoom,
) {
  require describes(profile, sheet, a)
  require describes(profile, sheet, b)
  require is_accounted_for(verdicts, sheet, a, zoom)
  claim is_accounted_for(verdicts, sheet, b, zoom)

  prove every index, declaration in sheet.declarations {
    matches(sheet, declaration, a, zoom) == matches(sheet, declaration, b, zoom)
      and wins(sheet, declaration, a, zoom) == wins(sheet, declaration, b, zoom)
  } by {
    profiles.same_profile_same_fate(sheet, profile, a, b, index, zoom)
  }
}

fn observe_feature(
  edit verdicts: List<Verdict>,
  sheet: Stylesheet,
  features: [Feature],
  index: Size,
) {
  proved require index < features.size and are_justified(verdicts, sheet, features)
  claim are_justified(verdicts, sheet, features) and only_rise(old verdicts, verdicts)
  claim every zoom in 0..=max_zoom { is_accounted_for(verdicts, sheet, features[index], zoom) }

  for zoom in 0..=max_zoom {
    observe(edit verdicts, sheet, features, Scene { feature: index, zoom })
  }
}

fn observe(edit verdicts: List<Verdict>, sheet: Stylesheet, features: [Feature], scene: Scene) {
  proved require scene.feature < features.size and are_justified(verdicts, sheet, features)
  claim are_justified(verdicts, sheet, features) and only_rise(old verdicts, verdicts)
  claim is_accounted_for(verdicts, sheet, features[scene.feature], scene.zoom)

  outcome = cascade.run(sheet, features[scene.feature], scene.zoom)
  for index, declaration in sheet.declarations {
    rank = outcome.ranks[declaration.rule] else continue
    if verdicts[index] is :needed(_) { continue }  // One win settles it.
    if not declaration.has_value(features[scene.feature], scene.zoom) { continue }
    winner = outcome.winners[Int(declaration.property)] else panic("whatever matches has a winner")
    if winner.declaration == index {
      verdicts[index] = :needed(scene)
    } else if verdicts[index] is :unmatched {
      verdicts[index] = :overridden(Loss { scene, rank, winner })
    }
  }
}
