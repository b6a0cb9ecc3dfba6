// Finds the declarations that win, but only ever repeat the value that they beat.
part redundancy_proofs

import ./cascade { are_standings, beats, is_drawn_as, matches, wins }
import ./contests { Contest, Entrant, is_unchanged, is_well_formed }
import ./features { Feature }
import ./overrides { Verdict, ever_wins }
import ./profiles { Groups, Profile, are_groups, is_group }
import ./properties { Property }
import ./scenes { Scene }
import ./selectors { too_many_conditions }
import ./stylesheet { Declaration, Stylesheet, holds }
import ./zooms { Zoom, max_zoom }

// `other` is the best of the declarations of that property that match, apart from `winner`.
spec fn is_runner_up(
  sheet: Stylesheet,
  other: Declaration,
  winner: Declaration,
  feature: Feature,
  zoom: Zoom,
) -> Bool {
  other.offset != winner.offset
    and other.property == winner.property
    and matches(sheet, other, feature, zoom)
    and every third in sheet.declarations {
      third.offset == winner.offset or not beats(sheet.rules, third, other, feature, zoom)
    }
}

spec fn repeats(sheet: Stylesheet, winner: Declaration, feature: Feature, zoom: Zoom) -> Bool {
  any other in sheet.declarations {
    is_runner_up(sheet, other, winner, feature, zoom)
      and other.value(feature, zoom) == winner.value(feature, zoom)
  }
}

// It wins somewhere, and wherever it wins there's a runner-up that's printed the same.
pub spec fn is_redundant(sheet: Stylesheet, declaration: Declaration, features: [Feature]) -> Bool {
  ever_wins(sheet, declaration, features) and every feature in features {
    every zoom in 0..=max_zoom {
      if wins(sheet, declaration, feature, zoom) { repeats(sheet, declaration, feature, zoom) }
    }
  }
}

// It stays when the chosen redundant declarations are deleted, along with those that never win.
pub spec fn is_kept(sheet: Stylesheet, features: [Feature], chosen: [Repeat?], index: Int) -> Bool {
  0 <= index < sheet.declarations.size
    and index < chosen.size
    and chosen[index] is none
    and ever_wins(sheet, sheet.declarations[index], features)
}

// The best of the declarations that are kept, which may be the winner, gives the winner's value.
pub spec fn has_heir(
  sheet: Stylesheet,
  features: [Feature],
  chosen: [Repeat?],
  winner: Declaration,
  feature: Feature,
  zoom: Zoom,
) -> Bool {
  any index, heir in sheet.declarations {
    is_kept(sheet, features, chosen, index)
      and heir.property == winner.property
      and matches(sheet, heir, feature, zoom)
      and heir.value(feature, zoom) == winner.value(feature, zoom)
      and every position, other in sheet.declarations {
        not (is_kept(sheet, features, chosen, position)
          and beats(sheet.rules, other, heir, feature, zoom))
      }
  }
}

pub spec fn keeps_every_value(sheet: Stylesheet, features: [Feature], chosen: [Repeat?]) -> Bool {
  every feature in features {
    every zoom in 0..=max_zoom {
      every winner in sheet.declarations {
        if wins(sheet, winner, feature, zoom) {
          has_heir(sheet, features, chosen, winner, feature, zoom)
        }
      }
    }
  }
}

// A scene that a declaration wins, the index of the runner-up, and the value that both give.
pub data Repeat { scene: Scene, runner_up: Size, value: Text }

pub spec fn is_example(
  repeat: Repeat,
  sheet: Stylesheet,
  declaration: Declaration,
  features: [Feature],
) -> Bool {
  repeat.scene.feature < features.size
    and repeat.runner_up < sheet.declarations.size
    and wins(sheet, declaration, features[repeat.scene.feature], repeat.scene.zoom)
}

// What a declaration's wins have shown so far. `repeats` has the first of them.
type Evidence = no_win | repeats(Repeat) | differs

// `contests` has one for each win that was a repeat, though many wins give the same one.
data Survey { evidence: List<Evidence>, contests: Set<Contest> }

// A verdict is `needed` exactly if its declaration wins somewhere.
pub spec fn are_right_about_winners(
  verdicts: [Verdict],
  sheet: Stylesheet,
  features: [Feature],
) -> Bool {
  verdicts.size == sheet.declarations.size and every index, declaration in sheet.declarations {
    (verdicts[index] is :needed(_)) == ever_wins(sheet, declaration, features)
  }
}

// Chooses redundant declarations that are safe to delete along with those that never win, so some
// may be left out. Returns an example for each one that's chosen, and none for the others.
pub fn find(
  sheet: Stylesheet,
  features: [Feature],
  groups: Groups,
  verdicts: [Verdict],
) -> List<Repeat?> {
  proved require are_groups(groups, sheet, features)
  proved require are_right_about_winners(verdicts, sheet, features)
  claim result.size == sheet.declarations.size
  claim every index, declaration in sheet.declarations {
    if result[index] is some(repeat) {
      is_redundant(sheet, declaration, features)
        and is_example(repeat, sheet, declaration, features)
    }
  }

  claim keeps_every_value(sheet, features, result)
  claim never panics except [too_many_conditions, "deep recursion"]
  claim terminates

  survey = take_survey(sheet, features, groups, verdicts)
  candidates = survey.evidence.map(found => found is :repeats(_))
  all_contests = survey.contests.keys()
  is_chosen = contests.choose_deletions(all_contests, candidates)
  chosen: List<Repeat?> = List.filled_by(
    is_chosen.size,
    index => if is_chosen[index] and survey.evidence[index] is :repeats(repeat) {
      repeat
    } else {
      none
    },
  )

  prove every feature in features {
    every zoom in 0..=max_zoom {
      every index, winner in sheet.declarations {
        if wins(sheet, winner, feature, zoom) {
          has_heir(sheet, features, chosen, winner, feature, zoom)
        }
      }
    }
  } by {
    if wins(sheet, winner, feature, zoom) {
      settled_has_heir(survey, sheet, features, verdicts, is_chosen, chosen, index, feature, zoom)
    }
  }

  chosen
}

fn take_survey(
  sheet: Stylesheet,
  features: [Feature],
  groups: Groups,
  verdicts: [Verdict],
) -> Survey {
  proved require are_groups(groups, sheet, features)
  proved require are_right_about_winners(verdicts, sheet, features)
  claim is_sound(result, sheet, features)
  claim every feature in features {
    every zoom in 0..=max_zoom { are_winners_settled(result, sheet, verdicts, feature, zoom) }
  }

  var survey = Survey { evidence: List.filled(verdicts.size, Evidence.no_win), contests: Set() }
  for profile, group in groups {
    invariant is_sound(survey, sheet, features)
    invariant every seen, members in groups {
      _rest.has(seen) or every index in members {
        every zoom in 0..=max_zoom {
          are_winners_settled(survey, sheet, verdicts, features[index], zoom)
        }
      }
    }

    observe_group(edit survey, sheet, features, verdicts, profile, group)
  }

  survey
}

fn observe_group(
  edit survey: Survey,
  sheet: Stylesheet,
  features: [Feature],
  verdicts: [Verdict],
  profile: Profile,
  group: [Size],
) {
  proved require are_right_about_winners(verdicts, sheet, features)
    and is_group(profile, group, sheet, features)
  proved require is_sound(survey, sheet, features)
  claim is_sound(survey, sheet, features) and only_grows(old survey, survey)
  claim every index in group {
    every zoom in 0..=max_zoom {
      are_winners_settled(survey, sheet, verdicts, features[index], zoom)
    }
  }

  for zoom in 0..max_zoom + 1 {
    invariant every index in group {
      every done in 0..zoom {
        are_winners_settled(survey, sheet, verdicts, features[index], done)
      }
    }

    observe(edit survey, sheet, features, verdicts, profile, group, zoom)
  }
}

// The features in a group have the same standings, so the cascade runs just once for them all.
fn observe(
  edit survey: Survey,
  sheet: Stylesheet,
  features: [Feature],
  verdicts: [Verdict],
  profile: Profile,
  group: [Size],
  zoom: Zoom,
) {
  proved require are_right_about_winners(verdicts, sheet, features)
    and is_group(profile, group, sheet, features)
  proved require is_sound(survey, sheet, features)
  claim is_sound(survey, sheet, features) and only_grows(old survey, survey)
  claim every index in group {
    are_winners_settled(survey, sheet, verdicts, features[index], zoom)
  }

  first = features[group[0]]
  outcome = cascade.run(sheet, first, zoom)
  for slot, found in outcome.winners {
    invariant is_sound(survey, sheet, features) and only_grows(old survey, survey)
    invariant every done in 0..slot {
      if outcome.winners[done] is some(winner) {
        every index in group {
          is_settled(survey, sheet, verdicts, winner.declaration, features[index], zoom)
        }
      }
    }

    winner = found else continue
    if survey.evidence[winner.declaration] is :differs { continue }

    property = sheet.declarations[winner.declaration].property
    order = cascade.standings(sheet, outcome, property, first, zoom)
    proof first_is_winner(sheet, order, property, first, zoom)
    prove order.size > 0 and order[0] == winner.declaration
    prove every index in group { are_standings(order, sheet, property, features[index], zoom) } by {
      profiles.same_profile_same_standings(
        sheet,
        profile,
        first,
        features[index],
        order,
        property,
        zoom,
      )
    }

    compare_values(edit survey, sheet, features, verdicts, group, zoom, order)
  }

  prove every member in group {
    every index, declaration in sheet.declarations {
      wins(sheet, declaration, features[member], zoom) == wins(sheet, declaration, first, zoom)
    }
  } by {
    profiles.same_profile_same_fate(sheet, profile, first, features[member], index, zoom)
  }
}

// `order` is the group's standings for one property.
fn compare_values(
  edit survey: Survey,
  sheet: Stylesheet,
  features: [Feature],
  verdicts: [Verdict],
  group: [Size],
  zoom: Zoom,
  order: [Size],
) {
  proved require are_right_about_winners(verdicts, sheet, features)
    and is_sound(survey, sheet, features)
  proved require group.size > 0 and order.size > 0 and order[0] < sheet.declarations.size
  proved require every index in group {
    index < features.size
      and are_standings(order, sheet, sheet.declarations[order[0]].property, features[index], zoom)
  }

  claim is_sound(survey, sheet, features) and only_grows(old survey, survey)
  claim every index in group {
    is_settled(survey, sheet, verdicts, order[0], features[index], zoom)
  }

  spec property = sheet.declarations[order[0]].property
  prove are_standings(order, sheet, property, features[group[0]], zoom)
  prove every index in group {
    wins(sheet, sheet.declarations[order[0]], features[index], zoom)
  } by {
    first_is_winner(sheet, order, property, features[index], zoom)
  }

  prove ever_wins(sheet, sheet.declarations[order[0]], features)

  // One that never wins will be deleted, so it can be the runner-up but can't be fallen back on.
  needed = order.filter(index => verdicts[index] is :needed(_))
  prove needed.size > 0 and needed[0] == order[0]
  prove every index in needed { index < sheet.declarations.size }

  // Lookalikes can still differ in the values that they get from their attributes.
  can_vary = reads_attributes(sheet, order.first_items(2)) or reads_attributes(sheet, needed)
  compared = if can_vary { group } else { group[..1] }
  for done, index in compared {
    invariant is_sound(survey, sheet, features) and only_grows(old survey, survey)
    invariant every earlier in compared[..done] {
      is_compared(survey, sheet, order, needed, features[earlier], zoom)
    }

    compare(edit survey, sheet, features, Scene { feature: index, zoom }, order, needed)
    if survey.evidence[order[0]] is :differs { return }
  }

  prove every index in group {
    is_settled(survey, sheet, verdicts, order[0], features[index], zoom)
  } by {
    if not can_vary {
      fixed_compare_alike(survey, sheet, order, needed, features[group[0]], features[index], zoom)
    }

    compared_is_settled(survey, sheet, verdicts, order, needed, features[index], zoom)
  }
}

fn reads_attributes(sheet: Stylesheet, indexes: [Size]) -> Bool {
  indexes.any(index => sheet.declarations[index].definition is :formula(_))
}

// `needed` is those of `order` that win somewhere.
fn compare(
  edit survey: Survey,
  sheet: Stylesheet,
  features: [Feature],
  scene: Scene,
  order: [Size],
  needed: [Size],
) {
  proved require is_sound(survey, sheet, features) and are_led_alike(order, needed, sheet)
  proved require scene.feature < features.size
    and wins(sheet, sheet.declarations[order[0]], features[scene.feature], scene.zoom)
  claim is_sound(survey, sheet, features) and only_grows(old survey, survey)
  claim is_compared(survey, sheet, order, needed, features[scene.feature], scene.zoom)

  (winner, feature, zoom) = (order[0], features[scene.feature], scene.zoom)
  proof cascade.match_has_value(sheet, winner, feature, zoom)
  value = sheet.declarations[winner].value(feature, zoom) else panic("a winner has a value")
  if order.size < 2 or sheet.declarations[order[1]].value(feature, zoom) != value {
    survey.evidence[winner] = :differs
    return
  }

  contest = needed.map(each => Entrant {
    declaration: each,
    agrees: each == winner
      or each == order[1]
      or sheet.declarations[each].value(feature, zoom) == value,
  })

  survey.contests.add(contest)
  if survey.evidence[winner] is :no_win {
    survey.evidence[winner] = :repeats(Repeat { scene, runner_up: order[1], value })
  }
}
