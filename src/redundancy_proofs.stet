// What a survey knows at each stage, and the lemmas that lead from there to the claims of `find`.
part of redundancy

spec fn is_sound(survey: Survey, sheet: Stylesheet, features: [Feature]) -> Bool {
  survey.evidence.size == sheet.declarations.size
    and every index, declaration in sheet.declarations {
      if survey.evidence[index] is :repeats(repeat) {
        is_example(repeat, sheet, declaration, features)
      }
    }
    and every contest in survey.contests { is_well_formed(contest, sheet.declarations.size) }
}

// Evidence can only go from no win to repeats to differs, and no contest is lost.
spec fn only_grows(before: Survey, after: Survey) -> Bool {
  before.evidence.size == after.evidence.size
    and every index, found in before.evidence {
      (found is :no_win or after.evidence[index] is not :no_win)
        and (found is not :differs or after.evidence[index] is :differs)
    }
    and every contest in before.contests { after.contests.has(contest) }
}

// Both lists are of the stylesheet's declarations, and begin with the same one.
spec fn are_led_alike(order: [Size], needed: [Size], sheet: Stylesheet) -> Bool {
  order.size > 0
    and needed.size > 0
    and needed[0] == order[0]
    and every index in order { index < sheet.declarations.size }
    and every index in needed { index < sheet.declarations.size }
}

spec fn agree(sheet: Stylesheet, a: Int, b: Int, feature: Feature, zoom: Zoom) -> Bool {
  0 <= a < sheet.declarations.size
    and 0 <= b < sheet.declarations.size
    and sheet.declarations[a].value(feature, zoom) == sheet.declarations[b].value(feature, zoom)
}

spec fn is_contest_of(
  contest: [Entrant],
  sheet: Stylesheet,
  needed: [Size],
  feature: Feature,
  zoom: Zoom,
) -> Bool {
  opaque

  contest.size == needed.size and every place, entrant in contest {
    entrant.declaration == needed[place]
      and entrant.agrees == agree(sheet, needed[place], needed[0], feature, zoom)
  }
}

// The survey has taken in the values that these declarations give the feature.
spec fn is_compared(
  survey: Survey,
  sheet: Stylesheet,
  order: [Size],
  needed: [Size],
  feature: Feature,
  zoom: Zoom,
) -> Bool {
  order.size > 0
    and order[0] < survey.evidence.size
    and (survey.evidence[order[0]] is :differs
      or (survey.evidence[order[0]] is :repeats(_)
        and order.size >= 2
        and agree(sheet, order[1], order[0], feature, zoom)
        and any contest in survey.contests {
          is_contest_of(contest, sheet, needed, feature, zoom)
        }))
}

// Each entrant could take the winner's place, and the needed declarations that beat it come first.
spec fn is_true_contest(
  contest: [Entrant],
  sheet: Stylesheet,
  verdicts: [Verdict],
  winner: Int,
  feature: Feature,
  zoom: Zoom,
) -> Bool {
  opaque

  0 <= winner < sheet.declarations.size
    and verdicts.size == sheet.declarations.size
    and every place, entrant in contest {
      entrant.declaration < sheet.declarations.size
        and verdicts[entrant.declaration] is :needed(_)
        and sheet.declarations[entrant.declaration].property == sheet.declarations[winner].property
        and matches(sheet, sheet.declarations[entrant.declaration], feature, zoom)
        and entrant.agrees == agree(sheet, entrant.declaration, winner, feature, zoom)
        and every index, other in sheet.declarations {
          if verdicts[index] is :needed(_)
              and beats(
                sheet.rules,
                other,
                sheet.declarations[entrant.declaration],
                feature,
                zoom,
              ) {
            any better in 0..place { contest[better].declaration == index }
          }
        }
    }
}

// The winner is ruled out, or else it repeats a value here, and the survey has this contest.
spec fn is_settled(
  survey: Survey,
  sheet: Stylesheet,
  verdicts: [Verdict],
  winner: Int,
  feature: Feature,
  zoom: Zoom,
) -> Bool {
  0 <= winner < survey.evidence.size
    and winner < sheet.declarations.size
    and (survey.evidence[winner] is :differs
      or (survey.evidence[winner] is :repeats(_)
        and repeats(sheet, sheet.declarations[winner], feature, zoom)
        and any contest in survey.contests {
          is_true_contest(contest, sheet, verdicts, winner, feature, zoom)
        }))
}

spec fn are_winners_settled(
  survey: Survey,
  sheet: Stylesheet,
  verdicts: [Verdict],
  feature: Feature,
  zoom: Zoom,
) -> Bool {
  every index, declaration in sheet.declarations {
    if wins(sheet, declaration, feature, zoom) {
      is_settled(survey, sheet, verdicts, index, feature, zoom)
    }
  }
}

proof fn first_is_winner(
  sheet: Stylesheet,
  order: [Size],
  property: Property,
  feature: Feature,
  zoom: Zoom,
) {
  require are_standings(order, sheet, property, feature, zoom)
  claim if order.size > 0 {
    sheet.declarations[order[0]].property == property
      and wins(sheet, sheet.declarations[order[0]], feature, zoom)
  }
}

proof fn fixed_compare_alike(
  survey: Survey,
  sheet: Stylesheet,
  order: [Size],
  needed: [Size],
  a: Feature,
  b: Feature,
  zoom: Zoom,
) {
  require are_led_alike(order, needed, sheet) and is_compared(survey, sheet, order, needed, a, zoom)
  require order.size < 2 or sheet.declarations[order[1]].definition is :fixed(_)
  require every index in needed { sheet.declarations[index].definition is :fixed(_) }
  claim is_compared(survey, sheet, order, needed, b, zoom)
}

proof fn compared_is_settled(
  survey: Survey,
  sheet: Stylesheet,
  verdicts: [Verdict],
  order: [Size],
  needed: [Size],
  feature: Feature,
  zoom: Zoom,
) {
  require are_led_alike(order, needed, sheet) and verdicts.size == sheet.declarations.size
  require are_standings(order, sheet, sheet.declarations[order[0]].property, feature, zoom)
  require needed == order.filter(index => verdicts[index] is :needed(_))
  require is_compared(survey, sheet, order, needed, feature, zoom)
  claim is_settled(survey, sheet, verdicts, order[0], feature, zoom)

  prove if order.size >= 2 {
    is_runner_up(sheet, sheet.declarations[order[1]], sheet.declarations[order[0]], feature, zoom)
  }

  prove every later in 0..needed.size {
    every earlier in 0..later {
      beats(
        sheet.rules,
        sheet.declarations[needed[earlier]],
        sheet.declarations[needed[later]],
        feature,
        zoom,
      )
    }
  }

  prove every place in 0..needed.size {
    every index, other in sheet.declarations {
      if verdicts[index] is :needed(_)
          and beats(sheet.rules, other, sheet.declarations[needed[place]], feature, zoom) {
        any better in 0..place { needed[better] == index }
      }
    }
  } by {
    prove if verdicts[index] is :needed(_)
        and beats(sheet.rules, other, sheet.declarations[needed[place]], feature, zoom) {
      order.has(index) and needed.has(index)
    }
  }

  prove every contest in survey.contests {
    if is_contest_of(contest, sheet, needed, feature, zoom) {
      is_true_contest(contest, sheet, verdicts, order[0], feature, zoom)
    }
  }

  if survey.evidence[order[0]] is not :differs {
    prove any contest in survey.contests { is_contest_of(contest, sheet, needed, feature, zoom) }
    prove any contest in survey.contests {
      is_true_contest(contest, sheet, verdicts, order[0], feature, zoom)
    }

    prove repeats(sheet, sheet.declarations[order[0]], feature, zoom)
  }
}

proof fn settled_has_heir(
  survey: Survey,
  sheet: Stylesheet,
  features: [Feature],
  verdicts: [Verdict],
  is_chosen: [Bool],
  chosen: [Repeat?],
  winner: Size,
  feature: Feature,
  zoom: Zoom,
) {
  require are_right_about_winners(verdicts, sheet, features)
    and is_settled(survey, sheet, verdicts, winner, feature, zoom)
  require wins(sheet, sheet.declarations[winner], feature, zoom)
    and ever_wins(sheet, sheet.declarations[winner], features)
  require is_chosen.size == verdicts.size and chosen.size == verdicts.size
  require every index in 0..chosen.size { (chosen[index] is not none) == is_chosen[index] }
  require not is_chosen[winner] or survey.evidence[winner] is :repeats(_)
  require every contest in survey.contests { is_unchanged(contest, is_chosen) }
  claim has_heir(sheet, features, chosen, sheet.declarations[winner], feature, zoom)

  prove is_chosen[winner] or is_kept(sheet, features, chosen, winner)
  prove every contest in survey.contests {
    if is_true_contest(contest, sheet, verdicts, winner, feature, zoom) {
      has_heir(sheet, features, chosen, sheet.declarations[winner], feature, zoom)
    }
  }
}

pub proof fn heirs_draw_the_same(
  sheet: Stylesheet,
  pruned: Stylesheet,
  features: [Feature],
  chosen: [Repeat?],
  feature: Feature,
  zoom: Zoom,
  before: [Text?],
  after: [Text?],
) {
  require identical(pruned.rules, sheet.rules)
  require every declaration in pruned.declarations { holds(sheet, declaration) }
  require every index, declaration in sheet.declarations {
    if matches(sheet, declaration, feature, zoom) {
      holds(pruned, declaration) == is_kept(sheet, features, chosen, index)
    }
  }

  require every winner in sheet.declarations {
    if wins(sheet, winner, feature, zoom) {
      has_heir(sheet, features, chosen, winner, feature, zoom)
    }
  }

  require is_drawn_as(sheet, feature, zoom, before) and is_drawn_as(pruned, feature, zoom, after)
  claim after == before
}
