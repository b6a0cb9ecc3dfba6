// Finds the declarations that win, but only ever repeat the value that they beat.
import ./cascade { beats, matches, wins }
import ./contests { Contest, Entrant }
import ./features { Feature }
import ./overrides { Scene, Verdict, ever_wins }
import ./profiles
import ./properties { Property }
import ./stylesheet { Declaration, Stylesheet }
import ./zooms { Zoom, max_zoom }

// `other` is the best of the declarations of that property that match, apart from `winner`.
spec fn is_runner_up(
  sheet: Stylesheet,
  other: Declaration,
  winner: Declaration,
  feature: Feature,
  zoom: Zoom,
) -> Bool {
  other.offset != winner.offset
    and other.property == winner.property
    and matches(sheet, other, feature, zoom)
    and every third in sheet.declarations {
      third.offset == winner.offset or not beats(sheet.rules, third, other, feature, zoom)
    }
}

spec fn repeats(sheet: Stylesheet, winner: Declaration, feature: Feature, zoom: Zoom) -> Bool {
  any other in sheet.declarations {
    is_runner_up(sheet, other, winner, feature, zoom)
      and other.value(feature, zoom) == winner.value(feature, zoom)
  }
}

// It wins somewhere, and wherever it wins there's a runner-up that's printed the same.
pub spec fn is_redundant(sheet: Stylesheet, declaration: Declaration, features: [Feature]) -> Bool {
  ever_wins(sheet, declaration, features) and every feature in features {
    every zoom in 0..=max_zoom {
      if wins(sheet, declaration, feature, zoom) { repeats(sheet, declaration, feature, zoom) }
    }
  }
}

// A scene that a declaration wins, the index of the runner-up, and the value that both give.
pub data Repeat { scene: Scene, runner_up: Size, value: Text }

// What a declaration's wins have shown so far. `repeats` has the first of them.
type Evidence = no_win | repeats(Repeat) | differs(Scene)

// `contests` has one for each win that was a repeat, though many wins give the same one.
data Survey { evidence: List<Evidence>, contests: Set<Contest> }

// Returns an example for each declaration to list as redundant, and none for the others. They have
// to be safe to delete along with those that never win, so a redundant one may be left out.
pub fn find(sheet: Stylesheet, features: [Feature], verdicts: [Verdict]) -> List<Repeat?> {
  claim result.size == sheet.declarations.size
  claim every index, declaration in sheet.declarations {
    if result[index] is not none { is_redundant(sheet, declaration, features) }
  }

  var survey = Survey { evidence: List.filled(verdicts.size, Evidence.no_win), contests: Set() }
  for _, group in profiles.lookalikes(sheet, features) {
    for zoom in 0..=max_zoom {
      observe_group(edit survey, sheet, features, verdicts, group, zoom)
    }
  }

  candidates = survey.evidence.map(found => found is :repeats(_))
  deleted = contests.choose_deletions(survey.contests.keys(), candidates)
  List.filled_by(
    deleted.size,
    index => if deleted[index] and survey.evidence[index] is :repeats(repeat) {
      repeat
    } else {
      none
    },
  )
}

// The features in a group have the same standings, so the cascade runs just once for them all.
fn observe_group(
  edit survey: Survey,
  sheet: Stylesheet,
  features: [Feature],
  verdicts: [Verdict],
  group: [Size],
  zoom: Zoom,
) {
  first = features[group[0]]
  outcome = cascade.run(sheet, first, zoom)
  for property in Property.all {
    winner = outcome.winners[Int(property)] else continue
    if survey.evidence[winner.declaration] is :differs(_) { continue }

    order = cascade.standings(sheet, outcome, property, first, zoom)
    compare_values(edit survey, sheet, features, verdicts, group, zoom, order)
  }
}

// `order` is the group's standings for one property.
fn compare_values(
  edit survey: Survey,
  sheet: Stylesheet,
  features: [Feature],
  verdicts: [Verdict],
  group: [Size],
  zoom: Zoom,
  order: [Size],
) {
  winner = order[0]

  // One that never wins is listed anyway, so it can be the runner-up but can't be fallen back on.
  needed = order.filter(index => verdicts[index] is :needed(_))

  // Lookalikes can still differ in the values that they get from their attributes.
  can_vary = reads_attributes(sheet, order.first_items(2)) or reads_attributes(sheet, needed)
  for index in if can_vary { group } else { group[..1] } {
    (feature, scene) = (features[index], Scene { feature: index, zoom })
    value = sheet.declarations[winner].value(feature, zoom) else panic("a winner has a value")
    if order.size < 2 or sheet.declarations[order[1]].value(feature, zoom) != value {
      survey.evidence[winner] = :differs(scene)
      return
    }

    survey.contests.add(needed.map(each => Entrant {
      declaration: each,
      agrees: each == winner
        or each == order[1]
        or sheet.declarations[each].value(feature, zoom) == value,
    }))

    if survey.evidence[winner] is :no_win {
      survey.evidence[winner] = :repeats(Repeat { scene, runner_up: order[1], value })
    }
  }
}

fn reads_attributes(sheet: Stylesheet, indexes: [Size]) -> Bool {
  indexes.any(index => sheet.declarations[index].definition is :formula(_))
}
