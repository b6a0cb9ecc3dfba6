// Counts the features whose attributes cost a declaration a win.
import ./cascade { Outcome, is_unbeaten }
import ./features { Feature }
import ./stylesheet { Declaration, Stylesheet }
import ./zooms { Zoom }

// The declaration has no value but would have won with one, and no attribute that it names is
// missing.
pub spec fn counts_against(
  sheet: Stylesheet,
  declaration: Declaration,
  feature: Feature,
  zoom: Zoom,
) -> Bool {
  not declaration.has_value(feature, zoom)
    and is_unbeaten(sheet, declaration, feature, zoom)
    and declaration.definition is :formula(formula)
    and every name in formula.names { feature.attributes.has(name) }
}

// How many features count against a declaration, and the index of the earliest.
pub data Tally { count: Size = 0, first: Size? = none }

// Returns a tally for each declaration.
pub fn tally(sheet: Stylesheet, features: [Feature], zoom: Zoom) -> List<Tally> {
  var tallies = List.filled(sheet.declarations.size, Tally {})
  formulas = sheet.formulas()
  if formulas.is_empty() { return tallies }

  for position, feature in features {
    outcome = cascade.run(sheet, feature, zoom)
    for index in formulas {
      if is_counted(sheet, index, outcome, feature) {
        tallies[index] = Tally {
          count: tallies[index].count + 1,
          first: tallies[index].first else position,
        }
      }
    }
  }

  tallies
}

fn is_counted(sheet: Stylesheet, index: Size, outcome: Outcome, feature: Feature) -> Bool {
  declaration = sheet.declarations[index]
  rank = outcome.ranks[declaration.rule] else return false

  // Only a declaration with no value can be ahead of the winner.
  if outcome.winners[Int(declaration.property)] is some(winner)
      and (winner.rank > rank or (winner.rank == rank and winner.declaration >= index)) {
    return false
  }

  declaration.definition is :formula(formula)
    and formula.names.all(name => feature.attributes.has(name))
}
