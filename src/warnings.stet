// Counts, for the warnings of `resolve`, the features whose attributes cost a declaration a win.
import ./cascade { Outcome, is_outcome, is_unbeaten }
import ./features { Feature }
import ./formulas { is_to_blame }
import ./stylesheet { Declaration, Stylesheet, is_defined }
import ./zooms { Zoom }

// The declaration has no value, but would have won with one.
pub spec fn misses_win(
  sheet: Stylesheet,
  declaration: Declaration,
  feature: Feature,
  zoom: Zoom,
) -> Bool {
  not is_defined(declaration, feature, zoom) and is_unbeaten(sheet, declaration, feature, zoom)
}

// It misses a win, and the feature's data is to blame.
pub spec fn counts_against(
  sheet: Stylesheet,
  declaration: Declaration,
  feature: Feature,
  zoom: Zoom,
) -> Bool {
  misses_win(sheet, declaration, feature, zoom)
    and declaration.definition is :formula(formula)
    and is_to_blame(formula, feature, zoom)
}

// How many features count against a declaration, and the index of the earliest.
pub data Tally { count: Size = 0, first: Size? = none }

spec fn is_tally(
  tally: Tally,
  sheet: Stylesheet,
  declaration: Declaration,
  features: [Feature],
  zoom: Zoom,
) -> Bool {
  tally.count == features.count(feature => counts_against(sheet, declaration, feature, zoom))
    and tally.first
      == features.find_where(feature => counts_against(sheet, declaration, feature, zoom))
}

// Returns a tally for each declaration.
pub fn tally(sheet: Stylesheet, features: [Feature], zoom: Zoom) -> List<Tally> {
  claim result.size == sheet.declarations.size
  claim every index, declaration in sheet.declarations {
    is_tally(result[index], sheet, declaration, features, zoom)
  }

  var tallies = List.filled(sheet.declarations.size, Tally {})
  formulas = sheet.formulas()
  if formulas.is_empty() { return tallies }

  for position, feature in features {
    outcome = cascade.run(sheet, feature, zoom)
    for done, index in formulas {
      // Each tally is right for the earlier features, and those that are done count this one too.
      invariant every each, declaration in sheet.declarations {
        is_tally(
          tallies[each],
          sheet,
          declaration,
          features[..if formulas[..done].has(each) { position + 1 } else { position }],
          zoom,
        )
      }

      if is_counted(sheet, index, outcome, feature, zoom) {
        tallies[index] = Tally {
          count: tallies[index].count + 1,
          first: tallies[index].first else position,
        }
      }
    }
  }

  tallies
}

fn is_counted(
  sheet: Stylesheet,
  index: Size,
  outcome: Outcome,
  feature: Feature,
  zoom: Zoom,
) -> Bool {
  proved require index < sheet.declarations.size and is_outcome(outcome, sheet, feature, zoom)
  claim result == counts_against(sheet, sheet.declarations[index], feature, zoom)

  is_ahead_of_winner(sheet, index, outcome)
    and sheet.declarations[index].definition is :formula(formula)
    and formula.blames_data(feature, zoom)
}

// Only a declaration with no value can be ahead of the winner.
pub fn is_ahead_of_winner(sheet: Stylesheet, index: Size, outcome: Outcome) -> Bool {
  declaration = sheet.declarations[index]
  rank = outcome.ranks[declaration.rule] else return false
  winner = outcome.winners[Int(declaration.property)] else return true
  rank > winner.rank or (rank == winner.rank and index > winner.declaration)
}

pub proof fn ahead_misses_win(
  sheet: Stylesheet,
  index: Size,
  outcome: Outcome,
  feature: Feature,
  zoom: Zoom,
) {
  require index < sheet.declarations.size and is_outcome(outcome, sheet, feature, zoom)
  claim is_ahead_of_winner(sheet, index, outcome)
    == misses_win(sheet, sheet.declarations[index], feature, zoom)
}
