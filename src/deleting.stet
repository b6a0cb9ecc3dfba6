// The two promises about deleting declarations: if you follow `check`, every feature that you gave
// it is drawn as before, at every zoom. Nothing here runs.
import ./cascade
import ./features { Feature }
import ./findings { Extras, repeats_in }
import ./overrides { ever_wins }
import ./redundancy
import ./stylesheet { Stylesheet, holds }
import ./zooms { Zoom }

// `pruned` is `sheet` with some of its declarations deleted, and nothing else changed.
spec fn is_pruned(pruned: Stylesheet, sheet: Stylesheet) -> Bool {
  identical(pruned.rules, sheet.rules)
    and every declaration in pruned.declarations { holds(sheet, declaration) }
}

// Any of the overridden and unmatched declarations can go. Those are the ones that never win, so
// each winner is kept, and deleting others can't give it a new rival.
pub proof fn any_that_never_win_can_go(
  sheet: Stylesheet,
  pruned: Stylesheet,
  features: [Feature],
  feature: Feature,
  zoom: Zoom,
) {
  require is_pruned(pruned, sheet) and features.any(each => identical(each, feature))
  require every declaration in sheet.declarations {
    holds(pruned, declaration) or not ever_wins(sheet, declaration, features)
  }

  claim if cascade.resolve(sheet, feature, zoom) returns before
      and cascade.resolve(pruned, feature, zoom) returns after {
    after == before
  }
}

// All that `check` lists can go at once, whichever extras it was asked for. A part of the list may
// not, since a declaration that's left could take a redundant one's place.
pub proof fn whole_list_can_go(
  sheet: Stylesheet,
  pruned: Stylesheet,
  features: [Feature],
  extras: Extras,
  feature: Feature,
  zoom: Zoom,
) {
  require findings.gather(sheet, features, extras) returns _

  spec listed = findings.gather(sheet, features, extras).listed

  require is_pruned(pruned, sheet) and features.any(each => identical(each, feature))
  require every index, declaration in sheet.declarations {
    holds(pruned, declaration) == (listed[index] is none)
  }

  claim if cascade.resolve(sheet, feature, zoom) returns before
      and cascade.resolve(pruned, feature, zoom) returns after {
    after == before
  }

  redundancy.heirs_draw_the_same(
    sheet,
    pruned,
    features,
    repeats_in(listed),
    feature,
    zoom,
    cascade.resolve(sheet, feature, zoom),
    cascade.resolve(pruned, feature, zoom),
  )
}
