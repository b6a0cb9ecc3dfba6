// Runs the analyses of `check`, and decides which declarations it lists.
import ./bad_data { find_earliest, is_earliest }
import ./features { Feature }
import ./overrides { Loss, Verdict, ever_matches, ever_wins }
import ./profiles
import ./redundancy { Repeat, is_example, is_redundant, keeps_every_value }
import ./scenes { Scene }
import ./selectors { too_many_conditions }
import ./stylesheet { Declaration, Stylesheet }

// The kinds of declaration to list besides the overridden ones.
pub data Extras { unmatched: Bool = false, redundant: Bool = false }

// Why a declaration is listed, with an example.
pub type Reason = overridden(Loss) | unmatched | redundant(Repeat)

// `bad_data` is the earliest scene in which `resolve` would warn about the declaration.
pub data Finding { reason: Reason, bad_data: Scene? }

// Unmatched declarations are always counted, but redundant ones only if they were asked for.
pub data Counts { declarations: Size, overridden: Size, unmatched: Size, redundant: Size? }

// `listed` has an item for each declaration, which is none unless `check` lists it.
pub data Findings { listed: List<Finding?>, counts: Counts }

pub spec fn is_true_of(
  finding: Finding,
  sheet: Stylesheet,
  declaration: Declaration,
  features: [Feature],
) -> Bool {
  is_earliest(finding.bad_data, sheet, declaration, features) and match finding.reason {
    :overridden(loss) => ever_matches(sheet, declaration, features)
      and not ever_wins(sheet, declaration, features)
      and loss.scene.feature < features.size
      and loss.winner.declaration < sheet.declarations.size
    :unmatched => not ever_matches(sheet, declaration, features)
    :redundant(repeat) => is_redundant(sheet, declaration, features)
      and is_example(repeat, sheet, declaration, features)
  }
}

pub spec fn are_true(listed: [Finding?], sheet: Stylesheet, features: [Feature]) -> Bool {
  listed.size == sheet.declarations.size and every index, declaration in sheet.declarations {
    if listed[index] is some(finding) { is_true_of(finding, sheet, declaration, features) }
  }
}

// The example of each declaration that's listed as redundant, and none for the others.
pub spec fn repeats_in(listed: [Finding?]) -> [Repeat?] {
  listed.map(found => if found?.reason is some(:redundant(repeat)) { repeat } else { none })
}

pub fn gather(sheet: Stylesheet, features: [Feature], extras: Extras) -> Findings {
  claim are_true(result.listed, sheet, features)

  // Only the kinds that were asked for are listed, and no overridden or unmatched one is missed.
  claim every index, declaration in sheet.declarations {
    if ever_wins(sheet, declaration, features) {
      extras.redundant or result.listed[index] is none
    } else {
      (result.listed[index] is not none)
        == (extras.unmatched or ever_matches(sheet, declaration, features))
    }
  }

  // This is why the whole list can be deleted, as src/deleting.stet promises.
  claim keeps_every_value(sheet, features, repeats_in(result.listed))
  claim never panics except [too_many_conditions, "deep recursion"]
  claim terminates

  groups = profiles.lookalikes(sheet, features)
  verdicts = overrides.judge(sheet, features, groups)
  repeats = if extras.redundant {
    redundancy.find(sheet, features, groups, verdicts)
  } else {
    List.filled<Repeat?>(verdicts.size, none)
  }

  reasons =
    List.filled_by(verdicts.size, index => reason_to_list(verdicts[index], repeats[index], extras))
  bad_scenes = find_earliest(sheet, features, groups, reasons.map(reason => reason is not none))
  listed: List<Finding?> = List.filled_by(reasons.size, index => Finding {
    reason: try reasons[index],
    bad_data: bad_scenes[index],
  })

  prove repeats_in(listed) == repeats
  Findings { listed, counts: count(verdicts, repeats, extras) }
}

fn reason_to_list(verdict: Verdict, repeat: Repeat?, extras: Extras) -> Reason? {
  match verdict {
    :overridden(loss) => :overridden(loss)
    :unmatched => if extras.unmatched { :unmatched } else { none }
    :needed(_) => :redundant(try repeat)
  }
}

fn count(verdicts: [Verdict], repeats: [Repeat?], extras: Extras) -> Counts {
  Counts {
    declarations: verdicts.size,
    overridden: verdicts.count(verdict => verdict is :overridden(_)),
    unmatched: verdicts.count(verdict => verdict is :unmatched),
    redundant: if extras.redundant { repeats.count(repeat => repeat is not none) } else { none },
  }
}
