// What the search for bad data knows at each stage, and why it can go a group at a time.
part of bad_data

spec fn are_justified(scenes: [Scene?], sheet: Stylesheet, features: [Feature]) -> Bool {
  scenes.size == sheet.declarations.size and every index, declaration in sheet.declarations {
    is_justified(scenes[index], sheet, declaration, features)
  }
}

spec fn are_searched(
  found: Scene?,
  sheet: Stylesheet,
  declaration: Declaration,
  features: [Feature],
  members: [Size],
) -> Bool {
  every member in members { is_searched(found, sheet, declaration, features, member) }
}

spec fn is_group_searched(
  scenes: [Scene?],
  sheet: Stylesheet,
  features: [Feature],
  wanted: [Bool],
  group: [Size],
) -> Bool {
  scenes.size == sheet.declarations.size and every index, declaration in sheet.declarations {
    if wanted.get(index) == true {
      are_searched(scenes[index], sheet, declaration, features, group)
    }
  }
}

// A scene that's found can only give way to one with an earlier feature.
spec fn is_no_later(after: Scene?, before: Scene?) -> Bool {
  if before is some(was) {
    after is some(now) and (now == was or now.feature < was.feature)
  } else {
    true
  }
}

spec fn are_no_later(after: [Scene?], before: [Scene?]) -> Bool {
  after.size == before.size and every index, found in after { is_no_later(found, before[index]) }
}

// `missed` says at just which zooms the declaration misses a win, for each feature in the group.
spec fn are_missed_wins(
  missed: [Bool],
  sheet: Stylesheet,
  declaration: Declaration,
  features: [Feature],
  group: [Size],
) -> Bool {
  missed.size == max_zoom + 1 and every member in group {
    member < features.size and every zoom in 0..=max_zoom {
      missed[zoom] == misses_win(sheet, declaration, features[member], zoom)
    }
  }
}

// A declaration can only miss a win where the group's profile shows that it lacks a value.
proof fn missed_win_is_in_profile(
  sheet: Stylesheet,
  features: [Feature],
  profile: Profile,
  group: [Size],
) {
  require is_group(profile, group, sheet, features)
  claim every index, declaration in sheet.declarations {
    every member in group {
      every zoom in 0..=max_zoom {
        if misses_win(sheet, declaration, features[member], zoom) {
          any entry in profile.formulas { entry.0 == index and entry.1.has(false) }
        }
      }
    }
  } by {
    profiles.lacking_value_is_seen(sheet, profile, features[member], index, zoom)
  }
}

// The outcomes for a group's first feature show the wins that are missed for all of them.
proof fn lookalikes_miss_alike(
  sheet: Stylesheet,
  features: [Feature],
  profile: Profile,
  group: [Size],
  index: Size,
  outcomes: [Outcome],
  missed: [Bool],
) {
  require is_group(profile, group, sheet, features) and index < sheet.declarations.size
  require outcomes.size == max_zoom + 1 and missed.size == outcomes.size
  require every zoom in 0..=max_zoom {
    is_outcome(outcomes[zoom], sheet, features[group[0]], zoom)
      and missed[zoom] == is_ahead_of_winner(sheet, index, outcomes[zoom])
  }

  claim are_missed_wins(missed, sheet, sheet.declarations[index], features, group)

  first = features[group[0]]
  prove every member in group {
    every zoom in 0..=max_zoom {
      missed[zoom] == misses_win(sheet, sheet.declarations[index], features[member], zoom)
    }
  } by {
    warnings.ahead_misses_win(sheet, index, outcomes[zoom], first, zoom)
    profiles.same_profile_same_fate(sheet, profile, first, features[member], index, zoom)
  }
}
