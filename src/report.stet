// What the commands print.
import ./bad_data { find_earliest, is_earliest }
import ./cascade
import ./features { Feature }
import ./overrides { Loss, Verdict, ever_matches, ever_wins }
import ./profiles
import ./properties { Property }
import ./redundancy { Repeat, is_redundant, keeps_every_value }
import ./scenes { Scene }
import ./selectors { too_many_conditions }
import ./source { Place, SourceFile, column_at, line_at }
import ./stylesheet { Declaration, Stylesheet, holds, points_into }
import ./values { quoted }
import ./warnings
import ./zooms { Zoom }

// Returns a line that names the feature, and an indented one for each property that's set.
pub fn drawing_properties(sheet: Stylesheet, feature: Feature, zoom: Zoom) -> Text {
  claim never panics except [too_many_conditions, "deep recursion"]
  claim terminates

  var lines = "{describe(feature)}\n"
  for slot, found in cascade.resolve(sheet, feature, zoom) {
    if found is some(value) { lines.add("  {Property.all[slot].word}: {value}\n") }
  }

  lines
}

// Returns a line for each declaration that some feature counts against.
pub fn warning_lines(
  file: SourceFile,
  sheet: Stylesheet,
  features: [Feature],
  zoom: Zoom,
) -> List<Text> {
  proved require points_into(sheet, file.text)
  claim never panics except [too_many_conditions, "deep recursion"]
  claim terminates

  tallies = warnings.tally(sheet, features, zoom)
  places = source.places(file.text, sheet.declarations.map(declaration => declaration.offset))
  var lines = List<Text>()
  for index, declaration in sheet.declarations {
    first = tallies[index].first else continue
    lines.push(
      warning(file.name, places[index], declaration.property, tallies[index].count, features[first])
    )
  }

  lines
}

fn warning(file_name: Str, place: Place, property: Property, count: Size, first: Feature) -> Text {
  counted = count.with_noun("feature", "features")
  "{file_name}:{place.show()}: warning: {property.word} has no value for {counted}, first {describe(first)}"
}

// Each entry is the lines about one declaration. `repeats` has an item for each declaration, which
// is none unless it's listed as redundant. So does `bad_data`, with the scene that its entry ends
// with.
pub data Findings {
  entries: List<Text>,
  repeats: List<Repeat?>,
  bad_data: List<Scene?>,
  summary: Text,
}

// It's listed as overridden or unmatched, which a declaration that wins anywhere never is.
spec fn is_listed(
  sheet: Stylesheet,
  declaration: Declaration,
  features: [Feature],
  lists_unmatched: Bool,
) -> Bool {
  not ever_wins(sheet, declaration, features)
    and (lists_unmatched or ever_matches(sheet, declaration, features))
}

spec fn has_entry(
  sheet: Stylesheet,
  declaration: Declaration,
  features: [Feature],
  lists_unmatched: Bool,
  repeats: [Repeat?],
) -> Bool {
  is_listed(sheet, declaration, features, lists_unmatched)
    or any index, each in sheet.declarations {
      each.offset == declaration.offset and index < repeats.size and repeats[index] is not none
    }
}

// The first line of a declaration's entry.
spec fn heading(
  file: SourceFile,
  declaration: Declaration,
  has_matched: Bool,
  has_won: Bool,
) -> [u8] {
  line = line_at(file.text, declaration.offset)
  column = column_at(file.text, declaration.offset)
  word = declaration.property.word
  if has_won {
    "{file.name}:{line}:{column}: redundant: {word} only repeats the value it beats\n"
  } else if has_matched {
    "{file.name}:{line}:{column}: overridden: {word} loses everywhere it matches\n"
  } else {
    "{file.name}:{line}:{column}: unmatched: {word} matches no feature at any zoom\n"
  }
}

// There's one entry for each of `listed`, in order, and no other.
spec fn are_entries(
  entries: [Text],
  listed: [Declaration],
  file: SourceFile,
  sheet: Stylesheet,
  features: [Feature],
) -> Bool {
  entries.size == listed.size and every index, declaration in listed {
    heading(
      file,
      declaration,
      ever_matches(sheet, declaration, features),
      ever_wins(sheet, declaration, features),
    ).is_prefix_of(entries[index])
  }
}

// Lists the overridden declarations, and the unmatched and redundant ones if asked.
pub fn findings(
  file: SourceFile,
  sheet: Stylesheet,
  features: [Feature],
  lists_unmatched: Bool,
  lists_redundant: Bool,
) -> Findings {
  proved require points_into(sheet, file.text)
  claim result.repeats.size == sheet.declarations.size
  claim are_entries(
    result.entries,
    sheet.declarations.filter(
      each => has_entry(sheet, each, features, lists_unmatched, result.repeats)
    ),
    file,
    sheet,
    features,
  )
  claim every index, declaration in sheet.declarations {
    if result.repeats[index] is not none {
      lists_redundant and is_redundant(sheet, declaration, features)
    }
  }

  claim result.bad_data.size == sheet.declarations.size
  claim every index, declaration in sheet.declarations {
    if has_entry(sheet, declaration, features, lists_unmatched, result.repeats) {
      is_earliest(result.bad_data[index], sheet, declaration, features)
    }
  }

  claim keeps_every_value(sheet, features, result.repeats)
  claim never panics except [too_many_conditions, "deep recursion"]
  claim terminates

  groups = profiles.lookalikes(sheet, features)
  verdicts = overrides.judge(sheet, features, groups)
  repeats = if lists_redundant {
    redundancy.find(sheet, features, groups, verdicts)
  } else {
    List.filled<Repeat?>(verdicts.size, none)
  }

  listed = List.filled_by(verdicts.size, index => match verdicts[index] {
    :overridden(_) => true
    :unmatched => lists_unmatched
    :needed(_) => repeats[index] is not none
  })

  prove every index, declaration in sheet.declarations {
    listed[index] == has_entry(sheet, declaration, features, lists_unmatched, repeats)
  }

  bad_data = find_earliest(sheet, features, groups, listed)
  places = source.places(file.text, sheet.declarations.map(declaration => declaration.offset))
  var entries = List<Text>()
  for index, declaration in sheet.declarations {
    invariant are_entries(
      entries,
      sheet.declarations[..index].filter(
        each => has_entry(sheet, each, features, lists_unmatched, repeats)
      ),
      file,
      sheet,
      features,
    )

    if not listed[index] { continue }
    lines = match verdicts[index] {
      :overridden(loss) => {
        reason = example(loss, features, places[loss.winner.declaration].show())
        overridden_entry(file.name, places[index], declaration.property, reason)
      }
      :unmatched => unmatched_entry(file.name, places[index], declaration.property)
      :needed(_) => {
        repeat = repeats[index] else panic("one that wins is listed only if it's redundant")
        reason = repeat_example(repeat, features, places[repeat.runner_up].show())
        redundant_entry(file.name, places[index], declaration.property, reason)
      }
    }

    spec start = heading(
      file,
      declaration,
      ever_matches(sheet, declaration, features),
      ever_wins(sheet, declaration, features),
    )
    prove start.is_prefix_of(lines)
    entry = lines + caution(bad_data[index], features)
    prove start.is_prefix_of(entry)
    entries.push(entry)
  }

  redundant: Size? = if lists_redundant { repeats.count(each => each is not none) } else { none }
  Findings { entries, repeats, bad_data, summary: summary(verdicts, redundant) }
}

// The harm that the list must never do: whichever of its declarations the user deletes, every
// feature is drawn as before.
pub proof fn listed_ones_can_be_deleted(
  sheet: Stylesheet,
  pruned: Stylesheet,
  features: [Feature],
  lists_unmatched: Bool,
  feature: Feature,
  zoom: Zoom,
) {
  require features.any(each => identical(each, feature)) and identical(pruned.rules, sheet.rules)
  require every declaration in pruned.declarations { holds(sheet, declaration) }
  require every declaration in sheet.declarations {
    holds(pruned, declaration) or is_listed(sheet, declaration, features, lists_unmatched)
  }

  claim if cascade.resolve(sheet, feature, zoom) returns before
      and cascade.resolve(pruned, feature, zoom) returns after {
    after == before
  }
}

// The same with the redundant ones, if the user deletes every declaration that has an entry.
// `repeats` is as `findings` returns it.
pub proof fn all_entries_can_be_deleted(
  sheet: Stylesheet,
  pruned: Stylesheet,
  features: [Feature],
  lists_unmatched: Bool,
  repeats: [Repeat?],
  feature: Feature,
  zoom: Zoom,
) {
  require repeats.size == sheet.declarations.size and keeps_every_value(sheet, features, repeats)
  require features.any(each => identical(each, feature)) and identical(pruned.rules, sheet.rules)
  require every declaration in pruned.declarations { holds(sheet, declaration) }
  require every declaration in sheet.declarations {
    holds(pruned, declaration) != has_entry(sheet, declaration, features, lists_unmatched, repeats)
  }

  claim if cascade.resolve(sheet, feature, zoom) returns before
      and cascade.resolve(pruned, feature, zoom) returns after {
    after == before
  }

  redundancy.heirs_draw_the_same(
    sheet,
    pruned,
    features,
    repeats,
    feature,
    zoom,
    cascade.resolve(sheet, feature, zoom),
    cascade.resolve(pruned, feature, zoom),
  )
}

fn overridden_entry(file_name: Str, place: Place, property: Property, reason: Str) -> Text {
  "{file_name}:{place.show()}: overridden: {property.word} loses everywhere it matches\n  {reason}\n"
}

fn unmatched_entry(file_name: Str, place: Place, property: Property) -> Text {
  "{file_name}:{place.show()}: unmatched: {property.word} matches no feature at any zoom\n"
}

fn redundant_entry(file_name: Str, place: Place, property: Property, reason: Str) -> Text {
  "{file_name}:{place.show()}: redundant: {property.word} only repeats the value it beats\n  {reason}\n"
}

fn example(loss: Loss, features: [Feature], winner_place: Str) -> Text {
  reason = if loss.winner.rank == loss.rank {
    "comes later with the same rank, {loss.rank}"
  } else {
    "has rank {loss.winner.rank} against {loss.rank}"
  }

  "for {show_scene(loss.scene, features)}, the one at {winner_place} {reason}"
}

fn repeat_example(repeat: Repeat, features: [Feature], runner_up_place: Str) -> Text {
  "for {show_scene(repeat.scene, features)}, the one at {runner_up_place} also gives {repeat.value}"
}

// Returns the line that ends an entry if `resolve` would warn about its declaration.
inline fn caution(bad_data: Scene?, features: [Feature]) -> Text {
  scene = bad_data else return ""
  "  check the data first: it would win for {show_scene(scene, features)}, but has no value there\n"
}

inline fn show_scene(scene: Scene, features: [Feature]) -> Text {
  "{describe(features[scene.feature])} at zoom {scene.zoom}"
}

// `redundant` is none unless those were asked for.
fn summary(verdicts: [Verdict], redundant: Size?) -> Text {
  overridden = verdicts.count(verdict => verdict is :overridden(_))
  unmatched = verdicts.count(verdict => verdict is :unmatched)
  total = verdicts.size.with_noun("declaration", "declarations")
  more = redundant.map(count => ", {count.with_commas()} redundant") else ""
  "{total}: {overridden.with_commas()} overridden, {unmatched.with_commas()} unmatched{more}\n"
}

fn describe(feature: Feature) -> Text { "{show_name(feature.id)} ({show_name(feature.layer)})" }

// Quotes a name unless it's one plain word, so that it can't pass for other output.
fn show_name(name: Str) -> Text {
  is_plain =
    name.chars.all(char => not (char.is_space() or char == '"' or char.is_unsafe_to_print()))
  if is_plain and not name.is_empty() { name } else { quoted(name) }
}

expect show_name("way/7é") == "way/7é"
expect show_name("") == `""`
expect show_name("a\n  width: 9") == `"a\n  width: 9"`
