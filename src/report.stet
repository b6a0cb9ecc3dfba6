// What the commands print.
import ./cascade
import ./features { Feature }
import ./findings { Counts, Finding, are_true }
import ./overrides { Loss, ever_matches, ever_wins }
import ./properties { Property }
import ./redundancy { Repeat }
import ./scenes { Scene }
import ./selectors { too_many_conditions }
import ./source { Place, SourceFile, column_at, line_at }
import ./stylesheet { Declaration, Stylesheet, points_into }
import ./values { quoted }
import ./warnings
import ./zooms { Zoom }

// Returns a line that names the feature, and an indented one for each property that's set.
pub fn drawing_properties(sheet: Stylesheet, feature: Feature, zoom: Zoom) -> Text {
  claim never panics except [too_many_conditions, "deep recursion"]
  claim terminates

  var lines = "{describe(feature)}\n"
  for slot, found in cascade.resolve(sheet, feature, zoom) {
    if found is some(value) { lines.add("  {Property.all[slot].word}: {value}\n") }
  }

  lines
}

// Returns a line for each declaration that some feature counts against.
pub fn warning_lines(
  file: SourceFile,
  sheet: Stylesheet,
  features: [Feature],
  zoom: Zoom,
) -> List<Text> {
  proved require points_into(sheet, file.text)
  claim never panics except [too_many_conditions, "deep recursion"]
  claim terminates

  tallies = warnings.tally(sheet, features, zoom)
  places = source.places(file.text, sheet.declarations.map(declaration => declaration.offset))
  var lines = List<Text>()
  for index, declaration in sheet.declarations {
    first = tallies[index].first else continue
    lines.push(
      warning(file.name, places[index], declaration.property, tallies[index].count, features[first])
    )
  }

  lines
}

fn warning(file_name: Str, place: Place, property: Property, count: Size, first: Feature) -> Text {
  counted = count.with_noun("feature", "features")
  "{file_name}:{place.show()}: warning: {property.word} has no value for {counted}, first {describe(first)}"
}

// The first line of a declaration's entry.
spec fn heading(
  file: SourceFile,
  sheet: Stylesheet,
  declaration: Declaration,
  features: [Feature],
) -> [u8] {
  line = line_at(file.text, declaration.offset)
  column = column_at(file.text, declaration.offset)
  word = declaration.property.word
  if ever_wins(sheet, declaration, features) {
    "{file.name}:{line}:{column}: redundant: {word} only repeats the value it beats\n"
  } else if ever_matches(sheet, declaration, features) {
    "{file.name}:{line}:{column}: overridden: {word} loses everywhere it matches\n"
  } else {
    "{file.name}:{line}:{column}: unmatched: {word} matches no feature at any zoom\n"
  }
}

// There's one entry for each of these declarations, in order, and no other.
spec fn are_entries(
  entries: [Text],
  indexes: [Int],
  file: SourceFile,
  sheet: Stylesheet,
  features: [Feature],
) -> Bool {
  entries.size == indexes.size and every position, index in indexes {
    0 <= index < sheet.declarations.size
      and heading(file, sheet, sheet.declarations[index], features).is_prefix_of(entries[position])
  }
}

// The indexes of those that are listed, among the first `count` declarations.
spec fn listed_indexes(listed: [Finding?], count: Int) -> [Int] {
  range_list(0, count).filter(index => 0 <= index < listed.size and listed[index] is not none)
}

// Returns the entries of `check`. Each is the lines about one declaration.
pub fn entries(
  file: SourceFile,
  sheet: Stylesheet,
  features: [Feature],
  listed: [Finding?],
) -> List<Text> {
  proved require points_into(sheet, file.text) and are_true(listed, sheet, features)
  claim are_entries(result, listed_indexes(listed, listed.size), file, sheet, features)
  claim never panics
  claim terminates

  places = source.places(file.text, sheet.declarations.map(declaration => declaration.offset))
  var written = List<Text>()
  for index, declaration in sheet.declarations {
    invariant are_entries(written, listed_indexes(listed, index), file, sheet, features)

    finding = listed[index] else continue
    lines = match finding.reason {
      :overridden(loss) => {
        example = loss_example(loss, features, places[loss.winner.declaration].show())
        overridden_entry(file.name, places[index], declaration.property, example)
      }
      :unmatched => unmatched_entry(file.name, places[index], declaration.property)
      :redundant(repeat) => {
        example = repeat_example(repeat, features, places[repeat.runner_up].show())
        redundant_entry(file.name, places[index], declaration.property, example)
      }
    }

    prove heading(file, sheet, declaration, features).is_prefix_of(lines)
    entry = lines + caution(finding.bad_data, features)
    prove heading(file, sheet, declaration, features).is_prefix_of(entry)
    written.push(entry)
  }

  written
}

fn overridden_entry(file_name: Str, place: Place, property: Property, example: Str) -> Text {
  "{file_name}:{place.show()}: overridden: {property.word} loses everywhere it matches\n  {example}\n"
}

fn unmatched_entry(file_name: Str, place: Place, property: Property) -> Text {
  "{file_name}:{place.show()}: unmatched: {property.word} matches no feature at any zoom\n"
}

fn redundant_entry(file_name: Str, place: Place, property: Property, example: Str) -> Text {
  "{file_name}:{place.show()}: redundant: {property.word} only repeats the value it beats\n  {example}\n"
}

fn loss_example(loss: Loss, features: [Feature], winner_place: Str) -> Text {
  proved require loss.scene.feature < features.size

  scene = show_scene(loss.scene, features)
  if loss.winner.rank == loss.rank {
    "for {scene}, the one at {winner_place} comes later with the same rank, {loss.rank}"
  } else {
    "for {scene}, the one at {winner_place} has rank {loss.winner.rank} against {loss.rank}"
  }
}

fn repeat_example(repeat: Repeat, features: [Feature], runner_up_place: Str) -> Text {
  proved require repeat.scene.feature < features.size

  "for {show_scene(repeat.scene, features)}, the one at {runner_up_place} also gives {repeat.value}"
}

// Returns the line that ends an entry if `resolve` would warn about its declaration.
fn caution(bad_data: Scene?, features: [Feature]) -> Text {
  proved require if bad_data is some(scene) { scene.feature < features.size }

  scene = bad_data else return ""
  "  check the data first: it would win for {show_scene(scene, features)}, but has no value there\n"
}

fn show_scene(scene: Scene, features: [Feature]) -> Text {
  proved require scene.feature < features.size

  "{describe(features[scene.feature])} at zoom {scene.zoom}"
}

// Returns the last line of `check`.
pub fn summary(counts: Counts) -> Text {
  claim never panics
  claim terminates

  total = counts.declarations.with_noun("declaration", "declarations")
  (overridden, unmatched) = (counts.overridden.with_commas(), counts.unmatched.with_commas())
  more = counts.redundant.map(count => ", {count.with_commas()} redundant") else ""
  "{total}: {overridden} overridden, {unmatched} unmatched{more}\n"
}

fn describe(feature: Feature) -> Text { "{show_name(feature.id)} ({show_name(feature.layer)})" }

// Quotes a name unless it's one plain word, so that it can't pass for other output.
fn show_name(name: Str) -> Text {
  is_plain =
    name.chars.all(char => not (char.is_space() or char == '"' or char.is_unsafe_to_print()))
  if is_plain and not name.is_empty() { name } else { quoted(name) }
}

expect show_name("way/7é") == "way/7é"
expect show_name("") == `""`
expect show_name("a\n  width: 9") == `"a\n  width: 9"`
