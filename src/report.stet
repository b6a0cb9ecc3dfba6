// What the commands print.
import ./cascade
import ./features { Feature }
import ./overrides { Loss, Verdict }
import ./properties { Property }
import ./source { SourceFile }
import ./stylesheet { Stylesheet }
import ./values { quoted }
import ./zooms { Zoom }

// Returns a line that names the feature, and an indented one for each property that's set.
pub fn drawing_properties(sheet: Stylesheet, feature: Feature, zoom: Zoom) -> Text {
  var lines = "{describe(feature)}\n"
  for slot, found in cascade.resolve(sheet, feature, zoom) {
    if found is some(value) { lines.add("  {Property.all[slot].word}: {value}\n") }
  }

  lines
}

pub data Findings { text: Text, count: Int }

// Lists the overridden declarations, and the unmatched ones if asked, and ends with a summary.
pub fn findings(
  file: SourceFile,
  sheet: Stylesheet,
  features: [Feature],
  lists_unmatched: Bool,
) -> Findings {
  verdicts = overrides.judge(sheet, features)
  places = source.places(file.text, sheet.declarations.map(declaration => declaration.offset))
  var text = "", count = 0
  for index, declaration in sheet.declarations {
    word = declaration.property.word
    finding = match verdicts[index] {
      :overridden(loss) => {
        winner_place = places[loss.winner.declaration].show()
        "overridden: {word} loses everywhere it matches\n  {example(loss, features, winner_place)}"
      }
      :unmatched if lists_unmatched => "unmatched: {word} matches no feature at any zoom"
      :unmatched | :needed(_) => continue
    }

    text.add("{file.name}:{places[index].show()}: {finding}\n")
    count += 1
  }

  Findings { text: text + summary(verdicts), count }
}

fn example(loss: Loss, features: [Feature], winner_place: Str) -> Text {
  scene = "{describe(features[loss.scene.feature])} at zoom {loss.scene.zoom}"
  reason = if loss.winner.rank == loss.rank {
    "comes later with the same rank, {loss.rank}"
  } else {
    "has rank {loss.winner.rank} against {loss.rank}"
  }

  "for {scene}, the one at {winner_place} {reason}"
}

fn summary(verdicts: [Verdict]) -> Text {
  overridden = verdicts.count(verdict => verdict is :overridden(_))
  unmatched = verdicts.count(verdict => verdict is :unmatched)
  total = verdicts.size.with_noun("declaration", "declarations")
  "{total}: {overridden.with_commas()} overridden, {unmatched.with_commas()} unmatched\n"
}

fn describe(feature: Feature) -> Text { "{show_name(feature.id)} ({show_name(feature.layer)})" }

// Quotes a name unless it's one plain word, so that it can't pass for other output.
fn show_name(name: Str) -> Text {
  is_plain =
    name.chars.all(char => not (char.is_space() or char == '"' or char.is_unsafe_to_print()))
  if is_plain and not name.is_empty() { name } else { quoted(name) }
}

expect show_name("way/7é") == "way/7é"
expect show_name("") == `""`
expect show_name("a\n  width: 9") == `"a\n  width: 9"`
