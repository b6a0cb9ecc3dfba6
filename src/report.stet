// What the commands print.
import ./cascade
import ./features { Feature }
import ./properties { Property }
import ./stylesheet { Stylesheet }
import ./values { quoted }
import ./zooms { Zoom }

// Returns a line that names the feature, and an indented one for each property that's set.
pub fn drawing_properties(sheet: Stylesheet, feature: Feature, zoom: Zoom) -> Text {
  var lines = "{describe(feature)}\n"
  for slot, found in cascade.resolve(sheet, feature, zoom) {
    if found is some(value) { lines.add("  {Property.all[slot].word}: {value}\n") }
  }

  lines
}

fn describe(feature: Feature) -> Text { "{show_name(feature.id)} ({show_name(feature.layer)})" }

// Quotes a name unless it's one plain word, so that it can't pass for other output.
fn show_name(name: Str) -> Text {
  is_plain =
    name.chars.all(char => not (char.is_space() or char == '"' or char.is_unsafe_to_print()))
  if is_plain and not name.is_empty() { name } else { quoted(name) }
}

expect show_name("way/7é") == "way/7é"
expect show_name("") == `""`
expect show_name("a\n  width: 9") == `"a\n  width: 9"`
