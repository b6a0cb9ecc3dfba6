// For tests: helpers that the tests of several modules share.
import ./features { Feature }
import ./source { Mistake }

// Returns the mistake, after the text that's left from its place.
pub fn show_mistake(mistake: Mistake, text: Str) -> Text {
  "{text[mistake.offset..]} <- {mistake.kind.title}: {mistake.message}"
}

// Reads a file of one feature. Its attributes and its layer are both written in JSON.
pub fn feature_with(attributes: Str, layer: Str = `"road"`) -> Feature {
  features.parse("[\{\"id\": 1, \"layer\": {layer}, \"attributes\": {attributes}}]")[0]
}
