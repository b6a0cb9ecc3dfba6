// Map features, and the JSON file that lists them.
import json
import ./numbers { Number }

pub type Attribute = text(Text) | number(Number) | boolean(Bool)

pub data Feature { id: Text, layer: Text, attributes: Map<Text, Attribute> }

// Reads a list such as [{"id": "A1", "layer": "road", "attributes": {"lanes": 4}}].
pub fn parse(source: [u8]) -> List<Feature> {
  document = json.parse(source)
  var features = List<Feature>()
  for item in document.root().items() { features.push(read_feature(item)) }
  features
}

fn read_feature(node: json.Node) -> Feature {
  // A misspelled "attributes" would otherwise change which rules match, with no warning.
  node.deny_unknown_names(["id", "layer", "attributes"])

  id: Text = if node.at("id").value() is :number(digits) { digits } else { node.at("id").text() }
  layer = node.at("layer").text()
  var attributes = Map<Text, Attribute>()
  if node.at("attributes").has_value() {
    for member in node.at("attributes").entries() {
      if read_attribute(member.value) is some(value) { attributes[member.name] = value }
    }
  }

  Feature { id, layer, attributes }
}

// Returns none for null, which is the same as leaving the attribute out.
fn read_attribute(node: json.Node) -> Attribute? {
  match node.value() {
    :null => none
    :text(text) => :text(text)
    :bool(truth) => :boolean(truth)
    :number(digits) => :number(numbers.parse(digits) else fail node.error("has a huge exponent"))
    else => fail node.error("must be a string, a number, true, false or null")
  }
}
