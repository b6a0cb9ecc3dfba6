import ./numbers

fn number(digits: Str) -> Attribute { :number(numbers.parse(digits) else panic("not a number")) }

fn road(lanes: Attribute?) -> Feature {
  var attributes = Map<Text, Attribute>()
  if lanes is some(value) { attributes["lanes"] = value }
  Feature { id: "A1", layer: "road", attributes }
}

// Lists the comparisons that hold, in the order of their table.
fn true_of(lanes: Attribute?, wanted: Attribute) -> Text {
  Comparison.all
    .filter(each => Condition.attribute("lanes", :compare(each, wanted)).fits(road(lanes)))
    .map(each => each.symbol)
    .join(" ")
}

test "numbers are compared by their exact values" {
  expect true_of(number("2"), number("10")) == "!= <= <"
  expect true_of(number("1e1"), number("10.0")) == "= <= >="
  expect true_of(number("-0"), number("0")) == "= <= >="
  expect true_of(number("9007199254740993"), number("9007199254740992")) == "!= >= >"
}

test "an attribute that's missing or of another type is only unequal" {
  expect true_of(none, number("2")) == "!="
  expect true_of(:text("2"), number("2")) == "!="
  expect true_of(:text("true"), :boolean(true)) == "!="
}

test "text and booleans are equal or not" {
  expect true_of(:text("two"), :text("two")) == "="
  expect true_of(:text("Two"), :text("two")) == "!="
  expect true_of(:boolean(false), :boolean(false)) == "="
}

test "an attribute is present even if it's false" {
  expect Condition.attribute("lanes", :present).fits(road(:boolean(false)))
  expect not Condition.attribute("lanes", :absent).fits(road(:boolean(false)))
  expect not Condition.attribute("lanes", :present).fits(road(none))
  expect Condition.attribute("lanes", :absent).fits(road(none))
}

test "a list has the rank of its best selector that matches" {
  selectors = [
    Selector { conditions: [:zoom(:at_least, 5), :zoom(:less, 9)] },
    Selector { conditions: [:layer("road"), :zoom(:equal, 8)] },
    Selector { conditions: [:attribute("lanes", :absent), :zoom(:at_least, 7)] },
    Selector { conditions: [:layer("river"), :attribute("lanes", :absent)] },
  ]

  expect best_rank(selectors, road(none), 4) is none
  expect best_rank(selectors, road(none), 5) == Rank { layers: 0, attributes: 0, zooms: 2 }
  expect best_rank(selectors, road(none), 7) == Rank { layers: 0, attributes: 1, zooms: 1 }
  expect best_rank(selectors, road(none), 8) == Rank { layers: 1, attributes: 0, zooms: 1 }
}
