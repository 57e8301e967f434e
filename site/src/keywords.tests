test "unset inherits a property that's inherited anyway, and resets any other" {
  expect of(each("color", "font-size", "visibility"), "unset") == Keyword.inherit
  expect of(each("background", "opacity", "display"), "unset") == Keyword.initial
}

test "inherit, initial and revert mean the same for every property" {
  property = each("color", "background")
  expect of(property, "inherit") == Keyword.inherit
  expect of(property, "initial") == Keyword.initial
  expect of(property, each("revert", "revert-layer")) == Keyword.revert
  expect of(property, each("", "none", "inherit 0", "revert-rule")) is none
}
