test "an alpha is held to its range, and a point needs a digit after it" {
  expect read_alpha("140%") == 1.0
  expect read_alpha("0.") is none
}

test "a length needs one of CSS's units, unless it's zero" {
  expect read_length("1.5em") == (1.5, "em")
  expect read_length("0") == (0.0, "px")
  expect read_length(each("12", "12junk", "1e999px", "px")) is none
}
