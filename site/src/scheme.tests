import ./helpers { causes, verdicts }

const unknown = "Unknown / Unknown"

test "a system color is unknown in a dark color-scheme, and another color isn't" {
  source = `<p style="color-scheme:dark;color:windowtext">A</p><p style="color-scheme:dark;color:#000">B</p>`
  expect verdicts(source) == [unknown, "Passes, 21.00:1 / Below target, 1.18:1"]
  expect causes(source) == ["color: #000 (1)", "color: windowtext (2)"]
}
