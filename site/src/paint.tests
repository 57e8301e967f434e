import ./helpers { rgb }

test "a translucent color is blended with the one below" {
  expect Paint { rgb: rgb("#ff0000"), alpha: 0.2 }.over(rgb("#0000ff")).hex() == "#3300cc"
}

test "a color's digits keep their leading zeros" { expect rgb("#000a01").hex() == "#000a01" }

test "a screen's color comes back unchanged" (red: u8, green: u8, blue: u8) {
  color = colors.rgb(red, green, blue)
  expect Rgb(color).color() == color
}
