import colors
import palette
import ./helpers { rgb }

fn shown(text: Str, background: Str) -> Ratio { round_down(between(rgb(text), rgb(background))) }

test "a ratio is shown cut to two places" {
  expect shown("black", "white") == 21.00
  expect shown("teal", "teal") == 1.00
  expect shown("#767676", "white") == 4.54
  expect shown("white", "#777777") == 4.47
}

test "a ratio just below the target fails, and is shown below it" {
  exact = each(4.495, 4.4999, 4.499999999999999)
  expect judge(exact, 4.50) == :below
  expect round_down(exact) == 4.49
}

test "a ratio that's exactly the target passes" {
  for units in 100..=2100 {
    target: Ratio = Hundredths.units(units)
    expect judge(to_float(target), target) == :passes
    expect round_down(to_float(target)) == target
  }
}

test "in tenths, a ratio is cut and its target is rounded up" {
  expect in_tenths(4.49, 4.50) == (4.4, 4.5)
  expect in_tenths(4.54, 4.55) == (4.5, 4.6)
  expect in_tenths(4.50, 4.51) == (4.5, 4.6)
  expect in_tenths(1.00, 21.00) == (1.0, 21.0)
}

test "the ratio agrees with Stet's own" (first: (u8, u8, u8), second: (u8, u8, u8)) {
  (a, b) = (colors.rgb(first.0, first.1, first.2), colors.rgb(second.0, second.1, second.2))
  expect (between(Rgb(a), Rgb(b)) - palette.contrast(a, b)).abs() < 0.001
}

// The claims take luminance as given. These ratios were worked out separately, to 28 digits.
test "each channel has WCAG's weight and curve" {
  (color, ratio) = each(
    ("#ff0000", 3.998476770753998),
    ("#00ff00", 1.372190277051751),
    ("#0000ff", 8.592471358428805),
    ("#0a0b0c", 19.69826587515174),
  )
  expect (between(rgb(color), rgb("white")) - ratio).abs() < 1e-12
}
