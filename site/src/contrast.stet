// Measures contrast, and decides whether it's enough.
import ./paint { Rgb }

pub type Hundredths = Decimal(2)
pub type Tenths = Decimal(1)

// A contrast ratio as it's shown, or as it's asked for.
pub type Ratio = Hundredths where 1.00 <= it <= 21.00, "Enter a ratio from 1 to 21."

// A contrast ratio as it's measured.
pub type ExactRatio = F64 where 1.0 <= it <= 21.0

pub table Status | label: Str {
  below          | "Below target"
  unknown        | "Unknown"
  passes         | "Passes"
}

// WCAG 2's contrast ratio is the lighter color's luminance over the darker's, each with 0.05 added.
pub spec fn wcag_ratio(a: Rgb, b: Rgb) -> F64 {
  lighter = max(a.luminance() + 0.05, b.luminance() + 0.05)
  darker = min(a.luminance() + 0.05, b.luminance() + 0.05)
  min(lighter / darker, 21.0)
}

pub fn between(a: Rgb, b: Rgb) -> ExactRatio {
  claim result == wcag_ratio(a, b)

  (first, second) = (a.luminance() + 0.05, b.luminance() + 0.05)

  // A blend of whites can come out one bit over 1.
  min(max(first, second) / min(first, second), 21.0)
}

pub fn to_float(ratio: Ratio) -> F64 { F64(ratio.units) / 100.0 }

// Cuts a ratio to two places, so that 4.499 is shown as 4.49.
pub fn round_down(exact: ExactRatio) -> Ratio {
  claim F64(result.units) / 100.0 <= exact < F64(result.units + 1) / 100.0

  // Multiplying rounds too, so `floor` alone could land on the wrong side.
  nearest = (exact * 100.0).round().to_int_clamped(100, 2100)
  Hundredths.units(if F64(nearest) / 100.0 <= exact { nearest } else { nearest - 1 })
}

// A ratio and its target, to one place. The ratio is cut and the target is rounded up, since 4.54
// against 4.55 would otherwise be 4.5 against 4.5.
pub fn in_tenths(ratio: Ratio, target: Ratio) -> (Tenths, Tenths) {
  claim result.0.units * 10 <= ratio.units < (result.0.units + 1) * 10
  claim (result.1.units - 1) * 10 < target.units <= result.1.units * 10

  // Nobody is told that a ratio which falls short is as much as it needs.
  claim if ratio < target { result.0 < result.1 }

  (Tenths.units(ratio.units / 10), Tenths.units(target.units.ceil_div(10)))
}

// `exact` is none if the contrast couldn't be measured.
pub fn judge(exact: ExactRatio?, target: Ratio) -> Status {
  claim (result == :unknown) == (exact is none)
  claim if exact is some(ratio) { (result == :passes) == (ratio >= F64(target.units) / 100.0) }

  measured = exact else return :unknown
  if measured >= to_float(target) { :passes } else { :below }
}

// Nobody sees "4.50" beside a failure to reach 4.5, or "4.49" beside a pass.
pub proof fn shown_ratio_agrees_with_status(exact: ExactRatio, target: Ratio) {
  claim (judge(exact, target) == :passes) == (round_down(exact) >= target)

  dividing_keeps_order(target.units, round_down(exact).units)
  dividing_keeps_order(round_down(exact).units + 1, target.units)
}

proof fn dividing_keeps_order(a: Int, b: Int) {
  require 100 <= a <= 2101, 100 <= b <= 2101

  claim if a < b { F64(a) / 100.0 < F64(b) / 100.0 }
}
