// Reads the words of a CSS value that are numbers, with or without a unit. A reader returns none
// for what a browser would ignore.
import ./paint { Alpha }
import ./values

const units = """
  % px pt pc in cm mm q em rem ex rex ch rch cap rcap ic ric lh rlh cqw cqh cqi cqb cqmin cqmax
  """

// Reads a number that has no unit.
pub fn read(word: Str) -> F64? {
  if values.unit(word) == "" { word.to_float() } else { none }
}

pub fn read_alpha(word: Str) -> Alpha? {
  (digits, whole) = if word.strip_suffix("%") is some(rest) { (rest, 100.0) } else { (word, 1.0) }
  ((try read(digits)) / whole).clamp(0.0, 1.0)
}

// Reads a number and its unit, such as `1.5em` or `50%`. Only zero can do without a unit.
pub fn read_length(word: Str) -> (F64, Str)? {
  digits = word.trim_end_chars(ascii_set("abcdefghijklmnopqrstuvwxyz%"))
  (number, unit) = (try read(digits), word[digits.size..])
  if not number.is_finite() { return none }
  if unit.is_empty() and number == 0.0 { return (0.0, "px") }

  is_of_window = ["", "s", "l", "d"].any(
    kind => unit.strip_prefix(kind) is some("vw" | "vh" | "vi" | "vb" | "vmin" | "vmax")
  )
  if is_of_window or units.words().any(other => other == unit) { (number, unit) } else { none }
}

pub fn is_angle(word: Str) -> Bool { values.unit(word) is some("deg" | "grad" | "rad" | "turn") }
