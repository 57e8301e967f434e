// Reads CSS's colors and backgrounds. A reader returns none for what a browser would ignore.
import colors
import html/css_syntax
import ./paint { Alpha, Paint, Rgb }
import ./settings { Theme }

// A color as an article gives it, before a theme is chosen. `current` is the element's own text
// color, and `unreadable` is one that a browser accepts but this page can't work out. A `pair`
// follows the site's color-scheme.
pub type Ink =
  | paint(Paint)
  | theme_text
  | theme_link
  | current
  | unreadable
  | pair(light: Half, dark: Half)

pub type Half = paint(Paint) | theme_link | unreadable

pub const transparent = Ink.paint(Paint { rgb: paint.black, alpha: 0.0 })

// `is_clipped` means that it's painted only inside the letters, or on the border.
pub data Background { ink: Ink = transparent, has_picture: Bool = false, is_clipped: Bool = false }

// These depend on the reader's system.
const system_colors = """
  accentcolor accentcolortext activeborder activecaption activetext appworkspace background
  buttonborder buttonface buttonhighlight buttonshadow buttontext captiontext field fieldtext
  graytext highlight highlighttext inactiveborder inactivecaption inactivecaptiontext infobackground
  infotext mark marktext menu menutext scrollbar selecteditem selecteditemtext threeddarkshadow
  threedface threedhighlight threedlightshadow threedshadow visitedtext windowframe -webkit-link
  """

const separators = ascii_set(" \t\n,/")
const placement_words = """
  none repeat repeat-x repeat-y no-repeat space round scroll fixed local left right top bottom
  center auto cover contain border-box padding-box content-box
  """

const units = """
  % px pt pc in cm mm q em rem ex rex ch rch cap rcap ic ric lh rlh cqw cqh cqi cqb cqmin cqmax
  """

pub fn Ink.on(self, theme: Theme) -> Ink {
  :pair(light, dark) = self else return self
  if theme == :light { light.ink() } else { dark.ink() }
}

pub fn Half.ink(self) -> Ink {
  match self {
    :paint(paint) => :paint(paint)
    :theme_link => :theme_link
    :unreadable => :unreadable
  }
}

pub fn Ink.is_transparent(self) -> Bool {
  Theme.all.all(theme => @on(theme) is :paint(paint) and paint.alpha == 0.0)
}

pub fn Ink.is_solid(self) -> Bool {
  Theme.all.all(theme => match @on(theme) {
    :theme_text | :theme_link => true
    :paint(paint) => paint.is_opaque()
    else => false
  })
}

// `has_pairs` says whether the site sets color-scheme.
pub fn read(value: Str, has_pairs: Bool = false) -> Ink? {
  if has_pairs and value.starts_with("light-dark(") { return read_pair(value) else :unreadable }
  if has_pairs and light_system_color(value) is some(light) {
    return :pair(light, dark_system_color(value))
  }

  read_single(value)
}

fn read_pair(value: Str) -> Ink? {
  arguments = try (try value.strip_prefix("light-dark(")).strip_suffix(")")
  [light, dark] = css_syntax.split_outside(arguments, ",") else return none
  :pair(try read_half(light, :light), try read_half(dark, :dark))
}

fn read_half(value: Str, theme: Theme) -> Half? {
  light = light_system_color(value) else return :paint(try read_paint(value))
  half = if theme == :light { light } else { dark_system_color(value) }
  if half is :unreadable { none } else { half }
}

fn read_paint(value: Str) -> Paint? {
  color = try colors.parse(value)
  Paint { rgb: Rgb(color), alpha: written_alpha(value) else (F64(color.alpha()) / 255.0) }
}

fn read_single(value: Str) -> Ink? {
  if read_paint(value) is some(given) { return :paint(given) }
  if value == "currentcolor" { return :current }
  if light_system_color(value) is some(light) { return light.ink() }

  is_css = is_indirect(value) or system_colors.words().any(word => word == value)
  if is_css { :unreadable } else { none }
}

// Word writes windowtext for its automatic color. It only follows a site that sets color-scheme.
table light_system_color(name: Str) -> Half? {
  "linktext"                   => :theme_link
  "windowtext" or "canvastext" => :paint(Paint { rgb: paint.black })
  "window" or "canvas"         => :paint(Paint { rgb: paint.white })
  else                         => none
}

table dark_system_color(name: Str) -> Half {
  "windowtext" or "canvastext" => :paint(Paint { rgb: paint.white })
  else                         => :unreadable
}

// Whether a color or a background names one that's only known in a light scheme.
pub fn has_scheme_color(value: Str) -> Bool {
  css_syntax.split_outside(value, separators).any(word => light_system_color(word) is not none)
}

// Whether a value has to be looked up or calculated, as with var() or calc().
pub fn is_indirect(value: Str) -> Bool { value.has('(') or value is "revert" | "revert-layer" }

// `colors.parse` rounds alpha to 8 bits, which is enough to move a ratio past its target.
fn written_alpha(value: Str) -> Alpha? {
  arguments = try value.strip_suffix(")")
  separator = if arguments.bytes.count(c => c == ',') == 3 { u8(',') } else { u8('/') }
  read_alpha((try arguments.cut_last(separator).1).trim())
}

pub fn read_alpha(value: Str) -> Alpha? {
  (digits, whole) = if value.strip_suffix("%") is some(rest) { (rest, 100.0) } else { (value, 1.0) }
  ((try read_number(digits)) / whole).clamp(0.0, 1.0)
}

// In CSS, a point has to be followed by a digit.
pub fn read_number(digits: Str) -> F64? {
  if digits.ends_with(".") { none } else { digits.to_float() }
}

// Reads a number and its unit, such as `1.5em` or `50%`. Only zero can do without a unit.
pub fn read_length(word: Str) -> (F64, Str)? {
  digits = word.trim_end_chars(ascii_set("abcdefghijklmnopqrstuvwxyz%"))
  (number, unit) = (try read_number(digits), word[digits.size..])
  if not number.is_finite() { return none }
  if unit.is_empty() and number == 0.0 { return (0.0, "px") }

  is_of_window = ["", "s", "l", "d"].any(
    kind => unit.strip_prefix(kind) is some("vw" | "vh" | "vi" | "vb" | "vmin" | "vmax")
  )
  if is_of_window or units.words().any(other => other == unit) { (number, unit) } else { none }
}

// Reads the shorthand property.
pub fn read_background(value: Str, has_pairs: Bool = false) -> Background? {
  if value.is_empty() { return none }

  var background = Background {}, has_color = false
  for word in css_syntax.split_outside(value, separators) {
    if word.is_empty() or is_placement(word) { continue }
    if is_clip(word) {
      background.is_clipped = true
      continue
    }

    ink = try read(word, has_pairs: has_pairs)
    if ink is :unreadable {
      background.has_picture = true

      // What isn't plainly a picture may be a color, which outlasts `background-image: none`.
      if not word.starts_with("url(") and not word.cut('(').0.ends_with("gradient") {
        background.ink = :unreadable
      }
    } else {
      if has_color { return none }
      background.ink = ink
      has_color = true
    }
  }

  background
}

pub fn is_clip(word: Str) -> Bool { word is "text" | "border-area" }

fn is_placement(word: Str) -> Bool {
  read_length(word) is not none or placement_words.words().any(other => other == word)
}
