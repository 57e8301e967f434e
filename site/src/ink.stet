// Reads CSS's colors and backgrounds. A reader returns none for what a browser would ignore.
import colors
import ./color_syntax
import ./numbers
import ./paint { Alpha, Paint, Rgb }
import ./settings { Theme }
import ./values

// A color as an article gives it, before a theme is chosen. `current` is the element's own text
// color, and `unreadable` is one that a browser accepts but this page can't work out. A `pair`
// follows the site's color-scheme.
pub type Ink =
  | paint(Paint)
  | theme_text
  | theme_link
  | current
  | unreadable
  | pair(light: Half, dark: Half)

pub type Half = paint(Paint) | theme_link | unreadable

pub const transparent = Ink.paint(Paint { rgb: paint.black, alpha: 0.0 })

// `is_clipped` means that it's painted only inside the letters, or on the border.
pub data Background { ink: Ink = transparent, has_picture: Bool = false, is_clipped: Bool = false }

const placement_words = """
  none repeat repeat-x repeat-y no-repeat space round scroll fixed local left right top bottom
  center auto cover contain border-box padding-box content-box
  """

pub fn Ink.on(self, theme: Theme) -> Ink {
  :pair(light, dark) = self else return self
  if theme == :light { light.ink() } else { dark.ink() }
}

pub fn Half.ink(self) -> Ink {
  match self {
    :paint(paint) => :paint(paint)
    :theme_link => :theme_link
    :unreadable => :unreadable
  }
}

pub fn Ink.is_transparent(self) -> Bool {
  Theme.all.all(theme => @on(theme) is :paint(paint) and paint.alpha == 0.0)
}

pub fn Ink.is_solid(self) -> Bool {
  Theme.all.all(theme => match @on(theme) {
    :theme_text | :theme_link => true
    :paint(paint) => paint.is_opaque()
    else => false
  })
}

// `has_pairs` says whether the site sets color-scheme.
pub fn read(value: Str, has_pairs: Bool = false) -> Ink? {
  if values.is_looked_up(value) { return :unreadable }

  (name, arguments) = values.call(value) else return read_word(value, has_pairs)
  if not color_syntax.is_color_call(name, arguments) { return none }

  // A browser closes a call that's left open, but it isn't worked out here.
  if not value.ends_with(")") { return :unreadable }
  if has_pairs and name == "light-dark" and arguments is [light, ",", dark] {
    return read_pair(light, dark) else :unreadable
  }

  :paint(read_paint(value, arguments) else return :unreadable)
}

fn read_word(word: Str, has_pairs: Bool) -> Ink? {
  if not color_syntax.is_color_word(word) { return none }
  if word == "currentcolor" { return :current }

  light = light_system_color(word) else return :paint(read_paint(word, []) else return :unreadable)
  if has_pairs { :pair(light, dark_system_color(word)) } else { light.ink() }
}

fn read_pair(light: Str, dark: Str) -> Ink? {
  :pair(try read_half(light, :light), try read_half(dark, :dark))
}

fn read_half(word: Str, theme: Theme) -> Half? {
  light =
    light_system_color(word) else return :paint(try read_paint(word, values.call(word)?.1 else []))
  half = if theme == :light { light } else { dark_system_color(word) }
  if half is :unreadable { none } else { half }
}

// `arguments` are the color's own, if it's a call.
fn read_paint(value: Str, arguments: [Str]) -> Paint? {
  if value.starts_with("hsl") and is_oversaturated(arguments) { return none }

  color = try colors.parse(value)
  Paint { rgb: Rgb(color), alpha: written_alpha(arguments) else (F64(color.alpha()) / 255.0) }
}

// Without commas, Chromium lets a saturation go over 100%, and `colors.parse` doesn't.
fn is_oversaturated(arguments: [Str]) -> Bool {
  [_, saturation, ..] = arguments else return false
  numbers.read(saturation.trim_suffix("%")) is some(number) and number > 100.0
}

// `colors.parse` rounds alpha to 8 bits, which is enough to move a ratio past its target.
fn written_alpha(arguments: [Str]) -> Alpha? {
  match arguments {
    [.., "/", alpha] | [_, ",", _, ",", _, ",", alpha] => numbers.read_alpha(alpha)
    else => none
  }
}

// Word writes windowtext for its automatic color. It only follows a site that sets color-scheme.
table light_system_color(name: Str) -> Half? {
  "linktext"                   => :theme_link
  "windowtext" or "canvastext" => :paint(Paint { rgb: paint.black })
  "window" or "canvas"         => :paint(Paint { rgb: paint.white })
  else                         => none
}

table dark_system_color(name: Str) -> Half {
  "windowtext" or "canvastext" => :paint(Paint { rgb: paint.white })
  else                         => :unreadable
}

// Whether a color or a background names one that's only known in a light scheme.
pub fn has_scheme_color(value: Str) -> Bool {
  values.words(value).any(word => light_system_color(word) is not none)
}

// Reads the shorthand property.
pub fn read_background(value: Str, has_pairs: Bool = false) -> Background? {
  words = values.words(value)
  if words.is_empty() { return none }

  var background = Background { is_clipped: words.any(is_clip) }, has_color = false
  if values.is_looked_up(value) {
    return Background { ..background, ink: :unreadable, has_picture: true }
  }

  for word in words {
    if word is "," | "/" or is_placement(word) or is_clip(word) { continue }
    if may_be_picture(word) {
      background.has_picture = true
      continue
    }

    if has_color { return none }
    background.ink = try read(word, has_pairs: has_pairs)
    has_color = true
  }

  background
}

// A calculation only places a picture, but a mistake in it would undo the whole background.
fn may_be_picture(word: Str) -> Bool {
  name = values.call_name(word) else return false
  if name == "light-dark" and values.call(word) is some((_, [light, ",", dark])) {
    return [light, dark].all(it => it == "none" or may_be_picture(it))
  }

  name is "url" | "src" | "paint"
    or ["gradient", "image", "image-set", "cross-fade", "element"].any(end => name.ends_with(end))
    or values.is_calculation(word)
}

pub fn is_clip(word: Str) -> Bool { word is "text" | "border-area" }

fn is_placement(word: Str) -> Bool {
  numbers.read_length(word) is not none or placement_words.words().any(other => other == word)
}
