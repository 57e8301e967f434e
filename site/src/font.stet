// Works out a font's size and weight, which decide the target that its text is held to.
import html/css_syntax
import ./ink

pub const points_per_pixel = 0.75

// Sizes are in points, since WCAG's limits are exact in those. `points` is none if it depends on
// something that isn't known here, such as the window's width.
pub data Font { points: F64?, weight: Int = 400, is_italic: Bool = false }

table keyword_pixels(word: Str) -> F64? {
  "xx-small"            => 9.0
  "x-small"             => 10.0
  "small"               => 13.0
  "medium" or "initial" => 16.0
  "large"               => 18.0
  "x-large"             => 24.0
  "xx-large"            => 32.0
  "xxx-large"           => 48.0
  else                  => none
}

pub fn Font.is_bold(self) -> Bool { @weight >= 700 }

pub fn Font.pixels(self) -> F64? { (try @points) / points_per_pixel }

pub fn Font.label(self) -> Text {
  pixels = @pixels() else return "Unknown"
  digits = pixels.to_fixed(2)
  "{digits.strip_suffix(".00") else digits}px{if @is_bold() { " bold" } else { "" }}"
}

// WCAG's "large text".
pub fn Font.is_large(self) -> Bool {
  @points is some(points) and (points >= 18.0 or (points >= 14.0 and @is_bold()))
}

// Ignores other properties, and values that a browser would ignore.
pub fn Font.apply(edit self, property: Str, value: Str, parent: Font) {
  is_inherited = value is "inherit" | "unset"
  match property {
    "font" if is_inherited => self = parent
    "font" => self = read_shorthand(value, parent) else return
    "font-size" if is_inherited => @points = parent.points
    "font-size" => @points = (read_size(value) else return).points_within(parent)
    "font-weight" if is_inherited => @weight = parent.weight
    "font-weight" => @weight = read_weight(value, parent.weight) else return
    "font-style" => @is_italic = if is_inherited { parent.is_italic } else { is_slanted(value) }
    else => {}
  }
}

type FontSize = points(F64) | times_parent(F64) | unknown

// A browser keeps only some seven digits of a size, so to it 13.999999999999998pt is 14pt.
fn FontSize.points_within(self, parent: Font) -> F64? {
  exact = match self {
    :points(points) => points
    // A size can overflow, and zero times infinity isn't a number.
    :times_parent(factor) if factor == 0.0 and parent.points is not none => 0.0
    :times_parent(factor) => factor * (try parent.points)
    :unknown => return none
  }

  (exact * 1e5).round() / 1e5
}

fn read_size(value: Str) -> FontSize? {
  if keyword_pixels(value) is some(pixels) { return :points(pixels * points_per_pixel) }

  match value {
    "larger" => :times_parent(1.2)
    "smaller" => :times_parent(1.0 / 1.2)
    _ if value is "math" | "-webkit-xxx-large" or ink.is_indirect(value) => :unknown
    else => read_length(value)
  }
}

fn read_length(value: Str) -> FontSize? {
  (number, unit) = try ink.read_length(value)
  if number < 0.0 { return none }

  match unit {
    "px" => :points(number * points_per_pixel)
    "pt" => :points(number)
    // The root element is taken to keep the browser's 16px.
    "pc" | "rem" => :points(number * 12.0)
    "in" => :points(number * 72.0)
    "cm" => :points(number * 72.0 / 2.54)
    "mm" => :points(number * 72.0 / 25.4)
    "em" => :times_parent(number)
    "%" => :times_parent(number / 100.0)
    else => :unknown
  }
}

fn read_weight(value: Str, parent: Int) -> Int? {
  match value {
    "normal" | "initial" => 400
    "bold" => 700
    "bolder" => if parent < 350 { 400 } else if parent < 550 { 700 } else { 900 }
    "lighter" => if parent < 550 { 100 } else if parent < 750 { 400 } else { 700 }
    // Text that may not be bold doesn't get bold text's easier target.
    _ if ink.is_indirect(value) => 400
    else => {
      number = try ink.read_number(value)
      if 1.0 <= number <= 1000.0 { number.floor().to_int() } else { none }
    }
  }
}

// Reads a value such as `italic bold 12pt/1.5 Calibri`.
fn read_shorthand(value: Str, parent: Font) -> Font? {
  if value == "initial" { return Font { points: 12.0 } }

  is_system = value is "caption" | "icon" | "menu" | "message-box" | "small-caption" | "status-bar"
  if is_system or ink.is_indirect(value) { return Font { points: none } }

  var font = Font { points: none }
  words = css_syntax.split_at_spaces(value)
  for index, word in words {
    is_before_family = index + 1 < words.size
    if is_before_family and read_size(word.cut('/').0) is some(size) {
      return Font { ..font, points: size.points_within(parent) }
    }

    if is_slanted(word) {
      font.is_italic = true
    } else if not only_shapes_letters(word) {
      font.weight = try read_weight(word, parent.weight)
    }
  }

  none
}

fn only_shapes_letters(word: Str) -> Bool {
  word is "normal" | "small-caps"
    or ["condensed", "expanded", "deg"].any(end => word.ends_with(end))
}

fn is_slanted(value: Str) -> Bool { value is "italic" | "oblique" }
