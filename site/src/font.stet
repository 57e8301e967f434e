// Works out a font's size and weight, which decide the target that its text is held to.
import ./keywords
import ./numbers
import ./values

pub const points_per_pixel = 0.75

// Sizes are in points, since WCAG's limits are exact in those. `points` is none if it depends on
// something that isn't known here, such as the window's width.
pub data Font { points: F64?, weight: Int = 400, is_italic: Bool = false }

const initial = Font { points: 12.0 }

table keyword_pixels(word: Str) -> F64? {
  "xx-small"  => 9.0
  "x-small"   => 10.0
  "small"     => 13.0
  "medium"    => 16.0
  "large"     => 18.0
  "x-large"   => 24.0
  "xx-large"  => 32.0
  "xxx-large" => 48.0
  else        => none
}

pub fn Font.is_bold(self) -> Bool { @weight >= 700 }

pub fn Font.pixels(self) -> F64? { (try @points) / points_per_pixel }

pub fn Font.label(self) -> Text {
  pixels = @pixels() else return "Unknown"
  digits = pixels.to_fixed(2)
  "{digits.strip_suffix(".00") else digits}px{if @is_bold() { " bold" } else { "" }}"
}

// WCAG's "large text".
pub fn Font.is_large(self) -> Bool {
  @points is some(points) and (points >= 18.0 or (points >= 14.0 and @is_bold()))
}

// Ignores other properties, and values that a browser would ignore.
pub fn Font.apply(edit self, property: Str, value: Str, parent: Font) {
  match keywords.of(property, value) {
    some(:inherit) => @take_from(parent, property)
    some(:initial) => @take_from(initial, property)
    else => @apply_value(property, value, parent)
  }
}

fn Font.take_from(edit self, other: Font, property: Str) {
  match property {
    "font" => self = other
    "font-size" => @points = other.points
    "font-weight" => @weight = other.weight
    "font-style" => @is_italic = other.is_italic
    else => {}
  }
}

fn Font.apply_value(edit self, property: Str, value: Str, parent: Font) {
  match property {
    "font" => self = read_shorthand(value, parent) else return
    "font-size" => @points = (read_size(value) else return).points_within(parent)
    "font-weight" => @weight = read_weight(value, parent.weight) else return
    "font-style" => @is_italic = is_slanted(value)
    else => {}
  }
}

type FontSize = points(F64) | times_parent(F64) | unknown

// A browser keeps only some seven digits of a size, so to it 13.999999999999998pt is 14pt.
fn FontSize.points_within(self, parent: Font) -> F64? {
  exact = match self {
    :points(points) => points
    // A size can overflow, and zero times infinity isn't a number.
    :times_parent(factor) if factor == 0.0 and parent.points is not none => 0.0
    :times_parent(factor) => factor * (try parent.points)
    :unknown => return none
  }

  (exact * 1e5).round() / 1e5
}

fn read_size(value: Str) -> FontSize? {
  if keyword_pixels(value) is some(pixels) { return :points(pixels * points_per_pixel) }

  match value {
    "larger" => :times_parent(1.2)
    "smaller" => :times_parent(1.0 / 1.2)
    "math" | "-webkit-xxx-large" => :unknown
    _ if values.is_looked_up_or_calculated(value) => :unknown
    else => read_length(value)
  }
}

fn read_length(value: Str) -> FontSize? {
  (number, unit) = try numbers.read_length(value)
  if number < 0.0 { return none }

  match unit {
    "px" => :points(number * points_per_pixel)
    "pt" => :points(number)
    // The root element is taken to keep the browser's 16px.
    "pc" | "rem" => :points(number * 12.0)
    "in" => :points(number * 72.0)
    "cm" => :points(number * 72.0 / 2.54)
    "mm" => :points(number * 72.0 / 25.4)
    "em" => :times_parent(number)
    "%" => :times_parent(number / 100.0)
    else => :unknown
  }
}

fn read_weight(value: Str, parent: Int) -> Int? {
  match value {
    "normal" => 400
    "bold" => 700
    "bolder" => if parent < 350 { 400 } else if parent < 550 { 700 } else { 900 }
    "lighter" => if parent < 550 { 100 } else if parent < 750 { 400 } else { 700 }
    // Text that may not be bold doesn't get bold text's easier target.
    _ if values.is_looked_up_or_calculated(value) => 400
    else => {
      number = try numbers.read(value)
      if 1.0 <= number <= 1000.0 { number.floor().to_int() } else { none }
    }
  }
}

// Reads a value such as `italic bold 12pt/1.5 Calibri`.
fn read_shorthand(value: Str, parent: Font) -> Font? {
  if is_system_font(value) or values.is_looked_up(value) { return Font { points: none } }

  words = values.words(value)
  at = try [0, 1, 2, 3, 4, 5].first_where(at => is_size_and_family(words[min(at, words.size)..]))
  font = try read_traits(words[..at], parent)

  // A mistake in any calculation would undo the size too.
  size = if words.any(values.is_calculation) { FontSize.unknown } else { try read_size(words[at]) }
  Font { ..font, points: size.points_within(parent) }
}

fn is_system_font(value: Str) -> Bool {
  value is "caption" | "icon" | "menu" | "message-box" | "small-caption" | "status-bar"
    or value is "-webkit-control" | "-webkit-small-control" | "-webkit-mini-control"
}

type Trait = slant | caps | weight | width

// Reads what comes before the size, which is each trait once at most. `normal` stands for any.
fn read_traits(words: [Str], parent: Font) -> Font? {
  var font = Font { points: none }, given = Set<Trait>(), count = 0
  for index, word in words {
    if index > 0 and words[index - 1] == "oblique" and is_slope(word) { continue }

    count += 1
    if word == "normal" { continue }

    kind = trait_of(word)
    if given.has(kind) or is_reserved(word) { return none }

    given.add(kind)
    if kind == :slant { font.is_italic = true }
    if kind == :weight { font.weight = try read_weight(word, parent.weight) }
  }

  if count <= Trait.all.size { font } else { none }
}

fn trait_of(word: Str) -> Trait {
  is_width = ["", "semi-", "extra-", "ultra-"].any(
    degree => word.strip_prefix(degree) is some("condensed" | "expanded")
  )
  if is_width { return :width }
  if is_slanted(word) { :slant } else if word == "small-caps" { :caps } else { :weight }
}

// Chromium takes up to 90 of any unit.
fn is_slope(word: Str) -> Bool {
  number = numbers.read(word.trim_suffix(values.unit(word) else ""))
  values.is_calculation(word)
    or (numbers.is_angle(word) and number?.abs() is some(it) and it <= 90.0)
}

fn is_size_and_family(words: [Str]) -> Bool {
  [size, ..] = words else return false
  if is_reserved(size) or read_size(size) is none { return false }

  has_height = words is [_, "/", height, ..] and is_line_height(height)
  families = values.at_commas(words[if has_height { 3 } else { 1 }..])
  families.all(it => is_family(it))
}

fn is_line_height(word: Str) -> Bool {
  number = numbers.read(word) else numbers.read_length(word)?.0
  word == "normal" or values.is_calculation(word) or (number is some(it) and it >= 0.0)
}

// Without quotes, each of its words has to be a name, which `3` isn't.
fn is_family(words: [Str]) -> Bool {
  match words {
    [word] => values.is_string(word) or (values.is_name(word) and not is_reserved(word))
    [first, ..] => words.all(values.is_name) and not is_generic(first)
    [] => false
  }
}

fn is_reserved(word: Str) -> Bool {
  keywords.is_keyword(word) or word == "default" or values.is_looked_up(word)
}

fn is_generic(word: Str) -> Bool {
  word is "serif" | "sans-serif" | "monospace" | "cursive" | "fantasy" | "system-ui" | "math"
    or word == "-webkit-body"
}

fn is_slanted(value: Str) -> Bool { value is "italic" | "oblique" }
