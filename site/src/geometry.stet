// Reads the declarations that size and place an element's box. Nothing is laid out here, so all
// that's asked is whether they may take text away from a background.
import ./declarations { Declaration }
import ./keywords
import ./numbers
import ./values

// `isolation` is a property such as `contain`, which may have a box laid out apart from the rest.
type Kind =
  | margin
  | offset
  | position
  | translation
  | height
  | max_height
  | overflow
  | float
  | clear
  | isolation

// One property, such as `margin-top`. `value` is its own part of `source`.
type Longhand { kind: Kind, value: Text, source: Declaration }

// It has the longhands whose values matter, such as a margin that's negative.
pub type Geometry { longhands: Map<Text, Longhand> = Map() }

const sides: List<Text> = ["top", "right", "bottom", "left"]

pub fn Geometry.new() -> Geometry { Geometry {} }

// Ignores other properties, and values that a browser would ignore.
pub fn Geometry.apply(edit self, source: Declaration, parent: Geometry) {
  kind = kind_of(source.property) else return

  // Word gives nearly every paragraph a margin, and few are worth reading.
  is_plain =
    not (source.value.has('-') or values.has_call(source.value) or source.keyword() == :inherit)
  if kind == :margin and is_plain and @longhands.is_empty() { return }

  names = longhands_of(source.property)
  is_whole = names.size == 1 or values.is_looked_up(source.value)
  parts = if is_whole { [source.value[..]] } else { values.parts(source.value) }
  if not 1 <= parts.size <= names.size or parts.any(part => matters(kind, part) is none) { return }

  // These override the logical sides too, which are otherwise kept apart from the physical ones.
  if source.property is "margin" | "inset" { @longhands.retain((_, other) => other.kind != kind) }

  for index, name in names {
    // A side that's left out is like the opposite one, or else like the first.
    part = parts.get(index) else parts.get(index - 2) else parts[0]
    given = if keywords.of(name, part) == :inherit { parent.value(name) } else { some(part) }
    if given is some(value) and matters(kind, value) == true {
      @longhands[name] = Longhand { kind, value, source }
    } else {
      _ = @longhands.swap_remove(name)
    }
  }
}

// The declarations that move the element from its place.
pub fn Geometry.moves(self) -> List<Declaration> {
  offsets = if @longhands.has("position") { @sources(:offset) } else { [] }
  @sources(:margin) + offsets + @sources(:translation)
}

// The declarations that fix its height, if its contents can then overflow.
pub fn Geometry.heights(self) -> List<Declaration> {
  if @scrolls() or @value("overflow-y") == "clip" { return [] }

  @sources(:height) + @sources(:max_height)
}

pub fn Geometry.float(self) -> Declaration? {
  if is_side(try @value("float")) { @sources(:float).first() } else { none }
}

// The side of `inline-start` depends on the text's direction, so only `both` is sure to clear it.
pub fn Geometry.clears(self, other: Geometry) -> Bool {
  clear = @value("clear") else return false
  clear == "both" or (clear is "left" | "right" and clear == other.value("float"))
}

// Whether what's inside it may have no effect on the layout around it.
pub fn Geometry.may_isolate(self) -> Bool {
  @longhands.any((_, longhand) => longhand.kind is :height | :max_height | :overflow | :isolation)
}

// Whether such a declaration can take text out of a box.
pub fn is_way_out(source: Declaration) -> Bool {
  kind_of(source.property)
    is some(:margin | :offset | :translation | :height | :max_height | :float)
}

// A box that hides or scrolls its overflow one way does so both ways.
pub fn Geometry.scrolls(self) -> Bool {
  is_scrolling(@value("overflow-x") else "") or is_scrolling(@value("overflow-y") else "")
}

fn is_scrolling(overflow: Str) -> Bool { overflow is "hidden" | "auto" | "scroll" | "overlay" }

fn is_side(value: Str) -> Bool { value is "left" | "right" | "inline-start" | "inline-end" }

fn Geometry.value(self, name: Str) -> Str? { (try @longhands.get(name)).value }

fn Geometry.sources(self, kind: Kind) -> List<Declaration> {
  var sources = List<Declaration>()
  for _, longhand in @longhands {
    if longhand.kind == kind and not sources.has(longhand.source) { sources.push(longhand.source) }
  }

  sources
}

table kind_of(property: Str) -> Kind? {
  "margin" or "margin-top" or "margin-right" or "margin-bottom" or "margin-left" => :margin
  "margin-block" or "margin-block-start" or "margin-block-end" => :margin
  "margin-inline" or "margin-inline-start" or "margin-inline-end" => :margin
  "-webkit-margin-before" or "-webkit-margin-after" => :margin
  "-webkit-margin-start" or "-webkit-margin-end" => :margin
  "inset" or "top" or "right" or "bottom" or "left" => :offset
  "inset-block" or "inset-block-start" or "inset-block-end" => :offset
  "inset-inline" or "inset-inline-start" or "inset-inline-end" => :offset
  "position" => :position
  "translate" or "transform" or "-webkit-transform" => :translation
  "height" or "block-size" or "-webkit-logical-height" => :height
  "max-height" or "max-block-size" or "-webkit-max-logical-height" => :max_height
  "overflow" or "overflow-x" or "overflow-y" or "overflow-inline" or "overflow-block" => :overflow
  "float"    => :float
  "clear"    => :clear
  else       => if is_isolating(property.trim_prefix("-webkit-")) { :isolation } else { none }
}

fn is_isolating(property: Str) -> Bool {
  property is "contain" | "container" | "container-type" | "align-content" | "place-content"
    or property is "columns" | "column-count" | "column-width" | "column-height" | "column-span"
    or property == "writing-mode"
}

fn longhands_of(property: Str) -> List<Text> {
  match property {
    "margin" => sides.map(side => "margin-{side}")
    "inset" => sides
    "margin-block" | "margin-inline" | "inset-block" | "inset-inline" => {
      ["{property}-start", "{property}-end"]
    }
    "overflow" => ["overflow-x", "overflow-y"]
    "overflow-inline" => ["overflow-x"]
    "overflow-block" => ["overflow-y"]
    "block-size" => ["height"]
    "max-block-size" => ["max-height"]
    "-webkit-transform" => ["transform"]
    else => [property]
  }
}

// It's none if a browser would ignore the value. One that has to be looked up may be anything.
fn matters(kind: Kind, value: Str) -> Bool? {
  if keywords.is_keyword(value) { return false }
  if values.is_looked_up(value) { return true }

  match kind {
    :margin | :offset | :height if value == "auto" => false
    :translation | :max_height | :float | :clear if value == "none" => false
    :margin if values.has_call(value) => value.has('-')
    :margin => (try numbers.read_length(value)).0 < 0.0
    :offset => values.has_call(value) or (try numbers.read_length(value)).0 != 0.0
    :position if value is "static" | "absolute" | "fixed" | "sticky" => false
    :position if value == "relative" => true
    :translation => is_translation(value)
    :height | :max_height => is_fixed(value)
    :overflow if value == "visible" => false
    :overflow if value == "clip" or is_scrolling(value) => true
    :float | :clear if is_side(value) => true
    :clear if value == "both" => true
    :isolation => value is not "none" | "normal" | "auto" | "horizontal-tb"
    else => none
  }
}

// A percentage may be of a height that's fixed.
fn is_fixed(height: Str) -> Bool? {
  if height is "min-content" | "max-content" | "fit-content" { return false }
  if height is "stretch" | "-webkit-fill-available" or values.has_call(height) { return true }

  if (try numbers.read_length(height)).0 >= 0.0 { true } else { none }
}

// Reads `translate`, which has lengths, or `transform`, which has functions.
fn is_translation(value: Str) -> Bool? {
  parts = values.transform_parts(value)
  is_mistaken = parts.any(part => not values.has_call(part) and numbers.read_length(part) is none)
  if parts.is_empty() or is_mistaken { return none }

  parts.any(part => not distances_in(part).all(is_zero))
}

fn distances_in(part: Str) -> List<Str> {
  (name, arguments) = values.call_in_part(part) else return [part]
  if ["rotate", "scale", "skew", "perspective"].any(kind => name.starts_with(kind)) { return [] }

  match name {
    "matrix" if arguments.size == 6 => arguments[4..]
    "matrix3d" if arguments.size == 16 => arguments[12..15]
    else => arguments
  }
}

fn is_zero(length: Str) -> Bool {
  numbers.read_length(length.trim()) is some((number, _)) and number == 0.0
}
