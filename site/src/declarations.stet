// Finds the declarations that apply to an element.
import colors
import html { Tag }
import html/css_syntax
import ./css
import ./keywords { Keyword }
import ./tags

const punctuation = ascii_set(":,/()=\"")

// Where a declaration comes from. They're in the order in which each overrides the one before.
// `too_deep` stands in for all those that were nested too deeply to read.
pub type Origin = browser | attribute(name: Text, value: Text) | style | important | too_deep

// `property` and `value` are in lower case. `at` is the offset of the element's start tag.
// A browser makes a color of any text in an old attribute, even `bgcolor="none"`. That isn't worked
// out here, so such a declaration `is_odd_color`, and its `value` is empty.
pub data Declaration {
  property: Text,
  value: Text,
  is_odd_color: Bool = false,
  origin: Origin,
  tag: Text,
  at: Size,
}

pub fn Declaration.keyword(self) -> Keyword? { keywords.of(@property, @value) }

// How it's written in the article.
pub fn Declaration.text(self) -> Text {
  match @origin {
    :browser => "default {@property} of <{@tag}>"
    :attribute(name, value) => "{name}=\"{value}\""
    :style | :important => "{@property}: {@value}"
    :too_deep => "tags nested too deeply"
  }
}

// Two declarations are the same one, repeated, if they differ only in spaces and capitals. A space
// that parts two words or numbers counts, since rgb(20 0 200) isn't rgb(200 20 0).
pub fn Declaration.key(self) -> Text {
  var key = "", follows_word = false
  for word in @text().lower_ascii().words() {
    if follows_word and not punctuation.has(word[0]) { key.push(' ') }
    key.add(word)
    follows_word = not punctuation.has(word[word.size - 1])
  }

  key
}

// A later one overrides an earlier one.
pub fn of(tag: Tag, at: Size) -> List<Declaration> {
  var found = read(tags.default_style(tag), tag.name, at)
  for edit declaration in found { declaration.origin = :browser }

  for (name, written) in tag.attributes {
    (property, value) = from_attribute(tag.name, name, written) else continue
    found.push(Declaration {
      property,
      value: value else "",
      is_odd_color: value is none,
      origin: :attribute(name, css.abridged(written)),
      tag: tag.name,
      at,
    })
  }

  found + read(tag.get("style") else "", tag.name, at).sorted_by(it => it.origin is :important)
}

pub fn read(style: Str, tag: Str, at: Size) -> List<Declaration> {
  css.split(style).map(css.plain).filter_map(part => {
    (property, rest) = part.cut(':')
    (value, flag) = css_syntax.cut_outside(try rest, "!")
    if flag is some(word) and word.trim() != "important" { return none }

    origin: Origin = if flag is none { :style } else { :important }
    Declaration { property: property.trim(), value: value.trim(), origin, tag, at }
  })
}

// The CSS that an old attribute, such as bgcolor, stands for. An odd color has no value.
fn from_attribute(tag: Str, name: Str, written: Str) -> (Text, Text?)? {
  if name == "hidden" { return ("display", "none") }

  // A browser makes black of a color that's only spaces.
  is_black = name is "color" | "bgcolor" and written.is_blank() and not written.is_empty()
  value = if is_black { "black" } else { written.trim().lower_ascii() }
  if value is "" | "transparent" { return none }

  has_background = tag == "table" or (tags.is_table_part(tag) and tag != "caption")
  match name {
    "bgcolor" if has_background or tag == "marquee" => ("background-color", legacy_color(value))
    "background" if has_background => ("background-image", "url()")
    "color" if tag == "font" => ("color", legacy_color(value))
    "size" if tag == "font" => ("font-size", try legacy_size(value))
    "height" if tag == "table" or tags.is_table_part(tag) => ("height", legacy_length(value))
    "align" if tag == "table" and value is "left" | "right" => ("float", value)
    "clear" if tag == "br" => ("clear", if value == "all" { "both" } else { value })
    "mathcolor" => ("color", value)
    "mathbackground" => ("background-color", value)
    else => none
  }
}

// It's none unless it's a name, or digits that mean the same here as in CSS.
fn legacy_color(value: Str) -> Text? {
  if value.size == 6 and value.parse_digits(16) is not none { return "#{value}" }

  is_plain = if value.starts_with("#") { value.size is 4 | 7 } else { not value.has('(') }
  if is_plain and colors.parse(value) is not none { value } else { none }
}

fn legacy_length(value: Str) -> Text {
  if value.to_float() is none { value } else { "{value}px" }
}

fn legacy_size(value: Str) -> Text? {
  sizes = ["x-small", "small", "medium", "large", "x-large", "xx-large", "xxx-large"]
  is_relative = value.starts_with("+") or value.starts_with("-")

  // Whatever follows the digits is ignored, so "2px" is size 2.
  end = value.bytes.skip(if is_relative { 1 } else { 0 }, ascii_set("0123456789"))
  number = (try value[..end].to_int()).clamp(-7, 7)
  sizes[(if is_relative { number + 3 } else { number }).clamp(1, 7) - 1]
}
