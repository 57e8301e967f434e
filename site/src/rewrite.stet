// Changes declarations in an article's source. Only the start tags that hold them are rewritten,
// though Fix all may also put a <span> around a run.
import html { Tag }
import ./css
import ./declarations { Declaration }
import ./tree { Span }

// `set_text_color` leaves the declaration alone, and gives its element a text color too.
pub type Change = remove | set_value(Text) | set_text_color(Text)

// A text color to set, or to remove if it has no value. `property` is `color` or a text fill.
pub data TextColor { property: Text, value: Text? }

// `tags` goes by the offset of each start tag, and `wraps` by the source of each run.
pub data Recoloring {
  tags: Map<Size, List<TextColor>> = Map(),
  wraps: Map<Span, List<TextColor>> = Map(),
}

// The text that takes the place of a span of the source.
data Splice { span: Span, text: Text }

// Makes one of a group's edits. `targets` must have been read from this same source, and a tag is
// changed once, however often it's among them.
pub fn apply(source: Str, targets: [Declaration], change: Change) -> Text {
  by_tag = Map.of(targets, target => (target.at, target))
  spliced(
    source,
    by_tag.map((at, target) => retag(source, at, tag => changed(tag, target, change))),
  )
}

// Makes all of Fix all's changes.
pub fn recolor(source: Str, recoloring: Recoloring) -> Text {
  retagged = recoloring.tags.map((at, colors) => retag(source, at, tag => recolored(tag, colors)))
  wrapped = recoloring.wraps.map((span, colors) => wrap(source, span, colors))
  spliced(source, retagged + wrapped)
}

// The splices may come in any order, but mustn't overlap.
fn spliced(source: Str, splices: [Splice]) -> Text {
  var output = "", copied = 0
  for splice in splices.sorted_by(it => it.span.from) {
    output.add(source[copied..splice.span.from])
    output.add(splice.text)
    copied = splice.span.to
  }

  output + source[copied..]
}

// Writes the start tag at an offset out again, as `alter` leaves it.
fn retag(source: Str, at: Size, alter: fn(take Tag) -> Tag) -> Splice {
  var tokens = html.tokenizer(source[at..])
  some(:start(tag)) = tokens.next() else panic("a declaration is in a start tag")
  Splice { span: Span { from: at, to: at + tokens.position }, text: write(alter(tag)) }
}

fn wrap(source: Str, span: Span, colors: [TextColor]) -> Splice {
  start = write(recolored(Tag { name: "span" }, colors))
  Splice { span, text: "{start}{source[span.from..span.to]}</span>" }
}

fn recolored(take tag: Tag, colors: [TextColor]) -> Tag {
  for color in colors { set_color(edit tag, color) }

  tag
}

// A color is changed where it's written, if it can be.
fn set_color(edit tag: Tag, color: TextColor) {
  own = declarations.of(tag, 0).filter(it => it.property == color.property)
  change: Change = if color.value is some(value) { :set_value(value) } else { :remove }
  var is_set = false
  for declaration in own {
    if declaration.origin is :browser { continue }

    // An attribute would make another color of anything but six digits.
    fits = declaration.origin is not :attribute(_, _)
      or (color.value is some(value) and value.starts_with("#") and value.size == 7)
    tag = changed(tag, declaration, if fits { change } else { :remove })
    if fits { is_set = true }
  }

  // A new one goes first, where no unclosed quote or bracket can swallow it.
  if color.value is some(value) and not is_set {
    style = tag.get("style") else ""
    rest = if style.is_blank() { "" } else { "; {style.trim_start()}" }
    set_attribute(edit tag, "style", "{color.property}: {value}{rest}")
  }
}

fn changed(take tag: Tag, target: Declaration, change: Change) -> Tag {
  style = css.split(tag.get("style") else "")
  match (target.origin, change) {
    (_, :set_text_color(color)) => set_style(edit tag, extended(style, "color: {color}"))
    (:browser, :set_value(value)) =>
      set_style(edit tag, extended(style, "{target.property}: {value}"))
    (:browser, :remove) => {}
    (:attribute(name, _), :set_value(value)) => set_attribute(edit tag, name, value)
    (:attribute(name, _), :remove) => set_attribute(edit tag, name, "")
    else => set_style(edit tag, style.filter_map(part => changed_part(part, target, change)))
  }

  tag
}

fn extended(style: [Str], declaration: Str) -> List<Text> {
  var parts = style.map(part => "{part}")
  if parts.last()?.is_blank() == true { _ = parts.pop() }

  parts + [" {declaration}"]
}

fn changed_part(part: Str, target: Declaration, change: Change) -> Text? {
  [found] = declarations.read(part, target.tag, target.at) else return part
  if found.key() != target.key() { return part }

  :set_value(value) = change else return none
  indent = part[..part.size - part.trim_start().size]
  "{indent}{found.property}: {value}{if found.origin is :important { " !important" } else { "" }}"
}

fn set_style(edit tag: Tag, parts: [Text]) {
  set_attribute(edit tag, "style", parts.join(";").trim_start())
}

// An empty value removes the attribute.
fn set_attribute(edit tag: Tag, name: Str, value: Str) {
  if value.is_empty() {
    tag.attributes.retain(attribute => attribute.0 != name)
  } else if tag.attributes.find_where(attribute => attribute.0 == name) is some(index) {
    tag.attributes[index].1 = value
  } else {
    tag.attributes.push((name, value))
  }
}

fn write(tag: Tag) -> Text {
  var output = "<{tag.name}"
  for (name, value) in tag.attributes {
    output.add(" {name}=\"{value.replace("&", "&amp;").replace("\"", "&quot;")}\"")
  }

  output + (if tag.is_self_closing { "/>" } else { ">" })
}
