// Changes declarations in an article's source. Only the start tags that hold them are rewritten.
import html { Tag }
import ./css
import ./declarations { Declaration }

// `set_text_color` leaves the declaration alone, and gives its element a text color too.
pub type Change = remove | set_value(Text) | set_text_color(Text)

// `targets` must have been read from this same source.
pub fn apply(source: Str, targets: [Declaration], change: Change) -> Text {
  var output = "", copied = 0
  for target in targets.sorted_by(it => it.at) {
    if target.at < copied { continue }

    var tokens = html.tokenizer(source[target.at..])
    some(:start(tag)) = tokens.next() else panic("a declaration is in a start tag")
    output.add(source[copied..target.at])
    output.add(write(changed(tag, target, change)))
    copied = target.at + tokens.position
  }

  output + source[copied..]
}

fn changed(take tag: Tag, target: Declaration, change: Change) -> Tag {
  style = css.split(tag.get("style") else "")
  match (target.origin, change) {
    (_, :set_text_color(color)) => set_style(edit tag, extended(style, "color: {color}"))
    (:browser, :set_value(value)) =>
      set_style(edit tag, extended(style, "{target.property}: {value}"))
    (:browser, :remove) => {}
    (:attribute(name, _), :set_value(value)) => set_attribute(edit tag, name, value)
    (:attribute(name, _), :remove) => set_attribute(edit tag, name, "")
    else => set_style(edit tag, style.filter_map(part => changed_part(part, target, change)))
  }

  tag
}

fn extended(style: [Str], declaration: Str) -> List<Text> {
  var parts = style.map(part => "{part}")
  if parts.last()?.is_blank() == true { _ = parts.pop() }

  parts + [" {declaration}"]
}

fn changed_part(part: Str, target: Declaration, change: Change) -> Text? {
  [found] = declarations.read(part, target.tag, target.at) else return part
  if found.key() != target.key() { return part }

  :set_value(value) = change else return none
  indent = part[..part.size - part.trim_start().size]
  "{indent}{found.property}: {value}{if found.origin is :important { " !important" } else { "" }}"
}

fn set_style(edit tag: Tag, parts: [Text]) {
  set_attribute(edit tag, "style", parts.join(";").trim_start())
}

// An empty value removes the attribute.
fn set_attribute(edit tag: Tag, name: Str, value: Str) {
  if value.is_empty() {
    tag.attributes.retain(attribute => attribute.0 != name)
  } else if tag.attributes.find_where(attribute => attribute.0 == name) is some(index) {
    tag.attributes[index].1 = value
  } else {
    tag.attributes.push((name, value))
  }
}

fn write(tag: Tag) -> Text {
  var output = "<{tag.name}"
  for (name, value) in tag.attributes {
    output.add(" {name}=\"{value.replace("&", "&amp;").replace("\"", "&quot;")}\"")
  }

  output + (if tag.is_self_closing { "/>" } else { ">" })
}
