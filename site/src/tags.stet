// What HTML says about each kind of tag. Names are in lower case.
import html { Tag }

pub const headings: List<Str> = ["h1", "h2", "h3", "h4", "h5", "h6"]

const other_elements = """
  abbr acronym applet audio bdi bdo blink button canvas cite data datalist del dfn head iframe image
  ins kbd label legend map mark marquee math meter noembed noframes noscript object optgroup option
  output picture progress q rb rp rt rtc ruby samp script select slot span style sub sup svg
  template textarea time title var video
  """

const lone_attributes = """
  allowfullscreen allowpaymentrequest alt async autofocus autoplay border cellpadding cellspacing
  checked class compact contenteditable controls credentialless crossorigin declare default defer
  disabled disablepictureinpicture disableremoteplayback download draggable focusgroupstart
  formnovalidate hidden href id incremental inert ismap itemscope loop multiple muted nohref
  nomodule noshade novalidate nowrap open playsinline popover readonly required reversed sandbox
  selected shadowrootclonable shadowrootdelegatesfocus shadowrootserializable spellcheck style
  truespeed webkitdirectory
  """

pub table is_block(name: Str) -> Bool {
  "div" or "p" or "pre" or "hr" or "center" => true
  "h1" or "h2" or "h3" or "h4" or "h5" or "h6" or "hgroup" => true
  "ul" or "ol" or "menu" or "li" or "dl" or "dt" or "dd" => true
  "article" or "section" or "main" or "aside" or "nav" or "address" => true
  "header" or "footer" or "blockquote" or "figure" or "figcaption" => true
  "details" or "summary" or "form" or "fieldset" or "table" => true
  "dialog" or "search" or "dir" or "listing" or "xmp" or "plaintext" => true
  else                                      => is_table_part(name)
}

// Whether HTML has or once had such an element, or Word writes it, as with <o:p>.
pub fn is_element(name: Str) -> Bool {
  is_block(name)
    or is_formatting(name)
    or is_dropped(name)
    or html.is_void(name)
    or other_elements.words().any(other => other == name)
    or name.cut(':') is ("o" | "w" | "v" | "m" | "x" | "st1", some(_))
}

// Whether source might well have this attribute with no value.
pub fn stands_alone(attribute: Str) -> Bool {
  attribute.starts_with("data-") or lone_attributes.words().any(other => other == attribute)
}

// The site puts an article in its own page, and drops these tags with all their attributes.
pub fn is_dropped(name: Str) -> Bool { name is "html" | "body" }

pub fn is_table_part(name: Str) -> Bool {
  name is "caption" | "colgroup" | "col" | "thead" | "tbody" | "tfoot" | "tr" | "td" | "th"
}

pub fn is_picture(name: Str) -> Bool {
  name is "img" | "image" | "svg" | "video" | "canvas" | "iframe" | "object" | "embed"
}

pub fn is_cell(name: Str) -> Bool { name is "td" | "th" | "caption" }

pub fn holds_only_table_parts(name: Str) -> Bool {
  name is "table" | "thead" | "tbody" | "tfoot" | "tr"
}

// Anything else that's in a table but outside its cells goes before the table.
pub fn may_stand_in_table(tag: Tag) -> Bool {
  is_table_part(tag.name)
    or tag.name is "script" | "style" | "template" | "form"
    or is_hidden_field(tag)
}

pub fn is_hidden_field(tag: Tag) -> Bool {
  tag.name == "input" and tag.get("type")?.lower_ascii() == "hidden"
}

// These go on into the next block if they're left open.
pub fn is_formatting(name: Str) -> Bool {
  name is "a" | "b" | "big" | "code" | "em" | "font" | "i" | "nobr"
    or name is "s" | "small" | "strike" | "strong" | "tt" | "u"
}

// Whether its start tag has a browser first reopen the formatting that was left open.
pub table reopens_formatting(name: Str) -> Bool {
  "xmp" => true
  "base" or "basefont" or "bgsound" or "link" or "meta" or "noscript" or "template" => false
  "param" or "source" or "track" or "rb" or "rp" or "rt" or "rtc" => false
  else  => not is_block(name) and not holds_only_text(name)
}

// Everything up to the end tag of one of these is its text.
pub fn holds_only_text(name: Str) -> Bool {
  name is "script" | "style" | "title" | "textarea" | "xmp" | "iframe" | "noembed" | "noframes"
}

pub fn has_optional_end(name: Str) -> Bool {
  name is "p" | "li" | "dt" | "dd" | "option" | "optgroup" | "rb" | "rp" | "rt" | "rtc"
}

pub fn is_object(name: Str) -> Bool { name is "object" | "applet" | "marquee" }

// A tag inside one of these doesn't close anything outside it.
pub fn is_scope(name: Str) -> Bool {
  is_cell(name) or is_object(name) or name is "table" | "select" | "foreignobject"
}

// The end tag of an inline element around one of these doesn't close it.
pub fn is_special(name: Str) -> Bool {
  (is_block(name) and name is not "dialog" | "search") or is_scope(name) or name == "button"
}

pub fn ends_search_for_paragraph(name: Str) -> Bool { is_scope(name) or name == "button" }

// Whatever their style, what's inside these isn't shown. Most have it for a browser that lacks
// them.
pub table hides_contents(name: Str) -> Bool {
  "audio" or "video" or "canvas" or "iframe" or "meter" or "progress" => true
  "noscript" or "noembed" or "template" => true
  else                                  => false
}

// A <span> inside one of these would be shown as text, dropped, or moved out of it.
pub fn takes_no_span(name: Str) -> Bool {
  name is "textarea" | "xmp" | "plaintext" | "title" | "script" | "style" | "noframes"
    or name is "select" | "option" | "svg" | "math"
}

// A list item closes the one before it, unless one of these is between them.
pub fn ends_search_for_item(name: Str) -> Bool {
  is_special(name) and name is not "div" | "p" | "address"
}

// The parts of a browser's own style sheet that bear on contrast, or on the preview.
pub fn default_style(tag: Tag) -> Str {
  match tag.name {
    "h1" => "font-size: 2em; font-weight: bold"
    "h2" => "font-size: 1.5em; font-weight: bold"
    "h3" => "font-size: 1.17em; font-weight: bold"
    "h4" | "th" => "font-weight: bold"
    "h5" => "font-size: 0.83em; font-weight: bold"
    "h6" => "font-size: 0.67em; font-weight: bold"
    "b" | "strong" => "font-weight: bolder"
    "i" | "em" | "cite" | "address" => "font-style: italic"
    "small" | "sub" | "sup" => "font-size: smaller"
    "math" => "font-size: math"
    "big" => "font-size: larger"
    "mark" => "color: black; background-color: yellow"
    "a" if tag.get("href") is not none => "color: linktext"
    "svg" => "fill: black"
    "button" | "select" | "textarea" => {
      "display: inline-block; color: fieldtext; background-color: field; font: 10pt sans"
    }
    "dialog" => "color: canvastext; background-color: canvas"
    "script" | "style" | "title" | "desc" | "rp" | "datalist" | "noframes" => "display: none"
    "legend" => "display: block"
    "marquee" => "display: inline-block"
    "slot" => "display: contents"
    else => ""
  }
}
