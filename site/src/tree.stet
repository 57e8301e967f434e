// Builds a tree from pasted HTML. Such HTML often leaves tags open or closes them out of order,
// which decides what inherits from what, so this follows the standard's main rules for mending it.
// This file says what each token does, formatting.stet mends tags such as <b>, and stack.stet keeps
// the elements that are open.
import html { Tag }
import ./css
import ./tags

part formatting, stack

// Nesting has a limit so that walking the tree can't overflow the stack.
pub const deepest_nesting = 250

pub data Span { from: Size, to: Size }

// A text has no span if a tag around its source would cut it in two, or add a line to it.
// `untraced` has all the text that follows the tag where the nesting got too deep.
pub type Node = text(Text, Span?) | element(Element) | untraced(tag: Text, texts: List<Text>)

// `at` is the offset of the start tag. An element that was reopened shares its original's, and one
// that's implied has no tag of its own there. If it wasn't reopened because three like it were,
// `twin` is the offset of the outermost of those.
pub data Element {
  tag: Tag,
  at: Size,
  is_implied: Bool = false,
  twin: Size? = none,
  children: List<Node> = [],
}

// - `open` begins with a root that's never closed.
// - `formatting` has the elements such as <b> whose end tags haven't come. One that was closed by
//   another's end is reopened around what follows. Formatting neither enters nor leaves a table's
//   cell or the like, so each of those has put the list so far in `set_aside`.
// - `ended` has the offsets of elements whose end came too soon to close what's inside them.
// - `form` is the offset of a <form> whose end tag hasn't come.
type Builder {
  open: List<Element>,
  formatting: List<Element> = [],
  set_aside: List<List<Element>> = [],
  ended: Set<Size> = Set(),
  form: Size? = none,
}

pub fn parse(source: Str) -> List<Node> {
  var builder = Builder { open: [Element { tag: Tag { name: "" }, at: 0 }] }
  var tokens = html.tokenizer(source), text_end: Size? = none, follows_pre = false
  while builder.open.size <= deepest_nesting {
    at = tokens.position
    token = tokens.next() else break
    if token is :comment(_) { follows_pre = false }
    if is_dropped(token) or token is :comment(_) { continue }

    // A browser drops a line break that comes straight after <pre>.
    span = Span { from: text_end else at, to: tokens.position }
    is_anchored = follows_pre and token is :text(text) and text.starts_with("\n")
    text_end = if token is :text(_) { span.to } else { none }
    follows_pre = token is :start(tag) and tag.name is "pre" | "listing"

    match token {
      _ if builder.passes_over(token) => {}
      :start(tag) => builder.start(tag, tag_start(source, at))
      :end(name) => builder.end(name)
      :text("\n") if is_anchored => {}
      :text(text) => builder.add_text(text, if is_anchored { none } else { span })
      :comment(_) => {}
    }
  }

  innermost = copy builder.open[builder.open.size - 1].tag.name
  builder.close_from(1)
  rest = texts_in(source[tokens.position..])
  if not rest.is_empty() { builder.append(:untraced(innermost, rest)) }

  builder.open.remove(0).children
}

fn texts_in(source: Str) -> List<Text> {
  var texts = List<Text>(), continues = false, is_code = false
  for token in html.tokens(source) {
    if token is :text(text) and not is_code {
      if continues { texts[texts.size - 1].add(text) } else { texts.push(text) }
      continues = true
    } else if token is :start(_) | :end(_) and not is_dropped(token) {
      continues = false
      is_code = token is :start(tag) and tag.name is "script" | "style"
    }
  }

  texts
}

fn is_dropped(token: html.Token) -> Bool {
  match token {
    :start(tag) => tags.is_dropped(tag.name)
    :end(name) => tags.is_dropped(name)
    else => false
  }
}

// The tokenizer passes over `</>` without a token.
fn tag_start(source: Str, from: Size) -> Size {
  var at = from
  while source[at..].starts_with("</>") { at += 3 }

  at
}

// Nothing inside a <noscript> or a <template> is shown, or has any effect outside it.
fn Builder.passes_over(self, token: html.Token) -> Bool {
  name = @innermost()
  if name is not "noscript" | "template" { return false }

  match token {
    :start(tag) => not (name == "template" and tag.name is "noscript" | "template")
    :end(other) => other != name
    else => true
  }
}

// A tag such as <p> ends any SVG or MathML, so that's done before asking whether it's inside one.
fn Builder.start(edit self, take tag: Tag, at: Size) {
  if html.is_breakout_tag(tag) { @leave_foreign() }
  if @is_in_foreign() or tag.name is "svg" | "math" {
    @start_foreign(tag, at)
  } else {
    @start_html(Element { tag: Tag { ..tag, foreign: false }, at })
  }
}

// What a start tag does. A table keeps a form or a hidden field where it stands, but `empty`.
type Treatment = ignored | ends_select | empty | opened

fn Builder.start_html(edit self, take element: Element) {
  // Even a tag that's then ignored does this.
  if element.tag.name is not "col" | "template" { @leave_column_group() }

  treatment = @treatment_of(element.tag)
  if element.tag.name == "form" and treatment != :ignored { @form = element.at }
  match treatment {
    :ignored => {}
    :ends_select => @end("select")
    :empty => @append(:element(element))
    :opened => @open_element(element)
  }
}

// The first arm that fits wins, so a second form is ignored even in a table.
fn Builder.treatment_of(self, tag: Tag) -> Treatment {
  match tag.name {
    "head" | "frame" | "frameset" => :ignored
    "form" if @form is not none => :ignored
    _ if tags.is_table_part(tag.name) and @find_anywhere(["table"]) is none => :ignored
    "select" if @is_in("select") => :ends_select
    _ if (tag.name == "form" or tags.is_hidden_field(tag)) and @is_outside_cells() => :empty
    else => :opened
  }
}

// Each of these steps decides where the next one happens: what the element ends is closed, what
// has to be around it is opened, and then it is.
fn Builder.open_element(edit self, take element: Element) {
  name = copy element.tag.name
  @close_implied_by(name)
  @open_implied_by(name, element.at)
  @prepare_formatting(element)
  @open.push(element)
  if html.is_void(name) or name == "image" { @close_last() }
}

// Inside SVG or MathML, a tag has none of its meaning in HTML.
fn Builder.start_foreign(edit self, take tag: Tag, at: Size) {
  if not @is_in_foreign() {
    @leave_column_group()
    @reopen_formatting()
  }

  @open.push(Element { tag: Tag { ..tag, foreign: true }, at })
  if tag.is_self_closing { @close_last() }
}

fn Builder.is_in_foreign(self) -> Bool { @innermost() == "#foreign" }

fn Builder.leave_foreign(edit self) {
  while @is_in_foreign() { @close_at(@open.size - 1) }
}

// A <colgroup> holds only columns, and its end tag may be left out, so anything else ends it.
fn Builder.leave_column_group(edit self) { @close_if_innermost(["colgroup"]) }

fn Builder.is_outside_cells(self) -> Bool { @find(["table"], tags.is_cell) is not none }

// A cell needs a row, and a row needs a body, though their start tags may be left out.
fn Builder.open_implied_by(edit self, name: Str, at: Size) {
  if name is "tr" | "td" | "th" { @imply("tbody", ["table"], at) }
  if name is "td" | "th" { @imply("tr", ["thead", "tbody", "tfoot"], at) }
}

fn Builder.imply(edit self, name: Str, parents: [Str], at: Size) {
  if @find_innermost(parents) is not none {
    @open.push(Element { tag: Tag { name }, at, is_implied: true })
  }
}

fn Builder.close_implied_by(edit self, name: Str) {
  match name {
    "li" => @close(["li"], tags.ends_search_for_item)
    "dt" | "dd" => @close(["dt", "dd"], tags.ends_search_for_item)
    "td" | "th" => @close_inside(["tr", "thead", "tbody", "tfoot", "table"])
    "tr" => @close_inside(["thead", "tbody", "tfoot", "table"])
    "thead" | "tbody" | "tfoot" | "caption" | "colgroup" => @close_inside(["table"])
    "col" => @close_inside(["colgroup", "table"])
    "table" => @close(["table"], tags.is_cell)
    "button" => @close(["button"], tags.is_scope)
    "input" => @close(["select"], tags.is_scope)
    "option" if @is_in("select") => @close_optional(except: "optgroup")
    "optgroup" if @is_in("select") => @close_optional()
    "option" | "optgroup" => @close_if_innermost(["option"])
    "rb" | "rtc" if @is_in("ruby") => @close_optional()
    "rp" | "rt" if @is_in("ruby") => @close_optional(except: "rtc")
    "a" => @end_link()
    "nobr" => @end_nobr()
    else => {}
  }

  if tags.is_block(name) { @close(["p"], tags.ends_search_for_paragraph) }
  if tags.headings.has(name) { @close_if_innermost(tags.headings) }
  if name == "hr" and @is_in("select") { @close_optional() }
}

fn Builder.end(edit self, name: Str) {
  if name is "p" | "br" { @leave_foreign() }
  for depth, element in reverse @open {
    if not element.tag.foreign { break }
    if element.tag.name == name { return @close_at(copy depth) }
  }

  if tags.is_formatting(name) {
    @end_formatting(name)
  } else if tags.headings.has(name) {
    @close(tags.headings, tags.is_scope)
  } else if name == "table" or tags.is_table_part(name) {
    @close([name], other => other == "table")
  } else if name == "li" {
    @close([name], other => other is "ul" | "ol" or tags.is_scope(other))
  } else if name is "p" | "br" and @find([name], tags.ends_search_for_paragraph) is none {
    // With nothing to close, each of these is an empty element, and so it ends a run.
    if name == "br" { @reopen_formatting() }
    @append(:element(Element { tag: Tag { name }, at: 0, is_implied: true }))
  } else if name == "form" {
    @end_form()
  } else if tags.is_object(name) {
    @close_at(@find([name], tags.is_scope) else return)
    @resume_formatting()
  } else if tags.is_block(name) or name is "button" | "select" {
    @close([name], tags.is_scope)
  } else {
    @close([name], tags.is_special)
  }
}

fn Builder.end_form(edit self) {
  at = @form.take() else return
  depth = @find(["form"], tags.is_scope) else return
  if @open[depth].at != at { return }

  @close_optional()
  @ended.add(at)
  @close_ended()
}

// Even a space reopens formatting, unless it stands between the parts of a table.
fn Builder.add_text(edit self, text: Str, span: Span?) {
  around = copy @innermost()
  is_between_parts = around == "colgroup" or tags.holds_only_table_parts(around)
  if is_between_parts and text.bytes.all(byte => css.spaces.has(byte)) { return }

  @leave_column_group()
  if not tags.holds_only_text(around) and not @is_in_foreign() { @reopen_formatting() }
  @append(:text(text, span))
}
