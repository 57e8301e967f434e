// Builds a tree from pasted HTML. Such HTML often leaves tags open or closes them out of order,
// which decides what inherits from what, so this follows the standard's main rules for mending it.
import html { Tag }
import ./tags

// Nesting has a limit so that walking the tree can't overflow the stack.
pub const deepest_nesting = 250

pub data Span { from: Size, to: Size }

// A text has no span if a tag around its source would cut it in two, or add a line to it.
// `untraced` has all the text that follows the tag where the nesting got too deep.
pub type Node = text(Text, Span?) | element(Element) | untraced(tag: Text, texts: List<Text>)

// `at` is the offset of the start tag. An element that was reopened shares its original's, and one
// that's implied has no tag of its own there. If it wasn't reopened because three like it were,
// `twin` is the offset of the outermost of those.
pub data Element {
  tag: Tag,
  at: Size,
  is_implied: Bool = false,
  twin: Size? = none,
  children: List<Node> = [],
}

// `open` begins with a root that's never closed. `interrupted` has the formatting elements that
// were closed only by another's end, and that will be reopened around the next text. Formatting
// neither enters nor leaves a table's cell, so each open cell has put such a list in `set_aside`.
type Builder {
  open: List<Element>,
  interrupted: List<Element> = [],
  set_aside: List<List<Element>> = [],
}

pub fn parse(source: Str) -> List<Node> {
  var builder = Builder { open: [Element { tag: Tag { name: "" }, at: 0 }] }
  var tokens = html.tokenizer(source), text_end: Size? = none, follows_pre = false
  while builder.open.size <= deepest_nesting {
    at = tokens.position
    token = tokens.next() else break
    if is_dropped(token) or token is :comment(_) { continue }

    // A browser drops a line break that comes straight after <pre>.
    span = Span { from: text_end else at, to: tokens.position }
    is_anchored = follows_pre and token is :text(text) and text.starts_with("\n")
    text_end = if token is :text(_) { span.to } else { none }
    follows_pre = token is :start(tag) and tag.name is "pre" | "listing"

    match token {
      :start(tag) => builder.start(tag, tag_start(source, at))
      :end(name) => builder.end(name)
      :text(text) => builder.add_text(text, if is_anchored { none } else { span })
      :comment(_) => {}
    }
  }

  innermost = copy builder.open[builder.open.size - 1].tag.name
  builder.close_from(1)
  rest = texts_in(source[tokens.position..])
  if not rest.is_empty() { builder.append(:untraced(innermost, rest)) }

  builder.open.remove(0).children
}

fn texts_in(source: Str) -> List<Text> {
  var texts = List<Text>(), continues = false, is_code = false
  for token in html.tokens(source) {
    if token is :text(text) and not is_code {
      if continues { texts[texts.size - 1].add(text) } else { texts.push(text) }
      continues = true
    } else if token is :start(_) | :end(_) and not is_dropped(token) {
      continues = false
      is_code = token is :start(tag) and tag.name is "script" | "style"
    }
  }

  texts
}

fn is_dropped(token: html.Token) -> Bool {
  match token {
    :start(tag) => tags.is_dropped(tag.name)
    :end(name) => tags.is_dropped(name)
    else => false
  }
}

// The tokenizer passes over `</>` without a token.
fn tag_start(source: Str, from: Size) -> Size {
  var at = from
  while source[at..].starts_with("</>") { at += 3 }

  at
}

fn Builder.start(edit self, take tag: Tag, at: Size) {
  if tags.is_table_part(tag.name) and @find(["table"], _ => false) is none { return }
  if tag.name == "form" and @find(["form"], _ => false) is not none { return }

  @close_implied_by(tag.name)
  if tag.name is "tr" | "td" | "th" { @imply("tbody", ["table"], at) }
  if tag.name is "td" | "th" { @imply("tr", ["thead", "tbody", "tfoot"], at) }
  if not tags.is_block(tag.name) { @reopen_formatting() }

  is_foreign = tag.foreign or tag.name is "svg" | "math"
  is_void = html.is_void(tag.name) or tag.name == "image"
  is_empty = is_void or (is_foreign and tag.is_self_closing)
  if tags.is_cell(tag.name) { @set_aside.push(replace(edit @interrupted, [])) }
  @open.push(Element { tag, at })
  if is_empty { @close_last() }
}

// Opens an element whose start tag was left out, if one of its `parents` is the innermost.
fn Builder.imply(edit self, name: Str, parents: [Str], at: Size) {
  if @find(parents, _ => true) is not none {
    @open.push(Element { tag: Tag { name }, at, is_implied: true })
  }
}

fn Builder.close_implied_by(edit self, name: Str) {
  match name {
    "li" => @close(["li"], tags.ends_search_for_item)
    "dt" | "dd" => @close(["dt", "dd"], tags.ends_search_for_item)
    "td" | "th" => @close_inside(["tr", "thead", "tbody", "tfoot", "table"])
    "tr" => @close_inside(["thead", "tbody", "tfoot", "table"])
    "thead" | "tbody" | "tfoot" | "caption" | "colgroup" => @close_inside(["table"])
    "table" => @close(["table"], tags.is_cell)
    "a" | "nobr" => @end_formatting(name)
    else => {}
  }

  if tags.is_block(name) { @close(["p"], tags.ends_search_for_paragraph) }
  if tags.headings.has(name) { @close(tags.headings, _ => true) }
}

fn Builder.end(edit self, name: Str) {
  if tags.is_formatting(name) {
    @end_formatting(name)
  } else if tags.headings.has(name) {
    @close(tags.headings, tags.is_scope)
  } else if name == "table" or tags.is_table_part(name) {
    @close([name], other => other == "table")
  } else if name is "template" | "noscript" {
    @close([name], _ => false)
  } else if name == "li" {
    @close([name], other => other is "ul" | "ol" or tags.is_scope(other))
  } else if name is "p" | "br" and @find([name], tags.ends_search_for_paragraph) is none {
    // With nothing to close, each of these is an empty element, and so it ends a run.
    @append(:element(Element { tag: Tag { name }, at: 0, is_implied: true }))
  } else if tags.is_block(name) or name is "button" | "marquee" | "applet" | "object" {
    @close([name], tags.is_scope)
  } else {
    @close([name], tags.is_block)
  }
}

// Ends an element such as <b>. A block that's still open inside it moves out, and takes a copy of
// the element for what it holds so far, so `<b><p>1</b>2` becomes `<p><b>1</b>2`.
fn Builder.end_formatting(edit self, name: Str) {
  if @interrupted.find_last_where(element => element.tag.name == name) is some(index) {
    _ = @interrupted.remove(index)
    return
  }

  while @find([name], tags.is_scope) is some(depth) {
    offset = @open[depth..].find_where(element => tags.is_block(element.tag.name))
      else return @close_at(depth)

    var moved = List<Element>()
    while @open.size > depth + offset { moved.push(@open.remove(depth + offset)) }

    children = replace(edit moved[0].children, [])
    moved.insert(1, Element { ..@open[depth].emptied(), children })

    // Of the three elements nearest the block, the formatting is reopened around it.
    nearest = @open[max(depth + 1, @open.size - 3)..].map(element => element.emptied())
    waiting = replace(edit @interrupted, [])
    @close_at(depth)
    @interrupted = waiting
    @open.append(nearest.filter(element => tags.is_formatting(element.tag.name)))
    @open.append(moved)
  }
}

fn Builder.add_text(edit self, text: Str, span: Span?) {
  if not text.is_blank() { @reopen_formatting() }
  @append(:text(text, span))
}

fn Builder.reopen_formatting(edit self) { @open.append(replace(edit @interrupted, [])) }

// The depth of the innermost open element with one of these names, unless a barrier is nearer.
fn Builder.find(self, names: [Str], is_barrier: fn(Str) -> Bool) -> Size? {
  for depth, element in reverse @open {
    if names.has(element.tag.name) { return depth }
    if is_barrier(element.tag.name) { return none }
  }

  none
}

fn Builder.close(edit self, names: [Str], is_barrier: fn(Str) -> Bool) {
  if @find(names, is_barrier) is some(depth) { @close_at(depth) }
}

fn Builder.close_inside(edit self, names: [Str]) {
  if @find(names, _ => false) is some(depth) { @close_from(depth + 1) }
}

fn Builder.close_at(edit self, depth: Size) {
  @close_from(depth + 1)
  @close_last()
}

// Closes elements whose own end tags haven't come.
fn Builder.close_from(edit self, depth: Size) {
  while @open.size > depth {
    last = @open[@open.size - 1]

    // The standard reopens at most three copies of a tag, so one that's never closed can't pile up.
    copies = @interrupted.filter_map(other => if other.tag == last.tag { other.at } else { none })
    if copies.size >= 3 {
      @open[@open.size - 1].twin = copies[0]
    } else if tags.is_formatting(last.tag.name) {
      @interrupted.insert(0, last.emptied())
    }

    @close_last()
  }
}

fn Builder.close_last(edit self) {
  element = @open.remove(@open.size - 1)
  if tags.is_cell(element.tag.name) { @interrupted = @set_aside.remove(@set_aside.size - 1) }
  @append(:element(element))
}

fn Builder.append(edit self, take node: Node) {
  depth = @depth_for(node)
  edit siblings = @open[depth].children
  if node is :text(more, next) and edit siblings.last() is some(:text(text, span)) {
    text.add(more)
    span = joined(span, next)
  } else {
    siblings.push(node)
  }
}

fn joined(first: Span?, second: Span?) -> Span? {
  (front, back) = (try first, try second)
  if front.to == back.from { Span { from: front.from, to: back.to } } else { none }
}

// What's in a table but outside its cells goes before the table.
fn Builder.depth_for(self, node: Node) -> Size {
  innermost = @open.size - 1
  if not tags.holds_only_table_parts(@open[innermost].tag.name) { return innermost }
  if node is :element(element) and tags.is_table_part(element.tag.name) { return innermost }

  (@find(["table"], _ => false) else panic("a row is always in a table")) - 1
}

fn Element.emptied(self) -> Element { Element { tag: @tag, at: @at } }
