// Searches the elements that are open, closes them, and puts each finished node in its place.
part of tree

fn Builder.innermost(self) -> Str { @open[@open.size - 1].role() }

fn Builder.is_in(self, name: Str) -> Bool { @find([name], tags.is_scope) is not none }

// The depth of the innermost open element with one of these names, unless a barrier is nearer.
fn Builder.find(self, names: [Str], is_barrier: fn(Str) -> Bool) -> Size? {
  for depth, element in reverse @open {
    if @ended.has(element.at) { continue }
    if names.has(element.role()) { return depth }
    if is_barrier(element.role()) { return none }
  }

  none
}

// Every other element is a barrier, so this looks no further than the innermost.
fn Builder.find_innermost(self, names: [Str]) -> Size? { @find(names, _ => true) }

// Nothing is a barrier.
fn Builder.find_anywhere(self, names: [Str]) -> Size? { @find(names, _ => false) }

fn Builder.close(edit self, names: [Str], is_barrier: fn(Str) -> Bool) {
  if @find(names, is_barrier) is some(depth) { @close_at(depth) }
}

fn Builder.close_if_innermost(edit self, names: [Str]) {
  if @find_innermost(names) is some(depth) { @close_at(depth) }
}

fn Builder.close_inside(edit self, names: [Str]) {
  if @find_anywhere(names) is some(depth) { @close_from(depth + 1) }
}

// Closes the innermost elements, for as long as their end tags may be left out.
fn Builder.close_optional(edit self, except: Str = "") {
  while tags.has_optional_end(@innermost()) and @innermost() != except { @close_at(@open.size - 1) }
}

fn Builder.close_at(edit self, depth: Size) {
  @close_from(depth)
  @close_ended()
}

fn Builder.close_ended(edit self) {
  while @open.size > 1 and @ended.has(@open[@open.size - 1].at) { @close_last() }
}

fn Builder.close_from(edit self, depth: Size) {
  while @open.size > depth { @close_last() }
}

fn Builder.close_last(edit self) {
  element = @open.remove(@open.size - 1)
  if tags.is_cell(element.role()) { @resume_formatting() }
  @append(:element(element))
}

fn Builder.append(edit self, take node: Node) {
  depth = @depth_for(node)
  edit siblings = @open[depth].children
  if node is :text(more, next) and edit siblings.last() is some(:text(text, span)) {
    text.add(more)
    span = joined(span, next)
  } else {
    siblings.push(node)
  }
}

fn joined(first: Span?, second: Span?) -> Span? {
  (front, back) = (try first, try second)
  if front.to == back.from { Span { from: front.from, to: back.to } } else { none }
}

// What's in a table but outside its cells goes before the table.
fn Builder.depth_for(self, node: Node) -> Size {
  innermost = @open.size - 1
  if not tags.holds_only_table_parts(@innermost()) { return innermost }
  if node is :element(element) and tags.may_stand_in_table(element.tag) { return innermost }

  (@find_anywhere(["table"]) else panic("a row is always in a table")) - 1
}

// The name that the rules go by. In SVG or MathML, all that matters is whether it can hold HTML.
fn Element.role(self) -> Str {
  if not @tag.foreign { return @tag.name }
  if html.is_integration_tag(@tag.name) { "foreignobject" } else { "#foreign" }
}
