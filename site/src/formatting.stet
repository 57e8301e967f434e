// Mends formatting tags, such as <b> and <font>, that are left open or are closed out of order.
part of tree

// What has to happen to the formatting just before an element is opened.
fn Builder.prepare_formatting(edit self, element: Element) {
  name = element.tag.name
  if tags.reopens_formatting(name) { @reopen_formatting() }
  if tags.is_formatting(name) { @note_formatting(element) }
  if tags.is_cell(name) or tags.is_object(name) { @set_aside.push(replace(edit @formatting, [])) }
}

// The standard reopens at most three tags that are alike, so that unclosed ones can't pile up.
fn Builder.note_formatting(edit self, take element: Element) {
  alike =
    @formatting.filter_map(it => if is_alike(it.tag, element.tag) { it.emptied() } else { none })
  if alike is [first, second, _] {
    if @depth_of(first) is some(depth) { @open[depth].twin = second.at }
    @formatting.retain(it => it.at != first.at)
  }

  @formatting.push(element)
}

fn is_alike(first: Tag, second: Tag) -> Bool {
  first.name == second.name
    and first.attributes.size == second.attributes.size
    and first.attributes.all(it => second.attributes.has(it))
}

fn Builder.reopen_formatting(edit self) {
  last_open = @formatting.find_last_where(element => @depth_of(element) is not none)
  @open.extend(@formatting[(last_open else -1) + 1..])
}

fn Builder.resume_formatting(edit self) { @formatting = @set_aside.remove(@set_aside.size - 1) }

fn Builder.is_noted(self, element: Element) -> Bool { @formatting.any(it => it.at == element.at) }

// Where a formatting element, or the copy of it that was reopened, is open.
fn Builder.depth_of(self, element: Element) -> Size? {
  @open.find_last_where(it => it.at == element.at and it.tag.name == element.tag.name)
}

// Ends an element such as <b>. A block that's still open inside it moves out, and takes a copy of
// the element for what it holds so far, so `<b><p>1</b>2` becomes `<p><b>1</b>2`. The standard
// does that for eight blocks at most.
fn Builder.end_formatting(edit self, name: Str) {
  innermost = @open.size - 1
  if @innermost() == name and not @is_noted(@open[innermost]) {
    @open[innermost].twin = none
    return @close_at(innermost)
  }

  for _ in 0..8 {
    index = @formatting.find_last_where(element => element.tag.name == name)
      else return @close([name], tags.is_special)
    depth = @depth_of(@formatting[index]) else {
      _ = @formatting.remove(index)
      return
    }

    if @open[depth..].any(element => tags.is_scope(element.role())) { return }

    offset = @open[depth..].find_where(
      element => tags.is_special(element.role()) and not @ended.has(element.at)
    ) else {
      _ = @formatting.remove(index)
      return @close_at(depth)
    }

    @move_out(depth + offset, depth)
  }
}

// Moves the block at one depth out of the formatting element at another.
fn Builder.move_out(edit self, block: Size, depth: Size) {
  var moved = List<Element>()
  while @open.size > block { moved.push(@open.remove(block)) }

  outer = @open[depth].emptied()
  children = replace(edit moved[0].children, [])
  moved.insert(1, Element { ..outer, children })

  // Of the three elements nearest the block, the formatting is reopened around it.
  between = @open[depth + 1..].filter_map(it => if @ended.has(it.at) { none } else { it.emptied() })
  nearest = max(between.size - 3, 0)
  @formatting.retain(element => not between[..nearest].any(it => it.at == element.at))
  kept = between[nearest..].filter(it => @is_noted(it))
  if kept.last() is some(last) {
    @formatting.retain(element => element.at != outer.at)
    place = @formatting.find_where(it => it.at == last.at) else panic("it's noted")
    @formatting.insert(place + 1, outer)
  }

  @close_at(depth)
  @open.append(kept + moved)
}

// A link ends the one before it, even from inside a table.
fn Builder.end_link(edit self) {
  at = @formatting.last_where(element => element.tag.name == "a")?.at else return
  is_in_reach = @is_in("a")
  @end_formatting("a")
  if not is_in_reach {
    @formatting.retain(element => element.at != at)
    @ended.add(at)
  }
}

// A <nobr> ends the one before it too, even if that has to be reopened first.
fn Builder.end_nobr(edit self) {
  @reopen_formatting()
  if @is_in("nobr") { @end_formatting("nobr") }
}

fn Element.emptied(self) -> Element { Element { tag: @tag, at: @at } }
