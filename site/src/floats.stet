// Finds the floats that may hang out of a box, since nothing is known to hold them in.
import ./geometry { Geometry }
import ./obstacles { Obstacle }
import ./style { Style }
import ./tags
import ./tree { Node }

data Float { at: Size, geometry: Geometry }

// A box's contents. `loose` has the offsets of the floats that may leave it. Most boxes have no
// float, so that's only worked out once one is met.
pub type Container { children: [Node], style: read Style, loose: Set<Size>? = none }

pub fn Container.new(children: [Node], style: Style) -> Container { Container { children, style } }

// Whether the float whose tag is at this offset may hang out of it.
pub fn Container.may_lose(edit self, at: Size) -> Bool {
  if @loose is none {
    var found = List<Float>()
    if not holds_floats(@style) { follow(@children, @style, edit found) }
    @loose = Set.of(found.map(float => float.at))
  }

  @loose?.has(at) == true
}

// Whether it has a background that lies behind the floats inside it.
pub fn is_backed(style: Style) -> Bool {
  style.display is :block | :inline_block and style.is_visible and style.has_backdrop()
}

fn follow(nodes: [Node], parent: Style, edit loose: List<Float>) {
  for index, node in nodes {
    :element(element) = node else continue
    own = parent.child(element.tag, element.at)
    if own.display == :hidden { continue }

    if own.is_floated() {
      loose.push(Float { at: element.at, geometry: own.geometry })
    } else if can_clear(own, parent, nodes.get(index + 1)) {
      loose.retain(float => not own.geometry.clears(float.geometry))
    }

    if holds_floats(own) { continue }

    if may_isolate(own) {
      var inner = List<Float>()
      follow(element.children, own, edit inner)
      loose.append(inner)
    } else {
      follow(element.children, own, edit loose)
    }
  }
}

fn holds_floats(style: Style) -> Bool {
  match style.display {
    :block => style.layout != :flow or style.is_floated() or style.geometry.scrolls()
    :inline_block => true
    :inline | :contents | :hidden => false
  }
}

// Of inline elements only a <br> clears, and in Chromium not if it ends another inline element.
fn can_clear(style: Style, parent: Style, next: read Node?) -> Bool {
  if may_be_out_of_flow(style) { return false }
  if style.display == :block { return not style.layout.is_within_table() }
  if style.tag != "br" or style.display != :inline { return false }

  parent.display is :block | :inline_block or (next is some(:text(text, _)) and not text.is_blank())
}

// Whether a `clear` inside it may not reach the floats before it, or not stretch their box.
fn may_isolate(style: Style) -> Bool {
  may_be_out_of_flow(style)
    or style.geometry.may_isolate()
    or style.obstacles.has(:skipping)
    or style.tag is "details" | "fieldset" | "ruby"
    or tags.is_picture(style.tag)
    or tags.hides_contents(style.tag)
}

fn may_be_out_of_flow(style: Style) -> Bool {
  style.tag == "dialog"
    or [Obstacle.position, :display, :lookup, :reset].any(kind => style.obstacles.has(kind))
}
