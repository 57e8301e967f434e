// Finds an absolutely positioned element that paints something, such as a banner's picture. Nothing
// is laid out here, so it may lie behind any of the text around it.
import ./declarations { Declaration }
import ./style { Style }
import ./tags
import ./tree { Element, Node }

// Returns the `position` of one that may lie among these children of `parent`. That's one of the
// children themselves, or one further in that takes its place from `parent`.
pub fn among(children: [Node], parent: Style) -> Declaration? {
  search(children, parent, parent.is_positioned)
}

fn search(nodes: [Node], parent: Style, looks_further: Bool) -> Declaration? {
  for node in nodes {
    :element(element) = node else continue
    own = parent.child(element.tag, element.at)
    if own.display == :hidden { continue }

    if own.obstacles.get(:position) is some(position) and paints(element, own) { return position }
    if looks_further and not own.is_positioned {
      if search(element.children, own, true) is some(position) { return position }
    }
  }

  none
}

fn paints(element: Element, own: Style) -> Bool {
  if own.display == :hidden { return false }

  tags.is_picture(element.tag.name) or own.has_backdrop() or element.children.any(node => {
    node is :element(child) and paints(child, own.child(child.tag, child.at))
  })
}
