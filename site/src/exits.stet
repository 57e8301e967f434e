// An exit is a layer that stands where text may leave the backgrounds behind it. What it lies on
// from there can't be evaluated, unless a solid background goes with it.
import ./declarations { Declaration }
import ./floats { Container }
import ./geometry
import ./style { Coat, Layer, Style }
import ./tables
import ./tree { Element }

// The declarations by which an element may leave `box`, the nearest around it with a background.
pub fn ways_out(element: Element, style: Style, edit box: Container) -> List<Declaration> {
  var found = style.geometry.moves()
  if style.geometry.float() is some(float) and box.may_lose(element.at) { found.push(float) }

  found
}

// The declarations by which an element's contents may overflow it.
pub fn overflows(style: Style) -> List<Declaration> {
  if tables.grows_to_fit(style) { [] } else { style.geometry.heights() }
}

// The exits to put on top of `layers`. There are none if only the page is behind.
pub fn from(layers: [Layer], sources: [Declaration]) -> List<Layer> {
  if sources.is_empty() { return [] }

  // A background still shows through whatever is faded over it, so nothing can cover this exit.
  first = layers.find_where(is_background) else return []
  is_faded = layers[first..].any(layer => layer.coat is :opacity(_))
  coat: Coat = if is_faded { :distortion } else { :color(:unreadable) }
  sources.map(source => Layer { coat, source })
}

pub fn is_exit(layer: Layer) -> Bool { geometry.is_way_out(layer.source) }

// Text that takes a solid background with it is traced and blamed as if it had stayed.
pub fn without_covered(layers: [Layer]) -> List<Layer> {
  var kept = List<Layer>(), is_covered = false
  for layer in reverse layers {
    if is_covered and layer.coat is :color(:unreadable) and is_exit(layer) { continue }

    kept.push(layer)
    if layer.coat is :opacity(_) { is_covered = false }
    if layer.coat is :color(ink) and ink.is_solid() { is_covered = true }
  }

  kept.reverse()
  kept
}

fn is_background(layer: Layer) -> Bool {
  layer.coat is :color(_) and layer.source.property.starts_with("background")
}
