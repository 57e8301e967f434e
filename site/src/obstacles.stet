// Recognizes the declarations whose effect on the colors can't be evaluated.
import ./declarations { Declaration }
import ./ink
import ./values

// An obstacle lies behind its element's background, changes the whole element, or lies in front of
// its background.
pub type Plane = behind | throughout | in_front

// `off` has the values that take it away, besides a keyword that resets it.
pub table Obstacle | plane: Plane | off: Str {
  position         | :behind      | "static relative sticky"
  backdrop         | :behind      | "none"
  partly_visible   | :behind      | ""
  filter           | :throughout  | "none"
  blending         | :throughout  | "normal"
  mask             | :throughout  | "none"
  mask_border      | :throughout  | "none"
  clip             | :throughout  | "border-box padding-box content-box"
  content          | :throughout  | "none normal"
  skipping         | :throughout  | "visible auto"
  display          | :throughout  | ""
  lookup           | :throughout  | ""
  svg              | :throughout  | ""
  reset            | :throughout  | ""
  picture          | :in_front    | "none"
  shadow           | :in_front    | "none"
  border_image     | :in_front    | "none"
}

// Returns the obstacle that a declaration is about, and whether it puts it there or takes it away.
// Any other value may be a mistake that a browser ignores, so it leaves the obstacle as it was.
pub fn read(source: Declaration) -> (Obstacle, Bool)? {
  (kind, is_on) = try recognize(source)
  if is_on or source.keyword() == :inherit or values.is_looked_up(source.value) {
    return (kind, true)
  }

  is_off = source.keyword() == :initial or kind.off.words().any(word => word == source.value)
  if is_off { (kind, false) } else { none }
}

fn recognize(source: Declaration) -> (Obstacle, Bool)? {
  value = source.value
  has_call = values.has_call(value)
  match source.property.trim_prefix("-webkit-") {
    // What's behind an element that has been moved depends on the layout.
    "position" => (:position, value is "absolute" | "fixed")
    "backdrop-filter" => (:backdrop, has_call)
    "filter" => (:filter, has_call)
    "mix-blend-mode" => (:blending, value is not "" | "normal" and source.keyword() != :initial)
    "mask" | "mask-image" => (:mask, has_call)
    "mask-box-image" | "mask-box-image-source" => (:mask_border, has_call)
    "background-clip" => (:clip, value.split(',').any(box => ink.is_clip(box.trim())))
    "content" => (:content, has_call)
    "content-visibility" => (:skipping, value == "hidden")
    "fill" if source.tag == "svg" => (:svg, true)
    "background-image" => (:picture, has_call)
    "box-shadow" => (:shadow, value.contains("inset"))
    // The prefixed property fills the box without being told to.
    "border-image" | "border-image-slice" => {
      is_prefixed = source.property.starts_with("-")
      (:border_image, value.contains("fill") or (is_prefixed and has_call))
    }
    else => none
  }
}

// Whether it may draw its element at another size than the font's.
pub fn is_scaling(source: Declaration) -> Bool {
  value = source.value
  match source.property.trim_prefix("-webkit-") {
    "zoom" | "scale" => {
      value is not "" | "1" | "100%" | "none" | "normal" and source.keyword() != :initial
    }
    "transform" => value.contains("scale") or value.contains("matrix") or values.is_looked_up(value)
    else => false
  }
}
