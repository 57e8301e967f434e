// The keywords that every CSS property takes in place of a value of its own.

// `inherit` asks for the parent's value, `initial` for the property's first one, and `revert` for
// the browser's own.
pub type Keyword = inherit | initial | revert

// What a value asks for, if it's one of them.
pub fn of(property: Str, value: Str) -> Keyword? {
  match value {
    "inherit" => :inherit
    "initial" => :initial
    "unset" => if is_inherited(property) { :inherit } else { :initial }
    _ if is_revert(value) => :revert
    else => none
  }
}

// The property only decides which one it is.
pub fn is_keyword(value: Str) -> Bool { of("", value) is not none }

pub fn is_revert(value: Str) -> Bool { value is "revert" | "revert-layer" }

// Of the properties that this page reads, these pass to an element's children by themselves.
table is_inherited(property: Str) -> Bool {
  "color" or "-webkit-text-fill-color" or "color-scheme" or "visibility" => true
  "font" or "font-size" or "font-weight" or "font-style" => true
  else => false
}
