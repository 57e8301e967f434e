// Follows an article's own `color-scheme`. Where that names dark, the reader's browser chooses
// other system colors.
import html { Token }
import ./declarations { Declaration }
import ./ink
import ./obstacles

// `normal` goes back to the page's scheme.
pub data Scheme { is_dark: Bool = false, is_page_dark: Bool = false }

// The site sets none, but a <meta> does so for the whole page, wherever it stands.
pub fn of_page(tokens: [Token]) -> Scheme {
  is_dark = tokens.any(token => {
    :start(tag) = token else return false
    tag.name == "meta"
      and tag.get("name")?.lower_ascii() == "color-scheme"
      and names_dark((tag.get("content") else "").lower_ascii())
  })

  Scheme { is_dark, is_page_dark: is_dark }
}

// Any other value may be a mistake that a browser ignores, so it leaves the scheme as it was.
pub fn Scheme.apply(edit self, value: Str, parent: Scheme) {
  @is_dark = match value.words().list() {
    ["inherit" | "unset" | "revert" | "revert-layer"] => parent.is_dark
    ["normal" | "initial"] => @is_page_dark
    ["light"] | ["only", "light"] | ["light", "only"] => false
    else => @is_dark or names_dark(value) or obstacles.is_looked_up(value)
  }
}

// Whether a color or a background is one of the system's. The site gives its links their color.
pub fn sways(source: Declaration) -> Bool {
  if source.origin is :browser and source.tag == "a" { return false }

  ink.has_scheme_color(source.value) or (source.property == "color" and source.value == "initial")
}

fn names_dark(value: Str) -> Bool { value.words().any(word => word == "dark") }
