// Follows an article's own `color-scheme`. Where that names dark, the reader's browser chooses
// other system colors. On a site that sets its own, any scheme stops a color following the theme.
import html { Token }
import ./declarations { Declaration }
import ./ink { Ink }
import ./values

// `normal` goes back to the page's scheme. `is_own` means that the article has set one, of any
// kind, and `has_pairs` that the site has.
pub data Scheme {
  is_dark: Bool = false,
  is_page_dark: Bool = false,
  is_own: Bool = false,
  has_pairs: Bool = false,
}

// A <meta> sets one for the whole page, wherever it stands.
pub fn of_page(tokens: [Token], has_pairs: Bool) -> Scheme {
  values = tokens.filter_map(token => {
    :start(tag) = token else return none
    if tag.name != "meta" or tag.get("name")?.lower_ascii() != "color-scheme" { return none }

    (try tag.get("content")).lower_ascii()
  })

  is_dark = values.any(value => names_dark(value))
  is_own = values.any(value => not value.is_blank())
  Scheme { is_dark, is_page_dark: is_dark, is_own, has_pairs }
}

// Any other value may be a mistake that a browser ignores, so it leaves the scheme as it was.
pub fn Scheme.apply(edit self, source: Declaration, parent: Scheme) {
  value = source.value
  if value.is_empty() { return }

  // A browser has no scheme of its own for any element, so reverting inherits too.
  inherits = source.keyword() is some(:inherit | :revert)
  @is_own = parent.is_own or not inherits
  @is_dark = match value.words().list() {
    _ if inherits => parent.is_dark
    _ if value == "normal" or source.keyword() == :initial => @is_page_dark
    ["light"] | ["only", "light"] | ["light", "only"] => false
    else => @is_dark or names_dark(value) or values.is_looked_up(value)
  }
}

pub fn Scheme.may_sway(self) -> Bool {
  if @has_pairs { @is_own } else { @is_dark }
}

// Whether a color or a background is a pair, or one of the system's. The site gives its links their
// color.
pub fn sways(given: Ink, source: Declaration) -> Bool {
  if given is :pair(_, _) { return true }
  if source.origin is :browser and source.tag == "a" { return false }

  ink.has_scheme_color(source.value)
    or (source.property == "color" and source.keyword() == :initial)
}

fn names_dark(value: Str) -> Bool { value.words().any(word => word == "dark") }
