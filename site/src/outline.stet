// An article's elements, as far as they hand text colors down, and where each of its runs stands.
import html
import ./declarations { Declaration }
import ./dye { Dye }
import ./ink
import ./settings { Site }
import ./shown { Stretch }
import ./style { Layer, Style }
import ./tags
import ./tree { Element, Node, Span }
import ./values

// Each is inherited by itself, and a fill overrides a color.
pub table Property | css: Str {
  color            | "color"
  fill             | "-webkit-text-fill-color"
}

pub const no_fill = Dye { ink: :current }

// What an element has for one property.
// - `is_own` means that it doesn't just inherit it.
// - `leans` means that it may be worked out from its parent's, though it's its own.
// - `is_held` means that something besides the element's runs depends on it.
pub data Slot { dye: Dye, is_own: Bool = false, leans: Bool = false, is_held: Bool = false }

// An element. `at` is the offset of its start tag, if it has one. `has_default` says whether a
// browser gives it a color, and `twin` is as in the tree.
pub data Holder {
  parent: Size,
  at: Size?,
  twin: Size? = none,
  is_link: Bool = false,
  has_default: Bool = false,
  color: Slot,
  fill: Slot,
}

// `span` is none for a run that can't be wrapped.
pub data Place { holder: Size, span: Span?, is_in_link: Bool }

// The first holder is the site's page, and each of the others comes after its parent. `places`
// has one for each of the article's runs, since both come from `shown`.
pub data Outline { holders: List<Holder>, places: List<Place> = [] }

data Context { holder: Size = 0, depth: Int = 0, is_in_link: Bool = false, takes_span: Bool = true }

pub fn Outline.new(source: Str, site: Site) -> Outline {
  color = Slot { dye: Dye { ink: :theme_text }, is_own: true, is_held: true }
  page = Holder { parent: 0, at: none, color, fill: Slot { ..color, dye: no_fill } }
  var outline = Outline { holders: [page] }
  inherited = style.of_site(html.tokens(source), site.base_pixels, site.sets_color_scheme)
  outline.add_nodes(tree.parse(source), inherited, Context {})
  outline
}

pub fn Holder.slot(self, property: Property) -> edit Slot {
  match property {
    :color => @color
    :fill => @fill
  }
}

fn Outline.add_nodes(edit self, nodes: [Node], parent: Style, context: Context) {
  for node in nodes {
    seen = shown.of(node, parent) else continue
    match seen {
      :text(stretch) => @add_text(stretch, context)
      :element(element, own) => @add_element(element, own, parent, context)
      :untraced(_, texts) => {
        @seal_open_elements()
        for stretch in texts { @add_text(stretch, context) }
      }
    }
  }
}

fn Outline.add_text(edit self, stretch: Stretch, context: Context) {
  if not stretch.is_run { return }

  has_room = context.takes_span and context.depth + 2 <= tree.deepest_nesting
  @places.push(Place {
    holder: context.holder,
    span: if has_room { stretch.span } else { none },
    is_in_link: context.is_in_link,
  })
}

fn Outline.add_element(edit self, element: Element, own: Style, parent: Style, context: Context) {
  tag = element.tag
  is_link = tag.name == "a" and tag.get("href") is not none
  var holder = Holder {
    parent: context.holder,
    at: if element.is_implied { none } else { element.at },
    twin: element.twin,
    is_link,
    has_default: declarations.read(tags.default_style(tag), "", 0)
      .any(it => it.property == "color"),
    color: slot_of(own.colors.last(), parent.colors.last(), Dye { ink: :theme_text }),
    fill: slot_of(own.fill, parent.fill, no_fill),
  }

  holder.color.is_held = paints_in_text_color(own)
  if own.obstacles.has(:reset) { holder.seal() }
  @holders.push(holder)

  @add_nodes(element.children, own, Context {
    holder: @holders.size - 1,
    depth: context.depth + 1,
    is_in_link: context.is_in_link or is_link,
    takes_span: context.takes_span and not tags.takes_no_span(tag.name),
  })
}

// Text that's nested too deeply to trace may inherit from any of these.
fn Outline.seal_open_elements(edit self) {
  var index = @holders.size - 1
  while index > 0 {
    @holders[index].seal()
    index = @holders[index].parent
  }
}

// Keeps its colors as they're written, and its parent's too.
fn Holder.seal(edit self) {
  for property in Property.all {
    edit slot = @slot(property)
    slot.dye.css = none
    slot.leans = true
    slot.is_held = true
  }
}

fn slot_of(own: read Layer?, inherited: read Layer?, otherwise: Dye) -> Slot {
  is_own = own?.source != inherited?.source
  some(Layer { coat: :color(given), source }) = own else return Slot { dye: otherwise, is_own }

  // A color that can't be evaluated may mean something else on another tag.
  is_unreadable = given is :unreadable
  can_copy = not is_unreadable and not (given is :theme_link and source.origin is :browser)
  Slot {
    dye: Dye { ink: given, css: if can_copy { source.value } else { none } },
    is_own,
    leans: is_unreadable and may_inherit(source.value),
  }
}

// A variable that isn't defined is inherited, unless it has a fallback.
fn may_inherit(value: Str) -> Bool {
  value.contains("currentcolor")
    or (values.is_looked_up(value)
      and ink.read(values.fallback(value) else "") is not some(:paint(_)))
}

fn paints_in_text_color(own: Style) -> Bool {
  sources = own.obstacles.values() + [own.background?.source].filter_map(it => it)
  sources.any(source => source.value.contains("currentcolor"))
}
