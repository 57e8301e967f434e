// An element's style, and what it paints. cascade.stet works it out from its declarations.
import html { Tag }
import ./boxes { BoxKind, Display, Layout }
import ./declarations { Declaration }
import ./font { Font }
import ./geometry { Geometry }
import ./ink { Background, Ink }
import ./numbers
import ./obstacles { Obstacle, Plane }
import ./paint { Alpha, Paint }
import ./scheme { Scheme }
import ./settings { Theme }
import ./values

part cascade

// What an element puts behind or around its text. `distortion` is a filter or the like.
pub type Coat = color(Ink) | opacity(Alpha) | distortion

pub fn Coat.on(self, theme: Theme) -> Coat {
  if self is :color(given) { :color(given.on(theme)) } else { self }
}

pub data Layer { coat: Coat, source: Declaration }

pub fn Layer.unreadable(self) -> Layer { Layer { ..self, coat: :color(:unreadable) } }

pub data Style {
  // These are inherited. Each of `colors` overrides those before it, and `fill`, which is
  // -webkit-text-fill-color, overrides them all.
  font: Font,
  colors: List<Layer> = [],
  fill: Layer? = none,
  is_visible: Bool = true,
  is_scaled: Bool = false,
  scheme: Scheme = Scheme {},
  // These aren't. `obstacles` has the declarations that can't be evaluated, by their kind.
  tag: Text = "",
  display: Display = :block,
  is_positioned: Bool = false,
  layout: Layout = :flow,
  is_item: Bool = false,
  geometry: Geometry = Geometry(),
  background: Layer? = none,
  opacity: Layer? = none,
  obstacles: Map<Obstacle, Declaration> = Map(),
}

// What an article inherits.
pub fn of_site(tokens: [html.Token], base_pixels: Int, has_pairs: Bool) -> Style {
  base = Font { points: F64(base_pixels) * font.points_per_pixel }
  Style { font: base, scheme: scheme.of_page(tokens, has_pairs) }
}

pub fn Style.child(self, tag: Tag, at: Size) -> Style {
  var cascade = Cascade(tag.name, self)
  for declaration in declarations.of(tag, at) { cascade.apply(declaration, self) }

  cascade.finish(self)
}

pub fn Style.drawn_font(self) -> Font {
  if @is_scaled { Font { ..@font, points: none } } else { @font }
}

pub fn Style.text_colors(self) -> List<Layer> {
  if @fill is some(fill) { @colors + [fill] } else { @colors }
}

pub fn winning_color(colors: [Layer]) -> Coat { colors.last()?.coat else :color(:theme_text) }

// The element's own layers, in the order in which they're painted.
pub fn Style.layers(self) -> List<Layer> {
  var layers = @obstacle_layers(:behind) + @obstacle_layers(:throughout)
  if @opacity is some(layer) and layer.coat != :opacity(1.0) { layers.push(layer) }

  // An invisible element paints no background, even behind a child that's visible.
  if not @is_visible { return layers }

  if @background is some(Layer { coat: :color(given), source }) {
    coat = if given is :current { winning_color(@colors) } else { Coat.color(given) }
    if not given.is_transparent() { layers.push(Layer { coat, source }) }
  }

  layers + @obstacle_layers(:in_front)
}

// Whether it paints anything across its own box.
pub fn Style.has_backdrop(self) -> Bool {
  (@background?.coat is some(:color(given)) and not given.is_transparent())
    or not @obstacle_layers(:in_front).is_empty()
}

pub fn Style.is_floated(self) -> Bool { @display != :contents and @geometry.float() is not none }

fn Style.obstacle_layers(self, plane: Plane) -> List<Layer> {
  // There are seldom any, and each element is asked several times.
  if not @obstacles.any((kind, _) => kind.plane == plane) { return [] }

  coat: Coat = if plane == :throughout { :distortion } else { :color(:unreadable) }
  kinds = Obstacle.all.filter(kind => kind.plane == plane)
  kinds.filter_map(kind => Layer { coat, source: try @obstacles.get(kind) })
}
