// Works out an element's style from its parent's and its own declarations.
import html { Tag }
import ./declarations { Declaration }
import ./font { Font }
import ./geometry { Geometry }
import ./ink { Background, Ink }
import ./numbers
import ./obstacles { Obstacle, Place }
import ./paint { Alpha, Paint }
import ./scheme { Scheme }
import ./settings { Theme }
import ./tags
import ./values

// What an element puts behind or around its text. `distortion` is a filter or the like.
pub type Coat = color(Ink) | opacity(Alpha) | distortion

pub fn Coat.on(self, theme: Theme) -> Coat {
  if self is :color(given) { :color(given.on(theme)) } else { self }
}

pub data Layer { coat: Coat, source: Declaration }

pub type Display = inline | inline_block | block | contents | hidden

// `items` is a flex box or a grid, and a `flow_root` holds its floats in.
pub type Layout = flow | flow_root | items | table | table_part | column | caption

pub data Style {
  // These are inherited. Each of `colors` overrides those before it, and `fill`, which is
  // -webkit-text-fill-color, overrides them all.
  font: Font,
  colors: List<Layer> = [],
  fill: Layer? = none,
  is_visible: Bool = true,
  is_scaled: Bool = false,
  scheme: Scheme = Scheme {},
  // These aren't. `obstacles` has the declarations that can't be evaluated, by their kind.
  tag: Text = "",
  display: Display = :block,
  is_positioned: Bool = false,
  layout: Layout = :flow,
  is_item: Bool = false,
  geometry: Geometry = Geometry(),
  background: Layer? = none,
  opacity: Layer? = none,
  obstacles: Map<Obstacle, Declaration> = Map(),
}

pub fn Style.child(self, tag: Tag, at: Size) -> Style {
  display: Display = if tags.is_block(tag.name) { :block } else { :inline }
  var style = Style {
    font: @font,
    colors: @colors,
    fill: @fill,
    is_visible: @is_visible,
    is_scaled: @is_scaled,
    scheme: @scheme,
    tag: tag.name,
    display,
    is_item: @layout == :items,
  }

  if tag.name == "rt" and @tag == "ruby" { style.font.apply("font-size", "50%", @font) }
  if tag.name == "table" { style.layout = :table }
  if tags.is_table_part(tag.name) { style.layout = :table_part }
  if tag.name == "caption" { style.layout = :caption }

  for declaration in declarations.of(tag, at) {
    style.font.apply(declaration.property, declaration.value, @font)
    style.geometry.apply(declaration, @geometry)
    style.apply(declaration, self)
  }

  // The scheme may be declared after the colors that it changes.
  if style.scheme.may_sway() {
    style.colors = style.colors.map(in_own_scheme)
    style.fill = style.fill.map(in_own_scheme)
    style.background = style.background.map(in_own_scheme)
  }

  if style.layout == :caption and not tags.may_be_caption(tag.name, @tag) {
    style.layout = :flow_root
  }

  if style.layout != :table_part and not tags.is_table_part(tag.name) {
    _ = style.obstacles.swap_remove(:row)
  }

  // A float is a block, and so is each item of a flex box or a grid.
  if style.display == :contents { style.layout = @layout }
  if style.display is :inline | :inline_block and (style.is_floated() or style.is_item) {
    style.display = :block
  }

  style
}

pub fn Style.shows_text(self) -> Bool { @is_visible and @font.points != 0.0 }

pub fn Style.hides_contents(self) -> Bool { @display == :hidden or tags.hides_contents(@tag) }

pub fn Style.drawn_font(self) -> Font {
  if @is_scaled { Font { ..@font, points: none } } else { @font }
}

pub fn Style.text_colors(self) -> List<Layer> {
  if @fill is some(fill) { @colors + [fill] } else { @colors }
}

pub fn winning_color(colors: [Layer]) -> Coat { colors.last()?.coat else :color(:theme_text) }

// The element's own layers, in the order in which they're painted.
pub fn Style.layers(self) -> List<Layer> {
  var layers = @obstacle_layers(:behind) + @obstacle_layers(:throughout)
  if @opacity is some(layer) and layer.coat != :opacity(1.0) { layers.push(layer) }

  // An invisible element paints no background, even behind a child that's visible.
  if not @is_visible { return layers }

  if @background is some(Layer { coat: :color(given), source }) {
    coat = if given is :current { winning_color(@colors) } else { Coat.color(given) }
    if not given.is_transparent() { layers.push(Layer { coat, source }) }
  }

  layers + @obstacle_layers(:in_front)
}

// Whether it paints anything across its own box.
pub fn Style.has_backdrop(self) -> Bool {
  (@background?.coat is some(:color(given)) and not given.is_transparent())
    or not @obstacle_layers(:in_front).is_empty()
}

pub fn Style.is_floated(self) -> Bool { @display != :contents and @geometry.float() is not none }

pub fn Style.is_caption(self) -> Bool { @layout == :caption and not @is_detached() }

// A table's part that's floated, positioned or a flex box's item has become a plain block.
fn Style.is_detached(self) -> Bool { @is_floated() or @obstacles.has(:position) or @is_item }

// The declarations by which its contents may overflow it. A table and its rows and cells grow to
// fit.
pub fn Style.overflows(self) -> List<Declaration> {
  grows = @layout == :table or (@layout is :table_part | :column and not @is_detached())
  if grows { [] } else { @geometry.heights() }
}

fn Style.obstacle_layers(self, place: Place) -> List<Layer> {
  coat: Coat = if place == :throughout { :distortion } else { :color(:unreadable) }
  kinds = Obstacle.all.filter(kind => kind.place == place)
  kinds.filter_map(kind => Layer { coat, source: try @obstacles.get(kind) })
}

fn Style.apply(edit self, source: Declaration, parent: Style) {
  (value, keyword) = (source.value[..], source.keyword())
  if source.property == "position" { @is_positioned = value != "static" and keyword != :initial }

  match source.property {
    "color" if keyword == :inherit or value == "currentcolor" => @colors = parent.colors
    "color" if source.origin is :browser and source.tag == "a" => {
      @colors.push(Layer { coat: :color(:theme_link), source })
    }
    "color" => @colors.push(@read_text_color(source) else return)
    "-webkit-text-fill-color" if keyword == :initial or value == "currentcolor" => @fill = none
    "-webkit-text-fill-color" if keyword == :inherit => @fill = parent.fill
    "-webkit-text-fill-color" => @fill = @read_text_color(source) else return
    "background" | "background-color" => @apply_background(source, parent)
    "opacity" | "-webkit-opacity" => @opacity = Layer {
      coat: read_opacity(source, parent) else return,
      source,
    }
    "color-scheme" => @scheme.apply(source, parent.scheme)
    "display" => @apply_display(source, parent)
    "float" | "visibility" if values.is_looked_up(value) => {
      @set_obstacle(:lookup, true, source)
      @is_visible = true
    }
    "visibility" => @apply_visibility(source, parent)
    "all" => {
      @set_obstacle(:reset, true, source)
      @display = :inline
    }
    _ if obstacles.is_scaling(source) => @is_scaled = true
    else => if obstacles.read(source) is some((kind, is_on)) { @set_obstacle(kind, is_on, source) }
  }
}

fn Style.apply_background(edit self, source: Declaration, parent: Style) {
  is_shorthand = source.property == "background"
  background = match source.keyword() {
    some(:inherit) => Background { has_picture: parent.obstacles.has(:picture) }
    some(:initial) => Background {}
    _ if is_shorthand => ink.read_background(source.value, has_pairs: @scheme.has_pairs) else return
    else => Background { ink: @read_color(source) else return }
  }

  own = Layer { coat: :color(background.ink), source }
  @background = if source.keyword() == :inherit { parent.background } else { own }
  if is_shorthand {
    @set_obstacle(:picture, background.has_picture, source)
    @set_obstacle(:clip, background.is_clipped, source)
  }
}

fn Style.apply_display(edit self, source: Declaration, parent: Style) {
  is_rare = is_rare_display(source.value)
  (display, layout) = match source.keyword() {
    some(:inherit) => (parent.display, parent.layout)
    some(:initial) => (Display.inline, Layout.flow)
    _ if is_rare => (Display.block, Layout.flow)
    else => read_display(source.value) else return
  }

  @display = display
  @layout = layout
  @set_obstacle(:display, is_rare, source)
}

fn Style.apply_visibility(edit self, source: Declaration, parent: Style) {
  @is_visible = match (source.keyword(), source.value[..]) {
    (some(:inherit), _) => parent.is_visible
    (some(:initial), _) | (_, "visible") => true
    (_, "hidden" | "collapse") => false
    else => return
  }

  // It's the cells that paint a row's background, so it's unknown if only some parts are visible.
  // `child` takes this away from what turns out not to be a table's part.
  @set_obstacle(:row, @is_visible != parent.is_visible, source)
}

fn Style.set_obstacle(edit self, kind: Obstacle, is_on: Bool, source: Declaration) {
  if is_on { @obstacles[kind] = source } else { _ = @obstacles.swap_remove(kind) }
}

fn in_own_scheme(layer: Layer) -> Layer {
  is_swayed = layer.coat is :color(given) and scheme.sways(given, layer.source)
  if is_swayed { Layer { ..layer, coat: :color(:unreadable) } } else { layer }
}

fn Style.read_text_color(self, source: Declaration) -> Layer? {
  given = if source.keyword() == :initial {
    ink.read("canvastext", has_pairs: @scheme.has_pairs)
  } else {
    @read_color(source)
  }

  Layer { coat: :color(try given), source }
}

fn Style.read_color(self, source: Declaration) -> Ink? {
  if source.is_odd_color { return :unreadable }

  ink.read(source.value, has_pairs: @scheme.has_pairs)
}

fn read_opacity(source: Declaration, parent: Style) -> Coat? {
  match source.keyword() {
    some(:inherit) => parent.opacity?.coat else :opacity(1.0)
    some(:initial) => :opacity(1.0)
    _ if values.has_call_or_reverts(source.value) => :distortion
    else => :opacity(try numbers.read_alpha(source.value))
  }
}

table read_display(value: Str) -> (Display, Layout)? {
  "none"                                 => (:hidden, :flow)
  "contents"                             => (:contents, :flow)
  "inline"                               => (:inline, :flow)
  "block" or "flow" or "list-item"       => (:block, :flow)
  "flow-root" or "-webkit-box"           => (:block, :flow_root)
  "flex" or "grid" or "-webkit-flex"     => (:block, :items)
  "inline-block" or "-webkit-inline-box" => (:inline_block, :flow)
  "inline-flex" or "inline-grid" or "-webkit-inline-flex" => (:inline_block, :items)
  "table"                                => (:block, :table)
  "inline-table"                         => (:inline_block, :table)
  "table-row-group" or "table-header-group" or "table-footer-group" => (:block, :table_part)
  "table-row" or "table-cell"            => (:block, :table_part)
  "table-caption"                        => (:block, :caption)
  "table-column" or "table-column-group" => (:block, :column)
  else                                   => none
}

// These may well be CSS, such as `inline flex`, but aren't worked out here.
fn is_rare_display(value: Str) -> Bool {
  value is "ruby" | "ruby-text" | "math"
    or value.words().list().size > 1
    or values.has_call_or_reverts(value)
}
