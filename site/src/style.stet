// Works out an element's style from its parent's and its own declarations.
import html { Tag }
import ./declarations { Declaration }
import ./font { Font }
import ./ink { Background, Ink }
import ./paint { Alpha, Paint }
import ./tags

// What an element puts behind or around its text. `distortion` is a filter or the like.
pub type Coat = color(Ink) | opacity(Alpha) | distortion

pub data Layer { coat: Coat, source: Declaration }

pub type Display = inline | inline_block | block | contents | hidden

// `items` is a flex box or a grid.
pub type Layout = flow | items | table | table_part

pub data Style {
  // These are inherited. Each of `colors` overrides those before it, and `fill`, which is
  // -webkit-text-fill-color, overrides them all.
  font: Font,
  colors: List<Layer> = [],
  fill: Layer? = none,
  is_visible: Bool = true,
  // These aren't. `obstacles` has the declarations that can't be evaluated, by their kind.
  display: Display = :block,
  is_floated: Bool = false,
  layout: Layout = :flow,
  background: Layer? = none,
  opacity: Layer? = none,
  obstacles: Map<Obstacle, Declaration> = Map(),
}

pub type Obstacle =
  | position
  | backdrop
  | row
  | picture
  | shadow
  | filter
  | blending
  | mask
  | clip
  | svg
  | reset

pub fn Style.child(self, tag: Tag, at: Size) -> Style {
  display: Display = if tags.is_block(tag.name) { :block } else { :inline }
  var style = Style { font: @font, colors: @colors, fill: @fill, is_visible: @is_visible, display }
  if tag.name == "table" { style.layout = :table }
  if tags.is_table_part(tag.name) { style.layout = :table_part }

  for declaration in declarations.of(tag, at) {
    style.font.apply(declaration.property, declaration.value, @font)
    style.apply(declaration, self)
  }

  // A float is a block, and so is each item of a flex box or a grid.
  if style.display == :contents { style.layout = @layout }
  if style.display is :inline | :inline_block and (style.is_floated or @layout == :items) {
    style.display = :block
  }

  style
}

pub fn Style.text_colors(self) -> List<Layer> {
  if @fill is some(fill) { @colors + [fill] } else { @colors }
}

pub fn winning_color(colors: [Layer]) -> Coat { colors.last()?.coat else :color(:theme_text) }

// The element's own layers, in the order in which they're painted.
pub fn Style.layers(self) -> List<Layer> {
  var layers = @obstacle_layers([:position, :backdrop, :row], :color(:unreadable))
  layers += @obstacle_layers([:filter, :blending, :mask, :clip, :svg, :reset], :distortion)
  if @opacity is some(layer) and layer.coat != :opacity(1.0) { layers.push(layer) }

  // An invisible element paints no background, even behind a child that's visible.
  if not @is_visible { return layers }

  if @background is some(Layer { coat: :color(given), source }) {
    coat = if given is :current { winning_color(@colors) } else { Coat.color(given) }
    if not given.is_transparent() { layers.push(Layer { coat, source }) }
  }

  layers + @obstacle_layers([:picture, :shadow], :color(:unreadable))
}

fn Style.obstacle_layers(self, kinds: [Obstacle], coat: Coat) -> List<Layer> {
  kinds.filter_map(kind => Layer { coat, source: try @obstacles.get(kind) })
}

fn Style.apply(edit self, source: Declaration, parent: Style) {
  value = source.value
  match source.property {
    "color" if value is "inherit" | "unset" | "currentcolor" => @colors = parent.colors
    "color" => @colors.push(read_text_color(source) else return)
    "-webkit-text-fill-color" if value is "currentcolor" | "initial" => @fill = none
    "-webkit-text-fill-color" if value is "inherit" | "unset" => @fill = parent.fill
    "-webkit-text-fill-color" => @fill = read_text_color(source) else return
    "background" | "background-color" => @apply_background(source, parent)
    "opacity" => @opacity = Layer { coat: read_opacity(value, parent) else return, source }
    "display" => @apply_display(value, parent)
    "float" if value is "left" | "right" | "none" => @is_floated = value != "none"
    "visibility" => @apply_visibility(source, parent)
    else => if read_obstacle(source) is some((kind, is_on)) { @set_obstacle(kind, is_on, source) }
  }
}

fn Style.apply_background(edit self, source: Declaration, parent: Style) {
  is_shorthand = source.property == "background"
  background = match source.value {
    "inherit" => Background { has_picture: parent.obstacles.has(:picture) }
    "initial" | "unset" => Background {}
    _ if is_shorthand => ink.read_background(source.value) else return
    else => Background { ink: ink.read(source.value) else return }
  }

  own = Layer { coat: :color(background.ink), source }
  @background = if source.value == "inherit" { parent.background } else { own }
  if is_shorthand { @set_obstacle(:picture, background.has_picture, source) }
}

fn Style.apply_display(edit self, value: Str, parent: Style) {
  if value == "inherit" {
    @display = parent.display
    @layout = parent.layout
  } else {
    @display = read_display(value) else return
    @layout = read_layout(value)
  }
}

fn Style.apply_visibility(edit self, source: Declaration, parent: Style) {
  @is_visible = match source.value {
    "visible" | "initial" => true
    "hidden" | "collapse" => false
    "inherit" | "unset" => parent.is_visible
    else => return
  }

  // It's the cells that paint a row's background, so it's unknown if only some parts are visible.
  @set_obstacle(:row, tags.is_table_part(source.tag) and @is_visible != parent.is_visible, source)
}

fn Style.set_obstacle(edit self, kind: Obstacle, is_on: Bool, source: Declaration) {
  if is_on { @obstacles[kind] = source } else { _ = @obstacles.swap_remove(kind) }
}

fn read_text_color(source: Declaration) -> Layer? {
  color = try ink.read(if source.value == "initial" { "canvastext" } else { source.value })
  Layer { coat: :color(color), source }
}

fn read_opacity(value: Str, parent: Style) -> Coat? {
  match value {
    "inherit" => parent.opacity?.coat else :opacity(1.0)
    "initial" | "unset" => :opacity(1.0)
    _ if ink.is_indirect(value) => :distortion
    else => :opacity(try ink.read_alpha(value))
  }
}

fn read_display(value: Str) -> Display? {
  match value {
    "none" => :hidden
    "contents" => :contents
    "inline" | "initial" | "unset" => :inline
    "block" | "flex" | "grid" | "flow-root" | "list-item" => :block
    _ if value.starts_with("table") => :block
    _ if value.starts_with("inline-") => :inline_block
    else => none
  }
}

fn read_layout(display: Str) -> Layout {
  match display {
    "flex" | "inline-flex" | "grid" | "inline-grid" => :items
    "table" | "inline-table" => :table
    _ if display.starts_with("table-") => :table_part
    else => :flow
  }
}

// Returns the obstacle that a declaration is about, and whether it puts it there or takes it away.
fn read_obstacle(source: Declaration) -> (Obstacle, Bool)? {
  value = source.value
  is_set = value is not "" | "none" | "normal" | "initial" | "unset"
  match source.property.strip_prefix("-webkit-") else source.property {
    // What's behind an element that has been moved depends on the layout.
    "position" => (:position, value is "absolute" | "fixed")
    "backdrop-filter" => (:backdrop, is_set)
    "background-image" => (:picture, is_set)
    "box-shadow" => (:shadow, value.contains("inset"))
    "filter" => (:filter, is_set)
    "mix-blend-mode" => (:blending, is_set)
    "mask" | "mask-image" => (:mask, is_set)
    "background-clip" => (:clip, value == "text")
    "all" => (:reset, true)
    "fill" if source.tag == "svg" => (:svg, true)
    else => none
  }
}
