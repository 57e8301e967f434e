// Works out an element's style from its parent's and its own declarations.
part of style

// A style whose declarations are still being applied. What its `display` and `visibility` come to
// depends on others, which may follow them, so they're only noted until `finish`.
// `visibility_change` is the one that shows it in a hidden parent, or hides it in a visible one.
type Cascade { style: Style, box: BoxKind, visibility_change: Declaration? = none }

fn Cascade.new(name: Str, parent: Style) -> Cascade {
  var style = Style {
    font: parent.font,
    colors: parent.colors,
    fill: parent.fill,
    is_visible: parent.is_visible,
    is_scaled: parent.is_scaled,
    scheme: parent.scheme,
    tag: name,
    is_item: parent.layout == :items,
  }

  // This is the one default of a tag's that depends on its parent.
  if name == "rt" and parent.tag == "ruby" { style.font.apply("font-size", "50%", parent.font) }
  Cascade { style, box: boxes.by_default(name) }
}

fn Cascade.apply(edit self, source: Declaration, parent: Style) {
  @style.font.apply(source.property, source.value, parent.font)
  @style.geometry.apply(source, parent.geometry)
  match source.property {
    "display" => @apply_display(source, parent)
    "float" | "visibility" if values.is_looked_up(source.value) => {
      @style.set_obstacle(:lookup, true, source)
      @style.is_visible = true
    }
    "visibility" => @apply_visibility(source, parent)
    "all" => {
      @style.set_obstacle(:reset, true, source)
      @box.display = :inline
    }
    else => @style.apply_paint(source, parent)
  }
}

fn Cascade.finish(take self, parent: Style) -> Style {
  Cascade { style: declared, box, visibility_change } = take self
  var style = declared
  style.display = box.display_as(style.geometry.float() is not none or style.is_item)
  style.layout = box.layout_in(style.tag, parent.tag, parent.layout)

  // It's the cells that paint a row's background, so it's unknown if only some parts are visible.
  if visibility_change is some(source) and box.may_be_table_part(style.tag) {
    style.obstacles[:partly_visible] = source
  }

  // The scheme may be declared after the colors that it changes.
  if style.scheme.may_sway() {
    style.colors = style.colors.map(in_own_scheme)
    style.fill = style.fill.map(in_own_scheme)
    style.background = style.background.map(in_own_scheme)
  }

  style
}

fn Cascade.apply_display(edit self, source: Declaration, parent: Style) {
  is_rare = boxes.is_rare(source.value)
  @box = match source.keyword() {
    some(:inherit) => BoxKind { display: parent.display, layout: parent.layout }
    some(:initial) => BoxKind { display: :inline }
    _ if is_rare => BoxKind { display: :block }
    else => boxes.read(source.value) else return
  }

  @style.set_obstacle(:display, is_rare, source)
}

fn Cascade.apply_visibility(edit self, source: Declaration, parent: Style) {
  @style.is_visible = match (source.keyword(), source.value[..]) {
    (some(:inherit), _) => parent.is_visible
    (some(:initial), _) | (_, "visible") => true
    (_, "hidden" | "collapse") => false
    else => return
  }

  @visibility_change = if @style.is_visible == parent.is_visible { none } else { source }
}

// The declarations that decide its colors, and those that keep them from being evaluated.
fn Style.apply_paint(edit self, source: Declaration, parent: Style) {
  (value, keyword) = (source.value[..], source.keyword())
  if source.property == "position" { @is_positioned = value != "static" and keyword != :initial }

  match source.property {
    "color" if keyword == :inherit or value == "currentcolor" => @colors = parent.colors
    "color" if source.origin is :browser and source.tag == "a" => {
      @colors.push(Layer { coat: :color(:theme_link), source })
    }
    "color" => @colors.push(@read_text_color(source) else return)
    "-webkit-text-fill-color" if keyword == :initial or value == "currentcolor" => @fill = none
    "-webkit-text-fill-color" if keyword == :inherit => @fill = parent.fill
    "-webkit-text-fill-color" => @fill = @read_text_color(source) else return
    "background" | "background-color" => @apply_background(source, parent)
    "opacity" | "-webkit-opacity" => @opacity = Layer {
      coat: read_opacity(source, parent) else return,
      source,
    }
    "color-scheme" => @scheme.apply(source, parent.scheme)
    _ if obstacles.is_scaling(source) => @is_scaled = true
    else => if obstacles.read(source) is some((kind, is_on)) { @set_obstacle(kind, is_on, source) }
  }
}

fn Style.apply_background(edit self, source: Declaration, parent: Style) {
  is_shorthand = source.property == "background"
  background = match source.keyword() {
    some(:inherit) => Background { has_picture: parent.obstacles.has(:picture) }
    some(:initial) => Background {}
    _ if is_shorthand => ink.read_background(source.value, has_pairs: @scheme.has_pairs) else return
    else => Background { ink: @read_color(source) else return }
  }

  own = Layer { coat: :color(background.ink), source }
  @background = if source.keyword() == :inherit { parent.background } else { own }
  if is_shorthand {
    @set_obstacle(:picture, background.has_picture, source)
    @set_obstacle(:clip, background.is_clipped, source)
  }
}

fn Style.set_obstacle(edit self, kind: Obstacle, is_on: Bool, source: Declaration) {
  if is_on { @obstacles[kind] = source } else { _ = @obstacles.swap_remove(kind) }
}

fn in_own_scheme(layer: Layer) -> Layer {
  is_swayed = layer.coat is :color(given) and scheme.sways(given, layer.source)
  if is_swayed { layer.unreadable() } else { layer }
}

fn Style.read_text_color(self, source: Declaration) -> Layer? {
  given = if source.keyword() == :initial {
    ink.read("canvastext", has_pairs: @scheme.has_pairs)
  } else {
    @read_color(source)
  }

  Layer { coat: :color(try given), source }
}

fn Style.read_color(self, source: Declaration) -> Ink? {
  if source.is_odd_color { return :unreadable }

  ink.read(source.value, has_pairs: @scheme.has_pairs)
}

fn read_opacity(source: Declaration, parent: Style) -> Coat? {
  match source.keyword() {
    some(:inherit) => parent.opacity?.coat else :opacity(1.0)
    some(:initial) => :opacity(1.0)
    _ if values.has_call_or_reverts(source.value) => :distortion
    else => :opacity(try numbers.read_alpha(source.value))
  }
}
