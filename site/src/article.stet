// Turns HTML into runs of text, each with all that it inherits. Nothing here depends on the theme.
import html
import unicode
import ./boxes { Display }
import ./declarations { Declaration }
import ./exits
import ./floats { Container }
import ./font { Font }
import ./ink { Ink }
import ./overlays
import ./scheme
import ./style { Layer, Style }
import ./tags
import ./tree { Element, Node }

// A stretch of visible text between two tags. Both lists go from the outermost element inward, so
// the text is drawn in the last of `colors`.
pub data Run { text: Text, font: Font, colors: List<Layer>, layers: List<Layer> }

// The article's shape, for the preview. A run is given by its place in `Article.runs`.
pub type Piece = run(Size) | space(Text) | part(Part)

// `layers` is none for an element that has no background of its own.
pub data Part { tag: Text, display: Display, layers: List<Layer>?, children: List<Piece> }

pub data Article { runs: List<Run> = [], pieces: List<Piece> = [], has_style_sheet: Bool = false }

// `has_pairs` says whether the site sets color-scheme.
pub fn read(source: Str, base_pixels: Int, has_pairs: Bool = false) -> Article {
  tokens = html.tokens(source)
  var article = Article { has_style_sheet: tokens.any(is_style_sheet) }
  site = site_style(tokens, base_pixels, has_pairs)
  nodes = tree.parse(source)
  var page = Container([], site)
  article.pieces = article.add_nodes(nodes, site, Behind {}.with_overlay(nodes, site), edit page)
  article
}

// What an article inherits.
pub fn site_style(tokens: [html.Token], base_pixels: Int, has_pairs: Bool) -> Style {
  base = Font { points: F64(base_pixels) * font.points_per_pixel }
  Style { font: base, scheme: scheme.of_page(tokens, has_pairs) }
}

// A sheet applies even from inside an element that's hidden.
fn is_style_sheet(token: html.Token) -> Bool {
  :start(tag) = token else return false
  if tags.is_dropped(tag.name) { return false }

  tag.name == "style" or (tag.get("rel") else "").lower_ascii().contains("stylesheet")
}

pub fn Run.ink(self) -> Ink {
  if style.winning_color(@colors) is :color(given) { given } else { :unreadable }
}

// The run's words on one line.
pub fn Run.words(self) -> Text { unicode.trim(@text.words().list().join(" ")) }

// The runs and spaces inside it, at any depth.
pub fn Part.leaves(self) -> List<Piece> {
  var leaves = List<Piece>()
  for piece in @children {
    if piece is :part(part) { leaves += part.leaves() } else { leaves.push(piece) }
  }

  leaves
}

// An inline element's background is painted behind its text, but not behind a block inside it. Nor
// is a table's behind its caption.
data Behind {
  text: List<Layer> = [],
  blocks: List<Layer> = [],
  caption: List<Layer>? = none,
  highlights: List<Highlight> = [],
}

// An inline background, by its place in `Behind.text`, and the size of its element's font.
data Highlight { index: Size, points: F64 }

fn Behind.inside(self, style: Style) -> Behind {
  own = style.layers()
  match style.display {
    :block => Behind { text: @blocks + own, blocks: @blocks + own }
    :inline_block => Behind { text: @text + own, blocks: @text + own, highlights: @highlights }
    :inline => {
      var highlights = @highlights
      for offset, layer in own {
        if not reaches_blocks(layer) and style.font.points is some(points) {
          highlights.push(Highlight { index: @text.size + offset, points })
        }
      }

      Behind { text: @text + own, blocks: @blocks + own.filter(reaches_blocks), highlights }
    }
    :contents | :hidden => self
  }
}

fn Behind.with_overlay(take self, children: [Node], parent: Style) -> Behind {
  source = overlays.among(children, parent) else return self
  layer = Layer { coat: :color(:unreadable), source }
  Behind { ..self, text: @text + [layer], blocks: @blocks + [layer] }
}

fn Behind.left_by(take self, ways_out: [Declaration]) -> Behind {
  @text += exits.from(@text, ways_out)
  @blocks += exits.from(@blocks, ways_out)
  self
}

// What's behind this element, before its own layers.
fn Behind.reaching(self, element: Element, style: Style) -> Behind {
  if style.is_caption() and @caption is some(outside) {
    return Behind { text: outside, blocks: outside }
  }

  // An inline background is one line high, so it lies behind only some of a box of several lines.
  if @text.size > @blocks.size and is_tall_box(element, style) {
    return Behind { text: @unsure_text(), blocks: @unsure_text() }
  }

  // Text of over twice a highlight's size stands mostly above that one.
  var reached = self
  for highlight in @highlights {
    if style.font.points is some(points) and points > 2.0 * highlight.points {
      reached.text[highlight.index].coat = :color(:unreadable)
    }
  }

  reached
}

fn Behind.unsure_text(self) -> List<Layer> {
  @text.map(layer => if @blocks.has(layer) { layer } else { unreadable(layer) })
}

fn is_tall_box(element: Element, style: Style) -> Bool {
  if style.layout is :table_part | :column | :caption { return true }

  style.display == :inline_block and breaks_line(element.children, style)
}

fn breaks_line(nodes: [Node], parent: Style) -> Bool {
  nodes.any(node => {
    :element(element) = node else return false
    own = parent.child(element.tag, element.at)
    own.display != :hidden
      and (own.display == :block or element.tag.name == "br" or breaks_line(element.children, own))
  })
}

fn unreadable(layer: Layer) -> Layer { Layer { ..layer, coat: :color(:unreadable) } }

fn reaches_blocks(layer: Layer) -> Bool {
  layer.coat is :opacity(_) | :distortion | :color(:unreadable)
}

// `box` is the nearest one around them that has a background. It's empty if there's only the page.
fn Article.add_nodes(
  edit self,
  nodes: [Node],
  parent: Style,
  behind: Behind,
  edit box: Container,
) -> List<Piece> {
  var pieces = List<Piece>()
  for node in nodes {
    piece = match node {
      :text(text, _) => @add_text(text, parent, behind)
      :element(element) => @add_element(element, parent, behind, edit box)
      :untraced(tag, texts) => @add_untraced(tag, texts)
    }

    pieces.push(piece else continue)
  }

  pieces
}

fn Article.add_text(edit self, text: Str, style: Style, behind: Behind) -> Piece? {
  if not style.shows_text() { return none }
  if leaves_no_mark(text) { return :space(text) }

  @runs.push(Run {
    text,
    font: style.drawn_font(),
    colors: style.text_colors(),
    layers: without_repeats(exits.without_covered(behind.text)),
  })

  :run(@runs.size - 1)
}

// One declaration can make a background unreadable in two ways, and is shown once.
fn without_repeats(layers: [Layer]) -> List<Layer> {
  var kept = List<Layer>()
  for layer in layers {
    if layer.coat is not :color(:unreadable) or kept.last() != layer { kept.push(layer) }
  }

  kept
}

fn Article.add_element(
  edit self,
  element: Element,
  parent: Style,
  around: Behind,
  edit box: Container,
) -> Piece? {
  tag = element.tag
  own = parent.child(tag, element.at)
  if own.hides_contents() { return none }

  var ways_out = own.geometry.moves()
  if own.geometry.float() is some(float) and box.may_lose(element.at) { ways_out.push(float) }

  outside = around.reaching(element, own).left_by(ways_out)
  var behind = outside.inside(own).with_overlay(element.children, own)
  if own.layout == :table and own.display != :contents {
    unpainted = outside.inside(Style { ..own, background: none })
    behind.caption = unpainted.with_overlay(element.children, own).blocks
  }

  layers = if own.layers().any(layer => layer.coat is :color(_)) { some(behind.text) } else { none }
  if tag.name == "table" or own.layout == :table {
    columns = column_layers(element.children, own)
    behind.text += columns
    behind.blocks += columns
  }

  behind = behind.left_by(own.overflows())
  children = if floats.is_backed(own) {
    var inner = Container(element.children, own)
    @add_nodes(element.children, own, behind, edit inner)
  } else {
    @add_nodes(element.children, own, behind, edit box)
  }

  :part(Part { tag: tag.name, display: own.display, layers, children })
}

fn Article.add_untraced(edit self, tag: Str, texts: [Text]) -> Piece? {
  source = Declaration { property: "", value: "", origin: :too_deep, tag, at: 0 }
  behind = Behind { text: [Layer { coat: :distortion, source }] }
  unknown = Style { font: Font { points: none } }
  children = texts.filter_map(text => @add_text("{text} ", unknown, behind))
  :part(Part { tag: "div", display: :block, layers: behind.text, children })
}

// Which cells a column's background lies behind depends on the table's layout, so it's unreadable.
fn column_layers(nodes: [Node], parent: Style) -> List<Layer> {
  var layers = List<Layer>()
  for node in nodes {
    :element(element) = node else continue
    column = parent.child(element.tag, element.at)
    if column.layout == :column or element.tag.name is "col" | "colgroup" {
      layers += column.layers().map(unreadable)
      layers += column_layers(element.children, column)
    }
  }

  layers
}

pub fn leaves_no_mark(text: Str) -> Bool {
  text.chars.all(char => unicode.trim("{char}").is_empty() or unicode.is_default_ignorable(char))
}
