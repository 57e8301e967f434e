// Turns HTML into runs of text, each with all that it inherits. Nothing here depends on the theme.
import html
import unicode
import ./behind { Behind }
import ./boxes { Display }
import ./declarations { Declaration }
import ./exits
import ./floats { Container }
import ./font { Font }
import ./ink { Ink }
import ./shown { Stretch }
import ./style { Layer, Style }
import ./tags
import ./tree { Element, Node }

// A stretch of visible text between two tags. Both lists go from the outermost element inward, so
// the text is drawn in the last of `colors`.
pub data Run { text: Text, font: Font, colors: List<Layer>, layers: List<Layer> }

// The article's shape, for the preview. A run is given by its place in `Article.runs`.
pub type Piece = run(Size) | space(Text) | part(Part)

// `layers` is none for an element that has no background of its own.
pub data Part { tag: Text, display: Display, layers: List<Layer>?, children: List<Piece> }

pub data Article { runs: List<Run> = [], pieces: List<Piece> = [], has_style_sheet: Bool = false }

// `has_pairs` says whether the site sets color-scheme.
pub fn read(source: Str, base_pixels: Int, has_pairs: Bool = false) -> Article {
  tokens = html.tokens(source)
  var article = Article { has_style_sheet: tokens.any(is_style_sheet) }
  site = style.of_site(tokens, base_pixels, has_pairs)
  nodes = tree.parse(source)
  var page = Container([], site)
  article.pieces = article.add_nodes(nodes, site, Behind.of_page(nodes, site), edit page)
  article
}

// A sheet applies even from inside an element that's hidden.
fn is_style_sheet(token: html.Token) -> Bool {
  :start(tag) = token else return false
  if tags.is_dropped(tag.name) { return false }

  tag.name == "style" or (tag.get("rel") else "").lower_ascii().contains("stylesheet")
}

pub fn Run.ink(self) -> Ink {
  if style.winning_color(@colors) is :color(given) { given } else { :unreadable }
}

// The run's words on one line.
pub fn Run.words(self) -> Text { unicode.trim(@text.words().list().join(" ")) }

// The runs and spaces inside it, at any depth.
pub fn Part.leaves(self) -> List<Piece> {
  var leaves = List<Piece>()
  for piece in @children {
    if piece is :part(part) { leaves += part.leaves() } else { leaves.push(piece) }
  }

  leaves
}

// `box` is the nearest one around them that has a background. It's empty if there's only the page.
fn Article.add_nodes(
  edit self,
  nodes: [Node],
  parent: Style,
  behind: Behind,
  edit box: Container,
) -> List<Piece> {
  var pieces = List<Piece>()
  for node in nodes {
    seen = shown.of(node, parent) else continue
    piece = match seen {
      :text(stretch) => @add_text(stretch, parent, behind)
      :element(element, own) => @add_element(element, own, behind, edit box)
      :untraced(tag, texts) => @add_untraced(tag, texts)
    }

    pieces.push(piece)
  }

  pieces
}

fn Article.add_text(edit self, stretch: Stretch, style: Style, behind: Behind) -> Piece {
  if not stretch.is_run { return :space(stretch.text) }

  @runs.push(Run {
    text: stretch.text,
    font: style.drawn_font(),
    colors: style.text_colors(),
    layers: behind.run_layers(),
  })

  :run(@runs.size - 1)
}

fn Article.add_element(
  edit self,
  element: Element,
  own: Style,
  around: Behind,
  edit box: Container,
) -> Piece {
  on_box = around.on_box(element, own, exits.ways_out(element, own, edit box))
  layers = if own.layers().any(layer => layer.coat is :color(_)) { some(on_box.text) } else { none }
  behind = on_box.for_contents(element, own)
  children = if floats.is_backed(own) {
    var inner = Container(element.children, own)
    @add_nodes(element.children, own, behind, edit inner)
  } else {
    @add_nodes(element.children, own, behind, edit box)
  }

  :part(Part { tag: own.tag, display: own.display, layers, children })
}

fn Article.add_untraced(edit self, tag: Str, texts: [Stretch]) -> Piece {
  source = Declaration { property: "", value: "", origin: :too_deep, tag, at: 0 }
  behind = Behind { text: [Layer { coat: :distortion, source }] }
  unknown = Style { font: Font { points: none } }
  children = texts.map(stretch => @add_text(stretch, unknown, behind))
  :part(Part { tag: "div", display: :block, layers: behind.text, children })
}
