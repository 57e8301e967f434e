// Works out what lies behind the text at each place in an article, from the page inward.
import ./declarations { Declaration }
import ./exits
import ./overlays
import ./style { Layer, Style }
import ./tables
import ./tree { Element, Node }

// An inline element's background is painted behind its text, but not behind a block inside it. Nor
// is a table's behind its caption. So each of the three has its own layers.
pub data Behind {
  text: List<Layer> = [],
  blocks: List<Layer> = [],
  caption: List<Layer>? = none,
  highlights: List<Highlight> = [],
}

// An inline background, by its place in `Behind.text`, and the size of its element's font.
pub data Highlight { index: Size, points: F64 }

pub fn Behind.of_page(nodes: [Node], site: Style) -> Behind {
  Behind {}.with_overlay(overlays.among(nodes, site))
}

// What shows across an element's own box. `ways_out` may take that box off the backgrounds so far.
pub fn Behind.on_box(self, element: Element, style: Style, ways_out: [Declaration]) -> Behind {
  outside = @reaching(element, style).left_by(ways_out)
  overlay = overlays.among(element.children, style)
  var behind = outside.painted_by(style).with_overlay(overlay)
  if tables.is_table(style) {
    unpainted = outside.painted_by(Style { ..style, background: none })
    behind.caption = unpainted.with_overlay(overlay).blocks
  }

  behind
}

// What's behind an element's contents, given what shows across its box.
pub fn Behind.for_contents(take self, element: Element, style: Style) -> Behind {
  if tables.may_have_columns(style) { @add(tables.column_layers(element.children, style)) }

  @left_by(exits.overflows(style))
}

// The layers of a run that stands here.
pub fn Behind.run_layers(self) -> List<Layer> { without_repeats(exits.without_covered(@text)) }

// One declaration can make a background unreadable in two ways, and is shown once.
fn without_repeats(layers: [Layer]) -> List<Layer> {
  var kept = List<Layer>()
  for layer in layers {
    if layer.coat is not :color(:unreadable) or kept.last() != layer { kept.push(layer) }
  }

  kept
}

// What's behind this element, before its own layers.
fn Behind.reaching(self, element: Element, style: Style) -> Behind {
  if tables.is_caption(style) and @caption is some(outside) {
    return Behind { text: outside, blocks: outside }
  }

  // An inline background is one line high, so it lies behind only some of a box of several lines.
  if @text.size > @blocks.size and is_tall_box(element, style) {
    return Behind { text: @unsure_text(), blocks: @unsure_text() }
  }

  // Text of over twice a highlight's size stands mostly above that one.
  var reached = self
  for highlight in @highlights {
    if style.font.points is some(points) and points > 2.0 * highlight.points {
      reached.text[highlight.index].coat = :color(:unreadable)
    }
  }

  reached
}

fn Behind.unsure_text(self) -> List<Layer> {
  @text.map(layer => if @blocks.has(layer) { layer } else { layer.unreadable() })
}

fn is_tall_box(element: Element, style: Style) -> Bool {
  style.layout.is_within_table()
    or (style.display == :inline_block and breaks_line(element.children, style))
}

fn breaks_line(nodes: [Node], parent: Style) -> Bool {
  nodes.any(node => {
    :element(element) = node else return false
    own = parent.child(element.tag, element.at)
    own.display != :hidden
      and (own.display == :block or element.tag.name == "br" or breaks_line(element.children, own))
  })
}

fn Behind.painted_by(self, style: Style) -> Behind {
  own = style.layers()
  match style.display {
    :block => Behind { text: @blocks + own, blocks: @blocks + own }
    :inline_block => Behind { text: @text + own, blocks: @text + own, highlights: @highlights }
    :inline => {
      var highlights = @highlights
      for offset, layer in own {
        if not reaches_blocks(layer) and style.font.points is some(points) {
          highlights.push(Highlight { index: @text.size + offset, points })
        }
      }

      Behind { text: @text + own, blocks: @blocks + own.filter(reaches_blocks), highlights }
    }
    :contents | :hidden => self
  }
}

fn reaches_blocks(layer: Layer) -> Bool {
  layer.coat is :opacity(_) | :distortion | :color(:unreadable)
}

fn Behind.with_overlay(take self, position: read Declaration?) -> Behind {
  if position is some(source) { @add([Layer { coat: :color(:unreadable), source }]) }

  self
}

fn Behind.left_by(take self, ways_out: [Declaration]) -> Behind {
  @text += exits.from(@text, ways_out)
  @blocks += exits.from(@blocks, ways_out)
  self
}

fn Behind.add(edit self, layers: [Layer]) {
  @text.extend(layers)
  @blocks.extend(layers)
}
