// What a table, its caption and its columns put behind text. Tags or `display` may make them.
import ./style { Layer, Style }
import ./tree { Node }

// Whether its own box is a table, whose background then isn't behind its caption. A <table> with
// `display: block` isn't, and paints behind its caption as any block does.
pub fn is_table(style: Style) -> Bool { style.layout == :table and style.display != :contents }

// That <table> does still have columns, since a browser makes a table around the parts inside it.
pub fn may_have_columns(style: Style) -> Bool { style.layout == :table or style.tag == "table" }

pub fn is_caption(style: Style) -> Bool { style.layout == :caption and not is_detached(style) }

// A table and its rows and cells grow to fit, whatever their height. A caption doesn't.
pub fn grows_to_fit(style: Style) -> Bool {
  style.layout == :table or (style.layout is :table_part | :column and not is_detached(style))
}

// A table's part that's floated, positioned or a flex box's item has become a plain block.
fn is_detached(style: Style) -> Bool {
  style.is_floated() or style.obstacles.has(:position) or style.is_item
}

// Which cells a column's background lies behind depends on the table's layout, so it's unreadable.
pub fn column_layers(nodes: [Node], parent: Style) -> List<Layer> {
  var layers = List<Layer>()
  for node in nodes {
    :element(element) = node else continue
    column = parent.child(element.tag, element.at)
    if column.layout == :column or element.tag.name is "col" | "colgroup" {
      layers += column.layers().map(layer => layer.unreadable())
      layers += column_layers(element.children, column)
    }
  }

  layers
}
