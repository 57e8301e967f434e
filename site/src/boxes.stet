// The kind of box that an element makes, by its tag and its `display`.
import ./tags
import ./values

pub type Display = inline | inline_block | block | contents | hidden

// `items` is a flex box or a grid, and a `flow_root` holds its floats in.
pub type Layout = flow | flow_root | items | table | table_part | column | caption

pub fn Layout.is_within_table(self) -> Bool { self is :table_part | :column | :caption }

// What an element's tag or its `display` asks for. Where it stands may give it another.
pub data BoxKind { display: Display, layout: Layout = :flow }

pub fn by_default(name: Str) -> BoxKind {
  layout: Layout = match name {
    "table" => :table
    "caption" => :caption
    _ if tags.is_table_part(name) => :table_part
    else => :flow
  }

  BoxKind { display: if tags.is_block(name) { :block } else { :inline }, layout }
}

// It's none for a `display` that a browser ignores.
pub fn read(value: Str) -> BoxKind? {
  (display, layout) = try read_display(value)
  BoxKind { display, layout }
}

table read_display(value: Str) -> (Display, Layout)? {
  "none"                                 => (:hidden, :flow)
  "contents"                             => (:contents, :flow)
  "inline"                               => (:inline, :flow)
  "block" or "flow" or "list-item"       => (:block, :flow)
  "flow-root" or "-webkit-box"           => (:block, :flow_root)
  "flex" or "grid" or "-webkit-flex"     => (:block, :items)
  "inline-block" or "-webkit-inline-box" => (:inline_block, :flow)
  "inline-flex" or "inline-grid" or "-webkit-inline-flex" => (:inline_block, :items)
  "table"                                => (:block, :table)
  "inline-table"                         => (:inline_block, :table)
  "table-row-group" or "table-header-group" or "table-footer-group" => (:block, :table_part)
  "table-row" or "table-cell"            => (:block, :table_part)
  "table-caption"                        => (:block, :caption)
  "table-column" or "table-column-group" => (:block, :column)
  else                                   => none
}

// These may well be CSS, such as `inline flex`, but aren't worked out here.
pub fn is_rare(value: Str) -> Bool {
  value is "ruby" | "ruby-text" | "math"
    or value.words().list().size > 1
    or values.has_call_or_reverts(value)
}

// A float is a block, and so is each item of a flex box or a grid.
pub fn BoxKind.display_as(self, is_float_or_item: Bool) -> Display {
  if is_float_or_item and @display is :inline | :inline_block { :block } else { @display }
}

// An element with no box of its own leaves its children to its parent's layout.
pub fn BoxKind.layout_in(self, name: Str, parent: Str, parent_layout: Layout) -> Layout {
  if @display == :contents { return parent_layout }
  if @layout == :caption and not may_be_caption(name, parent) { :flow_root } else { @layout }
}

// Some elements lay out themselves or their contents in their own way, whatever their `display`.
fn may_be_caption(name: Str, parent: Str) -> Bool {
  name is not "fieldset" | "legend"
    and parent is not "button" | "fieldset" | "marquee"
    and (parent != "details" or name == "summary")
}

// A tag such as <tr> counts whatever its `display`, which may be one that isn't worked out.
pub fn BoxKind.may_be_table_part(self, name: Str) -> Bool {
  @layout == :table_part or tags.is_table_part(name)
}
