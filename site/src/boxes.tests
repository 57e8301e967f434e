test "a table's tags have its layouts without any display" {
  expect ["table", "caption", "tr", "div"].map(name => by_default(name).layout)
    == [:table, :caption, :table_part, :flow]
}

test "an element with no box passes its parent's layout on, and a legend is never a caption" {
  expect BoxKind { display: :contents }.layout_in("p", "div", :items) == :items
  expect by_default("caption").layout_in("p", "div", :table) == :caption
  expect by_default("caption").layout_in("legend", "div", :table) == :flow_root
}
