import ./helpers { layers }

test "a table's tags have its layouts without any display" {
  expect ["table", "caption", "tr", "div"].map(name => by_default(name).layout)
    == [:table, :caption, :table_part, :flow]
}

test "an element with no box passes its parent's layout on, and a legend is never a caption" {
  expect BoxKind { display: :contents }.layout_in("p", "div", :items) == :items
  expect by_default("caption").layout_in("p", "div", :table) == :caption
  expect by_default("caption").layout_in("legend", "div", :table) == :flow_root
}

test "a float and a flex box's items are blocks, whatever their own display" {
  expect layers(`<div style="display:flex"><a style="background:red"><p>a`) == ["background: red"]
  expect layers(`<i style="background:red"><b style="float:left;display:inline">a`) == [""]
  expect layers(`<i style="background:red"><b style="float:left;float:none">a`)
    == ["background: red"]
}
