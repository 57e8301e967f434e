import ./helpers { layers, on_theme, verdicts, white_on_page }

test "a table's background isn't behind its caption" {
  expect layers(`<table style="background:red;opacity:.5"><caption>a<td>b`)
    == ["opacity: .5", "opacity: .5; background: red"]
}

test "a caption that's made with display is judged as a real one is" {
  figure = `<figure style="display:table;background:navy;color:white"><img width=99 height=50>`
    + `<figcaption style="display:table-caption;caption-side:bottom">Caption</figcaption></figure>`
  expect verdicts(figure) == [white_on_page]
  expect verdicts(figure.replace("bottom", "bottom;background:#000"))
    == ["Passes, 21.00:1 / Passes, 21.00:1"]
  expect verdicts(figure.replace("display:table;", "")) == ["Passes, 16.00:1 / Passes, 16.00:1"]
}

test "display makes a table's other parts too, and a caption only straight inside it" {
  table = `<div style="display:table;background:red">`
  expect layers(table + `<p style="display:contents"><b style="display:table-caption">a`) == [""]
  expect layers(table + `<p style="display:table-caption;float:left">a`) == ["background: red"]
  expect verdicts(table + `<p style="display:table-column;background:#000"></p>a`)
    == ["Unknown / Unknown"]
  expect layers(table + `<img style="position:absolute"><p style="display:table-caption">a`)
    == ["position: absolute"]
}

test "a <table> that's displayed as a block paints behind its caption, and still has columns" {
  table = `<table style="display:block;background:navy;color:white">`
  expect verdicts(table + "<caption>a") == ["Passes, 16.00:1 / Passes, 16.00:1"]
  expect verdicts(table + "<col bgcolor=white><td>a") == ["Unknown / Unknown"]
}

test "a column's background makes the cells unknown" {
  expect on_theme("<table><colgroup><col bgcolor=navy><tr><td>a", :light).status == :unknown
  expect on_theme("<table><col width=9><tr><td>a", :light).status == :passes
}

test "a visible cell in an invisible row is unknown" {
  source = "<table><tr bgcolor=navy style=visibility:hidden><td style=visibility:visible>a"
  expect on_theme(source, :light).status == :unknown
}

test "a table's picture is unknown, unless its cell covers it" {
  expect on_theme(`<table background="a.png"><tr><td>a`, :light).status == :unknown
  expect on_theme(`<table background="a.png"><tr><td bgcolor="white">a`, :light).status == :passes
}
