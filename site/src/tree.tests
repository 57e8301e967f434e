import ./helpers { causes, layers, shape, verdicts }

test "text is one node across references, comments and stray end tags" {
  expect shape("<p>fish&amp;<!-- x -->chi</span>ps</p>") == "p(fish&chips)"
}

test "paragraphs, items and cells close themselves" {
  expect shape("<p>1<p>2<div>3</div>") == "p(1) p(2) div(3)"
  expect shape("<ul><li>1<ul><li>2</ul><li>3</ul>") == "ul(li(1 ul(li(2))) li(3))"
  expect shape("<table><tr><td>1<td>2<tr><th>3</table>4")
    == "table(tbody(tr(td(1) td(2)) tr(th(3)))) 4"
  expect shape("<h1>1<h2>2</h3>3") == "h1(1) h2(2) 3"
}

test "only void and foreign elements are empty" {
  expect shape("<br>1<span/>2") == "br() 1 span(2)"
  expect shape("<svg/>1") == "svg() 1"
}

test "what's outside a table's cells goes before it, and a cell needs a table" {
  expect shape("<table><tr><td>1</td><i>2</i></table>") == "i(2) table(tbody(tr(td(1))))"
  expect shape("<td>1</td>") == "1"
}

test "a table that's outside another's cells ends it" {
  expect shape("<table><table><td>1") == "table() table(tbody(tr(td(1))))"
}

test "a stray </p> or </br> is an empty element, and a </li> doesn't reach past a list" {
  expect shape("1</p>2</br>3") == "1 p() 2 br() 3"
  expect shape("<li><ul>1</li>2") == "li(ul(12))"
}

test "a column ends a cell, and the end of a form or a link may leave what's inside it open" {
  expect shape("<table><td>1<col>2") == "2 table(tbody(tr(td(1))) col())"
  expect shape("<form><span>1</form>2</span>3") == "form(span(12)) 3"
  expect shape("<a><table><a></table></a>1") == "a(a() table()) 1"
}

test "a form inside another is ignored" {
  expect layers(`<form><form style="background:black">a`) == [""]
}

test "text that's nested too deeply is kept, but not traced" {
  deep = "<div>".repeat(250)
  expect shape(deep) == "div(".repeat(250) + ")".repeat(250)
  expect shape("{deep}1&amp;2<script>x</script><b>3").ends_with(") untraced(1&2 3)")
}

test "paragraphs that each leave a tag open before a line break reach the nesting limit" {
  source = (`<p><font color="#c00000">Line</p>` + "\n").repeat(300)
  found = verdicts(source)
  expect found[..248].all(it => it == "Passes, 6.47:1 / Below target, 2.74:1")
  expect found[248..] == List.filled(52, "Unknown / Unknown")
  expect causes(source) == [`color="#c00000" (248)`, "tags nested too deeply (104)"]
}

type Name =
  | p
  | b
  | a
  | font
  | span
  | div
  | li
  | ul
  | table
  | tr
  | td
  | h1
  | col
  | form
  | object
  | svg

type Piece = open(Name) | close(Name) | letter | space

test "no text is lost or repeated, however tangled the tags are" (pieces: List<Piece>) {
  parts = pieces.map(piece => match piece {
    :open(tag) => "<{tag.name}>"
    :close(tag) => "</{tag.name}>"
    :letter => "X"
    :space => " "
  })

  expect shape(parts.join("")).bytes.count(c => c == 'X') == pieces.count(piece => piece is :letter)
}
