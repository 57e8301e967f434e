import ./helpers { plain_text, shape, verdicts, white_on_page }

test "formatting that's left open goes on, and a span doesn't" {
  expect shape("<p><font>1</p><p>2</font>3") == "p(font(1)) p(font(2) 3)"
  expect shape("<p><span>1</p><p>2") == "p(span(1)) p(2)"
  expect shape("<p><font>1</p></font>2") == "p(font(1)) 2"
}

test "tags that close out of order are untangled" {
  expect shape("<b>1<i>2</b>3</i>4") == "b(1 i(2)) i(3) 4"
  expect shape("<b>1<p>2</b>3</p>") == "b(1) p(b(2) 3)"
  expect shape("<span><p>1</span>2</p>") == "span(p(12))"
}

test "a block that moves out of formatting keeps that of the three elements nearest it" {
  expect shape("<b><p><i>1<h2></b>2") == "b(p(i(1))) h2(b() i(2))"
  expect shape("<b><i><u><s><span><p></b>1") == "b(i(u(s(span())))) u(s(p(b() 1)))"
}

test "formatting neither enters nor leaves a table" {
  expect shape("<table><tr><td><b>1<td>2</table>3") == "table(tbody(tr(td(b(1)) td(2)))) 3"
  expect shape("<p><b>1</p><table><tr><td>2</table>3") == "p(b(1)) table(tbody(tr(td(2)))) b(3)"
}

test "formatting outside a table's cells goes before the table, and on after it" {
  expect shape("<table><b>1<td>2</table>3") == "b(1) table(tbody(tr(td(2)))) b(3)"
}

test "a space reopens formatting, but not between a table's parts or straight after a <pre>" {
  expect shape("<p><b>1</p> <p>2") == "p(b(1)) b(  p(2))"
  expect shape("<p><b>1</p><table> <tr>\n<td>2") == "p(b(1)) table(tbody(tr(td(2))))"
  expect shape("<p><b>1</p><pre>\n<p>2") == "p(b(1)) pre(p(b(2)))"
}

test "some tags reopen formatting, and others don't" {
  expect shape("<p><b>1</p></br><p>2") == "p(b(1)) b(br() p(2))"
  expect shape("<p><b>1</p><style>s</style><meta><p>2") == "p(b(1)) style(s) meta() p(b(2))"
}

test "tags are alike whatever the order of their attributes, and three are reopened" {
  expect shape("<p><b c d><b d c><b c d><b d c></p>1") == "p(b(b(b(b())))) b(b(b(1)))"
  expect shape("<p><b><b><b><b></b></p>1") == "p(b(b(b(b())))) b(b(1))"
}

test "tags that are alike don't pile up, however many are left open" {
  expect shape("<p><b>1</p>".repeat(200)).ends_with(" p(b(b(b(b(1)))))")
}

test "a line break carries an unclosed tag around the table that follows it" {
  title = `<p style="background:navy"><font color="white">Title</p>`
  table = "<table><tr><td>Cell</td></tr></table>"
  expect verdicts("{title}\n{table}") == ["Passes, 16.00:1 / Passes, 16.00:1", white_on_page]
  expect verdicts(title + table) == ["Passes, 16.00:1 / Passes, 16.00:1", plain_text]
}

test "an unclosed tag goes around the next paragraph after a space, and otherwise inside it" {
  (one, two) = (`<p><font color="#222">One</p>`, `<p style="color:#ccc">Two</p>`)
  dark_gray = "Passes, 15.90:1 / Below target, 1.11:1"
  for gap in ["\n", " "] {
    expect verdicts(one + gap + two) == [dark_gray, "Below target, 1.60:1 / Passes, 11.05:1"]
  }

  for gap in ["", "<style></style>"] { expect verdicts(one + gap + two) == [dark_gray, dark_gray] }
}
