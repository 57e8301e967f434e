test "an article has a style sheet if it has a <style>, even a hidden one" {
  expect read("<style>p \{ color: red }</style>", 16).has_style_sheet
  expect not read("<p>a", 16).has_style_sheet
  expect read("<div hidden><style>p \{ color: #eee }</style></div><p>a", 16).has_style_sheet
}

table Wrapper | html: Str {
  plain       | "<p>a"
  hidden      | `<div style="display:none">`
  video       | "<video>"
  table       | "<table>"
  picture     | "<svg><foreignObject>"
}

test "a style sheet is noticed wherever it is" (wrappers: List<Wrapper>) {
  around = wrappers.map(it => it.html).join("") + "<div>".repeat(each(0, 250))
  sheet = each("<STYLE></STYLE>", "<link rel=stylesheet>", `<link rel="preload StyleSheet">`)
  expect read(around + sheet, 16).has_style_sheet
  expect not read(around + "<!--{sheet}--><link rel=File-List>", 16).has_style_sheet
}

table Fragment | html: Str {
  text         | "a"
  paragraph    | `<p style="color:#fff">`
  highlight    | "<mark>"
  bold         | "<b>"
  cell         | "<table><td>"
  backdrop     | `<img style="position:absolute">`
  ends         | "</b></p></table>"
}

table Frame | html: Str {
  absent    | ""
  painted   | `<body bgcolor=navy text=yellow background=a.png style="font-size:24px">`
  styled    | `<HTML style="opacity:.5;position:relative;color-scheme:dark" rel=stylesheet>`
  hidden    | "<body hidden>"
  ends      | "</body></html>"
}

// A declaration has its tag's offset, so the other article has comments of the same sizes.
test "an article reads as it would without its html and body tags" (
  parts: List<(Frame, Fragment)>,
) {
  var framed = "<div>".repeat(each(0, 248)), bare = copy framed
  for (frame, fragment) in parts[..min(parts.size, 12)] {
    comment = if frame == :absent { "" } else { "<!--{"x".repeat(frame.html.size - 7)}-->" }
    framed += frame.html + fragment.html
    bare += comment + fragment.html
  }

  expect read(framed, 16) == read(bare, 16)
}
