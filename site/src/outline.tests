import ./helpers

// The source of each run, or nothing for one that can't be wrapped.
fn spans(source: Str) -> List<Text> {
  Outline(source, Site {}).places.map(place => {
    span = place.span else return ""
    source[span.from..span.to]
  })
}

// The color of each run's element, with a star if that's the element's own.
fn dyes(source: Str) -> List<Text> {
  outline = Outline(source, Site {})
  outline.places.map(place => {
    slot = outline.holders[place.holder].color
    "{slot.dye.css else "{slot.dye.ink}"}{if slot.is_own { "*" } else { "" }}"
  })
}

test "a run's span covers its references, and the comments inside it" {
  expect spans("<p><!--a-->é &amp; <!--b--> < c</body>d<!--e--></p> <b>f")
    == ["é &amp; <!--b--> < c</body>d", "f"]
}

test "a run has no span where a tag around it would change its text" {
  source = each(
    "<p>a</span>b",
    "a<table>b<tr>",
    "<pre>\r\na",
    "<p><b></p><xmp>a",
    "<textarea>a",
    "<select><option>a",
    "<math><mi>a",
    "<div>".repeat(249) + "a",
  )
  expect spans(source) == [""]
}

test "a run has its span in a <pre>, and as deep as a wrap has room" {
  expect spans("<pre>a\n<b>b</b>\nc") == ["a\n", "b", "\nc"]
  expect spans("<div>".repeat(248) + "a") == ["a"]
}

test "a color is copied as it's spelled, unless it's the site's or can't be evaluated" {
  source = `<p>a<font color=00b050>b<b>c</b><a href="/">d</a></font><mark>e</mark>`
    + `<i style="color:var(--a)">f</i><a href="/" style="color:inherit">g`
  expect dyes(source)
    == ["theme_text", "#00b050*", "#00b050", "theme_link*", "black*", "unreadable*", "theme_text"]
}

test "a color leans on its parent's if it may be worked out from it" {
  expect may_inherit(
    each(
      "var(--a)",
      "var(--a, var(--b))",
      "var(--a, hsl(1, 2, 3))",
      "revert",
      "rgb(from currentcolor r g b)",
    )
  )
  expect not may_inherit(
    each("var(--a, rgb(1, 2, 3))", "graytext", "color-mix(in srgb, red, blue)")
  )
}

table Markup | html: Str {
  text       | "a"
  blank      | " &nbsp;"
  hidden     | "<p hidden>"
  invisible  | `<i style="visibility:hidden">`
  visible    | `<u style="visibility:visible">`
  tiny       | `<s style="font-size:0">`
  video      | "<video>"
  cell       | "<table><td>"
  ends       | "</p></i></s></video></table>"
}

test "there's a place for each run" (pieces: List<Markup>) {
  source = "<div>".repeat(each(0, 247)) + pieces[..min(pieces.size, 12)].map(it => it.html).join("")
  expect Outline(source, Site {}).places.size == helpers.runs(source).size
}
