import ./helpers { rgb }
import ./paint { Paint }
import ./settings { Site }

// A run that says "site" is given the site's color, and one that says "red" or "blue" that color.
// Any other keeps its own.
fn placed(source: Str) -> Text {
  shape = Outline(source, Site {})
  runs = helpers.runs(source)
  dyes: List<Dye?> = List.filled_by(runs.size, run => match runs[run].words() {
    "site" => Dye { ink: if shape.places[run].is_in_link { :theme_link } else { :theme_text } }
    "red" | "blue" => dye.single(Paint { rgb: rgb(runs[run].words()) })
    else => none
  })

  rewrite.recolor(source, place(shape, dyes)).replace("\"", "'")
}

test "every color that hid the site's is removed, and for a link only those inside it" {
  expect placed("<div style=color:#000><font color=gray><b style=color:#111>site")
    == "<div><font><b>site"
  expect placed("<p style=color:#000><a href=x style=color:inherit><b style=color:navy>site")
    == "<p style=color:#000><a href='x'><b>site"
  expect placed("<p style='color:#000;-webkit-text-fill-color:#111'><mark>site")
    == "<p><mark style='color: inherit'>site"
}

test "a new color goes on the tag that had the old one, or else on the nearest" {
  expect placed("<p style=color:navy><b>red</b><i>red")
    == "<p style='color: #ff0000'><b>red</b><i>red"
  expect placed("<p style=color:navy><b>red</b><i>a")
    == "<p style=color:navy><b style='color: #ff0000'>red</b><i>a"
  expect placed("<div><p>red") == "<div><p style='color: #ff0000'>red"
  expect placed("<p style=color:navy;-webkit-text-fill-color:teal>red")
    == "<p style='color:navy;-webkit-text-fill-color: #ff0000'>red"
}

test "other text gets back the color that it inherited, as far out as it can" {
  expect placed("<div style=color:black>site<table><td>a<td>b")
    == "<div>site<table style='color: black'><td>a<td>b"
  expect placed("<p style=color:navy>red<b>a")
    == "<p style='color: #ff0000'>red<b style='color: navy'>a"
}

test "a run is wrapped only if its tag has to let the site's color through" {
  expect placed("<p style=color:black>a<b>site") == "<p><span style='color: black'>a</span><b>site"
  expect placed("<p>red<b>a") == "<p><span style='color: #ff0000'>red</span><b>a"
}

test "a background in the text's color stays" {
  expect placed("<p style=color:navy;background:currentcolor>red")
    == "<p style=color:navy;background:currentcolor><span style='color: #ff0000'>red</span>"
  expect placed("<p style=color:navy>site<i style=background:currentcolor></i>")
    == "<p>site<i style='color: navy; background:currentcolor'></i>"
}

test "a color stays if other text couldn't be given it back" {
  source = each(
    "<p style=color:var(--a)>a<b style=color:#000>site",
    "<p style=color:#000>site<b style=color:var(--a)>a",
    "<p style=color:#000>site<b style=all:initial>a",
    "<p style=color:#000>a</i>b<b>site",
    "<div style=color:#000>site" + "<div>".repeat(250) + "a",
  )
  expect placed(source) == source
}

test "a tag that's left open is changed if all its text agrees, and otherwise worked around" {
  expect placed("<p><font color=navy>red<p>red") == "<p><font color='#ff0000'>red<p>red"
  expect placed("<p><b>red<p>blue")
    == "<p style='color: #ff0000'><b>red<p style='color: #0000ff'>blue"
  expect placed("<p><font color=navy>a<p>site") == "<p style='color: navy'><font>a<p>site"
  expect placed("<p><font color=navy>a<p>red")
    == "<p><font color=navy>a<p><span style='color: #ff0000'>red</span>"
}

test "a tag isn't left to be reopened in place of three like it that are cleared" {
  expect placed("<p><font color=navy>a".repeat(5) + "<p>site")
    == "<p style='color: navy'><font>a".repeat(5) + "<p>site"
}

test "nothing changes if no run does, though a tag is reopened in another color" {
  source = "<p style=color:navy><b>a<p style=color:teal><i>b"
  expect placed(source) == source
}
