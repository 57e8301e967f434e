import ./helpers { verdicts }

fn runs(source: Str) -> List<Run> { read(source, 16).runs }

fn texts(source: Str) -> List<Text> { runs(source).map(run => run.words()) }

fn color_sources(source: Str) -> List<Text> {
  runs(source).map(run => run.colors.last()?.source.text() else "theme")
}

fn layers(source: Str) -> List<Text> {
  runs(source).map(run => run.layers.map(layer => layer.source.text()).join("; "))
}

test "a run is the visible text between two tags" {
  expect texts("<p>one\n two <b>three</b> </p><p>&nbsp;<o:p>&#8203;</o:p></p>")
    == ["one two", "three"]
}

test "text that no reader sees isn't a run" {
  source = """
    <title>a</title><script>b</script><p hidden>c</p><p style="display:none"><b>d</b></p>
    <p style="visibility:hidden">e<b style="visibility:visible">f</b></p>
    <p style="font-size:0">g<b style="font-size:9pt">h</b></p>
    """
  expect texts(source) == ["f", "h"]
}

test "an invisible element has no background, and its child can be visible" {
  source =
    `<p style="visibility:hidden;background:#000;opacity:.5">a<b style="visibility:initial">b`
  expect texts(source) == ["b"]
  expect layers(source) == ["opacity: .5"]
}

expect texts("<video>Your browser can't play this.</video>a") == ["a"]

test "color is inherited until something sets it, and a link sets it" {
  source = """
    a<p style="color:red"><i>b</i><i style="color:nonsense">c</i><a href="/">d</a>
    <a href="/" style="color:inherit">e</a><font color="blue" style="color:green">f</font></p>g
    """
  expect color_sources(source) == [
    "theme",
    "color: red",
    "color: red",
    "default color of <a>",
    "color: red",
    "color: green",
    "theme",
  ]
}

expect color_sources(`<p style="-webkit-text-fill-color:red"><b style="color:blue">a`)
  == ["-webkit-text-fill-color: red"]

test "relative sizes compound" {
  found = runs(`<div style="font-size:150%">a<h1>b<span style="font-size:.5em">c</span></h1></div>`)
  expect found.map(run => (run.font.pixels() else 0.0, run.font.weight))
    == [(24.0, 400), (48.0, 700), (24.0, 700)]
}

test "layers go from the outside in, and end with their elements" {
  source = `<div style="background:red;opacity:.5"><p style="background:blue">a</p>b</div>c`
  expect layers(source)
    == ["opacity: .5; background: red; background: blue", "opacity: .5; background: red", ""]
}

test "the shorthand takes a picture away, and a color alone doesn't" {
  expect layers(`<p style="background-image:url(a);background:red">a`) == ["background: red"]
  expect layers(`<p style="background:url(a);background-color:red">a`)
    == ["background-color: red; background: url(a)"]
  expect layers(`<mark style="background:none;opacity:1;filter:none">a`) == [""]
}

test "an inline background isn't behind a block inside it" {
  expect layers(`<span style="background:red;opacity:.5">a<div>b</div></span>`)
    == ["opacity: .5; background: red", "opacity: .5"]
  expect layers(`<span style="background:red;display:inline-block"><div>a`) == ["background: red"]
  expect layers(`<span style="background:red"><b style="float:right">a`) == [""]
}

test "a float and a flex box's items are blocks, whatever their own display" {
  expect layers(`<div style="display:flex"><a style="background:red"><p>a`) == ["background: red"]
  expect layers(`<i style="background:red"><b style="float:left;display:inline">a`) == [""]
  expect layers(`<i style="background:red"><b style="float:left;float:none">a`)
    == ["background: red"]
}

test "a table's background isn't behind its caption" {
  expect layers(`<table style="background:red;opacity:.5"><caption>a<td>b`)
    == ["opacity: .5", "opacity: .5; background: red"]
}

expect read("<style>p \{ color: red }</style>", 16).has_style_sheet
expect not read("<p>a", 16).has_style_sheet
expect read("<div hidden><style>p \{ color: #eee }</style></div><p>a", 16).has_style_sheet

table Wrapper | html: Str {
  plain       | "<p>a"
  hidden      | `<div style="display:none">`
  video       | "<video>"
  table       | "<table>"
  picture     | "<svg><foreignObject>"
}

test "a style sheet is noticed wherever it is" (wrappers: List<Wrapper>) {
  around = wrappers.map(it => it.html).join("") + "<div>".repeat(each(0, 250))
  sheet = each("<STYLE></STYLE>", "<link rel=stylesheet>", `<link rel="preload StyleSheet">`)
  expect read(around + sheet, 16).has_style_sheet
  expect not read(around + "<!--{sheet}--><link rel=File-List>", 16).has_style_sheet
}

// Each run has its own copy of its declarations, and each finding works out their keys.
test "a run's declarations stay short wherever a picture is embedded, and still tell two apart" {
  markup = each(
    `<p style="background:url(@)">a`,
    `<p style="background:red URL( '@' ) no-repeat">a`,
    `<p style='background-image:image-set("@" 1x)'>a`,
    `<p style="mask:url(@)">a`,
    `<p style="filter:url('@">a`,
    `<table background="@"><td>a`,
  )
  half = "é".repeat(5000)
  sources = ["1", "1", "2"].map(middle => {
    runs(markup.replace("@", "data:,{half}{middle}{half}"))[0].layers.map(layer => layer.source)
  })

  expect sources[0].all(source => source.text().size < 300 and source.value.size < 300)
  keys = sources.map(found => found.map(source => source.key()))
  expect keys[0] == keys[1] and keys[0] != keys[2]
}

expect texts(`<video style="display:block">Your browser can't play this.</video>a`) == ["a"]
expect layers("<marquee bgcolor=black>a") == [`bgcolor="black"`]
expect layers(`<form><form style="background:black">a`) == [""]
expect color_sources(`<p style="color:red"><button style="color:#eee"><div>a`) == ["color: #eee"]
expect runs("<h2><ruby>a<rt>b").map(run => run.font.pixels() else 0.0) == [24.0, 12.0]

test "a positioned backdrop lies behind its neighbors, and no further" {
  badge = `<b style="position:absolute;background:red">`
  expect layers("<p>a{badge}b</b></p><p>c")
    == ["position: absolute", "position: absolute; background: red", ""]
  expect layers(`<div style="position:relative">a<p style="position:relative">b` + badge)
    == ["", "position: absolute"]
  expect layers(`<p>a<b style="position:absolute">b</b><img hidden style="position:absolute">`)
    == ["", "position: absolute"]
}

expect layers(`<p style="background:var(--a)">a`) == ["background: var(--a)"]

table Fragment | html: Str {
  text         | "a"
  paragraph    | `<p style="color:#fff">`
  highlight    | "<mark>"
  bold         | "<b>"
  cell         | "<table><td>"
  backdrop     | `<img style="position:absolute">`
  ends         | "</b></p></table>"
}

table Frame | html: Str {
  absent    | ""
  painted   | `<body bgcolor=navy text=yellow background=a.png style="font-size:24px">`
  styled    | `<HTML style="opacity:.5;position:relative;color-scheme:dark" rel=stylesheet>`
  hidden    | "<body hidden>"
  ends      | "</body></html>"
}

// A declaration has its tag's offset, so the other article has comments of the same sizes.
test "an article reads as it would without its html and body tags" (
  parts: List<(Frame, Fragment)>,
) {
  var framed = "<div>".repeat(each(0, 248)), bare = copy framed
  for (frame, fragment) in parts[..min(parts.size, 12)] {
    comment = if frame == :absent { "" } else { "<!--{"x".repeat(frame.html.size - 7)}-->" }
    framed += frame.html + fragment.html
    bare += comment + fragment.html
  }

  expect read(framed, 16) == read(bare, 16)
}

const plain = "Passes, 15.79:1 / Passes, 14.46:1"
const white_on_page = "Below target, 1.00:1 / Passes, 17.75:1"

test "a line break carries an unclosed tag around the table that follows it" {
  title = `<p style="background:navy"><font color="white">Title</p>`
  table = "<table><tr><td>Cell</td></tr></table>"
  expect verdicts("{title}\n{table}") == ["Passes, 16.00:1 / Passes, 16.00:1", white_on_page]
  expect verdicts(title + table) == ["Passes, 16.00:1 / Passes, 16.00:1", plain]
}

test "an unclosed tag goes around the next paragraph after a space, and otherwise inside it" {
  (one, two) = (`<p><font color="#222">One</p>`, `<p style="color:#ccc">Two</p>`)
  dark_gray = "Passes, 15.90:1 / Below target, 1.11:1"
  for gap in ["\n", " "] {
    expect verdicts(one + gap + two) == [dark_gray, "Below target, 1.60:1 / Passes, 11.05:1"]
  }

  for gap in ["", "<style></style>"] { expect verdicts(one + gap + two) == [dark_gray, dark_gray] }
}

expect texts(`<ruby>A<rp>(<rt style="color:#ccc">a<rp>)</ruby>`) == ["A", "a"]

fn styled(css: Str) -> List<Text> { verdicts("<p style=\"{css}\">Hello</p>") }

test styled {
  "background:hsl(210,100,20);color:white"                 => [white_on_page]
  "background:rgb(0,20%,40%);color:white"                  => [white_on_page]
  "background:navy;background:hsl(210,100,20);color:white" => ["Passes, 16.00:1 / Passes, 16.00:1"]
  "background:hsl(210 100 20);color:white"                 => ["Passes, 12.60:1 / Passes, 12.60:1"]
  "color:#c00000;color:rgb(1,2)"                           => ["Passes, 6.47:1 / Below target, 2.74:1"]
  "color:rgb(var(--x))"                                    => ["Unknown / Unknown"]
}

test "a font counts only if a browser takes it" {
  ignored: List<Str> = ["bold 24px inherit", "24px Source Sans 3"]
  for value in ignored + ["24px'Arial'", "24px 'Source Sans 3'", "24px Source Sans Pro"] {
    (size, status) = if ignored.has(value) { ("16px", "Below target") } else { ("24px", "Passes") }
    expect runs("<p style=\"font:{value}\">a")[0].font.label() == size
    expect styled("font:{value};color:#888") == ["{status}, 3.54:1 / Passes, 5.00:1"]
  }
}

test "an old color attribute that holds only a space is black" {
  expect verdicts(`<table><td bgcolor=" ">a</table><font color=" ">b</font><font color="">c`)
    == verdicts(`<table><td bgcolor="black">a</table><font color="black">b</font>c`)
}

test "a caption that's made with display is judged as a real one is" {
  figure = `<figure style="display:table;background:navy;color:white"><img width=99 height=50>`
    + `<figcaption style="display:table-caption;caption-side:bottom">Caption</figcaption></figure>`
  expect verdicts(figure) == [white_on_page]
  expect verdicts(figure.replace("bottom", "bottom;background:#000"))
    == ["Passes, 21.00:1 / Passes, 21.00:1"]
  expect verdicts(figure.replace("display:table;", "")) == ["Passes, 16.00:1 / Passes, 16.00:1"]
}

test "display makes a table's other parts too, and a caption only straight inside it" {
  table = `<div style="display:table;background:red">`
  expect layers(table + `<p style="display:contents"><b style="display:table-caption">a`) == [""]
  expect layers(table + `<p style="display:table-caption;float:left">a`) == ["background: red"]
  expect verdicts(table + `<p style="display:table-column;background:#000"></p>a`)
    == ["Unknown / Unknown"]
  expect layers(table + `<img style="position:absolute"><p style="display:table-caption">a`)
    == ["position: absolute"]
}

test "a solid background covers a small highlight for the words inside it too" {
  source = `<p><span style="background:yellow;font-size:8pt">`
    + `<span style="font-size:20pt;background:#000;color:#fff">Big <b>bold</b></span></span></p>`
  expect verdicts(source) == List.filled(2, "Passes, 21.00:1 / Passes, 21.00:1")
  expect verdicts(source.replace("background:#000;", "")) == List.filled(2, "Unknown / Unknown")
}

table Fill | css: Str {
  bare     | ""
  solid    | "background:#000"
  tint     | "background:#ff08"
}

table Letters | points: Int {
  small       | 8
  double      | 16
  large       | 20
  huge        | 48
}

data Level { fill: Fill, letters: Letters, is_box: Bool }
type Levels = List<Level> where it.size <= 5

// The nearest backgrounds show, up to a solid one. Each has to be tall enough for all that's
// inside.
fn shows_outgrown(nest: [Level]) -> Bool {
  for index, outer in reverse nest {
    is_outgrown = nest[index..].any(it => it.letters.points > 2 * outer.letters.points)
    if outer.fill != :bare and not outer.is_box and is_outgrown { return true }
    if outer.fill == :solid { return false }
  }

  false
}

test "text is unknown exactly when a highlight that it outgrows shows" (nest: Levels) {
  spans = nest.map(it => {
    display = if it.is_box { "inline-block" } else { "inline" }
    "<span style='display:{display};font-size:{it.letters.points}pt;{it.fill.css}'>"
  })

  found = verdicts(spans.join("") + "a<i>b")
  expect found[0] == found[1]
  expect (found[0] == "Unknown / Unknown") == shows_outgrown(nest)
}
