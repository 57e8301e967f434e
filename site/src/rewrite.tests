import ./helpers

// Changes every declaration that reads as `text`.
fn edited(source: Str, text: Str, change: Change) -> Text {
  layers = helpers.runs(source).flat_map(run => run.colors + run.layers)
  apply(source, layers.map(layer => layer.source).filter(it => it.text() == text), change)
}

test "only the tags with that declaration change" {
  source = `é<P CLASS=a>1<b style='COLOR:RED'>2<br>3</b><!-- x --><i style="color:blue">4`
  expect edited(source, "color: red", :remove)
    == `é<P CLASS=a>1<b>2<br>3</b><!-- x --><i style="color:blue">4`
}

test "a tag keeps its other attributes and declarations" {
  source = `<a href="?a&amp;b" style='font-family:"A; B";color:red!important;top:0' id=x>1`
  expect edited(source, "color: red", :set_value("#111"))
    == `<a href="?a&amp;b" style="font-family:&quot;A; B&quot;;color: #111 !important;top:0" id="x">1`
}

test "old attributes and a browser's defaults can be changed too" {
  expect edited("<font color=red size=2>1", `color="red"`, :remove) == `<font size="2">1`
  expect edited("<font color=red>1", `color="red"`, :set_value("#111")) == `<font color="#111">1`
  expect edited("<a href=x>1", "default color of <a>", :set_value("#111"))
    == `<a href="x" style="color: #111">1`
}

test "a text color is added after the background that it's for" {
  expect edited("<b style=background:red>1", "background: red", :set_text_color("#000"))
    == `<b style="background:red; color: #000">1`
}

test "an edit keeps a style's spacing, and doesn't double its last semicolon" {
  expect edited("<b style='top:0; color:red;'>1", "color: red", :set_value("#111"))
    == `<b style="top:0; color: #111;">1`
  expect edited("<mark style='top:0; '>1", "default color of <mark>", :set_value("#111"))
    == `<mark style="top:0; color: #111">1`
}

test "a tag is found whatever comes before it" {
  before =
    each("\u{feff}", "\r\n", "&amp", "< ", "</>", "a</></>", "<?x>", "<title></title>", "\u{0}")
  expect edited("{before}<b style=color:red>1", "color: red", :remove) == "{before}<b>1"
}

test "an edit doesn't cut off an address that has /* in it, or what follows" {
  source = `<ul style="color:red;list-style:url(a/*/b.png);margin:0">1`
  expect edited(source, "color: red", :remove).contains("url(a/*/b.png)")
  expect edited(source, "color: red", :remove).contains("margin:0")
}

// To a browser, each of these ends at the next semicolon, and none of them sets a color.
table Neighbor   | css: Str {
  plain          | " MARGIN : 0 "
  empty          | ""
  comment        | "/* a;color:blue */"
  string         | "font-family:'a;color:blue/*'"
  broken_string  | "font-family:'a\n"
  escaped_space  | `a:b\ `
  escaped_end    | `a:b\;color:blue`
  address        | "cursor:URL(a/*/b;color:blue)"
  broken_address | "cursor:url(it's.png)"
  quoted_address | "cursor:url( ');color:blue' )"
  brackets       | "--a:\{(];color:blue)}"
}

test "an edit leaves a style's other parts as written" (
  front: List<Neighbor>,
  back: List<Neighbor>,
) {
  before = "top:0;" + front.map(it => "{it.css};").join("")
  after = back.map(it => ";{it.css}").join("") + ";left:0"
  source = "<p style=\"{before}color:red{after}\">1"
  expect helpers.runs(source)[0].colors.map(it => it.source.text()) == ["color: red"]

  expect edited(source, "color: red", :remove) == source.replace(";color:red", "")
  expect edited(source, "color: red", :set_value("#111")) == source.replace(":red", ": #111")
  expect edited(source, "color: red", :set_text_color("#111"))
    == source.replace("left:0", "left:0; color: #111")
}

fn colored(source: Str, value: Text?) -> Text {
  var recoloring = Recoloring {}
  recoloring.tags[0] = [TextColor { property: "color", value }]
  recolor(source, recoloring)
}

test "every color that a tag has is removed, and nothing else" {
  source = `<font color=red size=2 style="color:blue;top:0;COLOR:#000!important">1`
  expect colored(source, none) == `<font size="2" style="top:0">1`
}

test "a color is set where it's written, and otherwise at the front of the style" {
  expect colored("<b style='top:0;color:red!important'>1", "#111111")
    == `<b style="top:0;color: #111111 !important">1`
  expect colored("<font color=red>1", "#111111") == `<font color="#111111">1`
  expect colored("<a href=x>1", "#111111") == `<a href="x" style="color: #111111">1`
  expect colored(`<b style="font-family:'A">1`, "black")
    == `<b style="color: black; font-family:'A">1`
}

test "what an attribute can't hold goes in a style" {
  value = each("light-dark(#000, #fff)", "rgba(0, 0, 0, 0.5)", "windowtext", "#0008")
  expect colored("<font color=red>1", value) == "<font style=\"color: {value}\">1"
}

test "a run is wrapped as it's written" {
  var recoloring = Recoloring {}
  recoloring.wraps[Span { from: 3, to: 9 }] = [TextColor { property: "color", value: "red" }]
  recoloring.tags[9] = [TextColor { property: "color", value: none }]
  expect recolor("<P>a&amp;<b style=color:red>b", recoloring)
    == `<P><span style="color: red">a&amp;</span><b>b`
}
