import ./helpers { causes, layers, runs, verdicts }

fn found_in(source: Str) -> List<Declaration> {
  some(:start(tag)) = html.tokens(source).first() else panic("not a tag")
  of(tag, 0)
}

fn values(source: Str) -> List<Text> { found_in(source).map(it => it.value) }

test "attributes come before styles, and important styles come last" {
  source = `<font style="color: RED ! important; /* ; */ color: blue" color="FFCC00">`
  expect values(source) == ["#ffcc00", "blue", "red"]
  expect found_in(source).map(it => it.text()) == [`color="FFCC00"`, "color: blue", "color: red"]
}

test "a semicolon in an address or a string doesn't end a declaration" {
  expect values(`<p style="background:url(data:a;b);font-family:'x;y';;oops">`)
    == ["url(data:a;b)", "'x;y'"]
}

test "spaces and capitals don't make a different declaration" {
  keys = found_in(`<p style="COLOR:RGB(1,2,3); color : rgb(1, 2, 3)">`).map(it => it.key())
  expect keys == ["color:rgb(1,2,3)", "color:rgb(1,2,3)"]
}

test "a space between two numbers does make a difference, but not how wide it is" {
  keys =
    found_in(`<p style="color:rgb( 20  0 200 / .5 );color:rgb(200 20 0/.5)">`).map(it => it.key())
  expect keys == ["color:rgb(20 0 200/.5)", "color:rgb(200 20 0/.5)"]
}

test "a <font>'s size is one of seven keywords" {
  expect values(`<font size="+2">`) == ["x-large"]
  expect values(`<font size="2">`) == ["small"]
  expect values(`<font size="2px">`) == ["small"]
}

test "a declaration with any flag but important is ignored" {
  expect values(`<p style="color:red !ie">`) == []
}

test "an old attribute counts only on the tags that have it" {
  expect values(`<caption bgcolor="red">`) == []
  expect values(`<div bgcolor="red" color="red">`) == []
}

test "each of a tag's defaults is a declaration of its own" {
  expect Set.of(found_in("<mark>").map(it => it.key())).size == 2
}

test "a color is found after an odd address, and when it has an escape" {
  style = each(
    "cursor:url(a/*/b.png),auto;color:white",
    "cursor:url(it's.png);color:white",
    `c\olor:whit\65`,
  )
  expect read(style, "p", 0).last()?.text() == "color: white"
}

test "a <marquee> has an old background color too" {
  expect layers("<marquee bgcolor=black>a") == [`bgcolor="black"`]
}

test "an old color attribute that holds only a space is black" {
  expect verdicts(`<table><td bgcolor=" ">a</table><font color=" ">b</font><font color="">c`)
    == verdicts(`<table><td bgcolor="black">a</table><font color="black">b</font>c`)
}

test "an old attribute's odd color is marked, and is never read as CSS" {
  [found] = found_in("<td bgcolor={each("chucknorris", "inherit", "currentcolor")}>")
    else panic("it has one declaration")
  expect found.is_odd_color and found.value == ""
}

test "an old attribute's odd color is unknown, and a style's is ignored" {
  source = `<table><tr><td bgcolor="none">Cell</td></tr></table>`
    + `<p style="color:#c00000;color:ODD">Late</p>`
  expect verdicts(source) == ["Unknown / Unknown", "Passes, 6.47:1 / Below target, 2.74:1"]
  expect causes(source) == ["color: #c00000 (1)", `bgcolor="none" (2)`]
}

// Each run has its own copy of its declarations, and each finding works out their keys.
test "a run's declarations stay short wherever a picture is embedded, and still tell two apart" {
  markup = each(
    `<p style="background:url(@)">a`,
    `<p style="background:red URL( '@' ) no-repeat">a`,
    `<p style='background-image:image-set("@" 1x)'>a`,
    `<p style="mask:url(@)">a`,
    `<p style="filter:url('@">a`,
    `<table background="@"><td>a`,
  )
  half = "é".repeat(5000)
  sources = ["1", "1", "2"].map(middle => {
    runs(markup.replace("@", "data:,{half}{middle}{half}"))[0].layers.map(layer => layer.source)
  })

  expect sources[0].all(source => source.text().size < 300 and source.value.size < 300)
  keys = sources.map(found => found.map(source => source.key()))
  expect keys[0] == keys[1] and keys[0] != keys[2]
}
