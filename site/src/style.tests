import ./helpers { color_sources, layers, texts }

test "color is inherited until something sets it, and a link sets it" {
  source = """
    a<p style="color:red"><i>b</i><i style="color:nonsense">c</i><a href="/">d</a>
    <a href="/" style="color:inherit">e</a><font color="blue" style="color:green">f</font></p>g
    """
  expect color_sources(source) == [
    "theme",
    "color: red",
    "color: red",
    "default color of <a>",
    "color: red",
    "color: green",
    "theme",
  ]
}

test "a text fill overrides even a color that's further in" {
  expect color_sources(`<p style="-webkit-text-fill-color:red"><b style="color:blue">a`)
    == ["-webkit-text-fill-color: red"]
}

test "a button's own color overrides its default, and is inherited" {
  expect color_sources(`<p style="color:red"><button style="color:#eee"><div>a`) == ["color: #eee"]
}

test "layers go from the outside in, and end with their elements" {
  source = `<div style="background:red;opacity:.5"><p style="background:blue">a</p>b</div>c`
  expect layers(source)
    == ["opacity: .5; background: red; background: blue", "opacity: .5; background: red", ""]
}

test "the shorthand takes a picture away, and a color alone doesn't" {
  expect layers(`<p style="background-image:url(a);background:red">a`) == ["background: red"]
  expect layers(`<p style="background:url(a);background-color:red">a`)
    == ["background-color: red; background: url(a)"]
  expect layers(`<mark style="background:none;opacity:1;filter:none">a`) == [""]
}

test "an invisible element has no background, and its child can be visible" {
  source =
    `<p style="visibility:hidden;background:#000;opacity:.5">a<b style="visibility:initial">b`
  expect texts(source) == ["b"]
  expect layers(source) == ["opacity: .5"]
}
