import ./helpers { on_theme, runs, verdicts }

const parent = Font { points: 20.0, weight: 700 }

fn given(property: Str, value: Str) -> Font {
  var font = parent
  font.apply(property, value, parent)
  font
}

fn points(value: Str) -> F64? { given("font-size", value).points }

test "sizes are absolute, or follow the parent's" {
  expect points(each("24px", "18.0pt", "1.5rem", ".25in", "x-large", "90%", "0.9em")) == 18.0
  expect points("larger") == 24.0
}

test "a size that can't be worked out is unknown, and a mistaken one is ignored" {
  expect points(each("3vw", "2cap", "calc(1em + 2px)")) is none
  expect points(each("12", "-3px", "30.px", "big", "")) == 20.0
}

test "large text begins at 18 points, or at 14 if it's bold" {
  expect Font { points: 18.0 }.is_large()
  expect not Font { points: 17.99 }.is_large()
  expect given("font-size", "14pt").is_large()
  expect not given("font-size", "18.66px").is_large()
  expect not Font { points: 14.0, weight: 600 }.is_large()
  expect not Font { points: none, weight: 700 }.is_large()
}

test "the shorthand resets what it leaves out, and needs a family" {
  expect given("font", `7.0pt "times new roman"`) == Font { points: 7.0 }
  expect given("font", "italic 600 normal 50%/1.4 serif")
    == Font { points: 10.0, weight: 600, is_italic: true }
  expect given("font", "9pt") == parent
}

test "a system font's size is unknown" { expect given("font", "caption").points is none }

test "a weight may follow the parent's, and a mistaken one is ignored" {
  expect given("font-weight", "lighter").weight == 400
  expect given("font-weight", "heavy").weight == 700
}

test "a size is kept to fewer digits than a float has, as in a browser" {
  // This is how Google Docs writes 14pt.
  expect given("font-size", "13.999999999999998pt").is_large()
}

test "a limit is met however a size comes to it, and a visibly smaller size misses it" {
  (limit, weight) = each((14.0, 700), (18.0, 400))
  percent = each(50..=300)
  outer = Font { points: limit * 100.0 / F64(percent), weight }
  for (size, is_large) in [("{percent}%", true), ("{percent - 1}.99%", false)] {
    var font = copy outer
    font.apply("font-size", size, outer)
    expect font.is_large() == is_large
  }
}

test "a superscript in large text is smaller, and so may not be large" {
  source = `<p style="color:#888;font-size:24px">Area in m<sup>2</sup></p>`
  expect verdicts(source)
    == ["Passes, 3.54:1 / Passes, 5.00:1", "Below target, 3.54:1 / Passes, 5.00:1"]
  expect runs(source).map(run => run.font.label()) == ["24px", "20px"]
}

test "relative sizes compound" {
  found = runs(`<div style="font-size:150%">a<h1>b<span style="font-size:.5em">c</span></h1></div>`)
  expect found.map(run => (run.font.pixels() else 0.0, run.font.weight))
    == [(24.0, 400), (48.0, 700), (24.0, 700)]
}

test "ruby text is half its parent's size" {
  expect runs("<h2><ruby>a<rt>b").map(run => run.font.pixels() else 0.0) == [24.0, 12.0]
}

test "a heading that's made small doesn't keep large text's target" {
  style = each("font:initial", "font-size:1e1px", "font-size:1svmin", "zoom:.4", "scale:.4")
  expect on_theme("<h1 style='color:#888;{style}'><b>a", :light).status == :below
}

test "a font counts only if a browser takes it" {
  ignored: List<Str> = ["bold 24px inherit", "24px Source Sans 3"]
  for value in ignored + ["24px'Arial'", "24px 'Source Sans 3'", "24px Source Sans Pro"] {
    (size, status) = if ignored.has(value) { ("16px", "Below target") } else { ("24px", "Passes") }
    expect runs("<p style=\"font:{value}\">a")[0].font.label() == size
    expect verdicts("<p style=\"font:{value};color:#888\">Hello</p>")
      == ["{status}, 3.54:1 / Passes, 5.00:1"]
  }
}
