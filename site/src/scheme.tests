import ./helpers { causes, verdicts, with_pairs }
import ./settings { Settings }

const unknown = "Unknown / Unknown"

test "a system color is unknown in a dark color-scheme, and another color isn't" {
  source = `<p style="color-scheme:dark;color:windowtext">A</p>`
    + `<p style="color-scheme:dark;color:#000">B</p>`
  expect verdicts(source) == [unknown, "Passes, 21.00:1 / Below target, 1.18:1"]
  expect causes(source) == ["color: #000 (1)", "color: windowtext (2)"]
}

// Each @ stands for a color.
table Use | css: Str {
  text    | "color:@"
  fill    | "-webkit-text-fill-color:@"
  behind  | "background-color:@"
  short   | "background:none 0 0/auto @"
  current | "color:@;background:currentcolor;-webkit-text-fill-color:red"
}

// Each @ stands for a use of a color.
table Place | is_dark: Bool | html: Str {
  before    | true          | `<p style="color-scheme:dark;@">a`
  after     | true          | `<p style="@;COLOR-SCHEME:only DARK">a`
  inherited | true          | `<div style="color-scheme:light dark"><p style="@">a`
  outside   | true          | `<div style="color-scheme:dark;@"><p style="color-scheme:light">a`
  mistaken  | true          | `<p style="color-scheme:dark;color-scheme:12;@">a`
  looked_up | true          | `<p style="color-scheme:var(--a);@">a`
  meta      | true          | `<p style="color-scheme:normal;@">a<meta name=color-scheme content=dark>`
  light     | false         | `<div style="color-scheme:dark"><p style="color-scheme:light;@">a`
  normal    | false         | `<p style="color-scheme:dark;color-scheme:normal;@">a`
  beside    | false         | `<hr style="color-scheme:dark"><p style="color-scheme:darker;@">a`
  dropped   | false         | `<body style="color-scheme:dark"><p style="@">a`
}

test "a dark scheme makes every system color unknown, and changes nothing else" {
  system: List<Str> = ["windowtext", "canvastext", "window", "canvas", "linktext"]
  for color in system + ["black", "#fff8", "currentcolor"] {
    for use in Use.all {
      style = use.css.replace("@", color)
      for place in Place.all {
        is_unknown = place.is_dark and system.has(color)
        expected = if is_unknown { [unknown] } else { verdicts("<p style='{style}'>a") }
        expect verdicts(place.html.replace("@", style)) == expected
      }
    }
  }
}

test "a dark scheme also reaches an initial color, a dialog's and one that's inherited" {
  expect verdicts(`<p style="color-scheme:dark;color:initial">a`) == [unknown]
  expect verdicts(`<dialog open style="color-scheme:dark">a`) == [unknown]
  expect verdicts(`<div style="color:windowtext"><p style="color-scheme:dark">a`) == [unknown]
}

test "the site's own colors and a mark's aren't the system's" {
  source = `a<a href="/">b</a><mark>c</mark><b style="background:initial">d`
  expect verdicts(`<p style="color-scheme:dark">` + source) == verdicts(source)
}

fn paired(source: Str) -> List<Text> { verdicts(source, chosen: with_pairs) }

test "a pair and windowtext follow the theme only on a site that sets color-scheme" {
  source = `<p style="background:light-dark(#eee, rgba(255,255,255,.1));`
    + `color:light-dark(#777, #aaa)">A</p><p style="color:windowtext">B</p>`
  expect paired(source)
    == ["Below target, 3.85:1 / Passes, 5.75:1", "Passes, 21.00:1 / Passes, 17.75:1"]
  expect verdicts(source) == [unknown, "Passes, 21.00:1 / Below target, 1.18:1"]
}

test "each half of a pair keeps the alpha that it's written with" {
  expect paired(`<p style="color:light-dark(rgba(0,0,0,.5), rgb(255 255 255 / 60%))">Soft</p>`)
    == ["Below target, 3.97:1 / Passes, 7.00:1"]
}

// What a color comes to on each theme, where the site sets color-scheme.
table Swayed  | css: Str                             | light: Str      | dark: Str {
  pair        | "light-dark(navy, #ffa)"             | "navy"          | "#ffa"
  spaced      | "LIGHT-DARK( rgb(9,9,9,.5) ,#fff8 )" | "rgb(9,9,9,.5)" | "#fff8"
  clear       | "light-dark(transparent, teal)"      | "#0000"         | "teal"
  system      | "light-dark(canvas, canvastext)"     | "white"         | "white"
  window_text | "windowtext"                         | "black"         | "white"
  canvas_text | "canvastext"                         | "black"         | "white"
  window      | "window"                             | "white"         | "var(--a)"
  canvas      | "canvas"                             | "white"         | "var(--a)"
  link_text   | "linktext"                           | "#0b57d0"       | "var(--a)"
}

test "a pair reads as each of its halves, wherever it's used" {
  (color, use) = (each(Swayed.all), each(Use.all))
  halves = [color.light, color.dark].map(it => verdicts("<p style='{use.css.replace("@", it)}'>a"))
  expected = "{halves[0][0].cut_text(" / ").0} / {halves[1][0].cut_text(" / ").1 else ""}"
  expect paired("<p style='{use.css.replace("@", color.css)}'>a") == [expected]
}

test "a pair is unknown on both themes if either half can't be read" {
  halves = each(
    "var(--a), #fff",
    "#000, graytext",
    "#000, canvas",
    "currentcolor, #fff",
    "light-dark(#000, #111), #fff",
  )
  expect paired("<p style='{each(Use.all).css.replace("@", "light-dark({halves})")}'>a")
    == [unknown]
}

test "a pair that a browser ignores is ignored, whether or not the site sets color-scheme" {
  (use, halves) = (each(Use.all), each("#000, junk", "#000, rgb(1, 2)", "#000", "#000, #fff, #fff"))
  for chosen in [Settings {}, with_pairs] {
    expect verdicts("<p style='{use.css.replace("@", "light-dark({halves})")}'>a", chosen: chosen)
      == verdicts("<p style='{use.css.replace("@", "")}'>a", chosen: chosen)
  }
}

test "pairs and system colors are unknown under any scheme of the article's own" {
  place = each(Place.all)
  for use in Use.all {
    for color in Swayed.all.map(it => it.css) + ["black", "#fff8"] {
      style = use.css.replace("@", color)
      is_unknown = place != :dropped and color is not "black" | "#fff8"
      expected = if is_unknown { [unknown] } else { paired("<p style='{style}'>a") }
      expect paired(place.html.replace("@", style)) == expected
    }
  }
}

test "an initial or inherited system color follows the site's scheme, and no other" {
  expect paired(`<p style="color:initial">a`) == ["Passes, 21.00:1 / Passes, 17.75:1"]
  expect paired(`<meta name=color-scheme content=light><p style="color:initial">a`) == [unknown]
  expect paired(`<div style="color:windowtext"><p style="color-scheme:light">a`) == [unknown]
  expect paired(`<p style="color-scheme:inherit;color:windowtext">a`) != [unknown]
}

test "the site's own colors and a mark's read the same whoever sets a scheme" {
  source = each("", `<p style="color-scheme:light">`) + `a<a href="/">b</a><mark>c</mark>`
  expect paired(source) == verdicts(source)
}

test "a color that's unknown on one theme is that finding's cause" {
  expect causes(`<p style="background:window;color:#ccc">a`, chosen: with_pairs)
    == ["color: #ccc (1)", "background: window (1)"]
}
