import ./helpers { causes, verdicts }

const unknown = "Unknown / Unknown"

test "a system color is unknown in a dark color-scheme, and another color isn't" {
  source = `<p style="color-scheme:dark;color:windowtext">A</p>`
    + `<p style="color-scheme:dark;color:#000">B</p>`
  expect verdicts(source) == [unknown, "Passes, 21.00:1 / Below target, 1.18:1"]
  expect causes(source) == ["color: #000 (1)", "color: windowtext (2)"]
}

// Each @ stands for a color.
table Use | css: Str {
  text    | "color:@"
  fill    | "-webkit-text-fill-color:@"
  behind  | "background-color:@"
  short   | "background:none 0 0/auto @"
  current | "color:@;background:currentcolor;-webkit-text-fill-color:red"
}

// Each @ stands for a use of a color.
table Place | is_dark: Bool | html: Str {
  before    | true          | `<p style="color-scheme:dark;@">a`
  after     | true          | `<p style="@;COLOR-SCHEME:only DARK">a`
  inherited | true          | `<div style="color-scheme:light dark"><p style="@">a`
  outside   | true          | `<div style="color-scheme:dark;@"><p style="color-scheme:light">a`
  mistaken  | true          | `<p style="color-scheme:dark;color-scheme:12;@">a`
  looked_up | true          | `<p style="color-scheme:var(--a);@">a`
  meta      | true          | `<p style="color-scheme:normal;@">a<meta name=color-scheme content=dark>`
  light     | false         | `<div style="color-scheme:dark"><p style="color-scheme:light;@">a`
  normal    | false         | `<p style="color-scheme:dark;color-scheme:normal;@">a`
  beside    | false         | `<hr style="color-scheme:dark"><p style="color-scheme:darker;@">a`
  dropped   | false         | `<body style="color-scheme:dark"><p style="@">a`
}

test "a dark scheme makes every system color unknown, and changes nothing else" {
  system: List<Str> = ["windowtext", "canvastext", "window", "canvas", "linktext"]
  for color in system + ["black", "#fff8", "currentcolor"] {
    for use in Use.all {
      style = use.css.replace("@", color)
      for place in Place.all {
        is_unknown = place.is_dark and system.has(color)
        expected = if is_unknown { [unknown] } else { verdicts("<p style='{style}'>a") }
        expect verdicts(place.html.replace("@", style)) == expected
      }
    }
  }
}

expect verdicts(`<p style="color-scheme:dark;color:initial">a`) == [unknown]
expect verdicts(`<dialog open style="color-scheme:dark">a`) == [unknown]
expect verdicts(`<div style="color:windowtext"><p style="color-scheme:dark">a`) == [unknown]

test "the site's own colors and a mark's aren't the system's" {
  source = `a<a href="/">b</a><mark>c</mark><b style="background:initial">d`
  expect verdicts(`<p style="color-scheme:dark">` + source) == verdicts(source)
}
