// The ratios here were worked out separately, from WCAG's formula.

fn on_theme(source: Str, theme: Theme) -> Reading {
  Reading(article.read(source, 16).runs[0], theme, Settings {})
}

fn summary(source: Str, theme: Theme) -> Text {
  it = on_theme(source, theme)
  (text, background) = (it.text?.hex() else "?", it.background?.hex() else "?")
  "{text} on {background}, {it.ratio_text()}, {it.status.name}"
}

test "plain text and links take each theme's colors" {
  expect summary("a", :light) == "#1f2328 on #ffffff, 15.79:1, passes"
  expect summary(`<a href="/">a`, :dark) == "#8ab4f8 on #16181d, 8.42:1, passes"
}

test "translucent backgrounds and text are blended over each theme's page" {
  source = """
    <div style="background:rgba(255,0,0,.6)"><p style="background:rgba(0,0,255,.25)">
    <span style="color:rgba(255,255,255,.8)">a
    """
  expect summary(source, :light) == "#f2dbe8 on #bf4d8c, 3.46:1, below"
  expect summary(source, :dark) == "#e4cdda on #790748, 7.25:1, passes"
}

test "the same color can pass as large text and fail as small" {
  expect on_theme(`<p style="color:#888;font-size:24px">a`, :light).status == :passes
  expect on_theme(`<p style="color:#888;font-size:23.9px">a`, :light).status == :below
}

test "a blend isn't rounded up to a color that would pass" {
  // This background is 116.79 of 255, which a screen shows as 117.
  expect summary(`<p style="color:#020202;background:rgba(0,0,0,0.542)">a`, :light)
    == "#020202 on #757575, 4.48:1, below"
  expect summary(`<p style="color:#020202;background:#757575">a`, :light)
    == "#020202 on #757575, 4.50:1, passes"
}

test "the colors that come nearest to 4.5 on white fall on their own sides of it" {
  // Their ratios are 4.49999985 and 4.50000064.
  expect summary(`<p style="color:#9a6c5a">a`, :light) == "#9a6c5a on #ffffff, 4.49:1, below"
  expect summary(`<p style="color:#7c7290">a`, :light) == "#7c7290 on #ffffff, 4.50:1, passes"
}

test "what can't be evaluated is unknown" {
  style = each(
    "background:url(a.png)",
    "background:#fff linear-gradient(red,blue)",
    "background-color:var(--panel)",
    "color:var(--ink)",
    "opacity:calc(1/2)",
    "filter:invert(1);background:#fff",
    "mix-blend-mode:multiply",
    "position:absolute",
    "position:fixed",
    "backdrop-filter:blur(2px)",
    "mask-image:url(a.png);background:#fff",
    "all:initial",
    "background:#fff;box-shadow:inset 0 0 0 99px #000",
    "background:#fff;-webkit-background-clip:text",
  )
  expect on_theme("<div style='{style}'><p><b>a", each(Theme.light, Theme.dark)).status == :unknown
}

test "a visible cell in an invisible row is unknown" {
  source = "<table><tr bgcolor=navy style=visibility:hidden><td style=visibility:visible>a"
  expect on_theme(source, :light).status == :unknown
}

test "a highlight is unknown behind a box of several lines" {
  expect on_theme("<mark><b style=display:inline-block>a", :dark).status == :passes
  expect on_theme("<mark><b style=display:inline-block>a<br>b", :dark).status == :unknown
}

test "a highlight is unknown behind text of over twice its size, unless that has its own" {
  expect on_theme("<mark><b style=font-size:32px>a", :dark).status == :passes
  expect on_theme("<mark><b style=font-size:33px>a", :dark).status == :unknown
  expect on_theme("<mark><b style=font-size:48px;background:white>a", :dark).status == :passes
}

expect on_theme("<button>a", :light).status == :unknown
expect on_theme("<svg><text>a</text></svg>", :light).status == :unknown
expect on_theme(`<table background="a.png"><tr><td>a`, :light).status == :unknown
expect on_theme(`<table background="a.png"><tr><td bgcolor="white">a`, :light).status == :passes
expect on_theme("<table><colgroup><col bgcolor=navy><tr><td>a", :light).status == :unknown
expect on_theme("<table><col width=9><tr><td>a", :light).status == :passes

expect on_theme(`<p style="background:#fff url(a)"><b style="background:inherit">a`, :light).status
  == :unknown

test "valid CSS that the page doesn't read isn't taken for a mistake" {
  style = each(
    "background:url(a.png) 0 0 / 100vw auto",
    "background:var(--panel);background-image:none",
    "background:#fff text",
    "background-image:url(a.png);background-image:",
    "box-shadow:var(--inner)",
    "border-image:url(a.png) fill 0",
    "display:var(--box)",
  )
  expect on_theme("<p style='{style}'>a", :light).status == :unknown
}

test "a heading that's made small doesn't keep large text's target" {
  style = each("font:initial", "font-size:1e1px", "font-size:1svmin", "zoom:.4", "scale:.4")
  expect on_theme("<h1 style='color:#888;{style}'><b>a", :light).status == :below
}

test "a banner's heading is unknown over a picture that's positioned behind it" {
  source = """
    <div style="position:relative"><img src="night.jpg" style="position:absolute;inset:0">
    <h1 style="position:relative">a</h1></div>
    """
  expect on_theme(source, :light).status == :unknown
}
