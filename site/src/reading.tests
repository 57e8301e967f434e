// The ratios here were worked out separately, from WCAG's formula.
import ./helpers { on_theme }

fn summary(source: Str, theme: Theme) -> Text {
  it = on_theme(source, theme)
  (text, background) = (it.text?.hex() else "?", it.background?.hex() else "?")
  "{text} on {background}, {it.ratio_text()}, {it.status.name}"
}

test "plain text and links take each theme's colors" {
  expect summary("a", :light) == "#1f2328 on #ffffff, 15.79:1, passes"
  expect summary(`<a href="/">a`, :dark) == "#8ab4f8 on #16181d, 8.42:1, passes"
}

test "translucent backgrounds and text are blended over each theme's page" {
  source = """
    <div style="background:rgba(255,0,0,.6)"><p style="background:rgba(0,0,255,.25)">
    <span style="color:rgba(255,255,255,.8)">a
    """
  expect summary(source, :light) == "#f2dbe8 on #bf4d8c, 3.46:1, below"
  expect summary(source, :dark) == "#e4cdda on #790748, 7.25:1, passes"
}

test "the same color can pass as large text and fail as small" {
  expect on_theme(`<p style="color:#888;font-size:24px">a`, :light).status == :passes
  expect on_theme(`<p style="color:#888;font-size:23.9px">a`, :light).status == :below
}

test "a blend isn't rounded up to a color that would pass" {
  // This background is 116.79 of 255, which a screen shows as 117.
  expect summary(`<p style="color:#020202;background:rgba(0,0,0,0.542)">a`, :light)
    == "#020202 on #757575, 4.48:1, below"
  expect summary(`<p style="color:#020202;background:#757575">a`, :light)
    == "#020202 on #757575, 4.50:1, passes"
}

test "the colors that come nearest to 4.5 on white fall on their own sides of it" {
  // Their ratios are 4.49999985 and 4.50000064.
  expect summary(`<p style="color:#9a6c5a">a`, :light) == "#9a6c5a on #ffffff, 4.49:1, below"
  expect summary(`<p style="color:#7c7290">a`, :light) == "#7c7290 on #ffffff, 4.50:1, passes"
}
