import ./helpers { on_theme }
import ./settings { Theme }

test "what can't be evaluated is unknown" {
  style = each(
    "background:url(a.png)",
    "background:#fff linear-gradient(red,blue)",
    "background-color:var(--panel)",
    "color:var(--ink)",
    "opacity:calc(1/2)",
    "filter:invert(1);background:#fff",
    "mix-blend-mode:multiply",
    "position:absolute",
    "position:fixed",
    "backdrop-filter:blur(2px)",
    "mask-image:url(a.png);background:#fff",
    "all:initial",
    "background:#fff;box-shadow:inset 0 0 0 99px #000",
    "background:#fff;-webkit-background-clip:text",
  )
  expect on_theme("<div style='{style}'><p><b>a", each(Theme.light, Theme.dark)).status == :unknown
}

test "valid CSS that the page doesn't read isn't taken for a mistake" {
  style = each(
    "background:url(a.png) 0 0 / 100vw auto",
    "background:var(--panel);background-image:none",
    "background:#fff text",
    "background-image:url(a.png);background-image:",
    "box-shadow:var(--inner)",
    "border-image:url(a.png) fill 0",
    "display:var(--box)",
  )
  expect on_theme("<p style='{style}'>a", :light).status == :unknown
}

test "a button's own colors and SVG's text are unknown" {
  expect on_theme("<button>a", :light).status == :unknown
  expect on_theme("<svg><text>a</text></svg>", :light).status == :unknown
}

test "a picture is still unknown where it's inherited" {
  expect on_theme(
    `<p style="background:#fff url(a)"><b style="background:inherit">a`,
    :light,
  ).status == :unknown
}
