import ./helpers { rgb }

fn solid(css: Str) -> Ink { :paint(Paint { rgb: rgb(css) }) }

test "alpha is read as it's written" {
  value = each("rgba(255, 0, 0, .5)", "rgb(255 0 0 / 50%)", "hsla(0,100%,50%,0.5)")
  expect read(value) == Ink.paint(Paint { rgb: rgb("red"), alpha: 0.5 })
}

test "a color may be digits, a function or one of the system's" {
  expect read("#ff000033") == Ink.paint(Paint { rgb: rgb("red"), alpha: 0.2 })
  expect read("rgb(255, 0, 0)") == solid("red")
  expect read("windowtext") == solid("black")
}

test "a color that depends on something else is unreadable, and a mistake is ignored" {
  expect read(each("var(--brand)", "color-mix(in srgb, red, blue)", "graytext")) == Ink.unreadable
  expect read(each("", "auto", "#12", "999999")) is none
}

test "the background shorthand has a color and perhaps a picture" {
  expect read_background("none") == Background {}
  expect read_background("none 0% 0% / auto repeat scroll red") == Background { ink: solid("red") }
  expect read_background("red url(a/b.png) no-repeat")
    == Background { ink: solid("red"), has_picture: true }
  expect read_background("linear-gradient(red, blue)") == Background { has_picture: true }
  expect read_background(each("", "333333", "reddish", "red blue")) is none
}

test "a function is ignored unless it's a color's, with the arguments that it takes" {
  value = each(
    "rbg(1, 2, 3)",
    "rgb(calc(1), 2)",
    "hsl(210, 100, 20)",
    "var(brand)",
    "url(a.png)",
    "color-mix(in srgb, red, rgb(1, 2))",
  )
  expect read(value) is none
}

test "a color that's left open, calculated, oversaturated or nested too deeply is unreadable" {
  expect read(each("rgb(1, 2, 3", "rgb(calc(1), 2, 3)", "hsl(0 150% 25%)")) == Ink.unreadable
  expect read("light-dark(red,".repeat(10000)) == Ink.unreadable
}

test "a background's color has to be one, and needs no space after it" {
  expect read_background("url(a.png) rgb(1, 2)") is none
  expect read_background("rgb(255,0,0)0 0") == Background { ink: solid("red") }
}
