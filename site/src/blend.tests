import ./helpers { rgb }

fn fill(css: Str, alpha: Alpha = 1.0) -> Effect { :fill(Paint { rgb: rgb(css), alpha }) }

fn on_white(effects: [Effect]) -> Text {
  flatten(paint.white, effects).seen()?.hex() else "unknown"
}

test "the inner of two translucent backgrounds is on top" {
  expect on_white([fill("red", 0.6), fill("blue", 0.5)]) == "#8033b3"
  expect on_white([fill("blue", 0.5), fill("red", 0.6)]) == "#cc3366"
}

test "opacity fades its layers as one group" {
  // None of the red shows, as it would if each layer were faded by itself.
  expect on_white([:fade(0.6), fill("red"), fill("blue")]) == "#6666ff"
}

test "a picture is unknown until something opaque covers it" {
  expect on_white([fill("red"), :picture]) == "unknown"
  expect on_white([:picture, fill("red", 0.999)]) == "unknown"
  expect on_white([:picture, :fade(0.9), fill("red")]) == "unknown"
  expect on_white([:picture, fill("red")]) == "#ff0000"
  expect on_white([:picture, fill("red"), :fade(0.2), fill("blue")]) == "#cc0033"
}

test "nothing covers a distortion" { expect on_white([:distortion, fill("red")]) == "unknown" }

type Percent = Int where 0 <= it <= 100
type Step = fill(gray: u8, alpha: Percent) | fade(Percent)

fn effect_of(step: Step) -> Effect {
  match step {
    :fill(level, alpha) => fill("rgb({level} {level} {level})", alpha: F64(alpha) / 100.0)
    :fade(percent) => :fade(F64(percent) / 100.0)
  }
}

// The model works from the inside out, with premultiplied alpha, as a browser's compositor does.
test "blending agrees with compositing from the inside out" (page: u8, steps: List<Step>) {
  var light = 0.0, coverage = 0.0
  for step in reverse steps {
    match step {
      :fill(level, alpha) => {
        showing = (1.0 - coverage) * F64(alpha) / 100.0
        light += showing * F64(level)
        coverage += showing
      }
      :fade(percent) => {
        light *= F64(percent) / 100.0
        coverage *= F64(percent) / 100.0
      }
    }
  }

  effects = steps.map(effect_of)
  seen = flatten(rgb("rgb({page} {page} {page})"), effects).seen() else panic("nothing is unknown")
  expected = (light + (1.0 - coverage) * F64(page)) / 255.0
  expect [seen.red, seen.green, seen.blue].all(channel => (channel - expected).abs() < 1e-9)
}

test "a picture is covered just when it no longer matters" (steps: List<Step>) {
  above = steps.map(effect_of)
  expect is_covered_by(above) == (on_white([Effect.picture] + above) != "unknown")
}
