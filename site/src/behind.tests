import ./helpers { layers, on_theme, verdicts }

test "an inline background isn't behind a block inside it" {
  expect layers(`<span style="background:red;opacity:.5">a<div>b</div></span>`)
    == ["opacity: .5; background: red", "opacity: .5"]
  expect layers(`<span style="background:red;display:inline-block"><div>a`) == ["background: red"]
  expect layers(`<span style="background:red"><b style="float:right">a`) == [""]
}

test "a declaration that's unreadable in two ways is one layer" {
  expect layers(`<p style="background:var(--a)">a`) == ["background: var(--a)"]
}

test "a highlight is unknown behind a box of several lines" {
  expect on_theme("<mark><b style=display:inline-block>a", :dark).status == :passes
  expect on_theme("<mark><b style=display:inline-block>a<br>b", :dark).status == :unknown
}

test "a highlight is unknown behind text of over twice its size, unless that has its own" {
  expect on_theme("<mark><b style=font-size:32px>a", :dark).status == :passes
  expect on_theme("<mark><b style=font-size:33px>a", :dark).status == :unknown
  expect on_theme("<mark><b style=font-size:48px;background:white>a", :dark).status == :passes
}

test "a solid background covers a small highlight for the words inside it too" {
  source = `<p><span style="background:yellow;font-size:8pt">`
    + `<span style="font-size:20pt;background:#000;color:#fff">Big <b>bold</b></span></span></p>`
  expect verdicts(source) == List.filled(2, "Passes, 21.00:1 / Passes, 21.00:1")
  expect verdicts(source.replace("background:#000;", "")) == List.filled(2, "Unknown / Unknown")
}

table Fill | css: Str {
  bare     | ""
  solid    | "background:#000"
  tint     | "background:#ff08"
}

table Letters | points: Int {
  small       | 8
  double      | 16
  large       | 20
  huge        | 48
}

data Level { fill: Fill, letters: Letters, is_box: Bool }
type Levels = List<Level> where it.size <= 5

// The nearest backgrounds show, up to a solid one. Each has to be tall enough for all that's
// inside.
fn shows_outgrown(nest: [Level]) -> Bool {
  for index, outer in reverse nest {
    is_outgrown = nest[index..].any(it => it.letters.points > 2 * outer.letters.points)
    if outer.fill != :bare and not outer.is_box and is_outgrown { return true }
    if outer.fill == :solid { return false }
  }

  false
}

test "text is unknown exactly when a highlight that it outgrows shows" (nest: Levels) {
  spans = nest.map(it => {
    display = if it.is_box { "inline-block" } else { "inline" }
    "<span style='display:{display};font-size:{it.letters.points}pt;{it.fill.css}'>"
  })

  found = verdicts(spans.join("") + "a<i>b")
  expect found[0] == found[1]
  expect (found[0] == "Unknown / Unknown") == shows_outgrown(nest)
}
