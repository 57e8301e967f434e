// Text that may have left a box. NAVY stands for white text on a navy background.
import ./helpers

const unknown = "Unknown / Unknown"
const on_navy = "Passes, 16.00:1 / Passes, 16.00:1"
const on_black = "Passes, 21.00:1 / Passes, 21.00:1"

fn filled(source: Str) -> Text { source.replace("NAVY", "background:navy;color:#fff") }
fn verdicts(source: Str) -> List<Text> { helpers.verdicts(filled(source)) }
fn causes(source: Str) -> List<Text> { helpers.causes(filled(source)) }

test "text in a float that nothing holds is unknown" {
  floated = `<div style="NAVY"><p style="float:left">Left</p></div>`
  expect verdicts(floated) == [unknown]
  expect causes(floated) == ["float: left (2)"]

  aligned = `<div style="NAVY"><table align="left"><tr><td>Left</td></tr></table></div>`
  expect verdicts(aligned) == [unknown]
  expect causes(aligned) == [`align="left" (2)`]
}

test "a float passes if it's held in, or has a solid background" {
  expect verdicts(`<div style="NAVY;overflow:hidden"><p style="float:left">Left</p></div>`)
    == [on_navy]
  expect verdicts(
    `<div style="NAVY"><p style="float:left">Left</p><div style="clear:both"></div></div>`
  ) == [on_navy]
  expect verdicts(`<div style="NAVY"><p style="float:left;background:#000">Left</p></div>`)
    == [on_black]
}

test "text may overflow a fixed height, but not a cell's" {
  fixed = `<div style="NAVY;height:20px">One<br>Two</div>`
  expect verdicts(fixed) == [unknown, unknown]
  expect causes(fixed) == ["height: 20px (4)"]
  expect verdicts(`<table><tr><td style="NAVY;height:20px">One<br>Two</td></tr></table>`)
    == [on_navy, on_navy]
}

test "text that's moved is unknown, and text that's indented isn't" {
  source = `<div style="NAVY"><p style="@">Out</p></div>`
  expect verdicts(source.replace("@", "margin-left:-200px")) == [unknown]
  expect causes(source.replace("@", "margin-left:-200px")) == ["margin-left: -200px (2)"]
  expect verdicts(source.replace("@", "position:relative;top:100px")) == [unknown]
  expect causes(source.replace("@", "position:relative;top:100px")) == ["top: 100px (2)"]
  expect verdicts(source.replace("@", "margin-left:.5in;text-indent:-.25in")) == [on_navy]
}

test "text can't leave the page" {
  expect verdicts(`<p style="float:left;margin-left:-5pt;height:20px;color:#949494">Plain</p>`)
    == ["Below target, 3.03:1 / Passes, 5.85:1"]
}

table Fill | css: Str {
  bare     | ""
  navy     | "background:navy"
  black    | "background:#000"
  tint     | "background:#0008"
}

table Shape | css: Str {
  plain     | ""
  left      | "float:left"
  right     | "float:right"
  clipping  | "overflow:hidden"
  root      | "display:flow-root"
  cell      | "display:table-cell;height:20px"
  fixed     | "height:20px"
  capped    | "max-height:2em"
  scrolling | "height:20px;overflow:auto"
  tall      | "min-height:20px"
  pulled    | "margin:0 0 0 -9px"
  indented  | "margin-left:.5in;text-indent:-.25in"
  offset    | "position:relative;top:9px"
  unmoved   | "top:9px"
  shifted   | "transform:translateY(9px)"
}

// What follows a level's contents, inside it.
type Ending = nothing | left | right | both

data Level { fill: Fill, shape: Shape, ending: Ending }
type Levels = List<Level> where it.size <= 5

fn nest(levels: [Level]) -> Text {
  var source = `<b style="color:#999">a</b>`
  for level in reverse levels {
    ending = if level.ending == :nothing { "" } else { "<hr style='clear:{level.ending.name}'>" }
    source = "<div style='{level.fill.css};{level.shape.css}'>{source}{ending}</div>"
  }

  source
}

// The ticket's rule, for the box at `outer` and one level that's no further out.
fn model_leaves(levels: [Level], outer: Int, inner: Int) -> Bool {
  shape = levels[inner].shape
  is_held = levels[outer..inner].any(level => {
    level.shape is :clipping | :root | :cell | :scrolling | :left | :right
      or level.ending == :both
      or level.ending.name == shape.name
  })

  match shape {
    :left | :right => inner > outer and not is_held
    :fixed | :capped => true
    :pulled | :offset | :shifted => inner > outer
    else => false
  }
}

test "text is unknown just when it may have left a background that shows" (levels: Levels) {
  var ways_out = List<Text>()
  for outer, box in levels {
    is_covered = levels[outer + 1..].any(level => level.fill is :navy | :black)
    if box.fill == :bare or is_covered { continue }

    for inner in outer..levels.size {
      if model_leaves(levels, outer, inner) { ways_out.push(levels[inner].shape.css) }
    }
  }

  source = nest(levels)
  if ways_out.is_empty() {
    plain = nest(levels.map(level => Level { ..level, shape: :plain }))
    expect verdicts(source) == verdicts(plain)
    expect causes(source) == causes(plain)
  } else {
    expect verdicts(source) == [unknown]
    cause = causes(source)[0].replace(": ", ":").trim_suffix(" (2)")
    expect ways_out.any(css => css.ends_with(cause))
  }
}
