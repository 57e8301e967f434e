// Text that may have left a box. NAVY stands for white text on a navy background.
import ./helpers

const unknown = "Unknown / Unknown"
const on_navy = "Passes, 16.00:1 / Passes, 16.00:1"
const on_black = "Passes, 21.00:1 / Passes, 21.00:1"

fn filled(source: Str) -> Text { source.replace("NAVY", "background:navy;color:#fff") }
fn verdicts(source: Str) -> List<Text> { helpers.verdicts(filled(source)) }
fn causes(source: Str) -> List<Text> { helpers.causes(filled(source)) }

test "text in a float that nothing holds is unknown" {
  floated = `<div style="NAVY"><p style="float:left">Left</p></div>`
  expect verdicts(floated) == [unknown]
  expect causes(floated) == ["float: left (2)"]

  aligned = `<div style="NAVY"><table align="left"><tr><td>Left</td></tr></table></div>`
  expect verdicts(aligned) == [unknown]
  expect causes(aligned) == [`align="left" (2)`]
}

test "a float passes if it's held in, or has a solid background" {
  expect verdicts(`<div style="NAVY;overflow:hidden"><p style="float:left">Left</p></div>`)
    == [on_navy]
  expect verdicts(
    `<div style="NAVY"><p style="float:left">Left</p><div style="clear:both"></div></div>`
  ) == [on_navy]
  expect verdicts(`<div style="NAVY"><p style="float:left;background:#000">Left</p></div>`)
    == [on_black]
}

test "text may overflow a fixed height, but not a cell's" {
  fixed = `<div style="NAVY;height:20px">One<br>Two</div>`
  expect verdicts(fixed) == [unknown, unknown]
  expect causes(fixed) == ["height: 20px (4)"]
  expect verdicts(`<table><tr><td style="NAVY;height:20px">One<br>Two</td></tr></table>`)
    == [on_navy, on_navy]
}

test "text that's moved is unknown, and text that's indented isn't" {
  source = `<div style="NAVY"><p style="@">Out</p></div>`
  expect verdicts(source.replace("@", "margin-left:-200px")) == [unknown]
  expect causes(source.replace("@", "margin-left:-200px")) == ["margin-left: -200px (2)"]
  expect verdicts(source.replace("@", "position:relative;top:100px")) == [unknown]
  expect causes(source.replace("@", "position:relative;top:100px")) == ["top: 100px (2)"]
  expect verdicts(source.replace("@", "margin-left:.5in;text-indent:-.25in")) == [on_navy]
}

test "text can't leave the page" {
  expect verdicts(`<p style="float:left;margin-left:-5pt;height:20px;color:#949494">Plain</p>`)
    == ["Below target, 3.03:1 / Passes, 5.85:1"]
}

table Fill | css: Str {
  bare     | ""
  navy     | "background:navy"
  black    | "background:#000"
  tint     | "background:#0008"
}

table Shape | css: Str {
  plain     | ""
  left      | "float:left"
  right     | "float:right"
  clipping  | "overflow:hidden"
  root      | "display:flow-root"
  cell      | "display:table-cell;height:20px"
  fixed     | "height:20px"
  capped    | "max-height:2em"
  scrolling | "height:20px;overflow:auto"
  tall      | "min-height:20px"
  pulled    | "margin:0 0 0 -9px"
  indented  | "margin-left:.5in;text-indent:-.25in"
  offset    | "position:relative;top:9px"
  unmoved   | "top:9px"
  shifted   | "transform:translatey(9px)"
}

// What follows a level's contents, inside it.
type Ending = nothing | left | right | both

data Level { fill: Fill, shape: Shape, ending: Ending }
type Levels = List<Level> where it.size <= 5

fn nest(levels: [Level]) -> Text {
  var source = `<b style="color:#999">a</b>`
  for level in reverse levels {
    ending = if level.ending == :nothing { "" } else { "<hr style='clear:{level.ending.name}'>" }
    source = "<div style='{level.fill.css};{level.shape.css}'>{source}{ending}</div>"
  }

  source
}

// Whether the level at `inner` may take text out of the box at `outer`, by a float that nothing
// holds in, a fixed height or a move.
fn model_leaves(levels: [Level], outer: Int, inner: Int) -> Bool {
  shape = levels[inner].shape
  is_held = levels[outer..inner].any(level => {
    level.shape is :clipping | :root | :cell | :scrolling | :left | :right
      or level.ending == :both
      or level.ending.name == shape.name
  })

  match shape {
    :left | :right => inner > outer and not is_held
    :fixed | :capped => true
    :pulled | :offset | :shifted => inner > outer
    else => false
  }
}

test "text is unknown just when it may have left a background that shows" (levels: Levels) {
  var ways_out = List<Text>()
  for outer, box in levels {
    is_covered = levels[outer + 1..].any(level => level.fill is :navy | :black)
    if box.fill == :bare or is_covered { continue }

    for inner in outer..levels.size {
      if model_leaves(levels, outer, inner) { ways_out.push(levels[inner].shape.css) }
    }
  }

  source = nest(levels)
  if ways_out.is_empty() {
    plain = nest(levels.map(level => Level { ..level, shape: :plain }))
    expect verdicts(source) == verdicts(plain)
    expect causes(source) == causes(plain)
  } else {
    expect verdicts(source) == [unknown]
    cause = causes(source)[0].replace(": ", ":").trim_suffix(" (2)")
    expect ways_out.any(css => css.ends_with(cause))
  }
}

fn in_box(style: Str) -> Text { "<div style='NAVY'><div style='{style}'>a</div></div>" }

test "each way to write a height or a move is its finding's cause" {
  cause = each(
    "margin: 0 -1em",
    "margin-bottom: -5%",
    "margin-inline-start: -1px",
    "margin-top: calc(1em - 40px)",
    "margin: var(--gap)",
    "inset: auto auto 2px",
    "translate: 0 2px",
    "transform: rotate(1deg)translatex(2px)",
    "transform: matrix(1, 0, 0, 1, 0, 9)",
    "height: 0",
    "height: 50%",
    "max-block-size: 2em",
  )
  expect causes(in_box("position:relative;{cause}")) == ["{cause} (2)"]
}

test "a height or a move that does nothing, or is overridden, leaves the text as it was" {
  style = each(
    "margin:0 auto -0px",
    "margin-left:-9",
    "margin:-9px junk",
    "margin-left:-9px;margin-inline-end:-9px;margin:0",
    "margin:0 0 0 -9px;margin-left:0",
    "margin-left:0!important;margin-left:-9px",
    "margin:inherit",
    "position:relative;top:0;left:auto",
    "position:relative;position:sticky;top:9px",
    "transform:translateZ(0) rotate(calc(1deg))",
    "translate:9px;translate:none",
    "height:9px;height:auto",
    "height:fit-content;max-height:none",
    "height:9px;overflow:clip",
    "height:9px;overflow-x:hidden",
  )
  expect verdicts(in_box(style)) == [on_navy]
}

test "a height or a move still counts if it's overridden only in part, or by a mistake" {
  style = each(
    "margin:-9px;margin-left:0",
    "margin-left:-9px;margin-left:junk",
    "max-height:9px;max-height:auto",
    "height:9px;overflow:hidden;overflow:visible",
    "height:9px;overflow-x:clip",
  )
  expect verdicts(in_box(style)) == [unknown]
}

test "a negative margin that's inherited moves text too" {
  expect verdicts(`<div style="NAVY;margin:-9px"><p style="margin-top:inherit">a`) == [unknown]
}

test "text may be moved off a highlight" {
  expect verdicts(`<mark><b style="position:relative;top:1em">a`) == [unknown]
}

test "a table grows to fit, but its caption doesn't" {
  source = `<table style="NAVY;height:9px"><caption style="NAVY;height:9px">a<tr height=9><td>b`
  expect verdicts(source) == [unknown, on_navy]
}

test "a solid background doesn't help if it's faded over the one that may be left" {
  moved = `<p style="margin:-9px;background:#000">a`
  expect verdicts(`<div style="NAVY;opacity:.5">` + moved)
    == verdicts(`<div style="NAVY;opacity:.5"><p style="background:#000">a`)
  expect causes(`<div style="NAVY"><div style="opacity:.5">` + moved) == ["margin: -9px (2)"]
  expect causes(`<div style="NAVY"><p style="opacity:.5;margin:-9px;background:#000">a`)
    == ["margin: -9px (2)"]
}

test "text that takes a solid background with it keeps its cause" {
  source = `<div style="background:#fff"><p style="margin:-9px;background:#333;color:#000">a`
  expect causes(source) == ["background: #333 (2)"]
}

test "positioned text is blamed on its position, and not on its height" {
  expect causes(`<p style="position:absolute;height:9px">a`) == ["position: absolute (2)"]
}

fn after_float(markup: Str) -> List<Text> {
  verdicts("<div style='NAVY'><div><p style='float:right'>a</p></div>{markup}</div>")
}

test "a float is held by a later element that clears its side" {
  clearing = each(
    "<br clear=ALL>",
    "<p><br style=clear:right></p>",
    "<span><hr style=clear:both></span>",
    "<div style='clear:both;height:0;overflow:hidden'></div>",
    "<div style='background:red'><div style=clear:both></div></div>",
  )
  expect after_float(clearing) == [on_navy]
}

test "a float isn't held by an element that's elsewhere, or that can't clear it" {
  other = each(
    "</div><hr style=clear:both>",
    "<br clear=left>",
    "<div clear=all></div>",
    "<span style=clear:both></span>",
    "<span><br clear=all></span>",
    "<hr hidden style=clear:both>",
    "<hr style=clear:both;float:left>",
    "<div style=overflow:hidden><hr style=clear:both></div>",
    "<div style=height:0><hr style=clear:both></div>",
    "<table><td><hr style=clear:both></table>",
  )
  expect after_float(other) == [unknown]
}

test "a float isn't held by an element that clears before it" {
  expect verdicts(`<div style="NAVY"><hr style="clear:both"><p style="float:left">a`) == [unknown]
}

test "a cell holds a float in its own background, but not in that of a box inside it" {
  expect verdicts(`<table><td style="NAVY"><table align=right><td>a`) == [on_navy]
  expect verdicts(`<table><td><div style="NAVY"><p style="float:left">a`) == [unknown]
}

test "text stays if its table's float is overridden, or only a picture beside it floats" {
  expect verdicts(`<div style="NAVY"><table align=left style="float:none"><td>a`) == [on_navy]
  expect verdicts(`<div style="NAVY"><img style="float:left">a`) == [on_navy]
}

test "a floated table takes its background with it, but not behind its caption" {
  expect verdicts(`<div style="NAVY"><table align=left bgcolor=black><caption>a<td>b`)
    == [unknown, on_black]
}
