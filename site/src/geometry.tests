// Text that may have left a box. NAVY stands for white text on a navy background.
import ./helpers

const unknown = "Unknown / Unknown"
const on_navy = "Passes, 16.00:1 / Passes, 16.00:1"
const on_black = "Passes, 21.00:1 / Passes, 21.00:1"

fn filled(source: Str) -> Text { source.replace("NAVY", "background:navy;color:#fff") }
fn verdicts(source: Str) -> List<Text> { helpers.verdicts(filled(source)) }
fn causes(source: Str) -> List<Text> { helpers.causes(filled(source)) }

test "text in a float that nothing holds is unknown" {
  floated = `<div style="NAVY"><p style="float:left">Left</p></div>`
  expect verdicts(floated) == [unknown]
  expect causes(floated) == ["float: left (2)"]

  aligned = `<div style="NAVY"><table align="left"><tr><td>Left</td></tr></table></div>`
  expect verdicts(aligned) == [unknown]
  expect causes(aligned) == [`align="left" (2)`]
}

test "a float passes if it's held in, or has a solid background" {
  expect verdicts(`<div style="NAVY;overflow:hidden"><p style="float:left">Left</p></div>`)
    == [on_navy]
  expect verdicts(
    `<div style="NAVY"><p style="float:left">Left</p><div style="clear:both"></div></div>`
  ) == [on_navy]
  expect verdicts(`<div style="NAVY"><p style="float:left;background:#000">Left</p></div>`)
    == [on_black]
}

test "text may overflow a fixed height, but not a cell's" {
  fixed = `<div style="NAVY;height:20px">One<br>Two</div>`
  expect verdicts(fixed) == [unknown, unknown]
  expect causes(fixed) == ["height: 20px (4)"]
  expect verdicts(`<table><tr><td style="NAVY;height:20px">One<br>Two</td></tr></table>`)
    == [on_navy, on_navy]
}

test "text that's moved is unknown, and text that's indented isn't" {
  source = `<div style="NAVY"><p style="@">Out</p></div>`
  expect verdicts(source.replace("@", "margin-left:-200px")) == [unknown]
  expect causes(source.replace("@", "margin-left:-200px")) == ["margin-left: -200px (2)"]
  expect verdicts(source.replace("@", "position:relative;top:100px")) == [unknown]
  expect causes(source.replace("@", "position:relative;top:100px")) == ["top: 100px (2)"]
  expect verdicts(source.replace("@", "margin-left:.5in;text-indent:-.25in")) == [on_navy]
}

test "text can't leave the page" {
  expect verdicts(`<p style="float:left;margin-left:-5pt;height:20px;color:#949494">Plain</p>`)
    == ["Below target, 3.03:1 / Passes, 5.85:1"]
}
