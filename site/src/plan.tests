import ./helpers { verdicts, with_pairs }
import ./settings { Settings }

const sample: Str = embed "sample.html"

// `skipped` has the places of the rows that are unticked.
fn plan_for(source: Str, chosen: Settings = Settings {}, skipped: [Int] = []) -> Plan {
  survey = Survey(source, Audit.of(source, chosen), chosen)
  full = Plan(survey, Set())
  Plan(survey, Set.of(skipped.map(index => full.rows[index].shift)))
}

fn totals(plan: Plan) -> Text {
  ([plan.summary()] + plan.reasons().map(it => "{it.1} {it.0.name}")).join("; ")
}

fn listed(plan: Plan) -> List<Text> {
  plan.rows.map(it => "{it.runs.size} {it.shift.from.light} to {it.fix.dye.css else "the site's"}")
}

test "the sample has four rows, and six if it can use pairs" {
  single = plan_for(sample)
  expect listed(single).size == 4 and listed(single)[0] == "3 #000000 to the site's"
  expect totals(single) == "Clears 7, leaves 10; 2 unknown; 4 needs_pair; 4 no_color"

  paired = plan_for(sample, chosen: with_pairs)
  expect listed(paired) == [
    "3 #000000 to the site's",
    "2 #00b050 to light-dark(#00892a, #00b050)",
    "1 #a6a6a6 to the site's",
    "1 #c00000 to light-dark(#8f0000, #ffd1bf)",
    "1 #1f2328 to #1f2328",
    "1 #777777 to #747474",
  ]
  expect totals(paired) == "Clears 11, leaves 6; 2 unknown; 4 no_color"
}

test "the sample repeated 100 times clears 100 times as many" {
  set_time_limit(120s)
  expect plan_for(sample.repeat(100), chosen: with_pairs).summary() == "Clears 1,100, leaves 600"
}

test "nested colors are removed, and spellings of one color share a row" {
  plan = plan_for(
    `<div style="color:#000"><p style="color:black"><span style="color:#111">a</span></p></div>`
      + `<p style="color:windowtext">b</p><font color="#000000">c</font>`
  )
  expect plan.rows.map(it => it.runs) == [[1, 2], [0]]
  expect totals(plan) == "Clears 3, leaves 0"
  expect plan.source == "<div><p><span>a</span></p></div><p>b</p><font>c</font>"
}

test "text that inherited a removed color keeps it, even if it's unknown" {
  plan = plan_for(
    `<p style="color:black">Plain <span style="background:yellow">marked</span>`
      + `<span style="background:url(a.png)">pictured</span></p>`
  )
  expect totals(plan) == "Clears 1, leaves 2; 2 unknown"
  expect verdicts(plan.source) == [
    "Passes, 15.79:1 / Passes, 14.46:1",
    "Passes, 19.55:1 / Passes, 19.55:1",
    "Unknown / Unknown",
  ]
  expect plan.source.contains(`<span style="color: black; background:url(a.png)">pictured`)
}

test "hidden and blank text isn't fixed, and doesn't put the runs after it out of step" {
  unseen = `<i hidden>Draft</i><i style="font-size:0">Note</i><i>&nbsp;</i>`
  plan =
    plan_for(`<p style="color:#000">` + unseen + `One <b style="background:yellow">Two</b></p>`)
  expect totals(plan) == "Clears 1, leaves 0"
  expect verdicts(plan.source)
    == ["Passes, 15.79:1 / Passes, 14.46:1", "Passes, 19.55:1 / Passes, 19.55:1"]
  expect plan.source.contains(unseen)
}

const late_and_done = `<p style="color:#c00000">Late</p><font color="#00b050">Done</font>`

test "red and green need pairs, and get them if the site sets color-scheme" {
  single = plan_for(late_and_done)
  expect (listed(single), totals(single)) == ([], "Clears 0, leaves 2; 2 needs_pair")
  expect not single.can_apply()

  paired = plan_for(late_and_done, chosen: with_pairs)
  expect paired.source
    == `<p style="color: light-dark(#c00000, #ec4334)">Late</p>`
      + `<font style="color: light-dark(#00892a, #00b050)">Done</font>`
  expect verdicts(paired.source, chosen: with_pairs)
    == ["Passes, 6.47:1 / Passes, 4.58:1", "Passes, 4.55:1 / Passes, 6.19:1"]
  expect verdicts(paired.source)[0] == "Unknown / Unknown"
}

test "an unticked row's tag stays as it's written" {
  plan = plan_for(late_and_done, chosen: with_pairs, skipped: [1])
  expect totals(plan) == "Clears 1, leaves 1; 1 unticked"
  expect plan.source.ends_with(`<font color="#00b050">Done</font>`)
  expect plan_for(late_and_done, chosen: with_pairs, skipped: [0, 1]).source == late_and_done
}

test "blacked-out text is uncovered, unless its row is unticked" {
  price = `<span style="background:#000;color:#000">Price</span>`
  source = `<p>` + price + ` <span style="color:#ccc">Late</span></p>`
  full = plan_for(source)
  expect listed(full) == ["1 #000000 to #777777", "1 #cccccc to the site's"]
  expect totals(full) == "Clears 3, leaves 0"
  expect verdicts(full.source)[0] == "Passes, 4.68:1 / Passes, 4.68:1"

  partial = plan_for(source, skipped: [0])
  expect totals(partial) == "Clears 1, leaves 2; 2 unticked"
  expect partial.source.contains(price)
}

test "one color is taken before a pair" {
  source = `<h1 style="color:#1f497d">Plan</h1><p><a href="/" style="color:#1155cc">Link</a></p>`
    + `<p style="background:#1f3864"><a href="/">Menu</a></p>`
  plan = plan_for(source, chosen: each(Settings {}, with_pairs))
  expect totals(plan) == "Clears 3, leaves 0"
  expect listed(plan) == ["1 #1f497d to #3d679e", "1 #1155cc to the site's", "1 #0b57d0 to #8ab4f8"]
  expect verdicts(plan.source) == [
    "Passes, 5.78:1 / Passes, 3.07:1",
    "Passes, 6.38:1 / Passes, 8.42:1",
    "Passes, 5.51:1 / Passes, 5.51:1",
  ]
}

test "a pair can't be used under the article's own scheme" {
  source = `<div style="color-scheme:light"><p style="color:#c00000">Late</p>`
    + `<p style="color:light-dark(#000, #fff)">X</p></div>`
  plan = plan_for(source, chosen: with_pairs)
  expect (listed(plan), totals(plan)) == ([], "Clears 0, leaves 3; 2 unknown; 1 needs_pair")
}

test "text under the article's own scheme joins no pair's row, even one that's unticked" {
  source = `<p style="color:#c00000">a<b style="color-scheme:light">b`
  expect totals(plan_for(source, chosen: with_pairs)) == "Clears 1, leaves 1; 1 needs_pair"
  expect totals(plan_for(source, chosen: with_pairs, skipped: [0]))
    == "Clears 0, leaves 2; 1 unticked; 1 needs_pair"
}

test "the site's own colors on the bare page are left to the site" {
  plan = plan_for(`<p><a href="/">Link</a></p>`, chosen: Settings { targets: settings.level_aaa })
  expect (listed(plan), totals(plan)) == ([], "Clears 0, leaves 1; 1 site")
}

test "a run takes its next fix if other text prevents the site's color" {
  source = `<div style="color:#111"><h1>a</h1><p>b</p><p style="color:var(--a)">c`
  expect listed(plan_for(source)) == ["1 #111111 to #666666"]
  expect totals(plan_for(source)) == "Clears 1, leaves 3; 2 unknown; 1 needs_pair"
}

test "a variable prevents a color's removal only if it has no fallback" {
  source = `<p style="color:#000">One <b style="color:var(--x, #c00000)">Two</b></p>`
  with_fallback = plan_for(source)
  expect totals(with_fallback) == "Clears 1, leaves 2; 2 unknown"
  expect with_fallback.source == `<p>One <b style="color:var(--x, #c00000)">Two</b></p>`

  bare = plan_for(source.replace(", #c00000", ""))
  expect (listed(bare), totals(bare)) == ([], "Clears 0, leaves 3; 2 unknown; 1 needs_pair")
}

test "a run that can be neither recolored nor wrapped is left, and the rest are fixed" {
  tail = each("a</i>b", "a</")
  plan = plan_for(`<p style="color:#000">c<p style="color:navy;background:currentcolor">` + tail)
  expect totals(plan) == "Clears 1, leaves 2; 2 markup"
}

test "a fix that would change another run is given up, and those far from it aren't" {
  // Of four tags that have become alike, a browser reopens only three, so "e" would be smaller.
  unclosed = ["0", "1", "2", "3"].map(it => "<big style='color:#00000{it}'>").join("")
  plan = plan_for(`<p style="color:#000">a<p>b<p>c<p>` + unclosed + "d<p><mark>e")
  expect listed(plan) == ["1 #000000 to the site's", "1 #000003 to #5d6678"]
  expect totals(plan) == "Clears 2, leaves 0"
}

test "a size that overflows doesn't stop the plan" {
  plan = plan_for(`<p style="font-size:1e308em;color:#000">a<b style="font-size:0em">b`)
  expect totals(plan) == "Clears 1, leaves 0"
}

test "a tag that a line break carries around a table isn't given a color" {
  source = `<p style="background:yellow"><b>Note</p>` + "\n<table><tr><td>Cell</table>"
  found = plan_for(source)
  expect totals(found) == "Clears 1, leaves 0"
  expect found.source == source.replace(`style="background`, `style="color: #1f2328; background`)
  expect verdicts(found.source)
    == ["Passes, 14.71:1 / Passes, 14.71:1", "Passes, 15.79:1 / Passes, 14.46:1"]
}
