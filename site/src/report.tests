import ./article
import ./settings { Settings, Targets }

fn report_on(source: Str, targets: Targets = settings.level_aa) -> Text {
  chosen = Settings { targets }
  content = article.read(source, 16)
  results = Audit(content.runs, chosen)
  of(groups.of(results, chosen), results, content.has_style_sheet)
}

fn in_red(texts: [Str]) -> Text {
  texts.map(text => "<p style='color:#c00000'>{text}</p>").join("")
}

test "each group has a blank line, its title and its findings" {
  source = `<p style="color:#c00000">Late</p><p>On time</p><p style="color:#c00000">Overdue</p>`
    + `<p style="color:#a6a6a6">By Facilities</p>`
  expect report_on(source) == """
    Contrast report: 3 findings in 2 groups.

    color: #c00000
    - Dark theme: "Late" is 2.7:1, and needs 4.5:1.
    - Dark theme: "Overdue" is 2.7:1, and needs 4.5:1.

    color: #a6a6a6
    - Light theme: "By Facilities" is 2.4:1, and needs 4.5:1.
    """
}

test "large text has its own target, and unknown text has to be checked by eye" {
  source = `<h1 style="color:#7030a0">Plan</h1><p style="background:url(a.png)">Welcome</p>`
  expect report_on(source) == """
    Contrast report: 3 findings in 2 groups.

    color: #7030a0
    - Dark theme: "Plan" is 2.2:1, and needs 3.0:1.

    background: url(a.png)
    - Light theme: "Welcome" has to be checked by eye.
    - Dark theme: "Welcome" has to be checked by eye.
    """
}

test "a run is given by its first eight words" {
  source = `<p style="background:yellow">Parking permits have to be`
    + "\n   renewed by the end of April</p>"
    + `<p style="background:yellow">Q&amp;A is at ten in the main hall</p>`
  expect report_on(source) == """
    Contrast report: 2 findings in 1 group.

    background: yellow
    - Dark theme: "Parking permits have to be renewed by the…" is 1.1:1, and needs 4.5:1.
    - Dark theme: "Q&A is at ten in the main hall" is 1.1:1, and needs 4.5:1.
    """
}

test "any space or line break separates words" {
  gap = each(" ", "\t", "\r\n", "\u{a0}", "\u{a0} ", " \u{a0} ", "\u{2028}", "\u{3000}")
  expect excerpt(" 1 2 3 4 5 6 7 8 ".replace(" ", gap)) == "1 2 3 4 5 6 7 8"
  expect excerpt("1 2 3 4 5 6 7 8 9".replace(" ", gap)) == "1 2 3 4 5 6 7 8…"
}

test "a group gives five findings at most, and counts the rest" {
  letters = ["a", "b", "c", "d", "e", "f", "g"]
  five = letters[..5].map(it => "\n- Dark theme: \"{it}\" is 2.7:1, and needs 4.5:1.").join("")
  (count, ending) = each((5, ""), (6, "\n- And 1 more."), (7, "\n- And 2 more."))
  expect report_on(in_red(letters[..count]))
    == "Contrast report: {count} findings in 1 group.\n\ncolor: #c00000{five}{ending}"
}

test "large counts have commas" {
  lines = report_on(in_red(["a"]).repeat(1005)).lines().map(line => "{line}")
  expect lines.first() == "Contrast report: 1,005 findings in 1 group."
  expect lines.last() == "- And 1,000 more."
}

test "a style sheet is mentioned last, with or without findings" {
  sheet = `<style>p{color:red}</style>`
  warning = "\n\nThe article's style sheet wasn't checked."
  expect report_on("<p>Hello</p>") == "Contrast report: no findings."
  expect report_on("{sheet}<p>Hello</p>") == "Contrast report: no findings.{warning}"
  expect report_on(sheet + in_red(["a"])) == report_on(in_red(["a"])) + warning
}

// On white, #777 is 4.47 and #767676 is 4.54.
test "a ratio just below its target never seems to meet it" {
  expect report_on(`<p style="color:#777">a`).contains(`"a" is 4.4:1, and needs 4.5:1.`)
  expect report_on(`<p style="color:#767676">a`, targets: Targets { normal: 4.55, large: 3.00 })
    .contains(`- Light theme: "a" is 4.5:1, and needs 4.6:1.`)
}

test "a title is one line, however its declaration was written" {
  source = "<p style='background: linear-gradient(\n    red,\n\n    blue)'>a"
  expect report_on(source).contains("\n\nbackground: linear-gradient( red, blue)\n- Light theme")
}
