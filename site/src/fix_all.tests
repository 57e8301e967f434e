import test_tabs { BrowserTab, css, open_tab }
import ./page_helpers { open_with }

with test_tabs

const late_and_done = `<p style="color:#c00000">Late</p><font color="#00b050">Done</font>`
const second_box = ".step + .step input"

fn toggle_pairs(tab: BrowserTab) {
  tab.click("Site themes")
  tab.click("The site sets color-scheme")
  tab.press("escape")
}

fn totals(tab: BrowserTab) -> List<Text> { tab.texts(css(".total, .totals li")) }

fn source_in(tab: BrowserTab) -> Text { tab.stored(:session, "article") else "" }

test "the sample's plan gives each row's colors, runs and looks, and changes nothing yet" {
  tab = open_tab("/")
  tab.click("Fix all")
  expect tab.texts(css(".colors")) == [
    "#000000 → the site's color (#1f2328 on light, #e6e8eb on dark)",
    "#a6a6a6 → the site's color (#1f2328 on light, #e6e8eb on dark)",
    "#1f2328 on light, #e6e8eb on dark → #1f2328",
    "#777777 → #747474",
  ]
  expect tab.texts(css(".shift small")) == ["3 runs", "1 run", "1 run", "1 run"]
  expect tab.texts(css(".look .words"))[4..8].all(it => it.starts_with("Priya Nair"))
  expect tab.texts(css(".look figcaption"))[..4] == [
    "Light, before 21.00:1",
    "Light, after 15.79:1",
    "Dark, before 1.18:1",
    "Dark, after 14.46:1",
  ]
  expect totals(tab)
    == ["Clears 7, leaves 10", "unknown: 2", "needs a pair: 4", "no color passes: 4"]

  tab.click("Cancel")
  expect source_in(tab) == desk.sample and tab.is_disabled("Undo")
}

test "a row's words are drawn in the colors that they have before and after" {
  tab = open_with(`<p style="background:yellow">a`)
  tab.click("Fix all")
  styles = [3, 4].map(it => tab.attribute(css(".look:nth-child({it}) .words"), "style") else "")
  expect styles[0].starts_with("color: rgb(230, 232, 235); background-color: rgb(255, 255, 0)")
  expect styles[1].starts_with("color: rgb(31, 35, 40); background-color: rgb(255, 255, 0)")
}

test "Apply is one step of Undo" {
  tab = open_tab("/")
  toggle_pairs(tab)
  tab.click("Fix all")
  expect totals(tab) == ["Clears 11, leaves 6", "unknown: 2", "no color passes: 4"]
  tab.click("Apply")
  expect tab.count(css("dialog")) == 0 and tab.count(css(".run:is(.below, .unknown)")) == 6
  tab.click("Undo")
  expect source_in(tab) == desk.sample and tab.is_disabled("Undo")
}

test "Apply is disabled while there's no row, or none is ticked" {
  set_time_limit(120s)
  tab = open_with(late_and_done)
  tab.click("Fix all")
  expect totals(tab) == ["Clears 0, leaves 2", "needs a pair: 2"]
  expect tab.is_disabled("Apply") and tab.has_text(css(".totals"), "say so in Site themes")
  tab.click("Cancel")

  toggle_pairs(tab)
  tab.click("Fix all")
  expect not tab.is_disabled("Apply")
  tab.click(css(second_box))
  tab.click(css(".step:has(+ .step) input"))
  expect totals(tab) == ["Clears 0, leaves 2", "unticked: 2"] and tab.is_disabled("Apply")
  tab.click(css(second_box))
  expect totals(tab) == ["Clears 1, leaves 1", "unticked: 1"]
  tab.click("Cancel")

  tab.click("Fix all")
  expect totals(tab) == ["Clears 2, leaves 0"]
}

test "the plan works by keyboard" {
  tab = open_with(late_and_done)
  toggle_pairs(tab)
  tab.press_in("Fix all", "enter")
  tab.press("escape")
  expect tab.count(css("dialog")) == 0 and tab.is_focused("Fix all")

  for key in ["enter", "tab", "tab", "space"] { tab.press(key) }
  expect totals(tab) == ["Clears 1, leaves 1", "unticked: 1"]
  for key in ["tab", "tab", "enter"] { tab.press(key) }
  expect source_in(tab) == late_and_done.replace(":#c00000", ": light-dark(#c00000, #ec4334)")
  expect tab.is_focused(css("#findings-title"))

  toggle_pairs(tab)
  expect tab.texts(css(".run.unknown")) == ["Late", "Late"]
}

test "the plan fits a phone, with its total and its buttons in view" {
  tab = open_tab("/")
  tab.resize(320, 568)
  tab.click("Fix all")
  expect not tab.overflows_horizontally(css(".steps"))
  for target in [css("dialog"), css(".total"), css("dialog .primary")] {
    box = tab.bounding_box(target)
    expect box.x >= 0.0 and box.x + box.width <= 320.0
    expect box.y >= 0.0 and box.y + box.height <= 568.0
  }
}

test "no shortcut or paste changes the article behind the plan" {
  tab = open_with(late_and_done)
  tab.click("Fix all")
  tab.press("control+z")
  tab.paste("Cancel", "<p>Plain")
  expect source_in(tab) == late_and_done
}

test "there's nothing to fix in an article with no findings" {
  expect open_with("<p>Plain").is_disabled("Fix all")
}

test "Tab reaches the rows of a long plan that weren't drawn at first" {
  set_time_limit(120s)
  tab = open_with(
    List.filled_by(40, level => "<p style='color:rgb({level},{level},{level})'>a").join("")
  )
  tab.click("Fix all")
  expect tab.is_focused(css(".steps"))
  for _ in 0..40 { tab.press("tab") }
  tab.press("space")
  tab.click("Apply")
  expect source_in(tab) == "<p>a".repeat(39) + "<p style='color:rgb(39,39,39)'>a"
}

test "Fix all clears the text in an unclosed tag, and leaves the table after it alone" {
  tab = open_with(`<p style="background:yellow"><b>Note</p>` + "\n<table><tr><td>Cell</table>")
  expect tab.texts(css(".run:not(.passes)")) == ["Note"]
  tab.click("Fix all")
  expect totals(tab) == ["Clears 1, leaves 0"]
  tab.click("Apply")
  expect tab.count(css(".run:not(.passes)")) == 0
  expect tab.attribute(css(".light .run", text: "Cell"), "data-tip") == "Passes, 15.79:1"
  expect tab.attribute(css(".dark .run", text: "Cell"), "data-tip") == "Passes, 14.46:1"
}
