import test_tabs { BrowserTab, css, open_blank_tab, open_tab }
import ./page_helpers { open_with }

with test_tabs

fn copy_report_in(tab: BrowserTab) -> Text {
  tab.click("Copy report")
  tab.copied() else panic("nothing was copied")
}

test "the report has the page's counts, groups and findings, in the page's order" {
  tab = open_tab("/")
  paragraphs = copy_report_in(tab).split_text("\n\n").list().map(it => "{it}")
  expect tab.is_visible("The report is copied.")
  expect paragraphs[0] == "Contrast report: 17 findings in 8 groups."

  titles = tab.texts(css(".name code"))
  expect paragraphs.size == 1 + titles.size
  for i, title in titles {
    tab.click(css(".heading code", text: title))
    (themes, runs) = (tab.texts(css(".member .theme")), tab.texts(css(".member .words")))
    lines = paragraphs[i + 1].lines()
    expect lines[0] == title and lines.size == 1 + runs.size
    for j, run in runs {
      // Only one of these runs has more than eight words.
      words = run.replace(" with your new desk number from the", "…")
      expect lines[j + 1].starts_with("- {themes[j]} theme: \"{words}\" ")
    }
  }
}

test "the report follows the targets, an edit and its Undo" {
  tab = open_with(`<p style="color:#7030a0">Plan</p>`)
  tab.click("AAA")
  first = """
    Contrast report: 1 finding in 1 group.

    color: #7030a0
    - Dark theme: "Plan" is 2.2:1, and needs 7.0:1.
    """
  expect copy_report_in(tab) == first

  tab.click(css(".heading"))
  expect tab.texts(css(".member .figure")) == ["2.21:1"]
  tab.click("Remove it")
  expect copy_report_in(tab) == "Contrast report: no findings."

  tab.click("Undo")
  expect tab.texts(css(".name code")) == ["color: #7030a0"]
  expect copy_report_in(tab) == first
  expect not tab.is_disabled("Redo")
}

test "the report follows a target that has only just been typed" {
  tab = open_with(`<p style="color:#7030a0">Plan</p>`)
  tab.type("Normal text", "2.22")
  expect copy_report_in(tab).ends_with(`"Plan" is 2.2:1, and needs 2.3:1.`)
}

test "the report follows the typing, which is still undone as one step" {
  tab = open_with("<p>Hello</p>")
  tab.click("HTML")
  source = `<style>p{color:red}</style><p>Hello</p>`
  tab.type("Article HTML", source)
  expect copy_report_in(tab)
    == "Contrast report: no findings.\n\nThe article's style sheet wasn't checked."
  expect tab.value("Article HTML") == source

  tab.type("Article HTML", "<p>Goodbye</p>")
  tab.click("Undo")
  expect tab.value("Article HTML") == "<p>Hello</p>"
}

test "there's no report while there's no text to check" {
  tab = open_with("<p>Draft</p>")
  expect not tab.is_disabled("Copy report")
  tab.click("HTML")
  tab.type("Article HTML", each("<p hidden>Draft</p>", "", `<style>p{color:red}</style>`))
  expect tab.is_disabled("Copy report")
}

test "the report is copied by keyboard" {
  tab = open_with("<p>Hello</p>")
  tab.focus("Copy HTML")
  tab.press("tab")
  tab.press(each("enter", "space"))
  expect tab.copied() == "Contrast report: no findings."
  expect tab.is_focused("Copy report")
}

test "the report is copied on a phone" {
  tab = open_blank_tab()
  tab.add_touch_screen()
  tab.resize(320, 568)
  tab.visit("/")
  expect not tab.overflows_horizontally(css("html"))
  tab.tap("Copy report")
  expect tab.is_visible("The report is copied.")
  expect tab.copied()?.starts_with("Contrast report: 17 findings in 8 groups.\n") == true
}
