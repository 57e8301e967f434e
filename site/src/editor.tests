import test_tabs { css }
import ./page_helpers { open_with }

with test_tabs

test "the findings follow the typing, which is undone as one step" {
  tab = open_with("<p>a</p>")
  tab.click("HTML")
  tab.type("Article HTML", `<p style="color:#ee">a</p>`)
  tab.type("Article HTML", `<p style="color:#eee">a</p>`)
  expect tab.texts(css(".name code")) == ["color: #eee"]
  tab.click("Copy HTML")
  expect tab.copied() == `<p style="color:#eee">a</p>`

  tab.click("Undo")
  expect tab.value("Article HTML") == "<p>a</p>"
  tab.type("Article HTML", "b")
  expect tab.is_disabled("Redo")
  tab.click("Undo")
  expect tab.value("Article HTML") == "<p>a</p>"
}

test "the chosen run stays chosen until the article's runs shift" {
  tab = open_with(`<p>a<p style="color:#eee">b`)
  tab.click(css(".light .run.below"))
  tab.click("HTML")
  tab.type("Article HTML", `<p>a<p style="color:#000">b`)
  expect tab.texts(css(".ratio")) == ["21.00:1"]
  tab.type("Article HTML", `<p>new<p>a<p style="color:#000">b`)
  expect tab.count(css(".tracer")) == 0
}

test "a paste into the field is only typing" {
  tab = open_with("<p>a</p>")
  tab.click("HTML")
  tab.paste("Article HTML", "<p>b</p>")
  tab.click("Preview")
  expect tab.texts(css(".light .run")).sorted() == ["a", "b"]
}

test "the tags that cause the open group are marked" {
  tab = open_with("<p>é<b\nstyle=color:#000>a</b>\n<i style=color:#ccc>b")
  tab.click(css(".heading code", text: "color: #000"))
  tab.click("HTML")
  expect tab.texts(css(".editor .is-marked")).join("") == "<bstyle=color:#000>"
}
