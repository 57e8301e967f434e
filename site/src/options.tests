import test_tabs { css }
import ./page_helpers { open_with }

with test_tabs

// On white, #777 is 4.478:1.
const grays = `<div style="color:#777"><h1>Large</h1><p>Small</p></div>`

test "the underlines follow the targets, which are kept" {
  tab = open_with(grays)
  expect tab.texts(css(".light .run.below")) == ["Small"]
  tab.click("AAA")
  tab.reload()
  expect tab.texts(css(".light .run.below")) == ["Large", "Small"]
  expect (tab.value("Normal text"), tab.value("Large text")) == ("7.00", "4.50")

  tab.type("Large text", "4")
  tab.press("enter")
  expect tab.texts(css(".light .run.below")) == ["Small"]
  expect tab.attribute("AAA", "aria-pressed") == "false"
}

test "a ratio that would round up to the target is below it" {
  tab = open_with(grays)
  tab.type("Normal text", "4.47")
  tab.press("enter")
  expect tab.texts(css(".light .run.below")) == []
  tab.type("Normal text", "4.48")
  tab.press("enter")
  expect tab.texts(css(".light .run.below")) == ["Small"]
}

test "a target that makes no sense changes nothing" {
  tab = open_with(grays)
  for mistake in ["", "0.5", "22", "high", "4.474"] {
    tab.type("Normal text", mistake)
    tab.click(css(".light .run.below"))
    expect tab.texts(css(".ruling")) == ["Below its target of 4.50:1"]
    expect tab.value("Normal text") == "4.50"
  }
}

test "the site's own colors and size are what an article inherits" {
  tab = open_with(`<p style="color:#000">Black</p><p style="color:#777">Gray</p>`)
  tab.click("Site themes")
  tab.type("Dark page", "#eeeeee")
  expect tab.texts(css(".dark .run.below")) == ["Gray"]
  tab.type("Base text size, in pixels", "24")
  tab.press("enter")
  expect tab.texts(css(".run.below")) == []
  tab.click("Reset the themes")
  expect tab.texts(css(".dark .run.below")) == ["Black", "Gray"]
}

test "each theme's text and links have their own colors" {
  tab = open_with(`Plain <a href="/">Link</a>`)
  tab.click("Site themes")
  tab.type("Light text", "#cccccc")
  tab.type("Dark links", "#0000ee")
  expect tab.texts(css(".light .run.below")) == ["Plain"]
  expect tab.texts(css(".dark .run.below")) == ["Link"]
}
