import test_tabs { css }
import ./page_helpers { open_with }

with test_tabs

// On white, #777 is 4.478:1.
const grays = `<div style="color:#777"><h1>Large</h1><p>Small</p></div>`

test "the underlines follow the targets, which are kept" {
  tab = open_with(grays)
  expect tab.texts(css(".light .run.below")) == ["Small"]
  tab.click("AAA")
  tab.reload()
  expect tab.texts(css(".light .run.below")) == ["Large", "Small"]
  expect (tab.value("Normal text"), tab.value("Large text")) == ("7.00", "4.50")

  tab.type("Large text", "4")
  tab.press("enter")
  expect tab.texts(css(".light .run.below")) == ["Small"]
  expect tab.attribute("AAA", "aria-pressed") == "false"
}

test "a ratio that would round up to the target is below it" {
  tab = open_with(grays)
  tab.type("Normal text", "4.47")
  tab.press("enter")
  expect tab.texts(css(".light .run.below")) == []
  tab.type("Normal text", "4.48")
  tab.press("enter")
  expect tab.texts(css(".light .run.below")) == ["Small"]
}

test "a target that makes no sense changes nothing" {
  tab = open_with(grays)
  for mistake in ["", "0.5", "22", "high", "4.474"] {
    tab.type("Normal text", mistake)
    tab.click(css(".light .run.below"))
    expect tab.texts(css(".ruling")) == ["Below its target of 4.50:1"]
    expect tab.value("Normal text") == "4.50"
  }
}

test "the site's own colors and size are what an article inherits" {
  tab = open_with(`<p style="color:#000">Black</p><p style="color:#777">Gray</p>`)
  tab.click("Site themes")
  tab.type("Dark page", "#eeeeee")
  expect tab.texts(css(".dark .run.below")) == ["Gray"]
  tab.type("Base text size, in pixels", "24")
  tab.press("enter")
  expect tab.texts(css(".run.below")) == []
  tab.click("Reset the themes")
  expect tab.texts(css(".dark .run.below")) == ["Black", "Gray"]
}

test "each theme's text and links have their own colors" {
  tab = open_with(`Plain <a href="/">Link</a>`)
  tab.click("Site themes")
  tab.type("Light text", "#cccccc")
  tab.type("Dark links", "#0000ee")
  expect tab.texts(css(".light .run.below")) == ["Plain"]
  expect tab.texts(css(".dark .run.below")) == ["Link"]
}

const scheme_box = "The site sets color-scheme"

test "once the site sets color-scheme, pairs show in the previews and the fan" {
  tab = open_with(`<p style="background:light-dark(#eee, #222);color:light-dark(#777, #aaa)">A`)
  expect tab.count(css(".run.unknown")) == 2
  tab.click("Site themes")
  expect not tab.is_checked(scheme_box)
  tab.click(scheme_box)
  tab.reload()
  expect tab.attribute(css(".light .part"), "style") == "background-color: rgb(238, 238, 238);"
  expect tab.attribute(css(".dark .part"), "style") == "background-color: rgb(34, 34, 34);"
  tab.click(css(".light .run.below"))
  expect tab.texts(css(".outcome")) == ["#ffffff", "#eeeeee", "#777777"]
  tab.click(css(".dark .run.passes"))
  expect tab.texts(css(".outcome")) == ["#16181d", "#222222", "#aaaaaa"]
}

test "settings that were saved before there was a checkbox still load" {
  tab = open_with(grays)
  saved = `{"site":{"light":{"page":"#ffffff","text":"#1f2328","link":"#0b57d0"},`
    + `"dark":{"page":"#101010","text":"#e6e8eb","link":"#8ab4f8"},"base_pixels":16},`
    + `"targets":{"normal":7.00,"large":4.50}}`
  tab.store(:local, "settings", saved)
  tab.reload()
  tab.click("Site themes")
  expect (tab.value("Normal text"), tab.value("Dark page")) == ("7.00", "#101010")
  expect not tab.is_checked(scheme_box)
}
