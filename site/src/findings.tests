import test_tabs { css, open_tab }
import ./page_helpers { open_with }

with test_tabs

test "the sample's findings are grouped by their declarations" {
  tab = open_tab("/")
  expect tab.texts(css(".group .name code")) == [
    "opacity: 0.45",
    "color: black",
    "color: #c00000",
    `color="#00b050"`,
    "color: #777",
    "color: #a6a6a6",
    "background: yellow",
    "background: linear-gradient(120deg, #0f766e, #fbbf24)",
  ]
  expect tab.texts(css(".heading b")) == ["4", "3", "2", "2", "2", "1", "1", "2"]
  expect tab.texts(css(".name small"))[..2]
    == ["Below target: 2 on light, 2 on dark", "Below target: 3 on dark"]
  expect tab.texts(css(".findings header p"))
    == ["17 findings in 8 groups. Click one, or any text, to trace it."]
}

test "opening a group lists its runs, and traces the first" {
  tab = open_tab("/")
  tab.click(css(".heading code", text: `color="#00b050"`))
  expect tab.texts(css(".member .words")) == ["February 25", "February 26"]
  expect tab.texts(css(".member .figure")) == ["2.86:1", "2.86:1"]
  expect tab.texts(css(".light .run.selected")) == ["February 25"]
  expect tab.texts(css(".run.related")) == ["February 25", "February 26"]

  tab.click(css(".member .words", text: "February 26"))
  expect tab.texts(css(".tracer q")) == ["February 26"]

  tab.click(css("#open-group .heading"))
  expect tab.count(css(".member, .tracer, .related")) == 0
}

test "clicking a run opens its group, unless it passes" {
  tab = open_tab("/")
  tab.click(css(".dark .run", text: "have to be renewed"))
  expect tab.texts(css("#open-group .name code")) == ["background: yellow"]
  expect tab.texts(css(".leaf.blamed code")) == ["background: yellow"]

  tab.click(css(".light .run", text: "have to be renewed"))
  expect tab.count(css("#open-group, .blamed")) == 0
  expect tab.texts(css(".ruling")) == ["Meets its target of 4.50:1"]
}

test "a remedy does what it says, to the HTML that's copied, and can be undone" {
  tab = open_with(`<p style="color:#000;margin:0">a<b>b</b></p><p style="color:#aaa">c</p>`)
  tab.click(css(".heading code", text: "color: #000"))
  expect tab.texts(css(".remedy small")) == ["Clears 2, adds none"]

  tab.click("Remove it")
  expect tab.texts(css(".run.below")) == ["c"]
  tab.click("Copy HTML")
  expect tab.copied() == `<p style="margin:0">a<b>b</b></p><p style="color:#aaa">c</p>`

  tab.click("Undo")
  expect tab.texts(css(".run.below")) == ["c", "a", "b"]
}

test "a remedy keeps what was typed after its group was opened" {
  tab = open_with(`<p style="color:#000">a</p>`)
  tab.click(css(".heading"))
  tab.click("HTML")
  tab.type("Article HTML", `<hr><p style="color:#000">typed</p>`)
  tab.click("Remove it")
  expect tab.value("Article HTML") == "<hr><p>typed</p>"
}

// The claims end at `for_group`, so this checks what the page gives it, and does with its answer.
test "a remedy's counts follow the settings, and are what happens" {
  tab = open_with(`<p style="background:#000">a<b style="color:#888">b</b></p>`)
  tab.click(css(".heading code", text: "background: #000"))
  expect tab.texts(css(".remedy button")).last() == "Remove it"
  expect tab.texts(css(".remedy small")).last() == "Clears 1, but adds 1"
  tab.click("Remove it")
  expect tab.texts(css(".run.below")) == ["b"]
  tab.click("Undo")
  expect tab.texts(css(".run.below")) == ["a"]

  // As large text, the gray passes on white too.
  tab.click(css(".heading code", text: "background: #000"))
  tab.click("Site themes")
  tab.type("Base text size, in pixels", "24")
  tab.press("enter")
  expect tab.texts(css(".remedy button")).first() == "Remove it"
  expect tab.texts(css(".remedy small")).first() == "Clears 1, adds none"
  tab.click("Site themes")
  tab.click("Remove it")
  expect tab.texts(css(".run.below")) == []
}

test "an edit that makes a finding worse warns of it, and comes after one that doesn't" {
  tab = open_with(`<div style="background:#777"><span style="color:#fff">White</span> plain</div>`)
  expect tab.texts(css(".heading b")) == ["4"]
  tab.click(css(".heading"))
  expect tab.texts(css(".remedy button")) == ["Add color: #000000", "Remove it"]
  expect tab.texts(css(".remedy small"))
    == ["Clears 2, adds none", "Clears 3, adds none, but worsens 1"]
  expect tab.texts(css(".remedy .danger")) == ["Clears 3, adds none, but worsens 1"]

  tab.click("Remove it")
  tab.click(css(".heading"))
  expect tab.texts(css(".member .figure")) == ["1.00:1"]
}

test "a pasted body gives the article nothing, and is copied as it was" {
  source = `<body bgcolor="navy" style="font-size:24px"><p style="color:#fff">Hello</p></body>`
  tab = open_with(source)
  expect tab.texts(css(".group .name code")) == ["color: #fff"]
  tab.click(css(".heading"))
  expect tab.texts(css(".verdict p"))
    == ["1.00:1", "Below its target of 4.50:1", "16px, which is normal text"]
  expect tab.texts(css(".leaf h3")) == ["Page", "Text from <p>"]
  tab.click("Dark 17.75:1")
  expect tab.texts(css(".ruling")) == ["Meets its target of 4.50:1"]

  tab.click("Copy HTML")
  expect tab.copied() == source
  tab.click(css(".heading"))
  tab.click("Remove it")
  tab.click("Copy HTML")
  expect tab.copied() == source.replace(` style="color:#fff"`, "")
}
