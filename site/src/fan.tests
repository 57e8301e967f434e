// The colors and ratios here were worked out separately, from WCAG's formula.
import test_tabs { css, open_tab }
import ./page_helpers { open_with }

with test_tabs

test "a click fans out the layers behind a run, on either theme" {
  tab = open_tab("/")
  tab.click(css(".light .run", text: "Unlabeled crates will be recycled."))
  expect tab.texts(css(".leaf h3"))
    == ["Page", "<div> 18% tint", "<div> 40% tint", "<span> 25% tint", "Text from <span>"]
  expect tab.texts(css(".leaf code")).last() == "color: #c00000"
  expect tab.texts(css(".outcome")) == ["#ffffff", "#d1e7f7", "#e3d794", "#e5a678", "#c00000"]
  expect tab.texts(css(".verdict p"))
    == ["3.09:1", "Below its target of 4.50:1", "16px, which is normal text"]

  tab.click("Dark 1.03:1")
  expect tab.texts(css(".outcome")) == ["#16181d", "#12293e", "#716625", "#8f5025", "#c00000"]
  expect tab.texts(css(".dark .run.selected")) == ["Unlabeled crates will be recycled."]
}

test "text over a gradient is unknown" {
  tab = open_tab("/")
  tab.click(css(".dark .run.unknown"))
  expect tab.texts(css(".outcome")) == ["#16181d", "unknown", "#ffffff"]
  expect tab.texts(css(".verdict p"))
    == ["Unknown", "Check by eye. It needs 3.00:1", "32px bold, which is large text"]
}

test "the keyboard opens the layers, and closing them gives the focus back" {
  tab = open_tab("/")
  gray = css(".light .run", text: "This gray misses its target by a hair.")
  tab.press_in(gray, "enter")
  expect tab.texts(css(".ratio")) == ["4.47:1"]
  tab.click("Close the layers")
  expect tab.count(css(".tracer")) == 0 and tab.is_focused(gray)
}

test "the chips show what's covered, faded and overridden" {
  tab = open_with("""
    <div style="background:url(a);color:red"><p style="background:#fff">
    <b style="opacity:.8;background:#00f3;color:#000">a
    """)
  tab.click(css(".dark .run"))
  expect tab.texts(css(".leaf h3"))
    == ["Page", "<div> covered", "<p> solid", "<b> fades to 80%", "<b> 20% tint", "Text from <b>"]
  expect tab.texts(css(".outcome"))
    == ["#16181d", "unknown", "#ffffff", "#ffffff", "#d6d6ff", "#333333"]
  expect tab.texts(css(".leaf del")) == ["color: red"]
  expect tab.attribute(css(".leaf:nth-child(5) .swatch span"), "style")
    == "background-color: rgba(0, 0, 255, 0.2);"
}

test "the fan shows where text may have left its background" {
  tab = open_with(`<div style="background:navy;color:#fff;height:20px">One<br>Two</div>`)
  tab.click(css(".light .run.hatched", text: "Two"))
  expect tab.texts(css(".leaf code")) == ["background: navy", "height: 20px", "color: #fff"]
  expect tab.texts(css(".leaf.blamed code")) == ["height: 20px"]
  expect tab.texts(css(".outcome")) == ["#ffffff", "#000080", "unknown", "#ffffff"]
}
