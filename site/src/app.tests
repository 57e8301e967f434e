import test_tabs { css, open_tab }
import ./page_helpers { open_with }

with test_tabs

test "the page opens on a sample, with its hard-to-read runs underlined" {
  tab = open_tab("/")
  expect tab.texts(css(".light .run.below")) == [
    "Priya Nair, Facilities · 3 minute read",
    "Unlabeled crates will be recycled.",
    "February 25",
    "February 26",
    "This gray misses its target by a hair.",
    "Questions? Write to",
    "the Facilities desk",
  ]
  expect tab.texts(css(".dark .run.unknown")) == ["Hello, Harbor Street"]
  expect tab.texts(css(".light .score li")) == ["7 below target", "1 unknown", "19 passing"]
  expect tab.texts(css(".dark .score li")) == ["8 below target", "1 unknown", "18 passing"]
}

test "README.md's example runs as it's shown" {
  tab = open_tab("/")
  tab.paste(css(".top h1"), """
    <p style="color:#c00000">Late</p>
    <p>On time</p>
    <p style="background:url(a.png)">Welcome</p>
    """)
  expect tab.has_text(css(".findings header p"), "3 findings in 2 groups.")
  expect tab.texts(css(".dark .run.below")) == ["Late"] and tab.count(css(".run.below")) == 1
  expect tab.texts(css(".run.unknown")) == ["Welcome", "Welcome"]

  tab.click("Copy report")
  expect tab.copied() == """
    Contrast report: 3 findings in 2 groups.

    color: #c00000
    - Dark theme: "Late" is 2.7:1, and needs 4.5:1.

    background: url(a.png)
    - Light theme: "Welcome" has to be checked by eye.
    - Dark theme: "Welcome" has to be checked by eye.
    """

  tab.click(css(".heading code", text: "color: #c00000"))
  expect tab.texts(css(".ratio, .ruling")) == ["2.74:1", "Below its target of 4.50:1"]
  expect tab.texts(css(".remedy small")) == ["Clears 1, adds none"]
  tab.click("Remove it")
  expect tab.texts(css(".run.passes")) == ["Late", "On time", "Late", "On time"]
}

test "a theme's bar is divided as its runs are" {
  tab = open_tab("/")
  expect tab.attribute(css(".dark .shares .below"), "style") == "flex-grow: 8;"
  expect tab.attribute(css(".dark .shares .unknown"), "style") == "flex-grow: 1;"
  expect tab.attribute(css(".dark .shares .passes"), "style") == "flex-grow: 18;"
}

test "the preview draws a run in the colors and size that were measured" {
  tab = open_with(`<p style="background:rgba(255,0,0,.2);color:rgba(0,0,255,.6);font-size:15pt">a`)
  style = tab.attribute(css(".light .run"), "style") else ""
  expect style.starts_with("color: rgb(102, 82, 235); background-color: rgb(255, 204, 204)")
  expect style.contains("font-size: 20px")
  expect tab.attribute(css(".dark .part"), "style") == "background-color: rgb(69, 19, 23);"
}

test "taking the first remedy of each group clears the whole sample" {
  tab = open_tab("/")
  for _ in 0..8 {
    tab.click("Next finding")
    tab.click(css(".remedy:first-child button"))
  }

  expect tab.texts(css(".light .score li")) == ["1 below target", "0 unknown", "26 passing"]

  // Removing the gradient left its white heading on the white page, as its remedy warned.
  tab.click("Next finding")
  tab.click("Remove it")
  expect tab.is_visible("Every run meets its target on both themes.")
}

test "the page fits a phone, and the layers don't cover the chosen run" {
  tab = open_tab("/")
  tab.resize(390, 800)
  tab.click(css(".light .run", text: "Unlabeled crates will be recycled."))
  (run, layers) = (tab.bounding_box(css(".selected")), tab.bounding_box(css(".tracer")))
  expect 0.0 <= run.y and run.y + run.height <= layers.y
  for pane in ["All runs", "HTML", "Preview"] {
    tab.click(pane)
    expect not tab.overflows_horizontally(css("html"))
  }
}

test "clicking and typing at random breaks nothing" {
  set_time_limit(120s)
  open_tab("/").run_random_steps(60)
}
