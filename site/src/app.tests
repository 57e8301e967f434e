import test_tabs { css, open_tab }

with test_tabs

test "the page opens on a sample, with its hard-to-read runs underlined" {
  tab = open_tab("/")
  expect tab.texts(css(".light .run.below")) == [
    "Priya Nair, Facilities · 3 minute read",
    "Unlabeled crates will be recycled.",
    "February 25",
    "February 26",
    "This gray misses its target by a hair.",
    "Questions? Write to",
    "the Facilities desk",
  ]
  expect tab.texts(css(".dark .run.unknown")) == ["We're moving to Harbor Street"]
  expect tab.texts(css(".light .score li")) == ["7 below target", "1 unknown", "19 passing"]
  expect tab.texts(css(".dark .score li")) == ["8 below target", "1 unknown", "18 passing"]
}
