import test_tabs { css }
import ./page_helpers { open_with }

with test_tabs

test "the keys go round the findings, group by group" {
  tab = open_with(`<p style="color:#000">a<p style="color:#ccc">b<p style="color:#000">c`)
  for (key, text) in [("p", "b"), ("n", "a"), ("n", "c"), ("n", "b"), ("p", "c")] {
    tab.press(key)
    expect tab.texts(css(".run.selected")) == [text]
  }

  tab.press("escape")
  expect tab.count(css(".tracer")) == 0
}

test "with no findings, there's nowhere to go" {
  tab = open_with("a")
  tab.press("n")
  expect tab.count(css(".tracer")) == 0 and tab.is_disabled("Next finding")
}
