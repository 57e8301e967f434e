// The ratios here were worked out separately, from WCAG's formula.
import test_tabs { css }
import ./page_helpers { open_with }

with test_tabs

test "each run has one row, with a result for each theme" {
  tab = open_with(
    `<h2 style="color:#888">Title</h2><p style="color:navy;font-size:10pt">Body<b style="filter:blur(1px)">Odd`
  )
  tab.click("All runs")
  expect tab.texts(css("tbody :is(td, th)")).chunks(6).map(row => row.join(" | ")) == [
    "Title | 1 | 24px bold | 3.00:1 | 3.54:1 | 5.00:1",
    "Body | 2 | 13.33px | 4.50:1 | 16.00:1 | below 1.10:1",
    "Odd | 3 | 13.33px bold | 4.50:1 | Unknown | Unknown",
  ]

  tab.click(css(".result.below"))
  expect tab.texts(css(".tracer.dark q")) == ["Body"]
}

test "each theme's column sorts by its own ratios" {
  tab = open_with(
    `<p style="color:gray">Gray<p style="color:black">Black<p style="color:white">White`
  )
  tab.click("All runs")
  tab.click("Light")
  expect tab.texts(css("tbody tr > :first-child")) == ["White", "Gray", "Black"]
  tab.click("Dark")
  expect tab.texts(css("tbody tr > :first-child")) == ["Black", "Gray", "White"]
}
