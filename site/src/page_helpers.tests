import test_tabs { BrowserTab, css, open_tab }

pub fn open_with(source: Str) -> BrowserTab {
  tab = open_tab("/")
  tab.click("Paste an article")
  tab.type(css(".paste-box"), source)
  tab.click("Check it")
  tab
}
