// Steps that many of the page's tests begin with.
import test_tabs { BrowserTab, open_tab }

pub fn open_blank() -> BrowserTab {
  tab = open_tab("/")
  tab.click("Start a new record")
  tab
}

pub fn open_example() -> BrowserTab {
  tab = open_tab("/")
  tab.click("Explore an example")
  tab
}
