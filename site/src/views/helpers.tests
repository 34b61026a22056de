// Steps that many of the page's tests begin with.
import test_tabs { BrowserTab, css, open_tab, role }

pub fn open_blank() -> BrowserTab {
  tab = open_tab("/")
  tab.click("Start a new record")
  tab
}

pub fn open_example() -> BrowserTab {
  tab = open_tab("/")
  tab.click("Explore an example")
  tab
}

pub fn go_to(tab: BrowserTab, step: Str) { tab.click(role(:tab, step)) }

pub fn paste_list(tab: BrowserTab, number: Int, name: Str, people: Str) {
  tab.type("Name of list {number}", name)
  tab.click("Paste names into list {number}")
  tab.type("One person to a line, in order", people)
  tab.click(css("dialog button.primary"))
}
