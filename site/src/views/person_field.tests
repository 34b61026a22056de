// Whom the keys pick in "Who declines" and "Whose name".
import test_tabs { BrowserTab, css }
import ./helpers { go_to, holder, members, open_example, read, reserves, sign_record }

with test_tabs

// Johanna Thiele has seat 1, and Hanna Thiele is the last reserve.
fn open_with_two_thieles() -> BrowserTab {
  tab = open_example()
  go_to(tab, "Lists")
  tab.type("Name of no. 1 on list 1", "Johanna Thiele")
  sign_record(tab)
  tab
}

test "Enter in the empty field declines for nobody" {
  tab = open_with_two_thieles()
  tab.click("Who declines")
  for _ in 0..2 { tab.press("enter") }
  expect tab.count(css(".decline")) == 0 and tab.value("Who declines") == ""
}

test "Enter corrects the person whose whole name was typed, and not one whose name contains it" {
  tab = open_with_two_thieles()
  for (name, typed) in [
    ("Hanna Thiele", "Hanna Thiele-Roth"), ("Hanna Thiele-Roth", "Hanna Thiele"),
  ] {
    tab.type("Whose name", name)
    tab.press("enter")
    tab.type("The right name", typed)
    tab.press("enter")
    expect reserves(tab).last() == typed and holder(tab, 1) == "Johanna Thiele"
  }
}

test "Enter declines for the person whose whole name was typed, and then for nobody" {
  tab = open_with_two_thieles()
  elected = members(tab)
  for _ in 0..2 {
    tab.type("Who declines", "Hanna Thiele")
    for _ in 0..2 { tab.press("enter") }
    expect read(tab, ".decline h3") == ["1. Hanna Thiele"] and members(tab) == elected
    expect not reserves(tab).has("Hanna Thiele")
  }
}
