// A decline whose name has come to stand in another row.
import test_tabs { BrowserTab, css }
import ./helpers {
  decline, go_to, holder, open_signed, read, reopen, reserves, sign_record, withdraw_decline,
}

with test_tabs

// They decline, and the form is then reopened at its lists.
fn open_after(names: [Str]) -> BrowserTab {
  tab = open_signed()
  decline(tab, names)
  reopen(tab)
  go_to(tab, "Lists")
  tab
}

fn swap_vogel_and_yildiz(tab: BrowserTab) {
  tab.type("Name of no. 1 on list 1", "Cem Yıldız")
  tab.type("Name of no. 3 on list 1", "Markus Vogel")
  sign_record(tab)
}

// The step shows a council, a picture of it and a paper to print, and is done. Or else none of
// that.
fn has_council(tab: BrowserTab) -> Bool {
  is_shown = tab.count(css(".present")) == 1
  expect tab.count(css(".chamber, .paper")) == if is_shown { 2 } else { 0 }
  expect tab.is_visible("Print or save as PDF") == is_shown
  expect tab.count(css(".step-number.done")) == if is_shown { 6 } else { 5 }
  is_shown
}

test "a decline doesn't pass to someone else when two names are swapped by typing" {
  tab = open_after(["Markus Vogel"])
  swap_vogel_and_yildiz(tab)
  expect not has_council(tab)

  withdraw_decline(tab, 1, "The rows were swapped")
  decline(tab, ["Markus Vogel"])
  expect has_council(tab) and holder(tab, 1) == "Cem Yıldız" and holder(tab, 6) == "Piotr Nowak"
}

test "someone who declined isn't a reserve again once they're removed and typed in anew" {
  tab = open_after(["Hanna Thiele"])
  tab.click("Remove no. 4 on list 3")
  tab.click("Add a candidate to list 3")
  tab.type("Name of no. 4 on list 3", "Hanna Thiele")
  tab.type("Gender of no. 4 on list 3", "Woman")
  sign_record(tab)
  expect not has_council(tab)
}

test "a name that's new to the form is a mended spelling, and stops nothing" {
  tab = open_after(["Markus Vogel"])
  tab.type("Name of no. 1 on list 1", "Marcus Vogel")
  sign_record(tab)
  expect has_council(tab) and holder(tab, 1) == "Piotr Nowak"
}
