import test_tabs { css }
import ./helpers { go_to, open_example }

with test_tabs

test "figures that agree are shown with their sums" {
  tab = open_example()
  go_to(tab, "Ballots")
  expect tab.texts(css(".equation")) == [
    "315 cast ≤ 372 eligible",
    "254 in person + 61 by post = 315 cast",
    "308 valid + 7 spoiled = 315 cast",
  ]
  expect tab.count(css(".checks .failed")) == 0
  expect tab.texts(css(".bar .pale")) == ["84.7% turnout"]
}

test "a miscounted pile fails just its own check, by the right amount" {
  tab = open_example()
  go_to(tab, "Ballots")
  tab.type("Votes for list 2", "130")
  expect tab.texts(css(".failed p")) == [
    "Valid and spoiled come to 27 ballots more than were cast. Count the piles again.",
    "335 valid + 7 spoiled ≠ 315 cast",
  ]
  expect tab.texts(css(".bars b")) == ["372", "315", "315", "342"]
  expect tab.attribute(css(".bar .tint-1"), "style") == "width: 34.9%;"
}

test "a figure that can't be read is pointed out, and isn't taken for zero" {
  tab = open_example()
  go_to(tab, "Ballots")
  tab.type("Spoiled ballots", "7,5")
  expect tab.texts(css(".mistake"))
    == ["Enter the number of spoiled ballots as a whole number from 0 to 9,999,999."]
  expect tab.count(css(".equation")) == 0
}

test "an election in which nobody voted says so" {
  tab = open_example()
  go_to(tab, "Ballots")
  for field in ["eligible", "in-person", "postal", "cast", "spoiled"] {
    tab.type(css("#{field}"), "0")
  }

  for list in 1..=3 { tab.type("Votes for list {list}", "0") }
  expect tab.texts(css(".failed .finding"))
    == ["There are no valid votes, so nobody can be elected."]
}

test "a voter with no ballot shows in the bars and in the sum" {
  tab = open_example()
  go_to(tab, "Ballots")
  tab.type("Voted by post", "62")
  expect tab.texts(css(".bars b")) == ["372", "316", "315", "315"]
  expect tab.texts(css(".failed .equation")) == ["254 in person + 62 by post ≠ 315 cast"]
}
