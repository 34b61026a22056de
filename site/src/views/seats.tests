import test_tabs { css }
import ./helpers { column, go_to, open_example, read }

with test_tabs

test "the table shows each exact quotient, and what became of it" {
  tab = open_example()
  go_to(tab, "Seats")
  expect column(tab, ".quotients", 1) == ["÷ 1", "÷ 2", "÷ 3", "÷ 4", "÷ 5", "÷ 6"]
  expect column(tab, ".quotients", 2)
    == ["148 seat 1", "74 seat 3", "49 1/3 seat 6", "37 seat 7", "29 3/5 seat 9", "24 2/3"]
  expect column(tab, ".quotients", 3) == [
    "103 seat 2",
    "51 1/2 seat 5",
    "34 1/3 loses seat 8",
    "25 3/4",
    "20 3/5 no candidate",
    "17 1/6 no candidate",
  ]
  expect column(tab, ".quotients", 4) == [
    "57 seat 4",
    "28 1/2 gains seat 8",
    "19",
    "14 1/4",
    "11 2/5 no candidate",
    "9 1/2 no candidate",
  ]
  expect read(tab, ".award-note") == [
    "The last seat goes to List 1 (Gemeinsam stark) with 148 ÷ 5 = 29 3/5. The next quotient is 57 ÷ 2 = 28 1/2, of List 3 (Frischer Wind). Multiplied out, 148 × 2 = 296 > 57 × 5 = 285.",
  ]
}

test "no seats are shown while a figure is missing, and the reason leads to its field" {
  tab = open_example()
  go_to(tab, "Ballots")
  tab.type("Spoiled ballots", "")
  go_to(tab, "Seats")
  expect tab.count(css(".quotient")) == 0
  tab.click(css(".step .to-do button", text: "Enter the number of spoiled ballots."))
  expect tab.is_focused("Spoiled ballots")
}
