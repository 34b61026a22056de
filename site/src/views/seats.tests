import test_tabs { css }
import ./helpers { column, go_to, open_example, read }

with test_tabs

test "the table shows each exact quotient, and what became of it" {
  tab = open_example()
  go_to(tab, "Seats")
  expect column(tab, ".quotients", 1) == ["÷ 1", "÷ 2", "÷ 3", "÷ 4", "÷ 5", "÷ 6"]
  expect column(tab, ".quotients", 2)
    == ["148 seat 1", "74 seat 3", "49 1/3 seat 6", "37 seat 7", "29 3/5 seat 9", "24 2/3"]
  expect column(tab, ".quotients", 3) == [
    "103 seat 2",
    "51 1/2 seat 5",
    "34 1/3 loses seat 8",
    "25 3/4",
    "20 3/5 no candidate",
    "17 1/6 no candidate",
  ]
  expect column(tab, ".quotients", 4) == [
    "57 seat 4",
    "28 1/2 gains seat 8",
    "19",
    "14 1/4",
    "11 2/5 no candidate",
    "9 1/2 no candidate",
  ]
  expect read(tab, ".award-note") == [
    "The last seat goes to List 1 (Gemeinsam stark) with 148 ÷ 5 = 29 3/5. The next quotient is 57 ÷ 2 = 28 1/2, of List 3 (Frischer Wind). Multiplied out, 148 × 2 = 296 > 57 × 5 = 285.",
  ]
}

test "no seats are shown while a figure is missing, and the reason leads to its field" {
  tab = open_example()
  go_to(tab, "Ballots")
  tab.type("Spoiled ballots", "")
  go_to(tab, "Seats")
  expect tab.count(css(".quotient")) == 0
  tab.click(css(".step .to-do button", text: "Enter the number of spoiled ballots."))
  expect tab.is_focused("Spoiled ballots")
}

test "each substitution names who goes, who comes and why" {
  tab = open_example()
  go_to(tab, "Seats")
  expect read(tab, ".minimum-note") == [
    "The minimum for women is 3 seats. By the quotients alone they hold 1, which is 2 too few.",
    "The minimum is now met.",
  ]
  expect read(tab, ".which-seat") == ["Seat 9", "Seat 8"]
  expect read(tab, ".leaving b") == ["Piotr Nowak", "Uwe Sommer"]
  expect read(tab, ".entering b") == ["Leonie Brandt", "Miriam Okafor"]
  expect read(tab, ".entering .list-mark") == ["1", "3"]
  expect read(tab, ".entering small") == ["Woman, no. 6 · comes in", "Woman, no. 3 · comes in"]
  expect read(tab, ".reason") == [
    "Of the members who aren’t of the minority gender, none has a lower quotient than Piotr Nowak (148 ÷ 5 = 29 3/5).",
    "Leonie Brandt is the next candidate of the minority gender on the same list, and takes the seat (§ 15(5) no. 1 WO).",
    "Of the members who aren’t of the minority gender, none has a lower quotient than Uwe Sommer (103 ÷ 3 = 34 1/3).",
    "List 2 (Schicht und Werkstatt) has no unelected candidate of the minority gender. Of the lists that do, List 3 (Frischer Wind) has the highest unused quotient (57 ÷ 2 = 28 1/2). The seat moves there, to Miriam Okafor (§ 15(5) no. 2 WO).",
  ]
}

test "members and reserves are listed in order, after the substitutions" {
  tab = open_example()
  go_to(tab, "Seats")
  expect column(tab, ".elected", 2) == [
    "Markus Vogel", "Dirk Lehmann", "Sabine Krüger", "Jonas Weidner", "Goran Petrović",
    "Cem Yıldız", "Jens Hartmann", "Miriam Okafor", "Leonie Brandt",
  ]
  expect read(tab, ".elected tbody tr:nth-child(8) td")
    == ["8", "Miriam Okafor", "Woman", "3 Frischer Wind, no. 3", "57 ÷ 2 = 28 1/2 minimum"]
  expect read(tab, ".reserves .tint-0 li") == ["Piotr Nowak Man", "Fatma Aksoy Woman"]
  expect read(tab, ".reserves .tint-1 li") == ["Uwe Sommer Man", "Kim Neubauer Diverse"]
  expect read(tab, ".reserves .tint-2 li") == ["Rafael Costa Man", "Hanna Thiele Woman"]
}

test "with men as the minority, women give way and men don't" {
  tab = open_example()
  tab.type("Gender in the minority", "Men")
  tab.type("Its minimum of seats", "9")
  go_to(tab, "Seats")
  expect read(tab, ".leaving b") == ["Sabine Krüger"]
    and read(tab, ".entering b") == ["Rafael Costa"]
}
