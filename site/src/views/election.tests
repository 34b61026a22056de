import random
import test_tabs { css, open_tab }
import time
import ../report/words { date_text }
import ./helpers { open_blank, open_example, read }

with test_tabs

test "what's typed is still there after a reload, even if it's wrong" {
  tab = open_blank()
  tab.type("Company and site", "Hafenlogistik Bremen")
  tab.type("Date of the count", "2026-04-02")
  tab.type("Seats on the council", "seven")
  tab.reload()
  expect tab.value("Company and site") == "Hafenlogistik Bremen"
  expect tab.value("Date of the count") == "2026-04-02"
  expect tab.value("Seats on the council") == "seven"
  expect tab.texts(css(".mistake")) == ["A council has from 1 to 199 seats."]
}

test "the minimum is asked for once there's a minority, and has to fit the council" {
  tab = open_blank()
  expect tab.count(css("#minimum")) == 0 and tab.count(css(".mistake")) == 0
  tab.type("Seats on the council", "5")
  tab.type("Gender in the minority", "Men")
  tab.type("Its minimum of seats", "6")
  expect tab.texts(css(".mistake")) == ["The minimum can’t be more than the council’s 5 seats."]
  tab.type("Gender in the minority", "No minimum applies")
  expect tab.count(css("#minimum")) == 0 and tab.count(css(".mistake")) == 0
}

test "members can be added and removed, but two always stay to sign" {
  tab = open_blank()
  tab.click("Add a member")
  expect tab.is_focused("Member 4")
  tab.type("Member 4", "Olga Roth")
  tab.click("Remove member 3")
  expect tab.value("Member 3") == "Olga Roth"
  tab.click("Remove member 3")
  expect tab.count(css(".member")) == 2 and tab.count(css(".member button")) == 0
}

test "the headcounts confirm the notice or raise a doubt, and never change the count" {
  tab = open_example()
  expect read(tab, ".advice .agrees") == [
    "For 378 employees, § 9 BetrVG gives 9 seats.",
    "For this council, § 5 WO gives women at least 3 seats.",
  ]
  tab.type("Women employed", "300")
  expect read(tab, ".advice .doubt") == [
    "For 550 employees, § 9 BetrVG gives 11 seats. Check the election notice.",
    "For this council, § 5 WO gives men at least 4 seats. Check the election notice.",
  ]
  expect read(tab, ".legend b") == ["5", "2", "2", "3"]
}

test "an even council and a tied minimum are both pointed out" {
  tab = open_example()
  tab.type("Women employed", "100")
  tab.type("Men employed", "200")
  tab.type("Seats on the council", "8")
  expect read(tab, ".advice .doubt")[0]
    == "Councils have an odd number of seats (§ 9 BetrVG). Check the election notice."
  expect read(tab, ".advice .agrees") == [
    "For this council, § 5 WO gives women at least 2 seats, or 3 if they won the drawing of lots.",
  ]
}

test "the right minimum for the wrong gender is doubted" {
  tab = open_example()
  tab.type("Gender in the minority", "Men")
  expect read(tab, ".advice .doubt")
    == ["For this council, § 5 WO gives women at least 3 seats. Check the election notice."]
}

test "a year of five digits is a mistake, and no other year is printed in its place" {
  tab = open_example()
  tab.type("Date of the count", "20277-03-19")
  tab.click("Chair")
  expect read(open_tab("/?step=record"), ".preamble")[0].contains("counted the votes on …,")
  expect tab.value("Date of the count") == "20277-03-19"
  expect read(tab, ".mistake") == ["A year has four digits."]

  tab.type("Date of the count", "2027-02-19")
  expect tab.count(css(".mistake")) == 0
  expect read(open_tab("/?step=record"), ".preamble")[0].contains("on 19 February 2027,")
}

// These are real keys, so Chromium's own field decides what they make of the date.
test "whatever keys are pressed in the date, the record has the field's date or none" {
  set_time_limit(120s)
  seed = each(0..6)
  var rng = random.new(u64(seed))
  tab = open_example()
  record = open_tab("/?step=record")
  tab.focus("Date of the count")
  for _ in 0..seed % 3 { tab.press("right") }
  for _ in 0..14 {
    tab.press(["0", "1", "2", "2", "3", "3", "7", "7", "up", "backspace"][rng.below(10)])
    entry = tab.value("Date of the count")
    day = time.Date.parse(entry).map(date => date_text(date, :english))
    expect read(record, ".preamble")[0].contains("counted the votes on {day else "…"},")
    expect entry.is_empty() or day is not none or tab.count(css(".mistake")) == 1
  }
}
