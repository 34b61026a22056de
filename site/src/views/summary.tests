import test_tabs { css }
import ./helpers { draw_lots, open_blank, open_example, open_tie, read }

with test_tabs

test "the picture and its legend show the council after the substitutions" {
  tab = open_example()
  expect read(tab, ".legend b") == ["5", "2", "2", "3"]
  expect read(tab, ".legend .minority")[0].starts_with("Of these, women (minimum 3)")
  expect read(tab, ".chair.tint-0 text") == ["MV", "SK", "CY", "JH", "LB"]
  expect read(tab, ".chair.tint-2 text") == ["JW", "MO"]
  expect read(tab, ".chair.ring text") == ["SK", "LB", "MO"]
}

test "seats that nobody can fill are drawn empty" {
  tab = open_example()
  tab.type("Seats on the council", "17")
  expect tab.count(css(".chair")) == 15 and tab.count(css(".vacant")) == 2
}

test "no seat is shown as anyone's while a tie is open" {
  tab = open_tie()
  expect tab.count(css(".vacant")) == 7 and tab.is_visible("A tie is waiting for lots")
  draw_lots(tab, [2])
  expect read(tab, ".legend b") == ["3", "2", "2", "3"]
  expect not tab.is_visible("A tie is waiting for lots")
}

test "a mistake goes to the top of what's left to do" {
  tab = open_blank()
  expect read(tab, ".to-do li")[0] == "Name the workplace."
  tab.type("Seats on the council", "0")
  expect read(tab, ".to-do li")[0] == "A council has from 1 to 199 seats."
  expect read(tab, ".to-do .more") == ["…and 12 more"]
}
