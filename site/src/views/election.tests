import test_tabs { css }
import ./helpers { open_blank }

with test_tabs

test "what's typed is still there after a reload, even if it's wrong" {
  tab = open_blank()
  tab.type("Company and site", "Hafenlogistik Bremen")
  tab.type("Date of the count", "2026-04-02")
  tab.type("Seats on the council", "seven")
  tab.reload()
  expect tab.value("Company and site") == "Hafenlogistik Bremen"
  expect tab.value("Date of the count") == "2026-04-02"
  expect tab.value("Seats on the council") == "seven"
  expect tab.texts(css(".mistake")) == ["A council has from 1 to 199 seats."]
}

test "the minimum is asked for once there's a minority, and has to fit the council" {
  tab = open_blank()
  expect tab.count(css("#minimum")) == 0 and tab.count(css(".mistake")) == 0
  tab.type("Seats on the council", "5")
  tab.type("Gender in the minority", "Men")
  tab.type("Its minimum of seats", "6")
  expect tab.texts(css(".mistake")) == ["The minimum can’t be more than the council’s 5 seats."]
  tab.type("Gender in the minority", "No minimum applies")
  expect tab.count(css("#minimum")) == 0 and tab.count(css(".mistake")) == 0
}

test "members can be added and removed, but two always stay to sign" {
  tab = open_blank()
  tab.click("Add a member")
  expect tab.is_focused("Member 4")
  tab.type("Member 4", "Olga Roth")
  tab.click("Remove member 3")
  expect tab.value("Member 3") == "Olga Roth"
  tab.click("Remove member 3")
  expect tab.count(css(".member")) == 2 and tab.count(css(".member button")) == 0
}
