import test_tabs { css }
import ./helpers { column, draw_lots, go_to, open_example, open_tie, read, set_votes }

with test_tabs

test "the record states the ballots, and each list's votes and seats" {
  tab = open_example()
  go_to(tab, "Record")
  expect read(tab, ".workplace") == ["Lindner Fördertechnik GmbH, Werk Kassel"]
  expect read(tab, ".preamble") == [
    "The election committee counted the votes on 19 March 2026, for a council with 9 seats, and found this result.",
  ]
  expect read(tab, ".figures dt")
    == ["Eligible voters", "Voted in person", "Voted by post", "Ballots cast", "Valid", "Spoiled"]
  expect read(tab, ".figures dd") == ["372", "254", "61", "315", "308", "7"]
  expect read(tab, ".agreement")
    == ["The figures agree: 308 + 7 = 254 + 61 = 315. The turnout was 84.7%."]
  expect column(tab, ".totals", 2) == ["148", "103", "57"]
  expect column(tab, ".totals", 3) == ["48.1%", "33.4%", "18.5%"]
  expect column(tab, ".totals", 4) == ["5", "3", "1"]
  expect column(tab, ".totals", 5) == ["5", "2", "2"]
  expect column(tab, ".paper .elected", 2).size == 9 and read(tab, ".paper .reserves li").size == 6
  expect tab.is_visible("No tie affected a seat.")
}

test "the German record has the same result, and stays German after a reload" {
  tab = open_example()
  go_to(tab, "Record")
  english = column(tab, ".elected", 2)
  tab.click("Deutsch")
  tab.reload()
  expect column(tab, ".elected", 2) == english
  expect read(tab, ".preamble")[0].contains("am 19.03.2026")
  expect read(tab, ".agreement")
    == ["Die Zahlen stimmen überein: 308 + 7 = 254 + 61 = 315. Die Wahlbeteiligung betrug 84,7 %."]
  expect read(tab, ".minimum-note")[0]
    == "Frauen erhalten mindestens 3 Sitze. Nach den Höchstzahlen allein sind es 1, also 2 zu wenig."
  expect read(tab, ".reason")[3].contains(
    "hat Liste 3 (Frischer Wind) die folgende Höchstzahl (57 ÷ 2 = 28 1/2). Der Sitz geht dorthin über, an Miriam Okafor"
  )
}

test "incidents go into the record as they're typed" {
  tab = open_example()
  go_to(tab, "Record")
  expect read(tab, ".incidents") == ["None were recorded."]
  tab.type("Incidents during the election, if there were any", "Two postal ballots came <late>.")
  expect read(tab, ".incidents") == ["Two postal ballots came <late>."]
}

test "there's no record while a tie is open, and then it has the drawing" {
  tab = open_tie()
  go_to(tab, "Record")
  expect tab.count(css(".paper")) == 0
  tab.click("Go to the tie")
  draw_lots(tab, [1])
  go_to(tab, "Record")
  expect read(tab, ".paper .drawing p") == [
    "2 lists have exactly the same quotient, with only 1 seat left (§ 15(2) WO). List 1 (Pflege zuerst): 120 ÷ 4 = 30; List 2 (Technik und Küche): 60 ÷ 2 = 30.",
    "Drawn for a seat: List 1 (Pflege zuerst).",
    "Drawn by Ute Maas. Method: Slips",
  ]
}

test "there's no record while one ballot is unaccounted for" {
  tab = open_example()
  set_votes(tab, [147])
  go_to(tab, "Record")
  expect tab.count(css(".paper")) == 0 and tab.is_visible("There’s no record yet")
}
