import test_tabs { BrowserTab, css }
import ./helpers {
  column, draw_lots, go_to, open_copy, open_example, open_tie, read, set_votes, sign, withdraw,
}

with test_tabs

test "the record states the ballots, and each list's votes and seats" {
  tab = open_example()
  go_to(tab, "Record")
  expect read(tab, ".workplace") == ["Lindner Fördertechnik GmbH, Werk Kassel"]
  expect read(tab, ".preamble") == [
    "The election committee counted the votes on 19 March 2026, for a council with 9 seats, and found this result.",
  ]
  expect read(tab, ".figures dt")
    == ["Eligible voters", "Voted in person", "Voted by post", "Ballots cast", "Valid", "Spoiled"]
  expect read(tab, ".figures dd") == ["372", "254", "61", "315", "308", "7"]
  expect read(tab, ".agreement")
    == ["The figures agree: 308 + 7 = 254 + 61 = 315. The turnout was 84.7%."]
  expect column(tab, ".totals", 2) == ["148", "103", "57"]
  expect column(tab, ".totals", 3) == ["48.1%", "33.4%", "18.5%"]
  expect column(tab, ".totals", 4) == ["5", "3", "1"]
  expect column(tab, ".totals", 5) == ["5", "2", "2"]
  expect column(tab, ".paper .elected", 2).size == 9 and read(tab, ".paper .reserves li").size == 6
  expect tab.is_visible("No tie affected a seat.")
}

test "the German record has the same result, and stays German after a reload" {
  tab = open_example()
  go_to(tab, "Record")
  english = column(tab, ".elected", 2)
  tab.click("Deutsch")
  tab.reload()
  expect column(tab, ".elected", 2) == english
  expect read(tab, ".preamble")[0].contains("am 19.03.2026")
  expect read(tab, ".agreement")
    == ["Die Zahlen stimmen überein: 308 + 7 = 254 + 61 = 315. Die Wahlbeteiligung betrug 84,7 %."]
  expect read(tab, ".minimum-note")[0]
    == "Frauen erhalten mindestens 3 Sitze. Nach den Höchstzahlen allein sind es 1, also 2 zu wenig."
  expect read(tab, ".reason")[3].contains(
    "hat Liste 3 (Frischer Wind) die folgende Höchstzahl (57 ÷ 2 = 28 1/2). Der Sitz geht dorthin über, an Miriam Okafor"
  )
}

test "incidents go into the record as they're typed" {
  tab = open_example()
  go_to(tab, "Record")
  expect read(tab, ".incidents") == ["None were recorded."]
  tab.type("Incidents during the election, if there were any", "Two postal ballots came <late>.")
  expect read(tab, ".incidents") == ["Two postal ballots came <late>."]
}

test "there's no record while a tie is open, and then it has the drawing" {
  tab = open_tie()
  go_to(tab, "Record")
  expect tab.count(css(".paper")) == 0
  tab.click("Go to the tie")
  draw_lots(tab, [1])
  go_to(tab, "Record")
  expect read(tab, ".paper .drawing p") == [
    "2 lists have exactly the same quotient, with only 1 seat left (§ 15(2) WO). List 1 (Pflege zuerst): 120 ÷ 4 = 30; List 2 (Technik und Küche): 60 ÷ 2 = 30.",
    "Drawn for a seat: List 1 (Pflege zuerst).",
    "Drawn by Ute Maas. Method: Slips",
  ]
}

test "there's no record while one ballot is unaccounted for" {
  tab = open_example()
  set_votes(tab, [147])
  go_to(tab, "Record")
  expect tab.count(css(".paper")) == 0 and tab.is_visible("There’s no record yet")
}

const first_tie = "2 lists have exactly the same quotient, with only 1 seat left (§ 15(2) WO). List 1 (Pflege zuerst): 120 ÷ 4 = 30; List 2 (Technik und Küche): 60 ÷ 2 = 30."
const second_tie = "2 lists have exactly the same quotient, with only 1 seat left (§ 15(2) WO). List 1 (Pflege zuerst): 118 ÷ 4 = 29 1/2; List 2 (Technik und Küche): 59 ÷ 2 = 29 1/2."
const for_list_1 = "Drawn for a seat: List 1 (Pflege zuerst)."
const for_list_2 = "Drawn for a seat: List 2 (Technik und Küche)."
const by_ute = "Drawn by Ute Maas. Method: Slips"
const lapsed = "The count no longer reaches this tie."

// Every line about a drawing, which has to be the same among the seats and in the record.
fn lines_on_lots(tab: BrowserTab) -> List<Text> {
  selector = ".drawing p, .set-aside-title, .set-aside p"
  go_to(tab, "Seats")
  among_seats = read(tab, selector)
  go_to(tab, "Record")
  expect read(tab, selector) == among_seats
  among_seats
}

test "lots that are drawn again leave both drawings in the record, and under its signatures" {
  tab = open_tie()
  draw_lots(tab, [1])
  withdraw(tab, "drawing 1", "Wrong slip read out")
  go_to(tab, "Record")
  expect tab.count(css(".paper, .signers")) == 0
  tab.click("Go to the tie")
  draw_lots(tab, [2])
  lines = lines_on_lots(tab)
  expect column(tab, ".elected", 2).last() == "Nils Baumann"
  expect lines == [
    first_tie, for_list_2, by_ute, "Drawings that don’t count",
    first_tie, for_list_1, by_ute, "Withdrawn. Reason: Wrong slip read out",
  ]

  tab.click("Deutsch")
  expect read(tab, ".drawing b") == ["Einen Sitz erhält nach dem Los: Liste 2 (Technik und Küche)."]
  expect read(tab, ".set-aside p")[1..] == [
    "Einen Sitz erhält nach dem Los: Liste 1 (Pflege zuerst).",
    "Gezogen von Ute Maas. Verfahren: Slips",
    "Zurückgenommen. Grund: Wrong slip read out",
  ]

  for name in ["Ute Maas", "Lena Schubert"] { sign(tab, name) }
  tab.click("Save a copy")
  word = each("Wrong", "Right")
  opened = open_copy(tab.downloads()[0].text().replace("Wrong", word))
  expect lines_on_lots(opened) == lines.map(line => line.replace("Wrong", word))
  expect read(opened, ".stamp") == [if word == "Wrong" { "Signed" } else { "Draft" }]
}

test "a drawing that falls as a withdrawn one did is a second drawing, and a copy opens with both" {
  tab = open_tie()
  draw_lots(tab, [1])
  withdraw(tab, "drawing 1", "Not in public")
  draw_lots(tab, [1])
  tab.click("Save a copy")
  for shown in [tab, open_copy(tab.downloads()[0].text())] {
    expect lines_on_lots(shown) == [
      first_tie, for_list_1, by_ute, "Drawings that don’t count",
      first_tie, for_list_1, by_ute, "Withdrawn. Reason: Not in public",
    ]
    expect column(shown, ".elected", 2).last() == "Petra Lindqvist"
  }
}

test "a drawing is in the record while its tie is gone, and counts again when that returns" {
  tab = open_tie()
  first: List<Text> = [first_tie, for_list_2, by_ute]
  second: List<Text> = [second_tie, for_list_1, by_ute]
  title: List<Text> = ["Drawings that don’t count"]
  draw_lots(tab, [2])
  set_votes(tab, [118, 59, 67])
  draw_lots(tab, [1])
  expect lines_on_lots(tab) == second + title + first + [lapsed]
  expect column(tab, ".elected", 2).last() == "Petra Lindqvist"

  set_votes(tab, [120, 60, 64])
  expect lines_on_lots(tab) == first + title + second + [lapsed]
  expect column(tab, ".elected", 2).last() == "Nils Baumann"

  set_votes(tab, [121, 59, 64])
  expect lines_on_lots(tab) == title + first + [lapsed] + second + [lapsed]
  expect column(tab, ".elected", 2).last() == "Petra Lindqvist"
}
