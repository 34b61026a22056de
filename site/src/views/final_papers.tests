import test_tabs { css }
import ./helpers {
  add_candidate, all_papers, column, decline, draw_lots, go_to, open_copy, open_signed, open_tie,
  open_tied_decline, paper, pick, present_reserves, printed_members, printed_reserves, read, reopen,
  sign_record, withdraw,
}

with test_tabs

test "a decline changes the notice and its second code, but not the record, and a copy has it all" {
  tab = open_signed()
  go_to(tab, "Record")
  (record, elected, waiting) = (paper(tab), printed_members(tab), printed_reserves(tab))
  code = read(tab, ".check-code code")
  go_to(tab, "Council")
  expect printed_members(tab) == elected and present_reserves(tab) == waiting
  expect printed_reserves(tab) == waiting.map(line => Text(line.cut_last(' ').0))
  expect elected.size == 9 and waiting.size == 6 and paper(tab).contains("Markus Vogel")
  second_code = read(tab, ".second-code code")

  decline(tab, ["Markus Vogel"])
  expect printed_members(tab) == ["Piotr Nowak"] + elected[1..]
  expect read(tab, ".paper .reserves .tint-0 li") == ["Fatma Aksoy"]
  expect read(tab, ".check-code code") == code and read(tab, ".second-code code") != second_code
  papers = all_papers(tab)
  expect papers.map(it => it.contains("Markus Vogel")) == [false, true, false, true]
  expect papers.map(it => it.contains("ecline") or it.contains("Ablehn"))
    == [false, true, false, true]

  go_to(tab, "Record")
  expect paper(tab) == record and read(tab, ".stamp") == ["Signed"]
  tab.click("Save a copy")
  elsewhere = open_copy(tab.downloads()[0].text())
  go_to(elsewhere, "Council")
  expect all_papers(elsewhere) == papers
}

test "both papers have the workplace, the count's date, lines to sign in ink and the two codes" {
  tab = open_signed()
  codes = read(tab, ".paper code")
  tab.click(each("Notice", "Addendum"))
  expect read(tab, ".workplace") == ["Lindner Fördertechnik GmbH, Werk Kassel"]
  expect read(tab, ".preamble")
    == ["The election committee counted the votes on 19 March 2026, for a council with 9 seats."]
  expect read(tab, ".signature b") == ["Renate Albers", "Tobias Kranz", "Aylin Sezer"]
  expect tab.count(css(".signature.given, .stamp")) == 0
  tab.click("Deutsch")
  expect read(tab, ".preamble") == [
    "Der Wahlvorstand hat die Stimmen am 19.03.2026 ausgezählt. Größe des Betriebsrats: 9 Sitze.",
  ]
  expect read(tab, ".paper footer p")
    == ["Prüfcode der Wahlniederschrift {codes[0]}", "Zweiter Prüfcode {codes[1]}"]
}

test "a seat follows the minimum until no woman is left, and the notice then says so" {
  tab = open_signed()
  for (name, successor) in [
    ("Sabine Krüger", "Fatma Aksoy"), ("Fatma Aksoy", "Hanna Thiele"),
    ("Hanna Thiele", "Piotr Nowak"),
  ] {
    expect tab.count(css(".shortcoming")) == 0
    decline(tab, [name])
    expect printed_members(tab)[2] == successor
  }

  expect read(tab, ".paper .shortcoming")
    == ["The minimum isn’t met: women hold 2 seats of their minimum of 3."]
  tab.click("Addendum")
  expect read(tab, ".paper > :is(h3, p)") == [
    "Sabine Krüger",
    "Declined on 1 March 2027.",
    "Seat 3 goes to Fatma Aksoy, List 1 (Gemeinsam stark).",
    "The remaining members are short of the minimum for women, so only women qualify.",
    "Fatma Aksoy is the first of them on the declining member’s list. The seat still belongs to List 1 (Gemeinsam stark).",
    "Piotr Nowak was passed over for the minimum.",
    "Fatma Aksoy",
    "Declined on 1 March 2027.",
    "Seat 3 goes to Hanna Thiele, List 3 (Frischer Wind).",
    "The remaining members are short of the minimum for women, so only women qualify.",
    "The declining member’s list has none, so the seat moves. It still belongs to List 1 (Gemeinsam stark).",
    "Next quotients of the lists that have a qualifying reserve: List 3 (Frischer Wind): 57 ÷ 3 = 19. Hanna Thiele is the first such reserve on the list with the highest.",
    "Piotr Nowak and Rafael Costa were passed over for the minimum.",
    "Hanna Thiele",
    "Declined on 1 March 2027.",
    "Seat 3 goes to Piotr Nowak, List 1 (Gemeinsam stark).",
    "The remaining members are short of the minimum for women, but no reserve is of that gender.",
    "The seat belongs to List 1 (Gemeinsam stark), whose first reserve is Piotr Nowak.",
  ]
}

test "the notice gives nobody's gender, but still an unmet minimum, and the codes are as they were" {
  tab = open_signed()
  pick(tab, "Sabine Krüger")
  tab.type("Date of the decline", "2026-03-19")
  tab.click("Enter the decline")
  expect read(tab, ".paper code") == ["3660-3C52-FD5B-94D1-77BB", "CD34-B8DC-1130-1C27-32FC"]

  decline(tab, ["Fatma Aksoy", "Hanna Thiele"])
  (language, headings, genders, unmet) = each(
    (
      "English",
      "Seat Name List",
      ["Woman", "Man", "Diverse"],
      "women hold 2 seats of their minimum of 3.",
    ),
    (
      "Deutsch",
      "Sitz Name Liste",
      ["weiblich", "männlich", "divers"],
      "Frauen haben 2 Sitze bei einer Mindestzahl von 3.",
    ),
  )
  tab.click(language)
  expect read(tab, ".paper th").join(" ") == headings
    and not genders.any(it => paper(tab).contains(it))
  expect read(tab, ".paper tbody tr:first-child td") == ["1", "Markus Vogel", "1 Gemeinsam stark"]
  expect printed_reserves(tab) == ["Uwe Sommer", "Kim Neubauer", "Rafael Costa"]
  expect read(tab, ".paper .shortcoming")[0].ends_with(unmet)
  expect column(tab, ".present", 3).count(text => text == "Woman") == 2

  go_to(tab, "Record")
  [woman, man, diverse] = genders
  expect column(tab, ".paper .elected", 3) == [man, man, woman, man, man, man, man, woman, woman]
  expect read(tab, ".paper .reserves small") == [man, woman, man, diverse, man, woman]
}

test "no paper is printed during a tie, and the addendum alone has every drawing for a decline" {
  tab = open_tied_decline()
  expect tab.count(css(".paper")) == 0 and not tab.is_visible("Print or save as PDF")
  draw_lots(tab, [2])
  expect printed_members(tab)[1] == "Nils Baumann" and tab.is_visible("Print or save as PDF")
  withdraw(tab, "drawing 1 of decline 1", "Misread")
  draw_lots(tab, [1])
  expect printed_members(tab)[1] == "Ole Janssen"
  withdraw(tab, "decline 1", "Misheard")
  expect printed_members(tab)[1] == "Samuel Adjei"
  decline(tab, ["Samuel Adjei"])
  expect tab.count(css(".paper")) == 0 and tab.count(css(".open-tie")) == 1
  draw_lots(tab, [2])

  tab.click("Addendum")
  expect read(tab, ".paper .outcome")
    == ["Withdrawn. Reason: Misheard", "Seat 2 goes to Nils Baumann, List 2 (Technik und Küche)."]
  expect read(tab, ".paper .set-aside p:nth-child(even)") == [
    "Drawn for a seat: List 2 (Technik und Küche).",
    "Withdrawn. Reason: Misread",
    "Drawn for a seat: List 1 (Pflege zuerst).",
    "It doesn’t count, since its decline was withdrawn.",
  ]
  expect read(tab, ".paper .reason")[2].ends_with("the highest, and lots settled the tie.")
  tab.click("Deutsch")
  expect read(tab, ".paper .drawing p") == [
    "2 Listen haben dieselbe folgende Teilzahl für einen abgelehnten Sitz (§ 17 WO). Liste 1 (Pflege zuerst): 120 ÷ 4 = 30; Liste 2 (Technik und Küche): 60 ÷ 2 = 30.",
    "Einen Sitz erhält nach dem Los: Liste 2 (Technik und Küche).",
    "Gezogen von Ute Maas. Verfahren: Slips",
  ]

  go_to(tab, "Record")
  tab.click("English")
  expect tab.is_visible("No tie affected a seat.") and tab.count(css(".drawing, .set-aside")) == 0
}

test "the addendum keeps a withdrawn decline in its place, with the reason" {
  tab = open_signed()
  tab.click("Addendum")
  expect read(tab, ".paper > p") == ["Nobody has declined."]
  decline(tab, ["Markus Vogel", "Cem Yıldız"])
  withdraw(tab, "decline 1", "Wrong person picked")
  expect read(tab, ".paper > :is(h3, .dated, .outcome)") == [
    "Markus Vogel",
    "Declined on 1 March 2027.",
    "Withdrawn. Reason: Wrong person picked",
    "Cem Yıldız",
    "Declined on 1 March 2027.",
    "Seat 6 goes to Piotr Nowak, List 1 (Gemeinsam stark).",
  ]
}

test "a decline applies again to whatever is signed after a reopening" {
  tab = open_signed()
  decline(tab, ["Cem Yıldız"])
  expect printed_members(tab)[5] == "Piotr Nowak"
  reopen(tab)
  expect read(tab, "main h2") == ["Sign the record first"]

  go_to(tab, "Election")
  tab.type("Seats on the council", "7")
  sign_record(tab)
  announced = printed_members(tab)
  expect read(tab, ".paper .reserves .tint-0 li") == ["Jens Hartmann", "Piotr Nowak"]
  go_to(tab, "Record")
  expect printed_members(tab) == announced
    and announced.size == 7
    and printed_reserves(tab).has("Cem Yıldız Man")

  reopen(tab)
  go_to(tab, "Lists")
  tab.click("Remove no. 3 on list 1")
  add_candidate(tab, 1, "Emil Roth", "Man")
  sign_record(tab)
  expect printed_reserves(tab).has("Emil Roth")
  tab.click("Addendum")
  expect read(tab, ".paper > :is(h3, .outcome)")
    == ["Cem Yıldız", "It has no effect, since this person is neither a member nor a reserve."]
}

test "a seat stays empty once no reserve is left, and the notice says so" {
  tab = open_tie()
  draw_lots(tab, [2])
  sign_record(tab)
  decline(tab, ["Clara Winter", "Birgit Hoffmann", "Elif Demir", "Samuel Adjei"])
  expect column(tab, ".paper .elected", 1) == ["1", "3", "4", "5", "6", "7"]
  expect printed_members(tab) == [
    "Ole Janssen", "Rosa Marino", "Agnieszka Wolny", "Stefan Roth", "Petra Lindqvist",
    "Nils Baumann",
  ]
  expect column(tab, ".paper .elected", 3)[..2] == ["1 Pflege zuerst", "2 Technik und Küche"]
  expect printed_reserves(tab).is_empty()
    and read(tab, ".paper .shortcoming") == ["Seat 2 is empty."]

  tab.click("Addendum")
  compared = read(tab, ".paper .reason").filter(reason => reason.starts_with("Next quotients"))
  expect compared.size == 2
    and compared[0].contains("120 ÷ 4 = 30; List 2 (Technik und Küche): 60 ÷ 3 = 20.")
    and compared[1].contains("reserve: List 2 (Technik und Küche): 60 ÷ 3 = 20.")
  expect read(tab, ".paper .outcome").last() == "No reserve is left, so seat 2 stays empty."
}

test "the notice is printed alone, with nothing of the declines around it" {
  set_time_limit(120s)
  tab = open_signed()
  decline(tab, ["Markus Vogel"])
  expect tab.screen().contains("Markus Vogel")
  tab.set_printing(true)
  expect tab.screen().contains("Piotr Nowak") and not tab.screen().contains("Markus Vogel")
  expect not tab.screen().contains("ecline") and not tab.screen().contains("Reopen")
}
