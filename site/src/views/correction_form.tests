import test_tabs { BrowserTab, css, open_tab }
import ./helpers {
  add_candidate, all_papers, correct_name, decline, draw_lots, go_to, holder, open_copy,
  open_example, open_signed, open_tied_decline, paper, printed_members, printed_reserves, read,
  reopen, sign_record, type_correction, withdraw,
}

with test_tabs

// What a selector finds in the addendum. The notice is shown again afterward.
fn in_addendum(tab: BrowserTab, selector: Str) -> List<Text> {
  tab.click("Addendum")
  found = read(tab, ".paper {selector}")
  tab.click("Notice")
  found
}

fn listed(tab: BrowserTab) -> List<Text> { in_addendum(tab, ".corrections li") }

test "a correction changes the papers and the second code, but not the record, and a copy has it" {
  tab = open_example()
  go_to(tab, "Council")
  expect not tab.is_visible("Whose name")
  sign_record(tab)
  (elected, waiting, codes) =
    (printed_members(tab), printed_reserves(tab), read(tab, ".paper code"))
  expect in_addendum(tab, "section").is_empty()
  go_to(tab, "Record")
  record = paper(tab)

  go_to(tab, "Council")
  correct_name(tab, "Markus Vogel", " Marcus Vogel ")
  expect tab.value("Whose name") == "" and tab.value("The right name") == ""
  expect printed_members(tab) == ["Marcus Vogel"] + elected[1..]
    and printed_reserves(tab) == waiting
  expect read(tab, ".check-code code") == codes[..1]
    and read(tab, ".second-code code") != codes[1..]
  papers = all_papers(tab)
  expect papers.map(it => it.contains("Markus")) == [false, true, false, true]
  expect papers.map(it => it.contains("orrect") or it.contains("ericht"))
    == [false, true, false, true]
  expect papers[1].contains("„Markus Vogel“ wird in „Marcus Vogel“ berichtigt.")
  expect listed(tab) == ["“Markus Vogel” is corrected to “Marcus Vogel”."]
  expect read(tab, ".part .corrections li") == listed(tab)

  go_to(tab, "Record")
  expect paper(tab) == record and read(tab, ".stamp") == ["Signed"]
  tab.click("Save a copy")
  elsewhere = open_copy(tab.downloads()[0].text())
  go_to(elsewhere, "Council")
  expect all_papers(elsewhere) == papers
}

test "a blank, unchanged or taken name is refused, and a name can be corrected back" {
  tab = open_signed()
  code = read(tab, ".second-code code")
  for (typed, message) in [
    ("", ""),
    ("  ", "Enter the right name."),
    ("Sabine Krüger", "That’s the name that they have already."),
    (
      "thiele, hanna",
      "Hanna Thiele already stands as no. 4 on list 3. If these are two people, add a year of birth to the name.",
    ),
  ] {
    type_correction(tab, "Sabine Krüger", typed)
    tab.press_in("The right name", "enter")
    expect tab.is_disabled("Correct the name") and read(tab, ".mistake").join("") == message
    expect read(tab, ".second-code code") == code
  }

  correct_name(tab, "Sabine Krüger", "Sabine Krueger")
  expect printed_members(tab)[2] == "Sabine Krueger"
  correct_name(tab, "Sabine Krueger", "Sabine Krüger")
  tab.reload()
  expect printed_members(tab)[2] == "Sabine Krüger"
  expect listed(tab) == [
    "“Sabine Krüger” is corrected to “Sabine Krueger”.",
    "“Sabine Krueger” is corrected to “Sabine Krüger”.",
  ]
}

test "a reserve is passed over, takes a seat and declines under the new name" {
  tab = open_signed()
  elected = printed_members(tab)
  correct_name(tab, "Piotr Nowak", "Piotr Nowack")
  expect printed_members(tab) == elected and printed_reserves(tab)[0] == "Piotr Nowack"
  decline(tab, ["Sabine Krüger"])
  expect in_addendum(tab, ".reason").last() == "Piotr Nowack was passed over for the minimum."
  decline(tab, ["Markus Vogel"])
  expect printed_members(tab)[0] == "Piotr Nowack"
  decline(tab, ["Piotr Nowack"])
  expect printed_members(tab)[0] == "Uwe Sommer" and not paper(tab).contains("Nowa")
  expect in_addendum(tab, "> h3") == ["Sabine Krüger", "Markus Vogel", "Piotr Nowack"]
}

test "someone who has declined can't be picked, and a withdrawn decline then gives both names" {
  tab = open_signed()
  decline(tab, ["Cem Yıldız"])
  tab.type("The right name", "Cem Yıldırım")
  tab.type("Whose name", "Cem Yıldız")
  expect tab.is_visible("No member or reserve has that name.")
  expect tab.is_disabled("Correct the name")
  tab.press("escape")

  withdraw(tab, "decline 1", "Misheard")
  correct_name(tab, "Cem Yıldız", "Cem Yıldırım")
  expect printed_members(tab)[5] == "Cem Yıldırım"
  expect in_addendum(tab, "> h3") == ["Cem Yıldız, now entered as Cem Yıldırım"]
  expect read(tab, ".decline h3") == ["1. Cem Yıldız, now entered as Cem Yıldırım"]
}

test "a correction needs no new lots, and can be entered while they're awaited" {
  tab = open_tied_decline()
  is_drawn_first = each(true, false)
  if is_drawn_first { draw_lots(tab, [2]) }
  correct_name(tab, "Nils Baumann", "Niels Baumann")
  if not is_drawn_first { draw_lots(tab, [2]) }
  expect holder(tab, 2) == "Niels Baumann" and tab.count(css(".open-tie")) == 0
  expect in_addendum(tab, ".outcome")
    == ["Seat 2 goes to Niels Baumann, List 2 (Technik und Küche)."]
}

test "a correction outlasts a reopening, and has no effect once its row is retyped or removed" {
  tab = open_signed()
  correct_name(tab, "Dirk Lehmann", "Dirk Lehman")
  correct_name(tab, "Kim Neubauer", "Kim Neubert")
  reopen(tab)
  go_to(tab, "Lists")
  tab.type("Name of no. 1 on list 2", "Dirk Leemann")
  go_to(tab, "Election")
  tab.type("Seats on the council", "7")
  sign_record(tab)
  expect printed_members(tab)[1] == "Dirk Leemann"
  expect read(tab, ".paper .reserves .tint-1 li") == ["Uwe Sommer", "Kim Neubert"]
  expect listed(tab) == [
    "“Dirk Lehmann” is corrected to “Dirk Lehman”. It has no effect, since this person’s name in the form has been changed.",
    "“Kim Neubauer” is corrected to “Kim Neubert”.",
  ]

  reopen(tab)
  go_to(tab, "Lists")
  tab.click("Remove no. 4 on list 2")
  add_candidate(tab, 2, "Emil Roth", "Man")
  sign_record(tab)
  expect read(tab, ".paper .reserves .tint-1 li") == ["Uwe Sommer", "Emil Roth"]
  expect in_addendum(tab, ".corrections b") == [
    "It has no effect, since this person’s name in the form has been changed.",
    "It has no effect, since this person has been removed from the form.",
  ]
  tab.click("Deutsch")
  expect listed(tab) == [
    "„Dirk Lehmann“ wird in „Dirk Lehman“ berichtigt. Ohne Wirkung, da der Name dieser Person im Formular geändert wurde.",
    "„Kim Neubauer“ wird in „Kim Neubert“ berichtigt. Ohne Wirkung, da diese Person aus dem Formular entfernt wurde.",
  ]
}

test "a reopened form can't bring one name into two seats" {
  tab = open_signed()
  correct_name(tab, "Markus Vogel", "Marcus Vogel")
  reopen(tab)
  go_to(tab, "Lists")
  tab.type("Name of no. 1 on list 2", "Marcus Vogel")
  sign_record(tab)
  expect printed_members(tab)[..2] == ["Markus Vogel", "Marcus Vogel"]
  expect in_addendum(tab, ".corrections b")
    == ["It has no effect, since someone else has been entered under the new name."]
}

test "a correction isn't entered over one that this tab hadn't heard of" {
  other = open_signed()
  before = other.stored(:unsent, "election")
  correct_name(other, "Dirk Lehmann", "Emil Roth")
  tab = open_tab("/?step=council", browser: "another computer")
  tab.store(:unsent, "election", before)
  type_correction(tab, "Markus Vogel", "Emil Roth")
  tab.store(:unsent, "election", other.stored(:unsent, "election"), is_heard: false)
  tab.click("Correct the name")
  expect tab.is_visible("The election changed meanwhile, so nothing was done.")
  expect listed(tab) == ["“Dirk Lehmann” is corrected to “Emil Roth”."]
}

test "the notice is printed with nothing of the corrections around it" {
  set_time_limit(120s)
  tab = open_signed()
  correct_name(tab, "Markus Vogel", "Marcus Vogel")
  tab.set_printing(true)
  expect tab.screen().contains("Marcus Vogel")
  expect not ["Markus", "orrect", "Woman"].any(word => tab.screen().contains(word))
}
