import test_tabs { css, open_tab }
import ./helpers {
  column, decline, go_to, holder, open_example, open_signed, pick, present_reserves, read, reopen,
  replace_last_row, sign, sign_record, undo_removal, withdraw,
}

with test_tabs

test "until the record is signed, the step only asks for that" {
  tab = open_example()
  for name in ["Renate Albers", "Tobias Kranz"] {
    go_to(tab, "Council")
    expect read(tab, "main h2") == ["Sign the record first"] and tab.count(css("main input")) == 0
    tab.click("Go to the record")
    sign(tab, name)
  }

  elected = column(tab, ".elected", 2)
  tab.click("Next: Council")
  expect column(tab, ".present", 2) == elected and tab.is_disabled("Enter the decline")
}

// A test's clock starts on 1 March 2027.
test "a decline is refused if it's dated before the count or after today, or not at all" {
  tab = open_signed()
  pick(tab, "Markus Vogel")
  expect tab.value("Date of the decline") == "2027-03-01"
  for (date, message) in [
    ("2026-03-18", "A decline can’t be dated before the count, on 19 March 2026."),
    ("2027-03-02", "A decline can’t be dated after today."),
    ("", "Enter the date of the decline."),
  ] {
    tab.type("Date of the decline", date)
    expect tab.is_disabled("Enter the decline") and read(tab, ".mistake") == [message]
  }

  tab.type("Date of the decline", "2026-03-19")
  tab.click("Enter the decline")
  tab.reload()
  expect read(tab, ".dated") == ["Declined on 19 March 2026."] and holder(tab, 1) == "Piotr Nowak"
  expect tab.value("Who declines") == "" and tab.value("Date of the decline") == "2027-03-01"
}

// These are real keys, so Chromium's own field decides what they make of the date.
test "a decline gets the date that's in the field, and none while that's half erased" {
  set_time_limit(120s)
  tab = open_signed()
  pick(tab, "Markus Vogel")
  tab.focus("Date of the decline")
  tab.press("backspace")
  expect tab.is_disabled("Enter the decline")
  for key in ["1", "2", "2", "4", "2", "0", "2", "6"] { tab.press(key) }
  expect tab.value("Date of the decline") == "2026-12-24"
  tab.click("Enter the decline")
  expect read(tab, ".dated") == ["Declined on 24 December 2026."]
}

test "just the members and reserves can be picked, by any part of their names" {
  tab = open_signed()
  tab.type("Who declines", "krug")
  expect read(tab, "[role=option]") == ["1 Sabine Krüger"] and tab.is_disabled("Enter the decline")
  decline(tab, ["Sabine Krüger"])
  tab.type("Who declines", "Sabine Krüger")
  expect tab.is_visible("No member or reserve has that name.")
  expect tab.is_disabled("Enter the decline")
}

test "a seat goes back to its own list once the minimum no longer needs it" {
  tab = open_signed()
  if each(true, false) {
    decline(tab, ["Miriam Okafor"])
    expect holder(tab, 8) == "Hanna Thiele"
    return
  }

  decline(tab, ["Markus Vogel", "Cem Yıldız", "Miriam Okafor"])
  expect column(tab, ".present", 2) == [
    "Piotr Nowak", "Dirk Lehmann", "Sabine Krüger", "Jonas Weidner", "Goran Petrović",
    "Fatma Aksoy", "Jens Hartmann", "Uwe Sommer", "Leonie Brandt",
  ]
  expect read(tab, ".legend b") == ["5", "3", "1", "3"]
}

test "a seat whose list has nobody left moves, and stays with its new list" {
  tab = open_signed()
  members = column(tab, ".present", 2)
  decline(tab, ["Rafael Costa", "Hanna Thiele"])
  expect column(tab, ".present", 2) == members
  expect read(tab, ".outcome")[0]
    == "Rafael Costa leaves the reserves of List 3 (Frischer Wind). No seat changes."

  decline(tab, ["Jonas Weidner"])
  expect holder(tab, 4) == "Uwe Sommer"
  expect read(tab, ".reason")[1]
    .contains("List 1 (Gemeinsam stark): 148 ÷ 6 = 24 2/3; List 2 (Schicht und Werkstatt): 103 ÷ 3")
  decline(tab, ["Uwe Sommer"])
  expect holder(tab, 4) == "Kim Neubauer"
  expect read(tab, ".reason")[2..]
    == ["The seat belongs to List 2 (Schicht und Werkstatt), whose first reserve is Kim Neubauer."]
  expect present_reserves(tab) == ["Piotr Nowak Man", "Fatma Aksoy Woman"]
}

test "a decline is withdrawn only with a reason, and the others are then applied afresh" {
  tab = open_signed()
  decline(tab, ["Markus Vogel", "Cem Yıldız"])
  tab.click("Withdraw decline 1")
  tab.type("Reason", each("", "  "))
  tab.press_in("Reason", "enter")
  expect tab.is_disabled("Withdraw it")
  tab.click("Cancel")
  expect holder(tab, 1) == "Piotr Nowak" and holder(tab, 6) == "Fatma Aksoy"

  withdraw(tab, "decline 1", "Wrong person picked")
  expect holder(tab, 1) == "Markus Vogel" and holder(tab, 6) == "Piotr Nowak"
  expect present_reserves(tab)[0] == "Fatma Aksoy Woman"
  expect not tab.is_visible("Withdraw decline 1") and tab.is_visible("Withdraw decline 2")
}

test "a decline follows its row when the name is typed over, or the row is removed and put back" {
  tab = open_signed()
  decline(tab, ["Hanna Thiele"])
  reopen(tab)
  go_to(tab, "Lists")
  tab.type("Name of no. 4 on list 3", "Hanna Thiel")
  tab.click("Remove no. 4 on list 3")
  tab.click(each("Add a list", "Add a candidate to list 3"))
  tab.click(
    if tab.is_visible("Remove list 4") { "Remove list 4" } else { "Remove no. 4 on list 3" }
  )
  undo_removal(tab, "Hanna Thiel")
  sign_record(tab)
  expect read(tab, ".decline h3") == ["1. Hanna Thiele, now entered as Hanna Thiel"]
  expect present_reserves(tab).last() == "Rafael Costa Man"
}

test "a decline applies to someone who's put back by Undo after the committee has grown" {
  tab = open_signed()
  decline(tab, ["Hanna Thiele"])
  reopen(tab)
  go_to(tab, "Lists")
  tab.click("Remove no. 4 on list 3")
  go_to(tab, "Election")
  tab.click("Add a member")
  tab.type("Member 4", "Ida Berg")
  undo_removal(tab, "Hanna Thiele")
  sign_record(tab)
  expect tab.count(css(".mix-ups")) == 0
  expect read(tab, ".outcome")
    == ["Hanna Thiele leaves the reserves of List 3 (Frischer Wind). No seat changes."]
  expect read(tab, ".present .reserves .tint-2 li") == ["Rafael Costa Man"]
}

const no_effect = "It has no effect, since this person is neither a member nor a reserve."

test "a decline never passes to a newcomer" {
  tab = open_signed()
  decline(tab, ["Hanna Thiele"])
  reopen(tab)
  replace_last_row(tab, "Nina Falk", is_pasted: each(false, true))
  sign_record(tab)
  expect present_reserves(tab).last() == "Nina Falk Woman"
  expect read(tab, ".decline h3") == ["1. Hanna Thiele"] and read(tab, ".outcome") == [no_effect]
}

test "a newcomer's decline doesn't pass to someone who's put back by Undo" {
  tab = open_example()
  replace_last_row(tab, "Nina Falk", is_pasted: each(false, true))
  sign_record(tab)
  decline(tab, ["Nina Falk"])
  reopen(tab)
  go_to(tab, "Lists")
  tab.click("Remove no. 4 on list 3")
  undo_removal(tab, "Hanna Thiele")
  sign_record(tab)
  expect present_reserves(tab).last() == "Hanna Thiele Woman"
    and read(tab, ".outcome") == [no_effect]
}

test "a decline isn't entered over a change that this tab hadn't heard of" {
  other = open_signed()
  before = other.stored(:unsent, "election")
  decline(other, ["Cem Yıldız"])
  tab = open_tab("/?step=council", browser: "another computer")
  tab.store(:unsent, "election", before)
  pick(tab, "Markus Vogel")
  tab.store(:unsent, "election", other.stored(:unsent, "election"), is_heard: false)
  tab.click("Enter the decline")
  expect tab.is_visible("The election changed meanwhile, so nothing was done.")
  expect read(tab, ".decline h3") == ["1. Cem Yıldız"]
}

test "a decline isn't withdrawn if another tab has withdrawn it or reopened the form meanwhile" {
  asked = open_signed()
  decline(asked, ["Markus Vogel"])
  asked.click("Withdraw decline 1")
  asked.type("Reason", "Too late")
  other = open_tab("/?step=council")
  if each(true, false) { withdraw(other, "decline 1", "Misheard") } else { reopen(other) }
  asked.click("Withdraw it")
  expect asked.is_visible("The election changed meanwhile, so nothing was done.")
  expect not (asked.stored(:unsent, "election") else "").contains("Too late")
}
