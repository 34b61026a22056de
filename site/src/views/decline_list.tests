// The lots that a decline can need.
import test_tabs { css, open_tab }
import ./helpers {
  correct_name, decline, draw_lots, go_to, holder, open_tied_decline, read, reopen, set_votes,
  sign_record, withdraw,
}

with test_tabs

test "a decline's tie hides the council, and later declines wait, until lots are recorded" {
  tab = open_tied_decline()
  expect read(tab, ".stakes")
    == ["2 lists have exactly the same next quotient for a seat that was declined (§ 17 WO)."]
  expect read(tab, ".lot small") == ["120 ÷ 4 = 30", "60 ÷ 2 = 30"]
  decline(tab, ["Elif Demir"])
  expect read(tab, ".held-up")[0].starts_with("It’s for decline 1 (Samuel Adjei).")
  expect read(tab, ".outcome") == [
    "The seat is filled once lots are drawn.",
    "It waits until lots are drawn for an earlier decline.",
  ]
  expect tab.count(css(".present, .chamber")) == 0 and tab.count(css(".step-number.done")) == 5

  draw_lots(tab, [2])
  expect holder(tab, 2) == "Nils Baumann" and holder(tab, 3) == "Petra Lindqvist"
  expect read(tab, ".drawing b") == ["Drawn for a seat: List 2 (Technik und Küche)."]
  expect tab.count(css(".chamber")) == 1 and tab.count(css(".step-number.done")) == 6

  withdraw(tab, "drawing 1 of decline 1", "Misread")
  expect tab.count(css(".present")) == 0 and tab.count(css(".lot :checked")) == 0
  expect read(tab, ".set-aside b") == ["Withdrawn. Reason: Misread"]
}

test "a drawing that's half entered doesn't pass to a later decline with the same tie" {
  tab = open_tied_decline()
  tab.click(css(".lot.tint-1 input"))
  tab.type("Who drew", "Ute Maas")
  tab.reload()
  expect tab.value("Who drew") == "Ute Maas"
  withdraw(tab, "decline 1", "Misheard")
  decline(tab, ["Samuel Adjei"])
  expect tab.value("Who drew") == "" and tab.count(css(".lot :checked")) == 0
}

test "a decline's drawing keeps its names through a reopening, and lapses if its tie has gone" {
  tab = open_tied_decline()
  draw_lots(tab, [2])
  reopen(tab)
  go_to(tab, "Lists")
  tab.type("Name of list 2", "Technik")
  sign_record(tab)
  expect read(tab, ".drawing b")
    == ["Drawn for a seat: List 2 (Technik und Küche, now entered as Technik)."]

  reopen(tab)
  set_votes(tab, [121, 59, 64])
  sign_record(tab)
  expect holder(tab, 2) == "Ole Janssen" and tab.count(css(".drawing")) == 0
  expect read(tab, ".lapsed b")
    == ["It doesn’t count, since its decline no longer leads to this tie."]
}

test "a decline's drawing that's recorded in one tab closes the tie in another" {
  first = open_tied_decline()
  second = open_tab("/?step=council")
  second.click(css(".lot.tint-1 input"))
  draw_lots(first, [1])
  expect second.count(css(".open-tie")) == 0 and holder(second, 2) == "Ole Janssen"
}

// If these change, no addendum or notice that has been printed matches its file any more.
test "the codes of a decline's drawings and a correction stay the same from version to version" {
  tab = open_tied_decline()
  check_code = "CF74-41AE-179F-3F6C-553E"
  draw_lots(tab, [2])
  expect holder(tab, 2) == "Nils Baumann"
  expect read(tab, ".paper code") == [check_code, "54D2-AEF4-3896-B8DF-9FD2"]

  withdraw(tab, "drawing 1 of decline 1", "Misread")
  draw_lots(tab, [1])
  expect holder(tab, 2) == "Ole Janssen"
  expect read(tab, ".paper code") == [check_code, "E26A-E368-0542-5484-77D0"]

  correct_name(tab, "Birgit Hoffmann", "Birgit Hofmann")
  expect read(tab, ".paper code") == [check_code, "C51B-E640-96F4-C209-B9ED"]
}
