import json
import test_tabs { css, open_tab }
import ../form/archive { write_archive }
import ../form/dossier { Dossier }
import ../form/elections { correct, decline_all, signed }
import ../form/examples { tied_example, worked_example }
import ./helpers {
  column, draw_lots, go_to, open_copy, open_election, open_example, open_signed, open_tie, pick,
  read, sign, sign_record, type_correction,
}

with test_tabs

// A copy of the tied example, with its lots drawn and its signatures given.
fn signed_copy() -> Text {
  tab = open_tie()
  draw_lots(tab, [2])
  go_to(tab, "Record")
  for name in ["Ute Maas", "Lena Schubert"] { sign(tab, name) }
  tab.click("Save a copy")
  download = tab.downloads()[0]
  expect download.name == "works-council-election-2026-04-23.json"
  download.text()
}

test "a saved copy opens on another computer with its lots and its signatures" {
  tab = open_copy(signed_copy())
  expect read(tab, ".stamp") == ["Signed"]
  expect column(tab, ".elected", 2).last() == "Nils Baumann"
}

test "a copy that was altered after signing loses its signatures" {
  tab = open_copy(signed_copy().replace("Nils Baumann", "Nils Neumann"))
  expect tab.is_visible(
    "This file was altered after it was signed, so its signatures were withdrawn."
  )
  go_to(tab, "Record")
  expect read(tab, ".stamp") == ["Draft"] and tab.count(css(".lock-notice")) == 0
}

test "another kind of file is refused" {
  tab = open_copy("Name;Votes")
  expect tab.is_visible("copy.json isn’t an election that this page saved.")
  expect tab.is_visible("Start a new record")
}

test "closing asks first, but only if there's work to lose" {
  tab = open_example()
  tab.click("Close this election")
  tab.click("Start a new record")
  tab.type("Chair", "Ute Maas")
  tab.click("Close this election")
  tab.click("Cancel")
  expect tab.value("Chair") == "Ute Maas"
  expect (tab.stored(:unsent, "election") else "").contains("Ute Maas")
  tab.click("Close this election")
  tab.click("Close and erase")
  expect not (tab.stored(:unsent, "election") else "").contains("Ute Maas")
}

test "closing asks first if an example has been reopened, and has a decline" {
  var dossier = signed(worked_example())
  decline_all(edit dossier, ["Markus Vogel"])
  dossier.reopen()
  tab = open_election(dossier, "Election")
  tab.click("Close this election")
  expect tab.is_visible("Close and erase")
}

test "closing asks first if an example has been reopened, and has a correction" {
  var dossier = signed(worked_example())
  expect correct(edit dossier, "Markus Vogel", "Marcus Vogel")
  dossier.reopen()
  tab = open_election(dossier, "Election")
  tab.click("Close this election")
  expect tab.is_visible("Close and erase")
}

test "an Undo doesn't outlive its election" {
  tab = open_example()
  go_to(tab, "Lists")
  tab.click("Remove no. 1 on list 1")
  expect tab.is_visible("Undo")
  tab.click("Close this election")
  tab.click("Close and erase")
  expect not tab.is_visible("Undo")
}

test "a decline or a correction that's half entered doesn't outlive its election" {
  tab = open_signed()
  pick(tab, "Markus Vogel")
  type_correction(tab, "Dirk Lehmann", "Dirk Lehman")
  fields = ["Who declines", "Whose name", "The right name"]
  expect fields.map(field => tab.value(field)) == ["Markus Vogel", "Dirk Lehmann", "Dirk Lehman"]
  for button in ["Close this election", "Close and erase", "Explore this example"] {
    tab.click(button)
  }

  sign_record(tab)
  expect fields.map(field => tab.value(field)) == ["", "", ""]
}

test "a drawing that's half entered doesn't outlive its election" {
  tab = open_tie()
  tab.click(css(".lot.tint-0 input"))
  tab.type("Who drew", "Ute Maas")
  expect tab.count(css(".lot :checked")) == 1
  for button in ["Close this election", "See a tie"] { tab.click(button) }
  expect tab.count(css(".lot :checked")) == 0 and tab.value("Who drew") == ""
}

test "saved data that can't be read is owned up to" {
  tab = open_tab("/")
  tab.store(:unsent, "election", "\{\"dossier\": 7}")
  expect tab.has_text(css(".pitch .alert"), "can’t be read")
}

test "a yes to closing one election doesn't erase another that has taken its place" {
  asked = open_example()
  asked.type("Chair", "Ute Maas")
  asked.click("Close this election")
  other = open_tab("/")
  for button in ["Close this election", "Close and erase", "Start a new record"] {
    other.click(button)
  }

  other.type("Chair", "Ina Wolf")
  asked.click("Close and erase")
  expect other.is_visible("Chair") and other.value("Chair") == "Ina Wolf"
}

// It's the same if the election is started while the file is being read.
test "neither a file nor a new record replaces an election that this tab hadn't heard of" {
  saved = open_example().stored(:unsent, "election")
  tab = open_tab("/", browser: "another computer")
  tab.store(:unsent, "election", saved, is_heard: false)
  if each(true, false) {
    tab.add_file("copy.json", "application/json", write_archive(Dossier(tied_example())).bytes)
    tab.type(css("input[type=file]"), "copy.json")
  } else {
    tab.click("Start a new record")
  }

  tab.reload()
  expect tab.value("Chair") == "Renate Albers"
}

fn as_saved_earlier(dossier: Dossier) -> Text { "\{\"dossier\":{json.encode(dossier)}}" }

test "an election that an earlier version kept is taken over, and can be erased for good" {
  tab = open_tab("/")
  tab.store(:local, "election", as_saved_earlier(Dossier(tied_example())))
  tab.reload()
  expect tab.value("Chair") == "Ute Maas"
  tab.click("Close this election")
  tab.reload()
  expect tab.is_visible("Start a new record") and tab.stored(:local, "election") is none
}

test "an earlier version's election waits until the one that's open is closed" {
  tab = open_example()
  tab.store(:local, "election", as_saved_earlier(Dossier(tied_example())))
  tab.reload()
  expect tab.value("Chair") == "Renate Albers"
  tab.click("Close this election")
  tab.reload()
  expect tab.value("Chair") == "Ute Maas"
}

// An earlier version wrote this file. It has a drawing among a list that was then removed, one that
// has lapsed, and one that counts. It was signed in 2027 for a count in 2062.
const saved_earlier: Str = embed "golden/saved-earlier.json"

test "a copy that an earlier version saved opens with its result, check code and signatures" {
  tab = open_copy(saved_earlier)
  expect read(tab, ".stamp") == ["Signed"] and tab.count(css(".signature.given")) == 2
  expect read(tab, ".check-code code") == ["FAC9-BBD4-0005-437E-BF3C"]
  expect column(tab, ".elected", 2) == ["Markus Vogel", "Dirk Lehmann", "Miriam Okafor"]
}

test "a copy that an earlier version saved has no declines, and announces its record's council" {
  tab = open_copy(saved_earlier)
  go_to(tab, "Council")
  expect column(tab, ".paper .elected", 2) == ["Markus Vogel", "Dirk Lehmann", "Miriam Okafor"]
  expect read(tab, ".check-code code") == ["FAC9-BBD4-0005-437E-BF3C"]
  tab.click("Addendum")
  expect read(tab, ".paper > p") == ["Nobody has declined."]
}

test "signatures that were given before the count's date stand, but no more are added" {
  tab = open_copy(saved_earlier)
  expect tab.count(css(".has-signed")) == 2 and tab.count(css(".signers button")) == 0
  expect read(tab, ".to-do li")
    == ["The count is dated 19 March 2062, which is after today. Nobody can sign before that day."]
}

test "an earlier version's drawings are all printed, with what's known of them" {
  tab = open_copy(saved_earlier)
  expect read(tab, ".drawing b") == [
    "Drawn to give way: No. 1 (name not kept, now entered as Jonas Weidner), List 3 (name not kept, now entered as Frischer Wind).",
  ]
  lines = read(tab, ".set-aside p")
  expect lines.size == 8
    and lines[..4] == [
      "2 lists have exactly the same quotient, with only 1 seat left (§ 15(2) WO). Removed list (name not kept): 100 ÷ 1 = 100; List 1 (name not kept, now entered as Gemeinsam stark): 100 ÷ 1 = 100.",
      "Who was drawn is no longer known.",
      "Drawn by Renate Albers. Method: A coin",
      "The count no longer reaches this tie.",
    ]
  expect lines[5]
    == "Drawn for a seat: List 1 (name not kept, now entered as Gemeinsam stark); List 2 (name not kept, now entered as Schicht und Werkstatt)."
}
