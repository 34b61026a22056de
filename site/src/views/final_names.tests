// The names that the last step and its papers use, once some have been corrected.
import test_tabs { BrowserTab, css }
import ../form/elections { correct, decline_all, signed }
import ../form/examples { tied_example, worked_example }
import ../form/form { Form }
import ./helpers { decline, draw_lots, open_election, read }

with test_tabs

// Everyone becomes a doctor, and "Markus Vogel" is written "Dr. Markus_Vogel".
fn respelt(name: Str) -> Text { "Dr. {name.replace(" ", "_")}" }

// All that the step says about people, with both papers in both languages.
fn all_said(tab: BrowserTab) -> List<Text> {
  var said = read(tab, ".decline p, .present td, .present li, .chair title")
  for language in ["Deutsch", "English"] {
    for button in [language, "Notice"] { tab.click(button) }
    said.extend(read(tab, ".paper :is(td, li)"))
    tab.click("Addendum")
    said.extend(read(tab, ".paper > :is(.outcome, .reason)"))
  }

  said
}

test "once every name is corrected, the step and its papers differ in just those names" {
  leaving = ["Uwe Sommer", "Sabine Krüger", "Fatma Aksoy", "Markus Vogel"]
  var plain = signed(worked_example()), corrected = copy plain
  everyone = plain.form.lists.flat_map(list => list.nominees.map(nominee => nominee.name))
  for name in everyone { expect correct(edit corrected, name, respelt(name)) }
  decline_all(edit plain, leaving)
  decline_all(edit corrected, leaving)

  first = open_election(plain, "Council")
  var expected = all_said(first)
  unnamed = everyone.filter(name => not expected.any(it => it.contains(name)))
  expect unnamed == ["Markus Vogel", "Sabine Krüger"]
  for edit line in expected {
    for name in everyone { line = line.replace(name, respelt(name)) }
  }

  for button in ["Close this election", "Close and erase"] { first.click(button) }
  first.close()
  tab = open_election(corrected, "Council")
  expect all_said(tab) == expected
  expect read(tab, ".paper > h3") == leaving.map(name => respelt(name))
}

test "someone is picked under their new name, which a tie and a withdrawal then give too" {
  var dossier = signed(Form { ..tied_example(), seats: "5" })
  expect correct(edit dossier, "Samuel Adjei", "Sam Mensah")
  tab = open_election(dossier, "Council")
  tab.type("Who declines", "Samuel Adjei")
  expect tab.count(css("[role=option]")) == 0 and tab.is_disabled("Enter the decline")
  decline(tab, ["Sam Mensah"])
  expect read(tab, ".held-up")[0].starts_with("It’s for decline 1 (Sam Mensah).")
  draw_lots(tab, [2])
  tab.click("Withdraw decline 1")
  expect read(tab, ".withdrawal b") == ["Sam Mensah"]
}
