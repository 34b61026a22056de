// Reads back a whole record in which everything happens. The files in golden/ were checked by hand
// against the working that's given here.
import test_tabs { BrowserTab, css }
import ../form/dossier { Dossier }
import ../form/elections { add_list }
import ../form/examples { tied_example }
import ../form/form { Form }
import ./helpers { draw_lots, go_to, open_election, read, set_votes, sign, withdraw }

with test_tabs

const english: Str = embed "golden/record-en.txt"
const german: Str = embed "golden/record-de.txt"

// There are three seats, and men have to hold two. Ada and Bo win with 120. Lists 1, 3 and 4 tie
// for the last seat at 60, and Cara is drawn. She gives way to Carl, on her own list. Then Ada and
// Bo tie, and Bo is drawn to give way. List 2 has no man, so lists 1 and 4 tie for its seat at 60,
// and Dirk is drawn.
fn open_eventful() -> BrowserTab {
  var form = Form {
    ..tied_example(),
    seats: "3",
    lists: [],
    eligible: "400",
    in_person: "307",
    cast: "364",
  }

  add_list(edit form, "Nord", 100, "Ada, w\nAnke, w\nArno, m")
  add_list(edit form, "Ost", 100, "Bo, d")
  add_list(edit form, "Süd", 80, "Cara, w\nCarl, m")
  add_list(edit form, "West", 80, "Dirk, m")
  add_list(edit form, "Mitte", 0, "Emil, m")

  // The first drawing is for a miscount, and lapses.
  tab = open_election(Dossier(form), "Seats")
  draw_lots(tab, [4])
  set_votes(tab, [120, 120, 60, 60])
  for list in [3, 2, 4] { draw_lots(tab, [list]) }
  tab
}

// The check code is left out, since it follows from the form.
fn lines_of_record(tab: BrowserTab) -> List<Text> {
  parts = ["h2", "h3", "h4", "p:not(.check-code)", "dt", "dd", "tr", "li", ".swap", ".signature"]
  read(tab, parts.map(part => ".paper {part}").join(", "))
    .map(line => line.words().list().map(it => Text(it)).join(" "))
}

test "every line of an eventful record is right, in both languages" {
  tab = open_eventful()
  go_to(tab, "Record")
  tab.click("Deutsch")
  expect read(tab, ".stamp") == ["Entwurf"]
  for name in ["Ute Maas", "Lena Schubert"] { sign(tab, name) }
  expect lines_of_record(tab) == german.lines().map(line => Text(line))
  tab.click("English")
  expect lines_of_record(tab) == english.lines().map(line => Text(line))
}

test "withdrawing one of several drawings opens just its own tie" {
  tab = open_eventful()
  withdraw(tab, "drawing 4", "Misread")
  expect read(tab, ".lot b") == ["List 1 (Nord)", "List 4 (West)"]
  expect tab.count(css(".drawing")) == 2 and tab.count(css(".lapsed")) == 1
}
