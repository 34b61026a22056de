// The lots on the order in which members with equal quotients give way.
import test_tabs { BrowserTab, css }
import ../form/archive { write_archive }
import ../form/dossier { Dossier }
import ../form/elections { form_of }
import ../form/form { Form }
import ./helpers { go_to, open_copy, read }

with test_tabs

const nord: (Str, Int, Str) = ("Nord", 120, "Arne Abel, m\nAxel Adler, m\nAnton Amsel, m")
const sued: (Str, Int, Str) = ("Süd", 120, "Bernd Bach, m\nBoris Beck, m\nBritta Blum, w")
const west: (Str, Int, Str) = ("West", 70, "Carl Cohn, m\nClara Cramer, w")

fn open_seats(form: Form) -> BrowserTab {
  tab = open_copy(write_archive(Dossier(form)))
  go_to(tab, "Seats")
  tab
}

// The people whom the open tie is among.
fn tied(tab: BrowserTab) -> List<Text> { read(tab, ".lot b").map(it => Text(it.cut(',').0)) }

test "nobody can sign while two who tie both give way, and one of their seats has to move" {
  tab = open_seats(form_of(5, 2, each([nord, sued, west], [sued, nord, west])))
  expect tied(tab).sorted() == ["Axel Adler", "Boris Beck"] and tab.count(css(".elected")) == 0
  go_to(tab, "Record")
  expect tab.count(css(".paper, .signers")) == 0
}

// An earlier version wrote this file, for Nord, Süd and West. It was signed with no lots, Bernd
// Bach was corrected to Bernd Bachmann, and Britta Blum declined.
const signed_without_lots: Str = embed "golden/signed-without-lots.json"

test "a copy that was signed with such a tie stops there too" {
  tab = open_copy(signed_without_lots)
  go_to(tab, "Council")
  expect tab.count(css(".present, .paper")) == 0
  go_to(tab, "Seats")
  expect tied(tab) == ["Axel Adler", "Boris Beck"]
}
