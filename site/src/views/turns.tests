// The lots on the order in which members with equal quotients give way.
import test_tabs { BrowserTab, css }
import ../form/dossier { Dossier }
import ../form/elections { form_of }
import ../form/form { Form }
import ./helpers {
  column, decline, draw_lots, go_to, holder, open_copy, open_election, printed_members, read,
  reopen, sign_record, withdraw,
}

with test_tabs

const nord: (Str, Int, Str) = ("Nord", 120, "Arne Abel, m\nAxel Adler, m\nAnton Amsel, m")
const sued: (Str, Int, Str) = ("Süd", 120, "Bernd Bach, m\nBoris Beck, m\nBritta Blum, w")
const west: (Str, Int, Str) = ("West", 70, "Carl Cohn, m\nClara Cramer, w")

fn open_seats(form: Form) -> BrowserTab { open_election(Dossier(form), "Seats") }

// The people whom the open tie is among.
fn tied(tab: BrowserTab) -> List<Text> { read(tab, ".lot b").map(it => Text(it.cut(',').0)) }

test "nobody can sign while two who tie both give way, and one of their seats has to move" {
  tab = open_seats(form_of(5, 2, each([nord, sued, west], [sued, nord, west])))
  expect tied(tab).sorted() == ["Axel Adler", "Boris Beck"] and tab.count(css(".elected")) == 0
  go_to(tab, "Record")
  expect tab.count(css(".paper, .signers")) == 0
}

// The members from this seat on, each with their quotient and any remarks.
fn elected_from(tab: BrowserTab, seat: Int) -> List<Text> {
  (names, quotients) = (column(tab, ".elected", 2), column(tab, ".elected", 5))
  List.filled_by(names.size, at => "{names[at]}: {quotients[at]}")[seat - 1..]
}

test "the order that's drawn decides the seats, and is in the record in both languages" {
  tab = open_seats(form_of(5, 2, [nord, sued, west]))
  expect read(tab, "legend") == ["Who was drawn to give way first?"]
  draw_lots(tab, [2])
  go_to(tab, "Record")
  expect elected_from(tab, 4)
    == ["Clara Cramer: 70 ÷ 2 = 35 minimum lots", "Britta Blum: 120 ÷ 2 = 60 minimum lots"]
  expect read(tab, ".reason")[0].ends_with("Boris Beck (120 ÷ 2 = 60), and lots settled the tie.")
  expect read(tab, ".drawing p") == [
    "2 members who give way have exactly the same quotient. A seat with that quotient moves to another list, so it matters who gives way first (§ 15(5) nos. 1 and 2 WO). Axel Adler, List 1 (Nord): 120 ÷ 2 = 60; Boris Beck, List 2 (Süd): 120 ÷ 2 = 60.",
    "Drawn to give way first: Boris Beck, List 2 (Süd).",
    "Drawn by Ute Maas. Method: Slips",
  ]

  tab.click("Deutsch")
  expect read(tab, ".drawing p") == [
    "2 weichende Gewählte haben dieselbe Höchstzahl. Ein Sitz mit dieser Höchstzahl geht auf eine andere Liste über; daher kommt es darauf an, wer zuerst weicht (§ 15 Abs. 5 Nr. 1 und 2 WO). Axel Adler, Liste 1 (Nord): 120 ÷ 2 = 60; Boris Beck, Liste 2 (Süd): 120 ÷ 2 = 60.",
    "Nach dem Los weicht zuerst: Boris Beck, Liste 2 (Süd).",
    "Gezogen von Ute Maas. Verfahren: Slips",
  ]
}

test "whoever is drawn to give way first comes back for Britta Blum, in either order of the lists" {
  tab = open_seats(form_of(5, 2, each([nord, sued, west], [sued, nord, west])))
  (first, quotient) = each(("Boris Beck", "120 ÷ 2 = 60"), ("Axel Adler", "120 ÷ 3 = 40"))
  list = (tied(tab).find(first) else panic("he's in the tie")) + 1
  draw_lots(tab, [list])
  expect elected_from(tab, 4)[list - 1] == "Britta Blum: {quotient} minimum lots"
  sign_record(tab)
  decline(tab, ["Britta Blum"])
  expect holder(tab, 3 + list) == first and holder(tab, 6 - list) == "Clara Cramer"
}

test "no order is drawn if each is replaced from their own list" {
  with_anna = (nord.0, nord.1, "Arne Abel, m\nAxel Adler, m\nAnna Amsel, w"[..])
  tab = open_seats(form_of(5, 2, [with_anna, sued, west]))
  expect tied(tab).is_empty()
  expect elected_from(tab, 4)
    == ["Anna Amsel: 120 ÷ 2 = 60 minimum", "Britta Blum: 120 ÷ 2 = 60 minimum"]
}

const large_west: (Str, Int, Str) = ("West", 120, "Carl Cohn, m\nCurt Claus, m\nClara Cramer, w")

test "those who were chosen by lots need an order too, but only if one of their seats moves" {
  tab = open_seats(form_of(6, 2, [nord, sued, large_west]))
  expect tied(tab) == ["Axel Adler", "Boris Beck", "Curt Claus"]
  if each(true, false) {
    draw_lots(tab, [2, 3])
    expect column(tab, ".elected", 2)[3..] == ["Axel Adler", "Britta Blum", "Clara Cramer"]
    return
  }

  draw_lots(tab, [1, 2])
  expect tied(tab) == ["Axel Adler", "Boris Beck"] and tab.count(css(".elected")) == 0
  draw_lots(tab, [2])
  expect column(tab, ".elected", 2)[3..] == ["Clara Cramer", "Britta Blum", "Curt Claus"]
}

test "the order still counts while lots are awaited on where the seat moves" {
  tab = open_seats(form_of(6, 2, [nord, sued, large_west]))
  draw_lots(tab, [1, 2])
  draw_lots(tab, [1])
  expect tied(tab) == ["List 2 (Süd)", "List 3 (West)"] and tab.count(css(".set-aside")) == 0
  draw_lots(tab, [3])
  expect read(tab, ".drawing b") == [
    "Drawn to give way: Axel Adler, List 1 (Nord); Boris Beck, List 2 (Süd).",
    "Drawn to give way first: Axel Adler, List 1 (Nord).",
    "Drawn for a seat: List 3 (West).",
  ]
}

test "three who give way are drawn one after another, until their whole order is fixed" {
  tab = open_seats(form_of(6, 3, [nord, sued, large_west, ("Ost", 50, "Dora Dietz, w")]))
  expect tied(tab) == ["Axel Adler", "Boris Beck", "Curt Claus"]
  draw_lots(tab, [1])
  expect tied(tab) == ["Boris Beck", "Curt Claus"]
  draw_lots(tab, [3])
  expect read(tab, ".leaving b") == ["Axel Adler", "Curt Claus", "Boris Beck"]
  expect column(tab, ".elected", 2)[3..] == ["Dora Dietz", "Britta Blum", "Clara Cramer"]
}

test "lots on who gives way aren't taken for an order once the minimum is mended" {
  tab = open_seats(form_of(5, 1, [nord, sued, west]))
  draw_lots(tab, [2])
  go_to(tab, "Election")
  tab.type("Its minimum of seats", "2")
  go_to(tab, "Seats")
  expect tied(tab) == ["Axel Adler", "Boris Beck"] and tab.count(css(".lapsed")) == 1
}

test "the order keeps its names, follows its rows and is withdrawn like any drawing" {
  tab = open_seats(form_of(5, 2, [nord, sued, west]))
  draw_lots(tab, [2])
  go_to(tab, "Lists")
  tab.type("Name of no. 2 on list 2", "Boris Becker")
  go_to(tab, "Seats")
  drawn = "Drawn to give way first: Boris Beck, now entered as Boris Becker, List 2 (Süd)."
  expect read(tab, ".drawing b") == [drawn]
  withdraw(tab, "drawing 1", "Misread")
  expect read(tab, ".set-aside p")[1] == drawn and tied(tab) == ["Axel Adler", "Boris Becker"]

  draw_lots(tab, [1])
  go_to(tab, "Lists")
  tab.click("Remove no. 2 on list 1")
  go_to(tab, "Seats")
  expect tied(tab) == ["Anton Amsel", "Boris Becker"]
}

// An earlier version wrote this file, for Nord, Süd and West. It was signed with no lots, Bernd
// Bach was corrected to Bernd Bachmann, and Britta Blum declined.
const signed_without_lots: Str = embed "golden/signed-without-lots.json"

test "a copy that was signed with such a tie stops there too, and is reopened with nothing lost" {
  tab = open_copy(signed_without_lots)
  go_to(tab, "Council")
  expect tab.count(css(".present, .paper")) == 0
  go_to(tab, "Seats")
  expect tied(tab) == ["Axel Adler", "Boris Beck"]

  reopen(tab)
  draw_lots(tab, [2])
  sign_record(tab)
  expect printed_members(tab)
    == ["Arne Abel", "Bernd Bachmann", "Carl Cohn", "Clara Cramer", "Boris Beck"]
  expect read(tab, ".decline :is(h3, .dated)") == ["1. Britta Blum", "Declined on 4 May 2026."]
}
