// Whole sessions, from the first screen to the printed record.
import test_tabs { BrowserTab, TabStorageArea, css, open_tab }
import ./form/dossier { Dossier }
import ./form/elections {
  add_list, correct, counted, decline_all, draw_successor, signed, stages_of,
}
import ./form/examples { tied_example, worked_example }
import ./form/field { Step }
import ./form/form { Drawing, Form }
import ./views/helpers {
  column, go_to, open_blank, open_election, open_example, open_signed, open_tie, paste_list, read,
  sign,
}

with test_tabs

// This is the example in README.md.
test "a committee goes from a blank form to a signed record" {
  tab = open_blank()
  for (field, text) in [
    ("Company and site", "Bäckerei Sonntag"), ("Date of the count", "2026-05-04"),
    ("Seats on the council", "5"),
    ("Gender in the minority", "Men"), ("Its minimum of seats", "2"),
    ("Chair", "Ina Wolf"), ("Member 2", "Leo Falk"), ("Member 3", "Ida Stern"),
  ] {
    tab.type(field, text)
  }

  tab.click("Next: Lists")
  paste_list(tab, 1, "Backstube", "Ada, w\nBea, w\nCara, w\nDan, m")
  paste_list(tab, 2, "Verkauf", "Eva, w\nFay, w\nGus, m")
  tab.click("Next: Ballots")
  for (field, text) in [
    ("Eligible voters", "88"), ("Voted in person", "60"), ("Voted by post", "14"),
    ("Ballots cast", "74"), ("Spoiled ballots", "1"), ("Votes for list 1", "44"),
    ("Votes for list 2", "29"),
  ] {
    tab.type(field, text)
  }

  go_to(tab, "Seats")
  expect read(tab, ".swap .person b") == ["Fay", "Gus", "Cara", "Dan"]
  expect column(tab, ".elected", 5) == [
    "44 ÷ 1 = 44",
    "29 ÷ 1 = 29",
    "44 ÷ 2 = 22",
    "44 ÷ 3 = 14 2/3 minimum",
    "29 ÷ 2 = 14 1/2 minimum",
  ]

  go_to(tab, "Record")
  for name in ["Ina Wolf", "Ida Stern"] { sign(tab, name) }
  expect column(tab, ".elected", 2) == ["Ada", "Eva", "Bea", "Dan", "Gus"]
  expect read(tab, ".reserves li") == ["Cara Woman", "Fay Woman"]
  expect read(tab, ".stamp") == ["Signed"] and tab.count(css(".step-number.done")) == 6
}

// About the size of the largest council in Germany, with 11 lists of 80 candidates.
fn large_election() -> Form {
  var form = Form {
    ..worked_example(),
    seats: "73",
    minimum: "14",
    lists: [],
    eligible: "67.000",
    in_person: "30.000",
    postal: "10.000",
    cast: "40.000",
    spoiled: "143",
  }

  for list, votes in [24_011, 4507, 3203, 2801, 1511, 1301, 907, 701, 503, 311, 101] {
    people = List.filled_by(80, at => {
      "Person {list + 1}.{at + 1}, {if at % 9 == 8 { "w" } else { "m" }}"
    })

    add_list(edit form, "Unabhängige Gewerkschaftsliste {list + 1}", votes, people.join("\n"))
  }

  form
}

test "a very large record prints every member and every list, within the sheet" {
  set_time_limit(120s)
  tab = open_election(Dossier(large_election()), "Record")
  tab.resize(658, 900)
  tab.set_printing(true)
  expect column(tab, ".elected", 3).size == 73
    and column(tab, ".elected", 3).count(text => text == "Woman") == 14
  expect tab.count(css(".reserves li")) == 880 - 73
  expect tab.count(css(".quotient.won, .quotient.received")) == 73
  for table in 1..=tab.count(css(".quotients")) {
    box = tab.bounding_box(css(".quotient-tables > :nth-child({table}) table"))
    expect box.x + box.width <= 659.0
  }

  expect not tab.is_visible("Save a copy") and not tab.is_visible("Signatures")
}

test "a very large council whose members all decline is announced in full" {
  set_time_limit(120s)
  var dossier = signed(large_election())
  elected = counted(dossier.form).council() else panic("there's no tie")
  decline_all(edit dossier, elected.seats.map(seat => seat.holder.name[..]))
  tab = open_election(dossier, "Council")
  expect column(tab, ".paper .elected", 2) == column(tab, ".present", 2)
  expect column(tab, ".present", 3).size == 73
    and column(tab, ".present", 3).count(text => text == "Woman") >= 14
  expect tab.count(css(".paper .reserves li")) == 880 - 2 * 73
  tab.click("Addendum")
  expect read(tab, ".paper > h3") == elected.seats.map(seat => seat.holder.name)
}

test "a very large council whose members are all corrected has each in the same seat" {
  set_time_limit(120s)
  var dossier = signed(large_election())
  elected = counted(dossier.form).council() else panic("there's no tie")
  names = elected.seats.map(seat => seat.holder.name)
  for name in names { expect correct(edit dossier, name, "Dr. {name}") }
  tab = open_election(dossier, "Council")
  expect column(tab, ".paper .elected", 2) == names.map(name => "Dr. {name}")
  expect read(tab, ".paper .reserves li") == elected.reserves.map(reserve => reserve.name)
  tab.click("Addendum")
  expect read(tab, ".paper .corrections li")
    == names.map(name => "“{name}” is corrected to “Dr. {name}”.")
}

test "every step fits a phone" {
  set_time_limit(120s)
  tab = open_tab("/")
  tab.resize(360, 740)
  expect not tab.overflows_horizontally(css("html"))
  tab.click("Explore this example")
  for step in Step.all {
    go_to(tab, step.title)
    expect not tab.overflows_horizontally(css("html"))
  }
}

// Samuel Adjei's seat has moved by lots, one name is corrected, and every name has this at its end.
fn declined_with(word: Str) -> Dossier {
  var form = Form { ..tied_example(), seats: "5" }
  for edit list in form.lists {
    list.name += word
    for edit nominee in list.nominees { nominee.name += word }
  }

  var dossier = signed(form)
  expect correct(edit dossier, "Nils Baumann{word}", "Niels Baumann{word}")
  decline_all(edit dossier, ["Samuel Adjei{word}", "Elif Demir{word}"])
  draw_successor(edit dossier, 1)
  dossier.withdraw_decline(1, "Misheard{word}")
  dossier
}

test "the council and its papers fit a phone, a tablet and the sheet, however long the words are" {
  set_time_limit(120s)
  tab = open_election(declined_with("Donaudampfschifffahrtsgesellschaft".repeat(4)), "Council")
  for paper in ["Notice", "Addendum"] {
    tab.click(paper)
    for width in [360, 658, 880] {
      tab.resize(width, 900)
      expect not tab.overflows_horizontally(css("html"))
      expect not tab.overflows_horizontally(css("[role=tablist]"))
    }

    tab.resize(658, 900)
    tab.set_printing(true)
    expect tab.bounding_boxes(css(".paper, .paper table")).all(box => box.x + box.width <= 659.0)
    expect not tab.overflows_horizontally(css(".paper :is(p, td, h3, h4, li)"))
    tab.set_printing(false)
  }
}

test "clicking and typing at random never breaks the council step" {
  set_time_limit(120s)
  tab = open_election(declined_with(""), "Council")
  tab.run_random_steps(60)
}

test "clicking and typing at random never breaks the page" {
  set_time_limit(120s)
  tab = open_tie()
  go_to(tab, each("Election", "Lists", "Ballots", "Seats"))
  tab.run_random_steps(60)
}

// A browser that's killed can lose the last minute of all that it stores, except in `:unsent`.
fn crash(tab: BrowserTab) {
  for area in [TabStorageArea.local, :session] {
    for key in tab.stored_keys(area) { tab.store(area, key, none, is_heard: false) }
  }

  tab.reload()
}

test "an election outlasts a crash of the browser" {
  tab = open_blank()
  tab.type("Chair", "Ute Maas")
  crash(tab)
  expect tab.is_visible("Chair") and tab.value("Chair") == "Ute Maas"
}

test "a drawing that's half entered outlasts a look at another step" {
  tab = open_tie()
  tab.click(css(".lot.tint-1 input"))
  tab.type("Who drew", "Ute Maas")
  for step in ["Ballots", "Seats"] { go_to(tab, step) }
  expect tab.value("Who drew") == "Ute Maas" and tab.is_checked(css(".lot.tint-1 input"))
}

// Tab goes through the open step, so this also meets fields that are added later.
fn visit_text_fields(tab: BrowserTab, step: Step, visit: fn(Text)) {
  go_to(tab, step.title)
  while tab.count(css(":is(.onward, .signers button, .present + * button):focus")) == 0 {
    tab.press("tab")
    field = css("main :is(input:not([type]), textarea):focus")
    if tab.count(field) == 1 { visit(field) }
  }
}

test "whatever is typed in any field of any step is still there after a crash" {
  set_time_limit(120s)
  step = each(Step.all)
  tab = match step {
    :record => open_example()
    :council => open_signed()
    else => open_tie()
  }

  var typed = List<Text>(), found = List<Text>()
  visit_text_fields(tab, step, field => {
    typed.push("entry {typed.size}")
    tab.type(field, typed[typed.size - 1])
  })

  crash(tab)
  visit_text_fields(tab, step, field => found.push(tab.value(field)))
  expect found == typed and typed.size == tab.count(css("main :is(input:not([type]), textarea)"))
}

fn open_printed(form: Form) -> BrowserTab {
  tab = open_election(Dossier(form), "Record")
  tab.click("Deutsch")
  tab.resize(658, 900)
  tab.set_printing(true)
  tab
}

test "a list with a long name isn't printed over the next one" {
  set_time_limit(120s)
  var form = worked_example()
  form.lists[0].name = "Arbeitnehmerinteressenvertretung"
  expect not open_printed(form).overflows_horizontally(css(".reserves h4"))
}

test "nothing spills out of its place on the printed record, however long the words are" {
  set_time_limit(120s)
  word = "Donaudampfschifffahrtsgesellschaft".repeat(4)
  var form = copy stages_of(15).last() else panic("there's a last stage")
  (form.workplace, form.incidents) = (word, word)
  for edit member in form.committee { member.name += word }
  for edit drawing in form.drawings { (drawing.drawn_by, drawing.method) = (word, word) }
  form.drawings.push(Drawing { ..form.drawings[0], withdrawn_because: word })
  for edit list in form.lists {
    list.name += word
    for edit nominee in list.nominees { nominee.name += word }
  }

  tab = open_printed(form)
  expect tab.bounding_boxes(css(".paper table")).all(box => box.x + box.width <= 659.0)
  for part in [
    "header p", "> p", "td", "th", ".substitution", ".drawing", ".set-aside", "h4", "li",
    ".signature",
  ] {
    expect tab.count(css(".paper {part}")) > 0
      and not tab.overflows_horizontally(css(".paper {part}"))
  }
}
