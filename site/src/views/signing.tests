import test_tabs { css, open_blank_tab, open_tab, wait }
import ./helpers { draw_lots, go_to, open_example, open_tie, read, sign }

with test_tabs

test "the record is a draft until the chair and another member have signed" {
  tab = open_example()
  go_to(tab, "Record")
  for name in ["Tobias Kranz", "Aylin Sezer"] {
    sign(tab, name)
    expect read(tab, ".stamp") == ["Draft"]
  }

  expect read(tab, ".signature.given b") == ["Tobias Kranz", "Aylin Sezer"]
  sign(tab, "Renate Albers")
  tab.reload()
  expect read(tab, ".stamp") == ["Signed"]
  expect read(tab, ".signature b") == ["Renate Albers", "Tobias Kranz", "Aylin Sezer"]
  expect tab.count(css(".signature.given")) == 3 and tab.count(css(".signers button")) == 0
}

test "a signature that's canceled signs and locks nothing" {
  tab = open_example()
  go_to(tab, "Record")
  tab.click("Sign as Renate Albers")
  tab.click("Cancel")
  expect tab.count(css(".signature.given")) == 0 and tab.count(css(".lock-notice")) == 0
}

test "one signature locks every step, and reopening withdraws it" {
  tab = open_tie()
  draw_lots(tab, [1])
  go_to(tab, "Record")
  sign(tab, "Ute Maas")
  for (step, control) in [
    ("Election", "Seats on the council"),
    ("Lists", "Name of no. 1 on list 1"),
    ("Ballots", "Votes for list 1"),
    ("Seats", "Withdraw drawing 1"),
    ("Record", "Incidents during the election, if there were any"),
  ] {
    go_to(tab, step)
    expect tab.is_disabled(control)
  }

  code = read(tab, ".check-code code")
  tab.click("Reopen")
  tab.click("Withdraw the signatures")
  expect tab.count(css(".signature.given")) == 0 and read(tab, ".check-code code") == code
  tab.type("Incidents during the election, if there were any", "A recount.")
  expect read(tab, ".check-code code") != code
}

test "nobody can sign until the heading is complete" {
  tab = open_example()
  tab.type("Chair", "")
  go_to(tab, "Record")
  expect tab.count(css(".signers")) == 0
    and read(tab, ".to-do li") == ["Name the committee’s chair."]
}

test "nobody signs a record that another tab changed while they were being asked" {
  signer = open_example()
  go_to(signer, "Record")
  signer.click("Sign as Renate Albers")
  open_tab("/?step=lists").type("Name of no. 1 on list 1", "Someone Else")
  signer.click("Sign the record")
  expect signer.count(css(".signature.given")) == 0
  expect signer.is_visible(
    "The record changed meanwhile, so it wasn’t signed. Please read it again."
  )
}

test "a late Undo can't put someone back into a signed record" {
  tab = open_example()
  go_to(tab, "Lists")
  tab.click("Remove no. 4 on list 3")
  go_to(tab, "Record")
  sign(tab, "Renate Albers")
  tab.click("Undo")
  expect read(tab, ".reserves .tint-2 li") == ["Rafael Costa Man"]
  expect tab.is_visible("The form is locked, so nothing was changed.")
}

test "a record that was altered in the browser's storage shows no signatures" {
  tab = open_example()
  go_to(tab, "Record")
  for name in ["Renate Albers", "Aylin Sezer"] { sign(tab, name) }
  expect read(tab, ".stamp") == ["Signed"] and tab.count(css(".signature.given")) == 2

  saved = tab.stored(:unsent, "election") else panic("it's saved at every change")
  tab.store(:unsent, "election", saved.replace("Markus Vogel", "Markus Fogel"))
  expect read(tab, ".elected b").first() == "Markus Fogel"
  expect read(tab, ".stamp") == ["Draft"] and tab.count(css(".signature.given")) == 0
}

// A test's clock starts at 09:00 UTC on 1 March 2027.
const too_early =
  "The count is dated 2 March 2027, which is after today. Nobody can sign before that day."

test "nobody can sign while the count's date is after today" {
  tab = open_example()
  tab.type("Date of the count", "2027-03-02")
  go_to(tab, "Record")
  expect tab.count(css(".elected tbody tr")) == 9 and tab.count(css(".signers button")) == 0
  expect read(tab, ".to-do li") == [too_early]

  tab.click(css(".to-do button"))
  expect tab.is_focused("Date of the count") and read(tab, ".mistake") == [too_early]
  tab.type("Date of the count", "2027-03-01")
  go_to(tab, "Record")
  for name in ["Renate Albers", "Aylin Sezer"] { sign(tab, name) }
  expect read(tab, ".stamp") == ["Signed"] and tab.count(css(".to-do li")) == 0
}

test "the count's day begins at the committee's own midnight, with no reload" {
  tab = open_blank_tab()
  tab.set_time_zone("Europe/Berlin")
  tab.visit("/")
  tab.click("Explore this example")
  go_to(tab, "Election")
  tab.type("Date of the count", "2027-03-02")
  go_to(tab, "Record")
  wait(13h + 58m)
  expect read(tab, ".to-do li") == [too_early]
  wait(4m)
  sign(tab, "Renate Albers")
  expect read(tab, ".signature small") == ["Signed on screen, 2 March 2027"]
}
