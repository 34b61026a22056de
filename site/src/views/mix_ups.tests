// A decline whose name has come to stand in another row.
import test_tabs { BrowserTab, css }
import ./helpers {
  correct_name, decline, draw_lots, go_to, holder, open_signed, open_tied_decline, read, reopen,
  replace_last_row, sign_record, withdraw,
}

with test_tabs

fn open_after(declines: [Str]) -> BrowserTab {
  tab = open_signed()
  decline(tab, declines)
  tab
}

// Reopens the form, types each of these rows' names in the other row, and signs again.
fn swap_names(tab: BrowserTab, first: Str, second: Str) {
  reopen(tab)
  go_to(tab, "Lists")
  names = (tab.value("Name of {first}"), tab.value("Name of {second}"))
  tab.type("Name of {first}", names.1)
  tab.type("Name of {second}", names.0)
  sign_record(tab)
}

fn swap_vogel_and_yildiz(tab: BrowserTab) { swap_names(tab, "no. 1 on list 1", "no. 3 on list 1") }

fn swap_adjei_and_janssen(tab: BrowserTab) { swap_names(tab, "no. 1 on list 3", "no. 5 on list 1") }

const waits = "It waits until the mix-up of names is cleared up."

// The step shows a council, a picture of it and a paper to print, and is done. Or else none of
// that.
fn has_council(tab: BrowserTab) -> Bool {
  is_shown = tab.count(css(".present")) == 1
  expect tab.count(css(".chamber, .paper")) == if is_shown { 2 } else { 0 }
  expect tab.is_visible("Print or save as PDF") == is_shown
  expect tab.count(css(".step-number.done")) == if is_shown { 6 } else { 5 }
  is_shown
}

test "a decline doesn't pass to someone else when two names are swapped by typing" {
  tab = open_after(["Markus Vogel"])
  swap_vogel_and_yildiz(tab)
  expect not has_council(tab)
  expect read(tab, ".mix-ups p") == [
    "Decline 1 was entered for Markus Vogel. That name now belongs to a candidate in another row: no. 3 on list 1.",
    "Withdraw the decline, and enter it again if that person does decline. Or reopen the form and mend it. Until then, no council is shown, and neither paper can be printed.",
  ]

  withdraw(tab, "decline 1", "The rows were swapped")
  decline(tab, ["Markus Vogel"])
  expect has_council(tab) and holder(tab, 1) == "Cem Yıldız" and holder(tab, 6) == "Piotr Nowak"
}

test "someone who declined isn't a reserve again once they're removed and typed in anew" {
  tab = open_after(["Hanna Thiele"])
  reopen(tab)
  replace_last_row(tab, "Hanna Thiele")
  sign_record(tab)
  expect not has_council(tab)
  expect read(tab, ".stakes")[0].starts_with("Decline 1 was entered for Hanna Thiele.")
}

test "a name that's new to the form is a mended spelling, and stops nothing" {
  tab = open_after(["Markus Vogel"])
  reopen(tab)
  go_to(tab, "Lists")
  tab.type("Name of no. 1 on list 1", "Marcus Vogel")
  sign_record(tab)
  expect has_council(tab) and holder(tab, 1) == "Piotr Nowak"
}

test "a mix-up holds up its own decline and the later ones, until the form is mended" {
  tab = open_after(["Rafael Costa", "Markus Vogel", "Dirk Lehmann", "Uwe Sommer"])
  swap_vogel_and_yildiz(tab)
  withdraw(tab, "decline 4", "Misheard")
  expect read(tab, ".outcome") == [
    "Rafael Costa leaves the reserves of List 3 (Frischer Wind). No seat changes.",
    waits,
    waits,
    "Withdrawn. Reason: Misheard",
  ]
  expect tab.count(css(".reason")) == 0 and read(tab, ".stakes")[0].starts_with("Decline 2 ")

  swap_vogel_and_yildiz(tab)
  expect has_council(tab) and holder(tab, 1) == "Piotr Nowak" and holder(tab, 2) == "Uwe Sommer"
}

test "names are compared as in the form, and as they stand after any corrections" {
  tab = open_after(["Sabine Krüger"])
  reopen(tab)
  go_to(tab, "Lists")
  tab.type("Name of no. 2 on list 1", "Sabine Krug")
  sign_record(tab)
  correct_name(tab, "Hanna Thiele", "krueger, sabine")
  expect not has_council(tab) and read(tab, ".stakes")[0].ends_with("no. 4 on list 3.")
  correct_name(tab, "krueger, sabine", "Hanna Thiele")
  expect has_council(tab) and tab.count(css(".mix-ups")) == 0
}

test "no lots are asked for a decline that's mixed up" {
  tab = open_tied_decline()
  swap_adjei_and_janssen(tab)
  expect not has_council(tab) and tab.count(css(".open-tie")) == 0
  expect tab.count(css(".mix-ups")) == 1
}

test "a drawing waits with its decline during a mix-up, and counts again afterward" {
  tab = open_tied_decline()
  draw_lots(tab, [2])
  swap_adjei_and_janssen(tab)
  expect not has_council(tab) and read(tab, ".set-aside b") == ["It waits with its decline."]

  swap_adjei_and_janssen(tab)
  expect tab.count(css(".open-tie, .set-aside")) == 0 and holder(tab, 2) == "Nils Baumann"
}

test "lots are still drawn for a decline that comes before the mix-up" {
  tab = open_tied_decline()
  decline(tab, ["Birgit Hoffmann"])
  swap_names(tab, "no. 1 on list 1", "no. 2 on list 1")
  expect read(tab, ".mix-ups .stakes")[0].starts_with("Decline 2 was entered for Birgit Hoffmann.")
  expect read(tab, ".held-up")[0].starts_with("It’s for decline 1 (Samuel Adjei).")
  expect read(tab, ".outcome") == ["The seat is filled once lots are drawn.", waits]

  draw_lots(tab, [2])
  expect read(tab, ".outcome")
    == ["Seat 2 goes to Nils Baumann, List 2 (Technik und Küche).", waits]
  expect not has_council(tab)
}

test "each decline that's mixed up is named, and stops the step until it's withdrawn" {
  tab = open_after(["Markus Vogel", "Cem Yıldız"])
  swap_vogel_and_yildiz(tab)
  mix_ups = read(tab, ".mix-ups .stakes")
  expect mix_ups == [
    "Decline 1 was entered for Markus Vogel. That name now belongs to a candidate in another row: no. 3 on list 1.",
    "Decline 2 was entered for Cem Yıldız. That name now belongs to a candidate in another row: no. 1 on list 1.",
  ]

  withdraw(tab, "decline 1", "The rows were swapped")
  expect read(tab, ".mix-ups .stakes") == mix_ups[1..] and not has_council(tab)
}
