import random
import test_tabs { BrowserTab, css, open_tab }
import ./helpers {
  add_candidate, column, draw_lots, go_to, open_example, open_tie, printed_members, read,
  replace_last_row, set_votes, sign, undo_removal, withdraw,
}

with test_tabs

test "a tie for the last seat hides the result until a whole drawing is recorded" {
  tab = open_tie()
  expect read(tab, ".stakes")
    == ["2 lists have exactly the same quotient, with only 1 seat left (§ 15(2) WO)."]
  expect read(tab, ".quotient.tied") == ["30 tied", "30 tied"]
  expect tab.count(css(".elected")) == 0 and tab.count(css(".lot :checked")) == 0

  tab.click(css(".lot.tint-0 input"))
  tab.type("Who drew", "Ute Maas")
  expect tab.is_disabled("Record the drawing")
  tab.click(css(".lot.tint-1 input"))
  tab.type("How", "Slips")
  tab.click("Record the drawing")
  expect column(tab, ".elected", 2).last() == "Nils Baumann"
  expect column(tab, ".elected", 5).last() == "60 ÷ 2 = 30 lots"
  expect read(tab, ".drawing p")[1..]
    == ["Drawn for a seat: List 2 (Technik und Küche).", "Drawn by Ute Maas. Method: Slips"]
}

test "withdrawing a drawing opens the tie again, with nothing chosen" {
  tab = open_tie()
  draw_lots(tab, [1])
  expect column(tab, ".elected", 2).last() == "Petra Lindqvist"
  withdraw(tab, "drawing 1", "Misread")
  expect tab.count(css(".elected")) == 0 and tab.count(css(".lot :checked")) == 0
  expect tab.is_visible("A tie stops the result")
}

test "a recount that ends the tie sets its drawing aside" {
  tab = open_tie()
  draw_lots(tab, [2])
  set_votes(tab, [121, 59, 64])
  expect column(tab, ".elected", 2).last() == "Petra Lindqvist"
  expect tab.count(css(".lapsed")) == 1 and tab.count(css(".drawing")) == 0
}

test "three lists for two seats need exactly two ticks" {
  tab = open_example()
  tab.type("Seats on the council", "2")
  tab.type("Gender in the minority", "No minimum applies")
  set_votes(tab, [100, 100, 100], spoiled: 15)
  tab.type("Who drew", "Ute")
  tab.type("How", "Slips")
  for (list, is_ready) in [(0, false), (1, true), (2, false), (0, true)] {
    tab.click(css(".lot.tint-{list} input"))
    expect tab.is_disabled("Record the drawing") != is_ready
  }

  tab.click("Record the drawing")
  expect column(tab, ".elected", 2) == ["Dirk Lehmann", "Jonas Weidner"]
}

test "lots decide who gives way, and then which list receives the seat" {
  // Each list wins one seat with a man, and the minimum is one woman.
  tab = open_example()
  tab.type("Seats on the council", "3")
  tab.type("Its minimum of seats", "1")
  set_votes(tab, [100, 100, 100], spoiled: 15)
  expect read(tab, ".stakes")[0]
    .starts_with("3 members have exactly the same quotient, and 1 of them must give way")
  expect read(tab, "legend") == ["Who was drawn to give way?"]
  expect read(tab, ".lot b")[1] == "Dirk Lehmann, List 2 (Schicht und Werkstatt)"
  draw_lots(tab, [2])
  expect read(tab, ".lot small") == ["100 ÷ 2 = 50", "100 ÷ 2 = 50"]
  expect tab.value("Who drew") == "" and tab.count(css(".elected")) == 0
  draw_lots(tab, [3])
  expect column(tab, ".elected", 2) == ["Markus Vogel", "Miriam Okafor", "Jonas Weidner"]
  expect read(tab, ".remark") == ["lots", "minimum", "lots", "lots"]
  expect read(tab, ".reason").all(reason => reason.contains("and lots settled the tie"))
  expect read(tab, ".drawing b") == [
    "Drawn to give way: Dirk Lehmann, List 2 (Schicht und Werkstatt).",
    "Drawn for a seat: List 3 (Frischer Wind).",
  ]
}

test "a drawing that's recorded in one tab closes the tie in another" {
  first = open_tie()
  second = open_tab("/?step=seats")
  second.click(css(".lot.tint-1 input"))
  draw_lots(first, [1])
  expect second.count(css(".open-tie")) == 0
  expect column(second, ".elected", 2).last() == "Petra Lindqvist"
}

test "a seat that moved by lots is the only one marked so" {
  tab = open_example()
  tab.type("Seats on the council", "3")
  tab.type("Its minimum of seats", "1")
  set_votes(tab, [50, 200, 50], spoiled: 15)
  draw_lots(tab, [1])
  expect column(tab, ".elected", 2) == ["Dirk Lehmann", "Goran Petrović", "Sabine Krüger"]
  expect column(tab, ".elected", 5)
    == ["200 ÷ 1 = 200", "200 ÷ 2 = 100", "50 ÷ 1 = 50 minimum lots"]
}

// Markus Vogel, Dirk Lehmann and Jonas Weidner tie, and Jonas Weidner is drawn to give way.
fn open_drawn_to_give_way() -> BrowserTab {
  tab = open_example()
  tab.type("Seats on the council", "3")
  tab.type("Its minimum of seats", "1")
  set_votes(tab, [100, 100, 100], spoiled: 15)
  draw_lots(tab, [3])
  tab
}

test "a lot that fell on one person doesn't pass to whoever takes their place on the list" {
  tab = open_drawn_to_give_way()
  go_to(tab, "Lists")
  tab.click("Remove no. 1 on list 3")
  go_to(tab, "Seats")
  expect read(tab, ".drawing b").is_empty() and tab.is_visible("A tie stops the result")

  tab.click("Undo")
  expect read(tab, ".drawing b") == ["Drawn to give way: Jonas Weidner, List 3 (Frischer Wind)."]
}

test "lots aren't drawn again because a list that wasn't in the tie is removed" {
  tab = open_tie()
  set_votes(tab, [0, 90, 30], spoiled: 128)
  go_to(tab, "Election")
  tab.type("Seats on the council", "3")
  go_to(tab, "Seats")
  draw_lots(tab, [3])
  go_to(tab, "Record")
  elected = printed_members(tab)
  expect elected == ["Agnieszka Wolny", "Nils Baumann", "Samuel Adjei"]
  expect read(tab, ".check-code code") == ["7976-6803-EDAD-F365-AB33"]

  go_to(tab, "Lists")
  tab.click("Remove list 1")
  tab.click("Remove")
  go_to(tab, "Record")
  expect read(tab, ".drawing b") == ["Drawn for a seat: List 2 (Offene Liste)."]
  expect printed_members(tab) == elected
    and read(tab, ".check-code code") == ["5D66-484A-7563-86E0-61F8"]
}

// Petra Lindqvist and Clara Winter tie to give way.
fn open_tie_with_last_row() -> BrowserTab {
  tab = open_tie()
  go_to(tab, "Election")
  tab.type("Seats on the council", "8")
  tab.type("Its minimum of seats", "4")
  set_votes(tab, [120, 64, 60])
  tab
}

test "a lot never passes to a newcomer" {
  tab = open_tie_with_last_row()
  expect read(tab, ".lot b")
    == ["Petra Lindqvist, List 1 (Pflege zuerst)", "Clara Winter, List 3 (Offene Liste)"]
  draw_lots(tab, [3])
  replace_last_row(tab, "Nina Falk")
  go_to(tab, "Seats")
  expect tab.is_visible("A tie stops the result") and tab.count(css(".elected")) == 0
  expect read(tab, ".lot b")
    == ["Petra Lindqvist, List 1 (Pflege zuerst)", "Nina Falk, List 3 (Offene Liste)"]
  expect read(tab, ".lapsed p")[1] == "Drawn to give way: Clara Winter, List 3 (Offene Liste)."
}

test "a drawing keeps the name that was drawn when another is typed over its row" {
  tab = open_drawn_to_give_way()
  go_to(tab, "Lists")
  tab.type("Name of no. 1 on list 3", "Karl Neu")
  go_to(tab, each("Seats", "Record"))
  expect column(tab, ".elected", 2) == ["Markus Vogel", "Dirk Lehmann", "Miriam Okafor"]
  expect read(tab, ".drawing b")
    == ["Drawn to give way: Jonas Weidner, now entered as Karl Neu, List 3 (Frischer Wind)."]
}

test "a lot doesn't pass to someone who was off the list at the drawing, and is put back" {
  tab = open_tie_with_last_row()
  replace_last_row(tab, "Nina Falk")
  go_to(tab, "Seats")
  draw_lots(tab, [3])
  go_to(tab, "Lists")
  tab.click("Remove no. 2 on list 3")
  undo_removal(tab, "Clara Winter")
  go_to(tab, "Seats")
  expect read(tab, ".lot b").last() == "Clara Winter, List 3 (Offene Liste)"
  expect read(tab, ".lapsed p")[1] == "Drawn to give way: Nina Falk, List 3 (Offene Liste)."
}

test "a drawing isn't withdrawn without a reason, or twice" {
  tab = open_tie()
  draw_lots(tab, [1])
  tab.click("Withdraw drawing 1")
  tab.type("Reason", each("", "  "))
  tab.press_in("Reason", "enter")
  expect tab.is_disabled("Withdraw it")
  tab.click("Cancel")
  expect column(tab, ".elected", 2).last() == "Petra Lindqvist"

  withdraw(tab, "drawing 1", "Misread")
  expect tab.count(css(".set-aside")) == 1 and tab.count(css(".recorded button")) == 0
}

test "a lapsed drawing that's withdrawn doesn't count when its tie returns" {
  tab = open_tie()
  draw_lots(tab, [2])
  set_votes(tab, [121, 59, 64])
  withdraw(tab, "drawing 1", "Miscounted")
  set_votes(tab, [120, 60, 64])
  expect tab.is_visible("A tie stops the result")
  expect read(tab, ".set-aside b") == ["Withdrawn. Reason: Miscounted"]
}

test "a withdrawal isn't carried out if another tab has withdrawn or signed meanwhile" {
  asked = open_tie()
  draw_lots(asked, [1])
  asked.click("Withdraw drawing 1")
  asked.type("Reason", "Too late")
  other = open_tab("/?step=seats")
  if each(true, false) {
    withdraw(other, "drawing 1", "Misread")
    draw_lots(other, [1])
  } else {
    go_to(other, "Record")
    sign(other, "Ute Maas")
  }

  asked.click("Withdraw it")
  expect asked.is_visible("The election changed meanwhile, so nothing was done.")
  expect asked.count(css(".drawing")) == 1 and not asked.screen().contains("Too late")
}

test "a drawing still names whoever was drawn once their row has gone" {
  tab = open_drawn_to_give_way()
  go_to(tab, "Lists")
  tab.type("Name of no. 1 on list 3", "Karl Neu")
  tab.click("Remove no. 1 on list 3")
  go_to(tab, "Seats")
  draw_lots(tab, [3])
  go_to(tab, "Record")
  expect read(tab, ".drawing b") == ["Drawn to give way: Rafael Costa, List 3 (Frischer Wind)."]
  expect read(tab, ".set-aside p")[1..] == [
    "Drawn to give way: Jonas Weidner, List 3 (Frischer Wind).",
    "Drawn by Ute Maas. Method: Slips",
    "The count no longer reaches this tie.",
  ]
}

test "a drawing still names the list that was drawn once it has gone, and no other" {
  tab = open_tie()
  go_to(tab, "Election")
  tab.type("Seats on the council", "1")
  tab.type("Gender in the minority", "No minimum applies")
  set_votes(tab, [100, 100, 44])
  draw_lots(tab, [1])
  go_to(tab, "Lists")
  tab.click("Remove list 1")
  tab.click("Remove")
  set_votes(tab, [100, 44], spoiled: 104)
  go_to(tab, "Record")
  expect read(tab, ".set-aside p")[..2] == [
    "2 lists have exactly the same quotient, with only 1 seat left (§ 15(2) WO). Removed list (Pflege zuerst): 100 ÷ 1 = 100; List 1 (Technik und Küche): 100 ÷ 1 = 100.",
    "Drawn for a seat: Removed list (Pflege zuerst).",
  ]
}

test "however people come, go and are put back, each has a drawing of their own, and only one" {
  set_time_limit(120s)
  var rng = random.new(u64(each(0..6)))
  tab = open_tie_with_last_row()
  var present = "Clara Winter", removed = List<Text>(), drawn = Set<Text>()
  for step in 0..6 {
    if rng.below(3) > 0 and drawn.add(present) { draw_lots(tab, [3]) }
    go_to(tab, "Lists")
    tab.click("Remove no. 2 on list 3")
    removed.push(present)
    if step > 0 and rng.below(2) == 0 {
      present = removed.remove(rng.below(removed.size))
      undo_removal(tab, present)
    } else {
      present = "Nina Falk {step}"
      add_candidate(tab, 3, present, "Woman")
    }

    go_to(tab, "Seats")
    own = "Drawn to give way: {present}, List 3 (Offene Liste)."
    expect read(tab, ".drawing b") == if drawn.has(present) { [own] } else { [] }
    expect tab.count(css(".drawing, .lapsed")) == drawn.size
  }
}
