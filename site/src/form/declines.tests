import random
import ./archive { read_archive, write_archive }
import ./dossier { Dossier, check_code }
import ./elections {
  add_list, candidate_named, date_of, decline_all, draw_successor, revise, sign_all, signed,
  stages_of,
}
import ./examples { tied_example, worked_example }
import ./rows { add_rows }

fn council_of(dossier: Dossier) -> Roster {
  aftermath_of(dossier.form, dossier.declines)?.council() else panic("no tie is open")
}

// Seats count from 1 here, as they do on paper.
fn holder(dossier: Dossier, seat: Int) -> Text? {
  council_of(dossier).members.first_where(member => member.number + 1 == seat)?.seat.holder.name
}

test "a decline needs a signed record, and a date from the count's to today's" {
  var dossier = Dossier(worked_example())
  (person, today) = (candidate_named(dossier.form, "Markus Vogel"), date_of("2026-05-04"))
  expect dossier.sign(1, check_code(dossier.form), today)
  expect not dossier.decline(person, today, today)
  expect dossier.sign(2, check_code(dossier.form), today)
  for day in ["2026-03-18", "2026-05-05"] {
    expect not dossier.decline(person, date_of(day), today)
  }

  expect dossier.decline(person, date_of(each("2026-03-19", "2026-05-04")), today)
  expect holder(dossier, 1) == "Piotr Nowak" and not dossier.decline(person, today, today)
}

test "declines apply in the order that they were entered, whatever their dates" {
  var dossier = signed(worked_example())
  decline_all(edit dossier, ["Cem Yıldız"])
  earlier = date_of("2026-03-20")
  expect dossier.decline(candidate_named(dossier.form, "Markus Vogel"), earlier, earlier)
  expect holder(dossier, 6) == "Piotr Nowak" and holder(dossier, 1) == "Fatma Aksoy"
}

test "someone on a list with no votes is neither member nor reserve, and can't decline" {
  var dossier = signed(worked_example())
  decline_all(edit dossier, ["Rafael Costa"])
  dossier.reopen()
  var form = Form { ..dossier.form, spoiled: "64" }
  form.lists[2].votes = "0"
  dossier.revise(form)
  sign_all(edit dossier)
  today = date_of("2026-05-04")
  expect not dossier.decline(candidate_named(form, "Jonas Weidner"), today, today)
  expect aftermath_of(form, dossier.declines)?.effects == [:no_effect]
}

test "a decline is withdrawn once, with a reason, and that person may then decline again" {
  var dossier = signed(worked_example())
  decline_all(edit dossier, ["Markus Vogel"])
  expect not dossier.withdraw_decline(0, " \u{a0}") and not dossier.withdraw_decline(1, "Why")
  expect dossier.withdraw_decline(0, " Misheard ") and holder(dossier, 1) == "Markus Vogel"
  expect not dossier.withdraw_decline(0, "Another reason")
  decline_all(edit dossier, ["Markus Vogel"])
  expect holder(dossier, 1) == "Piotr Nowak"
  expect dossier.declines.map(decline => decline.withdrawn_because) == [some("Misheard"), none]
}

test "the second code covers the form and the declines, but not the signatures" {
  var dossier = signed(worked_example()), codes = Set<Text>()
  expect dossier.second_code() == Dossier(worked_example()).second_code()
  expect codes.add(check_code(dossier.form)) and codes.add(dossier.second_code())
  expect codes.add(Dossier(Form { ..worked_example(), incidents: "None" }).second_code())
  decline_all(edit dossier, ["Markus Vogel"])
  expect codes.add(dossier.second_code())
  dossier.withdraw_decline(0, "Misheard")
  expect codes.add(dossier.second_code())
}

test "a file keeps its declines, and is refused if one has no name or a blank reason" {
  var dossier = signed(worked_example())
  decline_all(edit dossier, ["Markus Vogel", "Cem Yıldız"])
  dossier.withdraw_decline(0, "Misheard")
  file = write_archive(dossier)
  expect read_archive(file) == dossier
  expect read_archive(file.replace(each("Misheard", "Cem Yıldız"), " ")) is none
}

// A man is needed for Samuel Adjei's seat, and the first two lists tie for it.
fn tied_decline() -> Dossier {
  var dossier = signed(Form { ..tied_example(), seats: "5" })
  decline_all(edit dossier, ["Samuel Adjei"])
  dossier
}

fn open_tie_of(dossier: Dossier) -> Tie? {
  aftermath_of(dossier.form, dossier.declines)?.open_tie()
}

test "a later decline waits for the lots, which are drawn once and only with who drew and how" {
  var dossier = tied_decline()
  decline_all(edit dossier, ["Nils Baumann"])
  expect aftermath_of(dossier.form, dossier.declines)?.council() is none
  tie = open_tie_of(dossier) else panic("it's tied")
  draw = Draw { tie, drawn: tie.quotients[1..] }
  expect not dossier.draw_for_decline(draw, " ", "slips")
  expect not dossier.draw_for_decline(draw, "Ute", "")
  expect not dossier.draw_for_decline(Draw { tie, drawn: tie.quotients }, "Ute", "slips")
  expect dossier.draw_for_decline(draw, "Ute", "slips") and holder(dossier, 2) == "Ole Janssen"
  expect not dossier.draw_for_decline(draw, "Ute", "slips")
  expect dossier.declines.map(decline => decline.drawings.size) == [1, 0]
}

test "a decline's drawing is withdrawn once, with a reason, and the second code covers it" {
  var dossier = tied_decline(), codes = Set<Text>()
  expect codes.add(dossier.second_code())
  draw_successor(edit dossier, 1)
  expect codes.add(dossier.second_code())
  for (at, number, reason) in [(0, 0, " "), (0, 1, "Why"), (1, 0, "Why")] {
    expect not dossier.withdraw_decline_drawing(at, number, reason)
  }

  expect dossier.withdraw_decline_drawing(0, 0, "Misread") and open_tie_of(dossier) is not none
  expect codes.add(dossier.second_code()) and not dossier.withdraw_decline_drawing(0, 0, "Again")
}

test "a drawing doesn't pass to a later decline that has the same tie" {
  var dossier = tied_decline()
  tie = open_tie_of(dossier)
  draw_successor(edit dossier, 1)
  dossier.withdraw_decline(0, "Misheard")
  decline_all(edit dossier, ["Samuel Adjei"])
  expect tie is not none and open_tie_of(dossier) == tie
}

test "a decline's drawing outlasts a mended name and another list's removal, but not a recount" {
  var form = Form { ..tied_example(), seats: "5" }
  id = add_list(edit form, "Unheard of", 0, "Ida, w")
  form.lists.insert(0, form.lists.remove(3))
  var dossier = signed(form)
  decline_all(edit dossier, ["Samuel Adjei"])
  draw_successor(edit dossier, 2)

  form.remove_list(id)
  form.lists[1].name = "Technik"
  var recounted = copy form
  for at, votes in ["116", "58", "70"] { recounted.lists[at].votes = votes }
  for (revised, is_tied) in [(form, false), (recounted, true), (form, false)] {
    dossier.reopen()
    dossier.revise(revised)
    sign_all(edit dossier)
    expect (open_tie_of(dossier) is not none) == is_tied
  }

  expect holder(dossier, 2) == "Nils Baumann"
}

test "a file is refused if a decline's drawing doesn't say who drew, or its tie has two" {
  var dossier = tied_decline()
  draw_successor(edit dossier, 1)
  dossier.withdraw_decline_drawing(0, 0, "Misread")
  draw_successor(edit dossier, 0)
  file = write_archive(dossier)
  expect read_archive(file) == dossier
  expect read_archive(file.replace(each("\"Ute\"", "\"Misread\""), "\" \"")) is none
  expect read_archive(file.replace("withdrawn_because", "remark")) is none
}

fn names_in(roster: Roster) -> List<Text> {
  roster.seats().map(seat => seat.holder.name) + roster.reserves.map(reserve => reserve.name)
}

test "however people decline and withdraw, the lots lead to a council of just the others" {
  set_time_limit(120s)
  seed = each(0..100)
  form = stages_of(seed).last() else panic("there's a last stage")
  var dossier = signed(form), rng = random.new(u64(seed))
  everyone = names_in(council_of(dossier))
  for _ in 0..15 {
    before = council_of(dossier)
    if not dossier.declines.is_empty() and (before.members.is_empty() or rng.below(4) == 0) {
      dossier.withdraw_decline(rng.below(dossier.declines.size), "Misheard")
    } else {
      decline_all(edit dossier, [before.members[rng.below(before.members.size)].seat.holder.name])
    }

    while open_tie_of(dossier) is some(tie) {
      draw_successor(edit dossier, tie.quotients[rng.below(tie.quotients.size)].list)
      expect dossier.declines.all(decline => decline.drawings.size < 15)
    }

    gone = dossier.declines.filter(it => it.withdrawn_because is none).map(it => it.name)
    left = names_in(council_of(dossier)).sorted()
    expect left == everyone.filter(name => not gone.has(name)).sorted()
    expect left
      == members_and_reserves(form, before.contest, dossier.declines).map(it => it.name).sorted()
  }

  expect read_archive(write_archive(dossier)) == dossier
}

test "a new list doesn't take the id of one that a decline's drawing remembers" {
  // Once list 99 has gone, its id would be the next to be given out.
  var form = Form { ..tied_example(), seats: "5" }
  (form.lists[0].id, form.lists[1].id) = (98, 99)
  var dossier = signed(form)
  decline_all(edit dossier, ["Samuel Adjei"])
  draw_successor(edit dossier, 1)
  revise(edit dossier, it => it.remove_list(99))
  expect add_rows(edit dossier, :list) and dossier.form.lists.last()?.id == 100
}

test "a file is refused if a decline remembers an id that no new row could follow" {
  var dossier = signed(worked_example())
  decline_all(edit dossier, ["Markus Vogel"])
  huge = "\"nominee_id\": {Int.max_value()}"
  file = write_archive(dossier).replace("\"nominee_id\": {dossier.declines[0].nominee_id}", huge)
  expect file.contains(huge) and read_archive(file) is none
}
