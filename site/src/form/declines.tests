import ./archive { read_archive, write_archive }
import ./dossier { Dossier, check_code }
import ./elections { candidate_named, date_of, decline_all, sign_all, signed }
import ./examples { worked_example }

fn council_of(dossier: Dossier) -> Roster {
  aftermath_of(dossier.form, dossier.declines)?.council() else panic("no tie is open")
}

// Seats count from 1 here, as they do on paper.
fn holder(dossier: Dossier, seat: Int) -> Text? {
  council_of(dossier).members.first_where(member => member.number + 1 == seat)?.seat.holder.name
}

test "a decline needs a signed record, and a date from the count's to today's" {
  var dossier = Dossier(worked_example())
  (person, today) = (candidate_named(dossier.form, "Markus Vogel"), date_of("2026-05-04"))
  expect dossier.sign(1, check_code(dossier.form), today)
  expect not dossier.decline(person, today, today)
  expect dossier.sign(2, check_code(dossier.form), today)
  for day in ["2026-03-18", "2026-05-05"] {
    expect not dossier.decline(person, date_of(day), today)
  }

  expect dossier.decline(person, date_of(each("2026-03-19", "2026-05-04")), today)
  expect holder(dossier, 1) == "Piotr Nowak" and not dossier.decline(person, today, today)
}

test "declines apply in the order that they were entered, whatever their dates" {
  var dossier = signed(worked_example())
  decline_all(edit dossier, ["Cem Yıldız"])
  earlier = date_of("2026-03-20")
  expect dossier.decline(candidate_named(dossier.form, "Markus Vogel"), earlier, earlier)
  expect holder(dossier, 6) == "Piotr Nowak" and holder(dossier, 1) == "Fatma Aksoy"
}

test "someone on a list with no votes is neither member nor reserve, and can't decline" {
  var dossier = signed(worked_example())
  decline_all(edit dossier, ["Rafael Costa"])
  dossier.reopen()
  var form = Form { ..dossier.form, spoiled: "64" }
  form.lists[2].votes = "0"
  dossier.revise(form)
  sign_all(edit dossier)
  today = date_of("2026-05-04")
  expect not dossier.decline(candidate_named(form, "Jonas Weidner"), today, today)
  expect aftermath_of(form, dossier.declines)?.effects == [:no_effect]
}

test "a decline is withdrawn once, with a reason, and that person may then decline again" {
  var dossier = signed(worked_example())
  decline_all(edit dossier, ["Markus Vogel"])
  expect not dossier.withdraw_decline(0, " \u{a0}") and not dossier.withdraw_decline(1, "Why")
  expect dossier.withdraw_decline(0, " Misheard ") and holder(dossier, 1) == "Markus Vogel"
  expect not dossier.withdraw_decline(0, "Another reason")
  decline_all(edit dossier, ["Markus Vogel"])
  expect holder(dossier, 1) == "Piotr Nowak"
  expect dossier.declines.map(decline => decline.withdrawn_because) == [some("Misheard"), none]
}

test "the second code covers the form and the declines, but not the signatures" {
  var dossier = signed(worked_example()), codes = Set<Text>()
  expect dossier.second_code() == Dossier(worked_example()).second_code()
  expect codes.add(check_code(dossier.form)) and codes.add(dossier.second_code())
  expect codes.add(Dossier(Form { ..worked_example(), incidents: "None" }).second_code())
  decline_all(edit dossier, ["Markus Vogel"])
  expect codes.add(dossier.second_code())
  dossier.withdraw_decline(0, "Misheard")
  expect codes.add(dossier.second_code())
}

test "a file keeps its declines, and is refused if one has no name or a blank reason" {
  var dossier = signed(worked_example())
  decline_all(edit dossier, ["Markus Vogel", "Cem Yıldız"])
  dossier.withdraw_decline(0, "Misheard")
  file = write_archive(dossier)
  expect read_archive(file) == dossier
  expect read_archive(file.replace(each("Misheard", "Cem Yıldız"), " ")) is none
}
