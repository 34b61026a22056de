import ./archive { read_archive, write_archive }
import ./dossier { Dossier }
import ./elections { candidate_named, correct, decline_all, revise, sign_all, sign_as, signed }
import ./examples { worked_example }
import ./rows { NewRows, Newcomer, add_rows, mentions_of }

fn names_in(dossier: Dossier) -> Names {
  names_of(dossier.form, dossier.corrections) else panic("the form is sound")
}

// The present name of whoever has this one in the form.
fn called(dossier: Dossier, name: Str) -> Text {
  names_in(dossier).row_for(candidate_named(dossier.form, name)).name
}

fn statuses(dossier: Dossier) -> List<CorrectionStatus> {
  names_in(dossier).listed.map(it => it.status)
}

fn sign_again(edit dossier: Dossier, change: fn(edit Form)) {
  revise(edit dossier, change)
  sign_all(edit dossier)
}

test "a correction needs a signed record, and leaves it signed" {
  var dossier = Dossier(worked_example())
  for member in [1, 2] {
    expect not correct(edit dossier, "Markus Vogel", "Marcus Vogel")
    expect sign_as(edit dossier, member)
  }

  expect correct(edit dossier, "Markus Vogel", "\u{a0}Marcus Vogel ")
  expect called(dossier, "Markus Vogel") == "Marcus Vogel"
  expect dossier.is_signed() and dossier.form == worked_example()
}

test "a blank or unchanged name is refused, but an accent, a capital or a marriage is a change" {
  var dossier = signed(worked_example())
  for typed in ["", " \u{a0}", "\u{200b}", "–", "Sabine Krüger", " Sabine Krüger "] {
    expect not correct(edit dossier, "Sabine Krüger", typed)
  }

  typed = each("Sabine Kruger", "Sabine KRÜGER", "Bine Roth")
  expect correct(edit dossier, "Sabine Krüger", typed)
  expect not correct(edit dossier, "Sabine Krüger", typed)
  expect correct(edit dossier, "Sabine Krüger", "Sabine Krüger")
  expect dossier.corrections.map(it => "{it.old_name} > {it.new_name}")
    == ["Sabine Krüger > {typed}", "{typed} > Sabine Krüger"]
}

test "nobody is given a name that's taken for another candidate's present one" {
  var form = Form { ..worked_example(), spoiled: "64" }
  form.lists[2].votes = "0"
  var dossier = signed(form)
  decline_all(edit dossier, ["Cem Yıldız"])
  expect correct(edit dossier, "Dirk Lehmann", "Dirk Roth")
  for typed in ["krueger, sabine", "Kim Neubauer", "Cem Yıldız", "Jonas Weidner", "Dirk Roth"] {
    expect not correct(edit dossier, "Markus Vogel", typed)
  }

  expect correct(edit dossier, "Markus Vogel", each("Dirk Roth (1971)", "Dirk Lehmann"))
}

test "someone who has declined, or whose list has no votes, can't be corrected" {
  var form = Form { ..worked_example(), spoiled: "64" }
  form.lists[2].votes = "0"
  var dossier = signed(form)
  decline_all(edit dossier, ["Cem Yıldız"])
  expect not correct(edit dossier, each("Cem Yıldız", "Jonas Weidner"), "Emil Roth")
}

test "a decline keeps the name that its person has by then" {
  var dossier = signed(worked_example())
  expect correct(edit dossier, "Piotr Nowak", "Piotr Nowack")
  decline_all(edit dossier, ["Piotr Nowak"])
  expect dossier.declines.map(decline => decline.name) == ["Piotr Nowack"]
}

test "a correction follows its row, and applies while the form has the name that it had then" {
  var dossier = signed(worked_example())
  for typed in ["Dirk Lehman", "Dirk Leeman"] {
    expect correct(edit dossier, "Dirk Lehmann", typed)
  }

  sign_again(edit dossier, form => {
    form.lists[1].nominees[0].name = " Dirk Lehmann "
    form.lists[1].nominees.swap(0, 3)
    form.lists.swap(0, 1)
  })

  expect called(dossier, "Dirk Lehmann") == "Dirk Leeman"
    and statuses(dossier) == [:applies, :applies]

  sign_again(edit dossier, form => form.lists[0].nominees[3].name = "Dirk Lehman")
  expect called(dossier, "Dirk Lehman") == "Dirk Lehman"
  expect correct(edit dossier, "Dirk Lehman", "Dirk Roth")
  expect statuses(dossier) == [:row_retyped, :row_retyped, :applies]

  sign_again(edit dossier, form => form.lists[0].nominees[3].name = "Dirk Lehmann")
  expect called(dossier, "Dirk Lehmann") == "Dirk Leeman"
  expect statuses(dossier) == [:applies, :applies, :row_retyped]

  sign_again(edit dossier, form => form.lists[0].nominees.truncate(3))
  expect statuses(dossier) == [:row_removed, :row_removed, :row_removed]
}

test "a correction has no effect once the form gives its new name to someone else" {
  var dossier = signed(worked_example())
  expect correct(edit dossier, "Markus Vogel", "Marcus Vogel")
  sign_again(edit dossier, form => form.lists[1].nominees[0].name = "Vogel, Marcus")
  expect called(dossier, "Markus Vogel") == "Markus Vogel" and statuses(dossier) == [:name_taken]

  expect correct(edit dossier, "Vogel, Marcus", "Dirk Lehmann")
  expect correct(edit dossier, "Markus Vogel", "Marcus Vogel")
  expect called(dossier, "Markus Vogel") == "Marcus Vogel"
  expect statuses(dossier) == [:name_taken, :applies, :applies]
}

test "the second code covers every correction, even one that takes another back" {
  var dossier = signed(worked_example()), codes = Set.of([dossier.second_code()])
  for typed in ["Marcus Vogel", "Markus Vogel"] {
    expect correct(edit dossier, "Markus Vogel", typed) and codes.add(dossier.second_code())
  }

  for field in ["in_form", "old_name", "new_name"] {
    altered = write_archive(dossier).replace("\"{field}\": \"", "\"{field}\": \"Dr. ")
    expect read_archive(altered) is some(opened) and codes.add(opened.second_code())
  }
}

test "a file keeps its corrections, and is refused if one has a blank or unchanged name" {
  var dossier = signed(worked_example())
  expect correct(edit dossier, "Markus Vogel", "Marcus Vogel")
  file = write_archive(dossier)
  expect read_archive(file) == dossier
  expect read_archive(file.replace("Marcus Vogel", each(" ", "?", "Markus Vogel"))) is none
}

// Hanna Thiele's row has the highest id, which would be the next to be given out. This gives the
// two ways for her to return once it's removed: typed in again, and put back by Undo.
fn ways_back(dossier: Dossier) -> (NewRows, NewRows) {
  list = dossier.form.lists[2]
  hanna = list.nominees[3]
  (
    :nominees(list.id, [Newcomer { name: hanna.name, gender: hanna.gender }]),
    :put_back(list.id, 3, hanna, mentions_of(dossier, hanna.id)),
  )
}

fn sign_with_last_row(edit dossier: Dossier, row: NewRows) {
  revise(edit dossier, form => form.lists[2].nominees.truncate(3))
  expect add_rows(edit dossier, row)
  sign_all(edit dossier)
}

test "a correction doesn't pass to someone who's typed in again, but comes back with an Undo" {
  var dossier = signed(worked_example())
  expect correct(edit dossier, "Hanna Thiele", "Hanna Thiel")
  (typed_again, put_back) = ways_back(dossier)
  sign_with_last_row(edit dossier, typed_again)
  expect called(dossier, "Hanna Thiele") == "Hanna Thiele" and statuses(dossier) == [:row_removed]

  sign_with_last_row(edit dossier, put_back)
  expect called(dossier, "Hanna Thiele") == "Hanna Thiel"
}

test "a newcomer's correction doesn't pass to someone who's put back by Undo" {
  var dossier = signed(worked_example())
  (typed_again, put_back) = ways_back(dossier)
  sign_with_last_row(edit dossier, typed_again)
  expect correct(edit dossier, "Hanna Thiele", "Hanna Thiel")
  expect dossier.corrections[0].nominee_id == worked_example().lists[2].nominees[3].id

  sign_with_last_row(edit dossier, put_back)
  expect called(dossier, "Hanna Thiele") == "Hanna Thiele" and statuses(dossier) == [:row_removed]
}

test "a file is refused if a correction remembers an id that no new row could follow" {
  var dossier = signed(worked_example())
  expect correct(edit dossier, "Markus Vogel", "Marcus Vogel")
  (id, huge) = (dossier.corrections[0].nominee_id, "\"nominee_id\": {Int.max_value()}")
  file = write_archive(dossier).replace("\"nominee_id\": {id}", huge)
  expect file.contains(huge) and read_archive(file) is none
}
