import ./elections { drawn_example }
import ./examples { worked_example }

test "a file that isn't an election of this page is refused" {
  good = write_archive(Dossier(worked_example()))
  expect read_archive(good)?.form == worked_example()
  expect read_archive(each("", "\{}", "[1]", good[..100], good.replace("record 1", "record 2")))
    is none
}

test "a file whose rows can't be told apart, or that nobody could sign, is refused" {
  var repeated = worked_example(), huge = worked_example(), alone = worked_example()
  repeated.lists[1].id = repeated.lists[0].id
  huge.lists[0].id = Int.max_value()
  alone.committee.truncate(1)
  for form in [repeated, huge, alone] { expect read_archive(write_archive(Dossier(form))) is none }
}

test "a file is refused if a drawing remembers an id that no new row could follow" {
  var form = drawn_example()
  form.drawings[0].list_ids[0] = Int.max_value()
  expect read_archive(write_archive(Dossier(form))) is none
}

test "a file is refused if its drawing doesn't say who drew or why it's withdrawn, or fell both ways" {
  var unattested = drawn_example(), unexplained = drawn_example(), doubled = drawn_example()
  unattested.drawings[0].drawn_by = ""
  unexplained.drawings[0].withdrawn_because = " "
  doubled.drawings.push(copy doubled.drawings[0])
  doubled.drawings[1].draw.drawn = doubled.drawings[1].draw.tie.quotients[1..]
  expect read_archive(write_archive(Dossier(each(unattested, unexplained, doubled)))) is none
}
