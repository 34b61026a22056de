import ./examples { worked_example }

fn messages(form: Form) -> List<Text> { review(form).problems.map(problem => problem.message) }

test "a blank form has only gaps, and no mistakes" {
  blank = review(Form.blank())
  expect blank.contest is none and blank.problems.all(problem => problem.is_empty)
}

test "a complete form becomes a contest with just the figures that were typed" {
  expect messages(worked_example()).is_empty()
  contest = review(worked_example()).contest else panic("the example is complete")
  expect contest.tally.figures == Figures {
    eligible: 372,
    in_person: 254,
    postal: 61,
    cast: 315,
    spoiled: 7,
    votes: [148, 103, 57],
  }

  expect contest.seats == 9 and contest.minimum == Minimum { gender: :woman, seats: 3 }
  expect contest.candidates.size == 15
}

test "the seats can be counted before the heading is filled in" {
  form = Form { ..worked_example(), workplace: " " }
  expect messages(form) == ["Name the workplace."] and review(form).contest is not none
}

test "each sum that's off says by how much, and stops the count" {
  form = Form { ..worked_example(), eligible: "314", postal: "63", spoiled: "4" }
  expect review(form).contest is none
  expect messages(form) == [
    "The box held 1 ballot more than there are eligible voters.",
    "The box held 2 ballots fewer than the number of people who voted.",
    "Valid and spoiled come to 3 ballots fewer than were cast. Count the piles again.",
  ]
}

test "a minimum that's missing, unreadable or too large stops the count" {
  expect review(Form { ..worked_example(), minimum: each("", "three", "10") }).contest is none
  expect review(Form { ..worked_example(), minority: none }).contest is none
}

test "a leftover minimum is ignored once none applies" {
  contest = review(Form { ..worked_example(), minority: :no_minimum, minimum: "x" }).contest
  expect contest is some(valid) and valid.minimum is none
}

test "someone on two lists stops the count, and both places are named" {
  var form = worked_example()
  form.lists[2].nominees[1].name = "Krueger, Sabine"
  expect review(form).contest is none
  expect review(form).problems.map(problem => problem.field)
    == [:nominee(form.lists[2].nominees[1].id)]
  expect messages(form)[0].starts_with("Krueger, Sabine already stands as no. 2 on list 1.")
}

test "a candidate with no gender stops the count, and isn't skipped" {
  var form = worked_example()
  form.lists[0].nominees[0].gender = none
  expect messages(form) == ["Choose the gender of Markus Vogel."] and review(form).contest is none
}

test "one person can't fill two places on the committee" {
  var form = worked_example()
  form.committee[2].name = "renate albers"
  expect messages(form) == ["renate albers is on the committee twice."]
}

test "one list isn't a list election, and no valid votes elect nobody" {
  var single = Form { ..worked_example(), spoiled: "167" }
  single.lists.truncate(1)
  expect messages(single).size == 1 and review(single).contest is none

  var empty = Form { ..worked_example(), spoiled: "315" }
  for edit list in empty.lists { list.votes = "0" }
  expect messages(empty) == ["There are no valid votes, so nobody can be elected."]
}

test "a form that can't be counted always says why" (form: Form) {
  expect review(form).contest is not none or not messages(form).is_empty()
}

test "someone on two lists stops the count, even if one list leaves off their accent" {
  var form = worked_example()
  form.lists[2].nominees[0].name = "Goran Petrovic"
  expect review(form).contest is none
}
