import ./fixtures { contest_of, holders }

test "seats go to the highest quotients, and to each list's candidates from the top" {
  // The quotients are 100, 80, 50, 40, 33⅓, 30 and 26⅔.
  contest = contest_of(7, 0, [(100, "mmmmm"), (80, "mmmmm"), (30, "mm"), (20, "mm")])
  expect holders(award(contest, []).seats) == "A1 B1 A2 B2 A3 C1 B3"
}

test "a list that runs out of candidates passes its seats on" {
  expect holders(award(contest_of(5, 0, [(900, "mm"), (70, "mmm"), (30, "m")]), []).seats)
    == "A1 A2 B1 B2 C1"
}

test "seats stay empty sooner than go to a list that nobody voted for" {
  result = award(contest_of(5, 0, [(9, "mm"), (0, "mmm"), (1, "m")]), [])
  expect holders(result.seats) == "A1 A2 C1" and result.lots == :not_needed
}

test "a tie for the last seat waits for lots, and then follows them" {
  contest = contest_of(3, 0, [(90, "mmm"), (30, "mm")])
  waiting = award(contest, [])
  expect holders(waiting.seats) == "A1 A2"
  :awaited(tie) = waiting.lots else panic("90 ÷ 3 ties with 30 ÷ 1")
  expect holders(award(contest, [Draw { tie, drawn: [contest.quotient(0, 3)] }]).seats)
    == "A1 A2 A3"
  expect holders(award(contest, [Draw { tie, drawn: [contest.quotient(1, 1)] }]).seats)
    == "A1 A2 B1"
}

test "a list with nobody left to elect isn't part of a tie" {
  expect holders(award(contest_of(3, 0, [(90, "mm"), (30, "mm")]), []).seats) == "A1 A2 B1"
}
