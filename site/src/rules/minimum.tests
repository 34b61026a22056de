import ./award { award }
import ./fixtures { contest_of, draw_for, holders }

fn adjusted(contest: Contest, draws: [Draw] = []) -> Adjustment {
  adjust(contest, award(contest, []).seats, draws)
}

test "nothing changes if the minimum is already met" {
  adjustment = adjusted(contest_of(3, 1, [(100, "mwm"), (60, "mw")]))
  expect holders(adjustment.seats) == "A1 B1 A2" and adjustment.substitutions.is_empty()
}

test "the lowest seat goes to the first woman on its own list" {
  adjustment = adjusted(contest_of(3, 1, [(100, "mmmww"), (60, "mw")]))
  expect holders(adjustment.seats) == "A1 B1 A4"
  expect not adjustment.substitutions[0].is_transfer()
}

test "a woman on the lowest seat keeps it, and the man above her gives way" {
  expect holders(adjusted(contest_of(3, 2, [(100, "mww"), (60, "mw")])).seats) == "A1 B2 A2"
}

test "a list with no woman left loses the seat to the next quotient of a list that has one" {
  // The unused quotients are A's 33⅓, B's 30, C's 45 and D's 35, but C has no woman.
  adjustment = adjusted(contest_of(3, 1, [(100, "mmm"), (60, "mw"), (45, "m"), (35, "mw")]))
  expect holders(adjustment.seats) == "A1 B1 D2"
  expect adjustment.substitutions[0].is_transfer()
}

test "a list that has received a seat competes for another with its next quotient" {
  contest = contest_of(3, 3, [(900, "mmm"), (100, "www"), (40, "w")])
  expect holders(adjusted(contest).seats) == "C1 B2 B1"
}

test "the seat stays where it is if no list has a woman left" {
  contest = contest_of(3, 2, [(100, "mmm"), (60, "mw"), (0, "w")])
  adjustment = adjusted(contest)
  expect holders(adjustment.seats) == "A1 B1 B2"
  expect shortfall(contest, adjustment.seats) == 1
}

test "someone who is neither a woman nor a man isn't of the minority gender, and gives way" {
  expect holders(adjusted(contest_of(3, 1, [(100, "mdw"), (60, "mw")])).seats) == "A1 B1 A3"
}

test "if two share the lowest quotient and one has to give way, lots decide" {
  contest = contest_of(3, 1, [(100, "mmw"), (50, "mw")])
  waiting = adjusted(contest)
  expect waiting.open_tie?.question == :giving_way and waiting.substitutions.is_empty()
  expect holders(adjusted(contest, draws: [draw_for(waiting.open_tie, 0)]).seats) == "A1 A3 B1"
  expect holders(adjusted(contest, draws: [draw_for(waiting.open_tie, 1)]).seats) == "A1 A2 B2"
}

test "if both have to give way and neither seat moves, there's nothing to draw" {
  expect holders(adjusted(contest_of(3, 2, [(100, "mmw"), (50, "mw")])).seats) == "A1 A3 B2"
}

test "if two lists have the same claim to a seat that moves, lots decide" {
  contest = contest_of(3, 1, [(300, "mmm"), (40, "w"), (40, "mw")])
  waiting = adjusted(contest)
  expect waiting.open_tie?.question == :receiving
  expect holders(adjusted(contest, draws: [draw_for(waiting.open_tie, 2)]).seats) == "A1 A2 C2"
}
