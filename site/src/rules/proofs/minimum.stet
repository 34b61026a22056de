// Lemmas that tie the substitutions, as the code makes them, to entitlement.stet.
part of minimum

// What the loop keeps in `seats` and `waiting` is what the record shows so far. Counting a list's
// seats gives its used quotients only while someone's waiting on it, since it has lost none then.
spec fn agrees_with_record(
  contest: Contest,
  won: [Seat],
  steps: [Substitution],
  seats: [Seat],
  waiting: [Candidate],
) -> Bool {
  opaque

  (every c: Candidate { waiting.has(c) == is_waiting(contest, won, steps, c) })
    and (every seat in seats {
      is_used(won, steps, seat.quotient.list, seat.quotient.divisor)
    })
    and every c in waiting {
      every divisor: Divisor {
        is_used(won, steps, c.list, divisor)
          == (divisor <= seats.count(seat => seat.quotient.list == c.list))
      }
    }
}

proof fn agrees_at_first(contest: Contest, won: [Seat], waiting: [Candidate]) {
  require are_properly_held(contest, won) and share_no_quotient(won) and skip_no_quotient(won)
  require waiting == waiting_for(contest, won)
  claim agrees_with_record(contest, won, [], won, waiting)

  prove every c in waiting {
    every divisor: Divisor {
      has_divisor(won, c.list, divisor)
        == (divisor <= won.count(seat => seat.quotient.list == c.list))
    }
  } by {
    seats_count_quotients(contest, won, c.list, divisor)
  }
}

// The quotients that the code compares are just those that can receive a seat.
proof fn compares_the_right_quotients(
  contest: Contest,
  won: [Seat],
  steps: [Substitution],
  seats: [Seat],
  waiting: [Candidate],
) {
  require agrees_with_record(contest, won, steps, seats, waiting)
  claim every c in waiting { c.list < contest.tally.figures.votes.size }
  claim every list: Size {
    has_anyone_waiting(contest, won, steps, list) == waiting.any(c => c.list == list)
  }

  claim every c in waiting {
    can_receive(contest, won, steps, next_quotient(contest, seats, c.list))
  }

  claim every quotient: Quotient {
    if can_receive(contest, won, steps, quotient) {
      any c in waiting { quotient == next_quotient(contest, seats, c.list) }
    }
  }
}

proof fn succeeds_by_right(
  contest: Contest,
  won: [Seat],
  steps: [Substitution],
  seats: [Seat],
  waiting: [Candidate],
  step: Substitution,
) {
  require agrees_with_record(contest, won, steps, seats, waiting)
  require every c in waiting { c.list < contest.tally.figures.votes.size }
  require is_successor(contest, seats, waiting, step.leaving.quotient, step.entering, step.lots)
  require go_to_the_entitled(contest, won, steps) and step.lots is not :awaited(_)
  require if step.lots is :held(draw) { is_tie_to_receive(contest, won, steps, draw.tie) }
  claim go_to_the_entitled(contest, won, steps + [step])

  compares_the_right_quotients(contest, won, steps, seats, waiting)
}

proof fn still_agrees(
  contest: Contest,
  won: [Seat],
  steps: [Substitution],
  seats: [Seat],
  waiting: [Candidate],
  step: Substitution,
  still_waiting: [Candidate],
) {
  require agrees_with_record(contest, won, steps, seats, waiting) and share_no_quotient(seats)
  require every c in waiting { c.list < contest.tally.figures.votes.size }
  require is_successor(contest, seats, waiting, step.leaving.quotient, step.entering, step.lots)
  require step.seat < seats.size and seats[step.seat] == step.leaving
  require every c: Candidate {
    still_waiting.has(c) == (waiting.has(c) and c != step.entering.holder)
  }

  spec after = seats.with_item_at(step.seat, step.entering)
  claim share_no_quotient(after)
  claim agrees_with_record(contest, won, steps + [step], after, still_waiting)

  (given, received) = (step.leaving.quotient, step.entering.quotient)
  prove every list: Size {
    every divisor: Divisor {
      is_used(won, steps + [step], list, divisor)
        == (is_used(won, steps, list, divisor)
          or (list == received.list and divisor == received.divisor))
    }
  }

  prove every c: Candidate {
    still_waiting.has(c) == is_waiting(contest, won, steps + [step], c)
  }

  prove every c in waiting {
    after.count(seat => seat.quotient.list == c.list)
      == seats.count(seat => seat.quotient.list == c.list)
        + Int(received != given and received.list == c.list)
  }

  prove received == given or not is_used(won, steps, received.list, received.divisor)
  prove every seat in after {
    is_used(won, steps + [step], seat.quotient.list, seat.quotient.divisor)
  }
}

proof fn ties_by_right(
  contest: Contest,
  won: [Seat],
  steps: [Substitution],
  seats: [Seat],
  waiting: [Candidate],
  leaving: Quotient,
  lots: Lots,
) {
  require agrees_with_record(contest, won, steps, seats, waiting)
  require every c in waiting { c.list < contest.tally.figures.votes.size }
  require if tie_of(lots) is some(tie) { is_tie_to_succeed(contest, seats, waiting, leaving, tie) }
  claim if tie_of(lots) is some(tie) {
    is_tie_to_receive(contest, won, steps, tie)
      and not has_anyone_waiting(contest, won, steps, leaving.list)
  }

  compares_the_right_quotients(contest, won, steps, seats, waiting)
}
