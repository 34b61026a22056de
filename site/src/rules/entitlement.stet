// Who is entitled to a seat that has to go to the gender in the minority (§ 15(5) WO). These are
// for claims alone. They judge a substitution just by what the record shows before it: the seats
// that were `won` by quotients, and the `earlier` substitutions. They don't call the code that
// finds a successor, so they don't share its mistakes.
import ./award { Seat, has_divisor }
import ./candidates { Candidate }
import ./contest { Contest }
import ./minimum { Substitution, shortfall }
import ./quotient { Quotient }
import ./selection { Tie, can_be_drawn, goes_before, was_drawn_over }

// They're of the minority gender, and have neither won a seat nor been given one.
pub spec fn is_waiting(
  contest: Contest,
  won: [Seat],
  earlier: [Substitution],
  candidate: Candidate,
) -> Bool {
  contest.contenders().has(candidate)
    and contest.is_minority(candidate)
    and (every seat in won { seat.holder != candidate })
    and every step in earlier { step.entering.holder != candidate }
}

pub spec fn has_anyone_waiting(
  contest: Contest,
  won: [Seat],
  earlier: [Substitution],
  list: Size,
) -> Bool {
  any candidate in contest.contenders() {
    candidate.list == list and is_waiting(contest, won, earlier, candidate)
  }
}

// A quotient is used once it has won a seat or received one, even if that seat has since moved on.
pub spec fn is_used(won: [Seat], earlier: [Substitution], list: Size, divisor: Int) -> Bool {
  has_divisor(won, list, divisor) or any step in earlier {
    step.entering.quotient.list == list and step.entering.quotient.divisor == divisor
  }
}

// It's the next unused quotient of a list that has someone to take the seat.
pub spec fn can_receive(
  contest: Contest,
  won: [Seat],
  earlier: [Substitution],
  quotient: Quotient,
) -> Bool {
  has_anyone_waiting(contest, won, earlier, quotient.list)
    and contest.tally.figures.votes.get(quotient.list) == quotient.votes
    and not is_used(won, earlier, quotient.list, quotient.divisor)
    and every divisor in 1..quotient.divisor { is_used(won, earlier, quotient.list, divisor) }
}

// Whoever comes in was waiting, and nobody who was waiting stands above them on their list.
pub spec fn is_next_in_line(
  contest: Contest,
  won: [Seat],
  earlier: [Substitution],
  candidate: Candidate,
) -> Bool {
  is_waiting(contest, won, earlier, candidate) and every other in contest.contenders() {
    if other.list == candidate.list and other.place < candidate.place {
      not is_waiting(contest, won, earlier, other)
    }
  }
}

// The seat stays with its list if anyone's waiting there. Otherwise it takes the next unused
// quotient of the list whose next is highest, or was drawn.
pub spec fn goes_to_the_right_list(
  contest: Contest,
  won: [Seat],
  earlier: [Substitution],
  step: Substitution,
) -> Bool {
  received = step.entering.quotient
  if has_anyone_waiting(contest, won, earlier, step.leaving.quotient.list) {
    return received == step.leaving.quotient and step.lots is :not_needed
  }

  can_receive(contest, won, earlier, received) and every other: Quotient {
    if other != received and can_receive(contest, won, earlier, other) {
      goes_before(:receiving, step.lots, received, other)
    }
  }
}

// Each substitution was the right one when it was made, and used lots only for a real tie.
pub spec fn go_to_the_entitled(contest: Contest, won: [Seat], steps: [Substitution]) -> Bool {
  opaque

  every at, step in steps {
    is_next_in_line(contest, won, steps[..at], step.entering.holder)
      and goes_to_the_right_list(contest, won, steps[..at], step)
      and match step.lots {
        :not_needed => true
        :awaited(_) => false
        :held(draw) => is_tie_to_receive(contest, won, steps[..at], draw.tie)
      }
  }
}

// The minimum isn't met yet, and a member whose turn it is to give way has nobody waiting on their
// own list.
pub spec fn has_to_move_a_seat(
  contest: Contest,
  won: [Seat],
  earlier: [Substitution],
  seats: [Seat],
) -> Bool {
  shortfall(contest, seats) > 0 and any lowest in seats {
    not contest.is_minority(lowest.holder)
      and not has_anyone_waiting(contest, won, earlier, lowest.quotient.list)
      and every other in seats {
        contest.is_minority(other.holder) or not lowest.quotient.beats(other.quotient)
      }
  }
}

// The tie is among just the highest of the quotients that can receive one seat.
pub spec fn is_tie_to_receive(
  contest: Contest,
  won: [Seat],
  earlier: [Substitution],
  tie: Tie,
) -> Bool {
  opaque

  tie.question == :receiving
    and tie.room == 1
    and can_be_drawn(tie)
    and every tied in tie.quotients {
      can_receive(contest, won, earlier, tied) and every other: Quotient {
        if can_receive(contest, won, earlier, other) {
          tie.quotients.has(other) or tied.beats(other)
        }
      }
    }
}

// One of the seats that were won by a quotient of this size has gone to another list.
pub spec fn has_one_moved(steps: [Substitution], quotient: Quotient) -> Bool {
  any step in steps {
    step.leaving.quotient.ties_with(quotient)
      and step.entering.holder.list != step.leaving.holder.list
  }
}

// Members with equal quotients gave way in the order that was drawn, unless each of them was
// replaced from their own list.
pub spec fn take_turns_by_lots(steps: [Substitution]) -> Bool {
  opaque

  every later, step in steps {
    every earlier in steps[..later] {
      (first, second) = (earlier.leaving.quotient, step.leaving.quotient)
      if first.ties_with(second) and has_one_moved(steps, first) {
        was_drawn_over(:going_first, earlier.turn, first, second)
      }
    }
  }
}

// The tie is among members who aren't of the minority gender and haven't given way yet, and a seat
// with their quotient has moved or has to.
pub spec fn is_tie_to_go_first(
  contest: Contest,
  won: [Seat],
  earlier: [Substitution],
  tie: Tie,
) -> Bool {
  opaque

  tie.question == :going_first
    and tie.room == 1
    and can_be_drawn(tie)
    and earlier.size + tie.quotients.size <= shortfall(contest, won)
    and (every tied in tie.quotients {
      (any seat in won {
        seat.quotient == tied and not contest.is_minority(seat.holder)
      }) and every step in earlier { step.leaving.quotient != tied }
    })
    and any tied in tie.quotients {
      has_one_moved(earlier, tied) or not has_anyone_waiting(contest, won, earlier, tied.list)
    }
}

// Each turn that took lots was in a real tie.
pub spec fn draw_only_tied_turns(contest: Contest, won: [Seat], steps: [Substitution]) -> Bool {
  opaque

  every at, step in steps {
    match step.turn {
      :not_needed => true
      :awaited(_) => false
      :held(draw) => is_tie_to_go_first(contest, won, steps[..at], draw.tie)
    }
  }
}
