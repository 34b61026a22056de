// Lemmas that tie the order of giving way, as the code finds it, to entitlement.stet.
part of minimum

spec fn are_from_lowest_up(won: [Seat], positions: [Size]) -> Bool {
  every later in 0..positions.size {
    every earlier in 0..later {
      won.get(positions[earlier]) is some(first)
        and won.get(positions[later]) is some(second)
        and not first.quotient.beats(second.quotient)
    }
  }
}

spec fn gave_way_from_lowest_up(steps: [Substitution]) -> Bool {
  every later, step in steps {
    every earlier in steps[..later] { not earlier.leaving.quotient.beats(step.leaving.quotient) }
  }
}

// This seat is still to be handed over, and no other that is has a lower quotient.
spec fn is_lowest_left(
  contest: Contest,
  won: [Seat],
  leavers: [Size],
  seats: [Seat],
  at: Size,
) -> Bool {
  won.get(at) is some(lowest) and seats.get(at) == lowest and every other in leavers {
    seats.get(other) is some(seat)
      and (contest.is_minority(seat.holder) or not lowest.quotient.beats(seat.quotient))
  }
}

// Each of the leavers has given way or is pending, and they're taken from the lowest up.
spec fn are_pending(won: [Seat], leavers: [Size], steps: [Substitution], pending: [Size]) -> Bool {
  has_no_repeats(pending)
    and are_from_lowest_up(won, pending)
    and gave_way_from_lowest_up(steps)
    and (every at in pending { at < won.size and leavers.has(at) })
    and (every at in leavers {
      pending.has(at) or any step in steps { step.seat == at }
    })
    and every step in steps {
      leavers.has(step.seat) and won.get(step.seat) == step.leaving and every at in pending {
        at != step.seat and not step.leaving.quotient.beats(won[at].quotient)
      }
    }
}

// No seat with a quotient of this size has moved, and each that's pending has someone waiting.
spec fn all_stay(
  won: [Seat],
  steps: [Substitution],
  pending: [Size],
  waiting: [Candidate],
  quotient: Quotient,
) -> Bool {
  not has_one_moved(steps, quotient) and every at in pending {
    if won.get(at) is some(seat) and seat.quotient.ties_with(quotient) {
      any c in waiting { c.list == seat.quotient.list }
    }
  }
}

// It has the lowest of the pending quotients, and was drawn over any equal one unless all stay.
spec fn is_in_turn(
  won: [Seat],
  steps: [Substitution],
  pending: [Size],
  waiting: [Candidate],
  at: Size,
  turn: Lots,
) -> Bool {
  first = won.get(at)?.quotient else return false
  every other in pending {
    won.get(other) is some(seat)
      and not first.beats(seat.quotient)
      and if other != at and first.ties_with(seat.quotient) {
        was_drawn_over(:going_first, turn, first, seat.quotient)
          or all_stay(won, steps, pending, waiting, first)
      }
  }
}

spec fn is_tie_for_turn(
  won: [Seat],
  steps: [Substitution],
  pending: [Size],
  waiting: [Candidate],
  tie: Tie,
) -> Bool {
  tie.question == :going_first
    and tie.room == 1
    and can_be_drawn(tie)
    and tie.quotients.size <= pending.size
    and (every tied in tie.quotients {
      any at in pending { won.get(at)?.quotient == tied }
    })
    and any tied in tie.quotients {
      has_one_moved(steps, tied) or every c in waiting { c.list != tied.list }
    }
}

// Whoever has given way was drawn over each later one with the same quotient, unless all stay.
spec fn turns_agree(
  won: [Seat],
  steps: [Substitution],
  pending: [Size],
  waiting: [Candidate],
) -> Bool {
  opaque

  every at, step in steps {
    first = step.leaving.quotient
    all_stay(won, steps, pending, waiting, first) or is_drawn_over_equals(won, steps, pending, at)
  }
}

spec fn is_drawn_over_equals(won: [Seat], steps: [Substitution], pending: [Size], at: Int) -> Bool {
  step = steps.get(at) else return false
  first = step.leaving.quotient
  (every later, other in steps {
    if later > at and first.ties_with(other.leaving.quotient) {
      was_drawn_over(:going_first, step.turn, first, other.leaving.quotient)
    }
  })
    and every other in pending {
      if won.get(other) is some(seat) and first.ties_with(seat.quotient) {
        was_drawn_over(:going_first, step.turn, first, seat.quotient)
      }
    }
}

proof fn no_turns_at_first(contest: Contest, won: [Seat]) {
  claim take_turns_by_lots([]) and draw_only_tied_turns(contest, won, [])
}

proof fn turns_at_first(contest: Contest, won: [Seat], leavers: [Size], waiting: [Candidate]) {
  claim turns_agree(won, [], leavers, waiting) and draw_only_tied_turns(contest, won, [])
}

// A tie for the first turn is among just those that equal the lowest.
proof fn lowest_are_tied(quotients: [Quotient], tie: Tie) {
  require is_tie_in(:going_first, quotients, 1, tie) and not quotients.is_empty()
  require every quotient in quotients { not quotients[0].beats(quotient) }
  claim tie.room == 1 and tie.quotients.size <= quotients.size
  claim every quotient in quotients {
    tie.quotients.has(quotient) == quotient.ties_with(quotients[0])
  }

  pigeonhole(tie.quotients, q => q, quotients)
}

proof fn turn_ties_by_right(
  contest: Contest,
  won: [Seat],
  leavers: [Size],
  steps: [Substitution],
  seats: [Seat],
  pending: [Size],
  waiting: [Candidate],
  turn: Lots,
) {
  require agrees_with_record(contest, won, steps, seats, waiting) and share_no_quotient(won)
  require are_pending(won, leavers, steps, pending)
  require steps.size + pending.size <= shortfall(contest, won)
  require every at in leavers { at < won.size and not contest.is_minority(won[at].holder) }
  require if tie_of(turn) is some(tie) { is_tie_for_turn(won, steps, pending, waiting, tie) }
  claim if tie_of(turn) is some(tie) { is_tie_to_go_first(contest, won, steps, tie) }
}

// Taking the lowest out of those that are pending leaves the others in order.
proof fn still_pending(
  won: [Seat],
  leavers: [Size],
  steps: [Substitution],
  pending: [Size],
  step: Substitution,
  left: [Size],
) {
  require are_pending(won, leavers, steps, pending) and won.get(step.seat) == step.leaving
  require pending.has(step.seat) and has_no_repeats(left) and are_from_lowest_up(won, left)
  require every at: Size { left.has(at) == (pending.has(at) and at != step.seat) }
  require every at in pending { not step.leaving.quotient.beats(won[at].quotient) }
  claim are_pending(won, leavers, steps + [step], left)
}

// A list's own quotients all differ, so equal ones belong to different lists.
proof fn equals_are_on_different_lists(contest: Contest, won: [Seat], a: Size, b: Size) {
  require are_properly_held(contest, won) and share_no_quotient(won)
  require a < won.size and b < won.size and a != b and won[a].quotient.ties_with(won[b].quotient)
  claim won[a].quotient.list != won[b].quotient.list
}

// This step hands over a pending seat, and leaves the others pending and waiting. The seat stays
// with its list if anyone's waiting there.
spec fn hands_over(
  won: [Seat],
  pending: [Size],
  waiting: [Candidate],
  step: Substitution,
  left: [Size],
  still_waiting: [Candidate],
) -> Bool {
  pending.has(step.seat)
    and won.get(step.seat) == step.leaving
    and (every at in left { at < won.size and pending.has(at) and at != step.seat })
    and (every c in waiting { c == step.entering.holder or still_waiting.has(c) })
    and if waiting.any(c => c.list == step.leaving.quotient.list) {
      step.entering.holder.list == step.leaving.holder.list
    }
}

proof fn all_still_stay(
  contest: Contest,
  won: [Seat],
  steps: [Substitution],
  pending: [Size],
  waiting: [Candidate],
  step: Substitution,
  left: [Size],
  still_waiting: [Candidate],
  quotient: Quotient,
) {
  require are_properly_held(contest, won) and share_no_quotient(won)
  require hands_over(won, pending, waiting, step, left, still_waiting)
  require not quotient.beats(step.leaving.quotient)
  require every at in left { not step.leaving.quotient.beats(won[at].quotient) }
  require all_stay(won, steps, pending, waiting, quotient)
  claim all_stay(won, steps + [step], left, still_waiting, quotient)

  if not step.leaving.quotient.ties_with(quotient) { return }

  prove every at in left {
    if won[at].quotient.ties_with(quotient) { won[at].quotient.list != step.entering.holder.list }
  } by {
    equals_are_on_different_lists(contest, won, step.seat, at)
  }
}

proof fn turns_still_agree(
  contest: Contest,
  won: [Seat],
  steps: [Substitution],
  pending: [Size],
  waiting: [Candidate],
  step: Substitution,
  left: [Size],
  still_waiting: [Candidate],
) {
  require are_properly_held(contest, won) and share_no_quotient(won)
  require hands_over(won, pending, waiting, step, left, still_waiting)
  require is_in_turn(won, steps, pending, waiting, step.seat, step.turn)
  require every earlier in steps { not earlier.leaving.quotient.beats(step.leaving.quotient) }
  require turns_agree(won, steps, pending, waiting)
  claim turns_agree(won, steps + [step], left, still_waiting)

  after = steps + [step]
  prove every done in after {
    if all_stay(won, steps, pending, waiting, done.leaving.quotient) {
      all_stay(won, after, left, still_waiting, done.leaving.quotient)
    }
  } by {
    all_still_stay(
      contest, won, steps, pending, waiting, step, left, still_waiting, done.leaving.quotient,
    )
  }
}

proof fn turns_are_by_lots(
  won: [Seat],
  steps: [Substitution],
  pending: [Size],
  waiting: [Candidate],
) {
  require turns_agree(won, steps, pending, waiting)
  claim take_turns_by_lots(steps)
}

proof fn turns_are_still_tied(
  contest: Contest,
  won: [Seat],
  steps: [Substitution],
  step: Substitution,
) {
  require draw_only_tied_turns(contest, won, steps) and step.turn is not :awaited(_)
  require if step.turn is :held(draw) { is_tie_to_go_first(contest, won, steps, draw.tie) }
  claim draw_only_tied_turns(contest, won, steps + [step])
}
