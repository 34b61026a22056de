// Makes the substitutions that the minimum for the gender in the minority calls for (§ 15(5) WO).
import ./award {
  Seat, are_properly_held, has_divisor, is_seated, seats_count_quotients, share_no_quotient,
  skip_no_quotient,
}
import ./candidates { Candidate, are_in_ballot_order }
import ./contest { Contest }
import ./entitlement {
  can_receive, draw_only_tied_turns, go_to_the_entitled, has_anyone_waiting, has_one_moved,
  has_to_move_a_seat, is_tie_to_go_first, is_tie_to_receive, is_used, is_waiting,
  take_turns_by_lots,
}
import ./quotient { Divisor, Quotient }
import ./selection {
  Draw, Lots, Tie, are_as_recorded, can_be_drawn, goes_before, has_no_repeats, is_tie_in, select,
  tie_of, was_drawn_over,
}
import ./succession { is_successor, is_tie_to_succeed, next_quotient, succeed, waiting_for }

part proofs/minimum
part proofs/turns

// `seat` is the seat's position in the council. `turn` is about its holder giving way before others
// with the same quotient, and `lots` is about which list received it.
pub data Substitution { seat: Size, leaving: Seat, entering: Seat, turn: Lots, lots: Lots }

pub fn Substitution.is_transfer(self) -> Bool { @leaving.holder.list != @entering.holder.list }

// `lots` is about who gives way. `open_tie` is that tie or a later one, if it's still undecided.
// `next_turn` is the `turn` of the substitution that it holds up, which may have been drawn
// already.
pub data Adjustment {
  seats: List<Seat>,
  substitutions: List<Substitution>,
  lots: Lots,
  open_tie: Tie?,
  next_turn: Lots = :not_needed,
}

pub fn minority_seats(contest: Contest, seats: [Seat]) -> Int {
  seats.count(seat => contest.is_minority(seat.holder))
}

pub fn shortfall(contest: Contest, seats: [Seat]) -> Size {
  claim match contest.minimum {
    none => result == 0
    some(minimum) =>
      result == max(minimum.seats - seats.count(seat => seat.holder.gender == minimum.gender), 0)
  }

  max((contest.minimum?.seats else 0) - minority_seats(contest, seats), 0)
}

// No seat changes hands off the record, and each one that does passes to the minority.
pub spec fn is_traced(contest: Contest, won: [Seat], seats: [Seat], steps: [Substitution]) -> Bool {
  seats.size == won.size
    and (every at in 0..won.size {
      seats[at] == won[at] or any step in steps { step.seat == at }
    })
    and every step in steps {
      won.get(step.seat) == step.leaving
        and seats.get(step.seat) == step.entering
        and not contest.is_minority(step.leaving.holder)
        and contest.is_minority(step.entering.holder)
    }
}

// Someone who's still waiting had no better right to the seat than whoever got it. They stand lower
// on the same list, or the seat wasn't their list's and their list had no better claim to it.
pub spec fn is_fair_to(
  contest: Contest,
  seats: [Seat],
  step: Substitution,
  waiting: Candidate,
) -> Bool {
  if waiting.list == step.entering.holder.list {
    waiting.place > step.entering.holder.place
  } else {
    waiting.list != step.leaving.holder.list
      and (step.entering.quotient == step.leaving.quotient
        or (waiting.list < contest.tally.figures.votes.size
          and goes_before(
            :receiving,
            step.lots,
            step.entering.quotient,
            next_quotient(contest, seats, waiting.list),
          )))
  }
}

// Of the members outside the minority who share a quotient, some have to give way but not all.
pub spec fn is_tie_to_give_way(contest: Contest, won: [Seat], tie: Tie) -> Bool {
  opaque

  quotients = won.filter(seat => not contest.is_minority(seat.holder)).map(seat => seat.quotient)
  is_tie_in(
    :giving_way,
    quotients,
    min(shortfall(contest, won), waiting_for(contest, won).size),
    tie,
  )
}

// The order of giving way is by the committee's own lots wherever it matters, and nowhere else.
pub spec fn are_turns_drawn(
  contest: Contest,
  won: [Seat],
  adjustment: Adjustment,
  draws: [Draw],
) -> Bool {
  steps = adjustment.substitutions
  take_turns_by_lots(steps)
    and draw_only_tied_turns(contest, won, steps)
    and (every step in steps { are_as_recorded(step.turn, draws) })
    and are_as_recorded(adjustment.next_turn, draws)
    and if tie_of(adjustment.next_turn) is some(tie) {
      is_tie_to_go_first(contest, won, steps, tie)
    }
}

pub fn adjust(contest: Contest, won: [Seat], draws: [Draw]) -> Adjustment {
  proved require are_properly_held(contest, won)
  proved require every seat in won { seat.quotient.divisor == seat.holder.place }
  proved require share_no_quotient(won) and skip_no_quotient(won)
  claim are_properly_held(contest, result.seats) and share_no_quotient(result.seats)
  claim is_traced(contest, won, result.seats, result.substitutions)
  claim go_to_the_entitled(contest, won, result.substitutions)
  claim are_as_recorded(result.lots, draws)
  claim every step in result.substitutions { are_as_recorded(step.lots, draws) }
  claim if tie_of(result.lots) is some(tie) { is_tie_to_give_way(contest, won, tie) }
  claim are_turns_drawn(contest, won, result, draws)

  // It stops for lots on who gives way, in what order, or where a seat moves, and for nothing else.
  claim if result.lots is :awaited(tie) { result.open_tie == tie }
  claim if result.open_tie is some(tie) {
    are_as_recorded(:awaited(tie), draws)
      and (result.lots == :awaited(tie)
        or result.next_turn == :awaited(tie)
        or (is_tie_to_receive(contest, won, result.substitutions, tie)
          and has_to_move_a_seat(contest, won, result.substitutions, result.seats)))
  }

  // Each substitution gains the minority one seat, and there are no more than it needs.
  claim minority_seats(contest, result.seats)
    == minority_seats(contest, won) + result.substitutions.size
  claim result.substitutions.size <= min(shortfall(contest, won), waiting_for(contest, won).size)

  // The minimum is met, unless there's nobody left to come in or to give way.
  claim result.open_tie is not none
    or shortfall(contest, result.seats) == 0
    or waiting_for(contest, result.seats).is_empty()
    or minority_seats(contest, result.seats) == won.size

  // They give way from the lowest quotient up, which decides whose seat may stay with its list.
  claim every later, step in result.substitutions {
    every earlier in result.substitutions[..later] {
      not earlier.leaving.quotient.beats(step.leaving.quotient)
    }
  }

  // Whoever gives way had a lower quotient than all who might have and didn't, or lost by lots.
  claim result.open_tie is not none or every step in result.substitutions {
    every seat in result.seats {
      contest.is_minority(seat.holder)
        or goes_before(:giving_way, result.lots, step.leaving.quotient, seat.quotient)
    }
  }

  claim every step in result.substitutions {
    every waiting in waiting_for(contest, result.seats) {
      is_fair_to(contest, result.seats, step, waiting)
    }
  }

  // If too few are waiting, the other seats stay with their holders (no. 5).
  needed = min(shortfall(contest, won), waiting_for(contest, won).size)
  (leavers, lots) = choose_leavers(contest, won, needed, draws)
  if lots is :awaited(tie) {
    proof no_turns_at_first(contest, won)
    return Adjustment { seats: won, substitutions: [], lots, open_tie: tie }
  }

  substitute(contest, won, leavers, lots, draws)
}

// The positions of the lowest seats that the minority doesn't hold, from the lowest up.
fn choose_leavers(contest: Contest, won: [Seat], count: Size, draws: [Draw]) -> (List<Size>, Lots) {
  proved require are_properly_held(contest, won)
  proved require every seat in won { seat.quotient.divisor == seat.holder.place }
  claim has_no_repeats(result.0) and are_as_recorded(result.1, draws)
  claim if tie_of(result.1) is some(tie) {
    is_tie_in(
      :giving_way,
      won.filter(seat => not contest.is_minority(seat.holder)).map(seat => seat.quotient),
      count,
      tie,
    )
  }

  claim every at in result.0 { at < won.size and not contest.is_minority(won[at].holder) }
  claim every later in 0..result.0.size {
    every earlier in 0..later {
      not won[result.0[earlier]].quotient.beats(won[result.0[later]].quotient)
    }
  }

  claim result.1 is :awaited(_)
    or result.0.size == min(count, won.size - minority_seats(contest, won))
  claim every at in result.0 {
    every other, seat in won {
      result.0.has(other)
        or contest.is_minority(seat.holder)
        or goes_before(:giving_way, result.1, won[at].quotient, seat.quotient)
    }
  }

  pool = won.filter(seat => not contest.is_minority(seat.holder)).map(seat => seat.quotient)
  prove every seat in won {
    pool.has(seat.quotient) == not contest.is_minority(seat.holder)
  }

  selection = select(:giving_way, pool, count, draws)
  positions = selection.chosen.map(quotient => {
    Size(won.find_where(seat => seat.quotient == quotient) else panic("it came from the pool"))
  })

  prove every i, at in positions { at < won.size and won[at].quotient == selection.chosen[i] }
  prove every at, seat in won { positions.has(at) == selection.chosen.has(seat.quotient) }
  (positions, selection.lots)
}

// Hands over these seats from the lowest up, as far as that's possible without more lots. `lots`
// are those by which the `leavers` were chosen.
fn substitute(
  contest: Contest,
  won: [Seat],
  leavers: [Size],
  lots: Lots,
  draws: [Draw],
) -> Adjustment {
  proved require are_properly_held(contest, won)
  proved require has_no_repeats(leavers) and leavers.size <= waiting_for(contest, won).size
  proved require every at in leavers { at < won.size and not contest.is_minority(won[at].holder) }
  proved require share_no_quotient(won) and skip_no_quotient(won)
  proved require are_from_lowest_up(won, leavers) and leavers.size <= shortfall(contest, won)
  claim are_properly_held(contest, result.seats) and share_no_quotient(result.seats)
  claim is_traced(contest, won, result.seats, result.substitutions)
  claim go_to_the_entitled(contest, won, result.substitutions)
  claim are_turns_drawn(contest, won, result, draws) and result.lots == lots
  claim minority_seats(contest, result.seats)
    == minority_seats(contest, won) + result.substitutions.size
  claim every step in result.substitutions { are_as_recorded(step.lots, draws) }
  claim result.substitutions.size <= leavers.size
  claim match result.open_tie {
    none => result.substitutions.size == leavers.size
      and every at in leavers { contest.is_minority(result.seats[at].holder) }
    some(tie) => result.next_turn == :awaited(tie)
      or (are_as_recorded(:awaited(tie), draws)
        and result.substitutions.size < leavers.size
        and is_tie_to_receive(contest, won, result.substitutions, tie)
        and any at in leavers {
          is_lowest_left(contest, won, leavers, result.seats, at)
            and not has_anyone_waiting(contest, won, result.substitutions, won[at].quotient.list)
        })
  }

  claim every step in result.substitutions { leavers.has(step.seat) }
  claim gave_way_from_lowest_up(result.substitutions)
  claim result.substitutions.size < waiting_for(contest, won).size
    or waiting_for(contest, result.seats).is_empty()

  claim every step in result.substitutions {
    every waiting in waiting_for(contest, result.seats) {
      is_fair_to(contest, result.seats, step, waiting)
    }
  }

  var seats = won.list(), substitutions = List<Substitution>()
  var waiting = waiting_for(contest, won), pending = leavers.list()
  proof agrees_at_first(contest, won, waiting)
  proof turns_at_first(contest, won, leavers, waiting)
  while not pending.is_empty() {
    invariant agrees_with_record(contest, won, substitutions, seats, waiting)
    invariant go_to_the_entitled(contest, won, substitutions) and share_no_quotient(seats)
    invariant substitutions.size + pending.size == leavers.size
    invariant are_pending(won, leavers, substitutions, pending)
    invariant turns_agree(won, substitutions, pending, waiting)
    invariant draw_only_tied_turns(contest, won, substitutions)
    invariant every step in substitutions { are_as_recorded(step.turn, draws) }
    invariant are_properly_held(contest, seats) and is_traced(contest, won, seats, substitutions)
    invariant minority_seats(contest, seats) == minority_seats(contest, won) + substitutions.size
    invariant are_in_ballot_order(waiting)
      and waiting.size + substitutions.size == waiting_for(contest, won).size
    invariant every c in waiting {
      contest.contenders().has(c) and contest.is_minority(c) and not is_seated(seats, c)
    }

    invariant every c in contest.contenders() {
      waiting.has(c) or not contest.is_minority(c) or is_seated(seats, c)
    }

    invariant every step in substitutions {
      every c in waiting { is_fair_to(contest, seats, step, c) }
    }

    proof turns_are_by_lots(won, substitutions, pending, waiting)
    (next, turn) = whose_turn(won, pending, substitutions, waiting, draws)
    proof turn_ties_by_right(contest, won, leavers, substitutions, seats, pending, waiting, turn)
    if turn is :awaited(tie) {
      return Adjustment { seats, substitutions, lots, open_tie: tie, next_turn: turn }
    }

    spec was_pending = pending
    at = pending.remove(next else panic("no lots are awaited"))
    prove seats[at] == won[at]
    succession = succeed(contest, seats, waiting, won[at].quotient, draws)
    proof ties_by_right(
      contest,
      won,
      substitutions,
      seats,
      waiting,
      won[at].quotient,
      succession.lots,
    )
    if succession.lots is :awaited(tie) {
      return Adjustment { seats, substitutions, lots, open_tie: tie, next_turn: turn }
    }

    entering = succession.entering else panic("no lots are awaited")
    made = Substitution { seat: at, leaving: won[at], entering, turn, lots: succession.lots }
    spec had_waited = waiting
    waiting.remove(waiting.find(entering.holder) else panic("they were waiting"))
    proof succeeds_by_right(contest, won, substitutions, seats, had_waited, made)
    proof still_agrees(contest, won, substitutions, seats, had_waited, made, waiting)
    proof still_pending(won, leavers, substitutions, was_pending, made, pending)
    proof turns_still_agree(
      contest, won, substitutions, was_pending, had_waited, made, pending, waiting,
    )
    proof turns_are_still_tied(contest, won, substitutions, made)
    seats[at] = entering
    substitutions.push(made)
  }

  proof turns_are_by_lots(won, substitutions, pending, waiting)
  Adjustment { seats, substitutions, lots, open_tie: none }
}

// Which of the `pending` seats is handed over next. Among equal quotients that's up to lots, unless
// all of those seats stay with their lists. There's none while the lots are awaited.
fn whose_turn(
  won: [Seat],
  pending: [Size],
  earlier: [Substitution],
  waiting: [Candidate],
  draws: [Draw],
) -> (Size?, Lots) {
  proved require not pending.is_empty() and has_no_repeats(pending) and share_no_quotient(won)
  proved require (every at in pending { at < won.size }) and are_from_lowest_up(won, pending)
  claim are_as_recorded(result.1, draws) and (result.0 is none) == (result.1 is :awaited(_))
  claim if result.0 is some(next) {
    next < pending.size and is_in_turn(won, earlier, pending, waiting, pending[next], result.1)
  }

  claim if tie_of(result.1) is some(tie) { is_tie_for_turn(won, earlier, pending, waiting, tie) }

  quotients = pending.map(at => won[at].quotient)
  lowest = quotients[0]
  has_moved = earlier.any(step => step.is_transfer() and step.leaving.quotient.ties_with(lowest))
  will_move = quotients.any(it => it.ties_with(lowest) and not waiting.any(c => c.list == it.list))
  if not has_moved and not will_move { return (0, :not_needed) }

  selection = select(:going_first, quotients, 1, draws)
  proof if tie_of(selection.lots) is some(tie) { lowest_are_tied(quotients, tie) }
  first = selection.chosen.first() else return (none, selection.lots)
  (quotients.find(first), selection.lots)
}
