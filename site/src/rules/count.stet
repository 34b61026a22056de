// The whole count, from a contest and the lots drawn so far to a council or an open tie.
import ./award {
  Award, Seat, are_properly_held, award, is_seated, is_tie_for_last_seats, share_no_quotient,
}
import ./candidates { Candidate, are_in_ballot_order }
import ./contest { Contest }
import ./entitlement {
  draw_only_tied_turns, go_to_the_entitled, has_to_move_a_seat, is_tie_to_go_first,
  is_tie_to_receive, take_turns_by_lots,
}
import ./minimum { Adjustment, Substitution, adjust, is_tie_to_give_way, is_traced, minority_seats }
import ./selection { Draw, Lots, Tie, can_be_drawn, is_drawing_for }

part proofs/count

// `reserves` are in ballot order: list by list, and from the top of each (§ 25(2) BetrVG).
pub type Council { pub readonly seats: List<Seat>, pub readonly reserves: List<Candidate> }
  // Nobody holds two seats, or is both a member and a reserve.
  claim every later in 0..@seats.size {
    every earlier in 0..later {
      @seats[earlier].holder.identity != @seats[later].holder.identity
    }
  }
  claim every seat in @seats {
    every reserve in @reserves { reserve.identity != seat.holder.identity }
  }
  claim are_in_ballot_order(@reserves)
  // No quotient holds two seats.
  claim share_no_quotient(@seats)

pub type Outcome = stopped(Tie) | decided(Council)

// Each stage of the count, for the record to explain. There's no `adjustment` until the last seat
// has been awarded.
pub data Proceedings { contest: Contest, award: Award, adjustment: Adjustment?, outcome: Outcome }

// Equal quotients compete for too few places, at the point that the count has reached.
pub spec fn Proceedings.is_held_up_by(self, tie: Tie) -> Bool {
  won = @award.seats
  adjustment = @adjustment else return is_tie_for_last_seats(@contest, tie)
  is_tie_to_give_way(@contest, won, tie)
    or is_tie_to_go_first(@contest, won, adjustment.substitutions, tie)
    or (is_tie_to_receive(@contest, won, adjustment.substitutions, tie)
      and has_to_move_a_seat(@contest, won, adjustment.substitutions, adjustment.seats))
}

// Each tied quotient has the votes that its list has now.
pub spec fn fits_the_votes(contest: Contest, tie: Tie) -> Bool {
  opaque

  every quotient in tie.quotients {
    contest.tally.figures.votes.get(quotient.list) == quotient.votes
  }
}

pub fn count(contest: Contest, draws: [Draw]) -> Proceedings {
  claim terminates
  claim never panics
  claim result.contest == contest and result.award == award(contest, draws)
  claim if result.adjustment is some(adjustment) {
    adjustment == adjust(contest, result.award.seats, draws)
  }

  // There's a council just when no tie is open, and it's the one that the stages lead to.
  claim (result.outcome is :decided(_))
    == (result.award.lots is not :awaited(_) and result.adjustment?.open_tie is none)
  claim if result.outcome is :decided(council) { result.adjustment?.seats == council.seats }

  // It stops only for a tie that decides a seat, which the committee can draw and hasn't yet.
  claim if result.outcome is :stopped(tie) {
    result.is_held_up_by(tie)
      and can_be_drawn(tie)
      and fits_the_votes(contest, tie)
      and every draw in draws { not is_drawing_for(draw, tie) }
  }

  // Every drawing that it relies on is one that the committee recorded.
  claim every draw in result.draws() {
    draws.has(draw) and is_drawing_for(draw, draw.tie) and fits_the_votes(contest, draw.tie)
  }

  // A seat is held by whoever won it, or by whoever was entitled to it when it changed hands. One
  // that moved has the next unused quotient of the list that received it.
  claim if result.outcome is :decided(council) {
    are_properly_held(contest, council.seats)
      and is_traced(contest, result.award.seats, council.seats, result.substitutions())
      and go_to_the_entitled(contest, result.award.seats, result.substitutions())
  }

  // Only lots put members with equal quotients in an order, wherever one of their seats moves. If
  // none does, no order is drawn.
  claim take_turns_by_lots(result.substitutions())
    and draw_only_tied_turns(contest, result.award.seats, result.substitutions())

  // Every seat is filled if there are people enough, and everyone else is a reserve.
  claim if result.outcome is :decided(council) {
    council.seats.size == min(contest.seats, contest.contenders().size)
      and every candidate: Candidate {
        contest.contenders().has(candidate)
          == (is_seated(council.seats, candidate) or council.reserves.has(candidate))
      }
  }

  // The minority is never short of its minimum while one of its own is only a reserve.
  claim if result.outcome is :decided(council) and contest.minimum is some(minimum) {
    council.seats.count(seat => seat.holder.gender == minimum.gender) >= minimum.seats
      or every reserve in council.reserves { reserve.gender != minimum.gender }
  }

  won = award(contest, draws)
  proof ties_fit_the_votes(contest, won.seats, [])
  if won.lots is :awaited(tie) {
    return Proceedings { contest, award: won, adjustment: none, outcome: :stopped(tie) }
  }

  adjustment = adjust(contest, won.seats, draws)

  // A tie that follows the substitutions is among the lists' present votes too.
  proof ties_fit_the_votes(contest, won.seats, adjustment.substitutions)
  proof steps_fit_the_votes(contest, won.seats, adjustment.substitutions)
  prove if contest.minimum is some(minimum) {
    minority_seats(contest, adjustment.seats)
      == adjustment.seats.count(seat => seat.holder.gender == minimum.gender)
  }

  prove won.seats.size == contest.seats or adjustment.seats == won.seats
  outcome: Outcome = match adjustment.open_tie {
    some(tie) => :stopped(tie)
    none => :decided(council_of(contest, adjustment.seats))
  }

  Proceedings { contest, award: won, adjustment, outcome }
}

fn council_of(contest: Contest, seats: [Seat]) -> Council {
  proved require are_properly_held(contest, seats) and share_no_quotient(seats)

  Council { seats, reserves: contest.contenders().filter(c => not is_seated(seats, c)) }
}

pub fn Proceedings.council(self) -> Council? {
  claim match @outcome {
    :decided(council) => result == council
    :stopped(_) => result is none
  }

  :decided(council) = @outcome else return none
  council
}

pub fn Proceedings.open_tie(self) -> Tie? {
  claim match @outcome {
    :decided(_) => result is none
    :stopped(tie) => result == tie
  }

  :stopped(tie) = @outcome else return none
  tie
}

pub fn Proceedings.substitutions(self) -> List<Substitution> {
  claim match @adjustment {
    some(adjustment) => result == adjustment.substitutions
    none => result.is_empty()
  }

  @adjustment?.substitutions else []
}

// The drawings of lots that this count relied on, in the order that they were needed.
pub fn Proceedings.draws(self) -> List<Draw> {
  claim every draw: Draw {
    result.has(draw)
      == (@award.lots == :held(draw)
        or (@adjustment is some(adjustment)
          and (adjustment.lots == :held(draw)
            or adjustment.next_turn == :held(draw)
            or any step in adjustment.substitutions {
              step.turn == :held(draw) or step.lots == :held(draw)
            })))
  }

  var stages: List<Lots> = [@award.lots]
  if @adjustment is some(adjustment) {
    stages.push(adjustment.lots)
    stages.extend(adjustment.substitutions.flat_map(step => [step.turn, step.lots]))
    stages.push(adjustment.next_turn)
  }

  stages.filter_map(lots => if lots is :held(draw) { draw } else { none })
}
