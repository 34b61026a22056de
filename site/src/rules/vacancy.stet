// Who is owed a seat that a member declines. These are for claims alone. They judge by the roster
// as it stood `before`, and don't call the code that finds a successor.
import ./candidates { Candidate }
import ./count { Proceedings }
import ./quotient { Quotient }
import ./roster { Effect, Mandate, Refill, Roster }
import ./selection { Draw, Tie, are_as_recorded, can_be_drawn, goes_before }

// It's the record's council, and each seat belongs to the list whose quotient won it.
pub spec fn is_as_elected(roster: Roster, proceedings: Proceedings) -> Bool {
  :decided(council) = proceedings.outcome else return false
  roster.contest == proceedings.contest
    and roster.reserves == council.reserves
    and roster.members.size == council.seats.size
    and every at, member in roster.members {
      member.number == at
        and member.seat == council.seats[at]
        and proceedings.award.seats.get(at)?.quotient == member.belongs_to
    }
}

// The remaining members are short of the minimum, and some reserve is of the minority gender.
pub spec fn needs_minority(before: Roster, vacated: Mandate) -> Bool {
  minimum = before.contest.minimum else return false
  before.members.count(member => member != vacated and member.seat.holder.gender == minimum.gender)
      < minimum.seats
    and any reserve in before.reserves { reserve.gender == minimum.gender }
}

pub spec fn qualifies(before: Roster, vacated: Mandate, candidate: Candidate) -> Bool {
  before.reserves.has(candidate)
    and if needs_minority(before, vacated) { before.contest.minimum?.gender == candidate.gender }
}

// The list that's looked at first.
pub spec fn home_of(before: Roster, vacated: Mandate) -> Size {
  if needs_minority(before, vacated) { vacated.seat.holder.list } else { vacated.belongs_to.list }
}

pub spec fn has_to_move(before: Roster, vacated: Mandate) -> Bool {
  every reserve in before.reserves {
    not qualifies(before, vacated, reserve) or reserve.list != home_of(before, vacated)
  }
}

// It's the votes of a list that has a qualifying reserve, over one more than its remaining members.
pub spec fn competes(before: Roster, vacated: Mandate, quotient: Quotient) -> Bool {
  (any reserve in before.reserves {
    qualifies(before, vacated, reserve) and reserve.list == quotient.list
  })
    and before.contest.tally.figures.votes.get(quotient.list) == quotient.votes
    and quotient.divisor
      == 1 + before.members.count(it => it != vacated and it.seat.holder.list == quotient.list)
}

// The seat goes to the first qualifying reserve of its list. If it has to move, that's the list
// whose quotient is highest, or was drawn.
pub spec fn goes_to_the_right_reserve(before: Roster, refill: Refill) -> Bool {
  (vacated, successor, won) = (refill.vacated, refill.entering.holder, refill.entering.quotient)
  qualifies(before, vacated, successor)
    and refill.is_for_minimum == needs_minority(before, vacated)
    and (every other in before.reserves {
      if other.list == successor.list and other.place < successor.place {
        not qualifies(before, vacated, other)
      }
    })
    and won.list == successor.list
    and if has_to_move(before, vacated) {
      competes(before, vacated, won) and every other: Quotient {
        refill.compared.has(other) == competes(before, vacated, other)
          and if other != won and competes(before, vacated, other) {
            goes_before(:receiving, refill.lots, won, other)
          }
      }
    } else {
      successor.list == home_of(before, vacated)
        and refill.compared.is_empty()
        and refill.lots is :not_needed
    }
}

// The seat has to move, and the tie is among just the highest of the quotients that compete.
pub spec fn is_tie_for_vacancy(before: Roster, vacated: Mandate, tie: Tie) -> Bool {
  has_to_move(before, vacated)
    and tie.question == :receiving
    and tie.room == 1
    and can_be_drawn(tie)
    and every tied in tie.quotients {
      competes(before, vacated, tied) and every other: Quotient {
        if competes(before, vacated, other) { tie.quotients.has(other) or tied.beats(other) }
      }
    }
}

// Any lots that it took were the committee's own, and for a real tie.
pub spec fn is_rightly_filled(before: Roster, refill: Refill, draws: [Draw]) -> Bool {
  goes_to_the_right_reserve(before, refill)
    and are_as_recorded(refill.lots, draws)
    and match refill.lots {
      :not_needed => true
      :awaited(_) => false
      :held(draw) => is_tie_for_vacancy(before, refill.vacated, draw.tie)
    }
}

// All that one decline does to the seats.
pub spec fn follows_the_rules(
  before: Roster,
  person: Candidate,
  draws: [Draw],
  effect: Effect,
  after: Roster,
) -> Bool {
  match effect {
    :no_effect => not before.has(person) and after == before
    :left_reserves(reserve) =>
      reserve == person and before.reserves.has(person) and after.members == before.members
    :left_empty(vacated) => before.members.has(vacated)
      and vacated.seat.holder == person
      and before.reserves.is_empty()
      and every member in after.members { before.members.has(member) and member != vacated }
    :tied(tie) => after == before
      and are_as_recorded(:awaited(tie), draws)
      and any vacated in before.members {
        vacated.seat.holder == person and is_tie_for_vacancy(before, vacated, tie)
      }
    :refilled(refill) => before.members.has(refill.vacated)
      and refill.vacated.seat.holder == person
      and is_rightly_filled(before, refill, draws)
      and after.members.size == before.members.size
      and every at, was in before.members {
        now = after.members[at]
        if was == refill.vacated {
          now.number == was.number
            and now.seat == refill.entering
            and now.belongs_to.list
              == if refill.is_for_minimum { was.belongs_to.list } else { now.seat.holder.list }
        } else {
          now == was
        }
      }
  }
}
