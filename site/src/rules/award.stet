// Awards the seats by the highest quotients, which is d'Hondt's method (§ 15(1) to (4) WO).
import ./candidates { Candidate }
import ./contest { Contest }
import ./quotient { Quotient }
import ./selection {
  Draw, Lots, Tie, are_as_recorded, goes_before, has_no_repeats, is_tie_in, select, tie_of,
}

part proofs/award

pub data Seat { quotient: Quotient, holder: Candidate }

// The seats are in the order that they were won, from the highest quotient down.
pub data Award { seats: List<Seat>, lots: Lots }

pub fn is_seated(seats: [Seat], candidate: Candidate) -> Bool {
  seats.any(seat => seat.holder == candidate)
}

// Each seat is held by a different contender, who stands on the list that the seat belongs to.
pub spec fn are_properly_held(contest: Contest, seats: [Seat]) -> Bool {
  (every seat in seats {
    contest.contenders().has(seat.holder)
      and seat.quotient == contest.quotient(seat.holder.list, seat.quotient.divisor)
  })
    and every later in 0..seats.size {
      every earlier in 0..later { seats[earlier].holder != seats[later].holder }
    }
}

pub spec fn share_no_quotient(seats: [Seat]) -> Bool {
  every later in 0..seats.size {
    every earlier in 0..later { seats[earlier].quotient != seats[later].quotient }
  }
}

pub spec fn has_divisor(seats: [Seat], list: Size, divisor: Int) -> Bool {
  any seat in seats {
    seat.quotient.list == list and seat.quotient.divisor == divisor
  }
}

// A list that has used a quotient has used all its higher ones.
pub spec fn skip_no_quotient(seats: [Seat]) -> Bool {
  every seat in seats {
    every divisor in 1..seat.quotient.divisor { has_divisor(seats, seat.quotient.list, divisor) }
  }
}

// Equal quotients, each with a candidate to take it, compete for what higher ones leave of the
// seats.
pub spec fn is_tie_for_last_seats(contest: Contest, tie: Tie) -> Bool {
  opaque

  quotients = contest.contenders().map(c => contest.quotient(c.list, c.place))
  is_tie_in(:last_seat, quotients, contest.seats, tie)
}

// A list has one quotient for each of its candidates. So if it runs out of people, its surplus
// seats pass to the next quotients of the other lists, as § 15(3) asks.
pub fn award(contest: Contest, draws: [Draw]) -> Award {
  claim are_properly_held(contest, result.seats)
  claim are_as_recorded(result.lots, draws)
  claim if tie_of(result.lots) is some(tie) { is_tie_for_last_seats(contest, tie) }
  claim every seat in result.seats { seat.quotient.divisor == seat.holder.place }
  claim result.lots is :awaited(_)
    or result.seats.size == min(contest.seats, contest.contenders().size)

  // The seats are numbered from the highest quotient down.
  claim every later in 0..result.seats.size {
    every earlier in 0..later {
      not result.seats[later].quotient.beats(result.seats[earlier].quotient)
    }
  }

  // No seat stays empty while anyone is left to fill it.
  claim result.lots is :awaited(_)
    or result.seats.size == contest.seats
    or every candidate in contest.contenders() { is_seated(result.seats, candidate) }

  // Whoever is left out had a lower quotient than every seat, or lost a recorded drawing of lots.
  claim every seat in result.seats {
    every other in contest.contenders() {
      is_seated(result.seats, other)
        or goes_before(
          :last_seat,
          result.lots,
          seat.quotient,
          contest.quotient(other.list, other.place),
        )
    }
  }

  // Nobody is passed over for someone further down their own list.
  claim every seat in result.seats {
    every other in contest.contenders() {
      if other.list == seat.holder.list and other.place < seat.holder.place {
        is_seated(result.seats, other)
      }
    }
  }

  claim share_no_quotient(result.seats)
  claim skip_no_quotient(result.seats) by { places_give_quotients(contest, result.seats) }

  contenders = contest.contenders()
  pool = contenders.map(candidate => contest.quotient(candidate.list, candidate.place))
  selection = select(:last_seat, pool, contest.seats, draws)
  seats = selection.chosen.map(quotient => {
    Seat { quotient, holder: contenders[pool.find(quotient) else panic("it came from the pool")] }
  })

  Award { seats, lots: selection.lots }
}
