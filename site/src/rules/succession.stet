// Finds who takes over a seat that has to go to the gender in the minority (§ 15(5) WO), or that a
// member has declined (§ 17 WO).
import ./award { Seat, is_seated }
import ./candidates { Candidate, are_in_ballot_order }
import ./contest { Contest }
import ./quotient { Quotient }
import ./selection { Draw, Lots, Tie, are_as_recorded, can_be_drawn, goes_before, select, tie_of }

// `entering` is none while the lists that could receive the seat wait for lots. `compared` has
// those lists' next quotients, and is empty if the seat stays with its list.
pub data Succession { entering: Seat?, lots: Lots, compared: List<Quotient> = [] }

// The candidates of the minority gender who have no seat, in ballot order.
pub fn waiting_for(contest: Contest, seats: [Seat]) -> List<Candidate> {
  claim are_in_ballot_order(result)

  contest.contenders().filter(c => contest.is_minority(c) and not is_seated(seats, c))
}

// The list's votes divided by one more than its seats. In the count, that's its highest quotient
// that hasn't won a seat, since a list that has someone waiting has never had to give a seat away.
pub fn next_quotient(contest: Contest, seats: [Seat], list: Size) -> Quotient {
  require list < contest.tally.figures.votes.size

  contest.quotient(list, seats.count(seat => seat.quotient.list == list) + 1)
}

fn first_on(list: Size, waiting: [Candidate]) -> Candidate? {
  waiting.first_where(candidate => candidate.list == list)
}

// The seat goes to whoever has waited highest on the list that it ends up with. It stays with its
// list if it can, and otherwise moves to the highest unused quotient.
pub spec fn is_successor(
  contest: Contest,
  seats: [Seat],
  waiting: [Candidate],
  leaving: Quotient,
  seat: Seat,
  lots: Lots,
) -> Bool {
  require every c in waiting { c.list < contest.tally.figures.votes.size }

  waiting.has(seat.holder)
    and seat.holder.list == seat.quotient.list
    and (every other in waiting {
      other.list != seat.holder.list or other.place >= seat.holder.place
    })
    and if waiting.any(c => c.list == leaving.list) {
      seat.quotient == leaving and lots is :not_needed
    } else {
      seat.quotient == next_quotient(contest, seats, seat.holder.list) and every other in waiting {
        other.list == seat.holder.list
          or goes_before(:receiving, lots, seat.quotient, next_quotient(contest, seats, other.list))
      }
    }
}

// The seat has to move, and the tie is among just the lists whose next quotients are the highest.
pub spec fn is_tie_to_succeed(
  contest: Contest,
  seats: [Seat],
  waiting: [Candidate],
  leaving: Quotient,
  tie: Tie,
) -> Bool {
  require every c in waiting { c.list < contest.tally.figures.votes.size }

  (every c in waiting { c.list != leaving.list })
    and tie.question == :receiving
    and tie.room == 1
    and can_be_drawn(tie)
    and every tied in tie.quotients {
      (any c in waiting { tied == next_quotient(contest, seats, c.list) }) and every c in waiting {
        tie.quotients.has(next_quotient(contest, seats, c.list))
          or tied.beats(next_quotient(contest, seats, c.list))
      }
    }
}

pub fn succeed(
  contest: Contest,
  seats: [Seat],
  waiting: [Candidate],
  leaving: Quotient,
  draws: [Draw],
) -> Succession {
  proved require not waiting.is_empty() and are_in_ballot_order(waiting)
  proved require every c in waiting { c.list < contest.tally.figures.votes.size }
  claim (result.entering is none) == (result.lots is :awaited(_))
  claim are_as_recorded(result.lots, draws)
  claim if tie_of(result.lots) is some(tie) {
    is_tie_to_succeed(contest, seats, waiting, leaving, tie)
  }

  claim if result.entering is some(seat) {
    is_successor(contest, seats, waiting, leaving, seat, result.lots)
  }

  claim if waiting.any(c => c.list == leaving.list) {
    result.compared.is_empty()
  } else {
    every quotient: Quotient {
      result.compared.has(quotient)
        == any c in waiting { quotient == next_quotient(contest, seats, c.list) }
    }
  }

  if first_on(leaving.list, waiting) is some(holder) {
    return Succession { entering: Seat { quotient: leaving, holder }, lots: :not_needed }
  }

  heads = waiting.filter(candidate => first_on(candidate.list, waiting) == candidate)
  pool = heads.map(head => next_quotient(contest, seats, head.list))
  prove every other in waiting {
    first_on(other.list, waiting) is some(head) and heads.has(head) and head.list == other.list
  }

  prove every other in waiting { pool.has(next_quotient(contest, seats, other.list)) }
  selection = select(:receiving, pool, 1, draws)
  entering = selection.chosen.first().map(quotient => {
    Seat { quotient, holder: heads[pool.find(quotient) else panic("it came from the pool")] }
  })

  Succession { entering, lots: selection.lots, compared: pool }
}
