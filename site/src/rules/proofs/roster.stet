// Lemmas that put what `succeed` promises in the words of vacancy.stet.
part of roster

// The remaining members and the qualifying reserves are those that the rules speak of.
spec fn are_those_left(
  before: Roster,
  vacated: Mandate,
  remaining: [Seat],
  qualifying: [Candidate],
) -> Bool {
  (every c: Candidate { qualifying.has(c) == qualifies(before, vacated, c) })
    and (every c in qualifying { c.list < before.contest.tally.figures.votes.size })
    and every list: Size {
      remaining.count(seat => seat.quotient.list == list)
        == before.members.count(it => it != vacated and it.seat.holder.list == list)
    }
}

proof fn next_quotients_compete(
  before: Roster,
  vacated: Mandate,
  remaining: [Seat],
  qualifying: [Candidate],
) {
  require are_those_left(before, vacated, remaining, qualifying)
  claim every c in qualifying {
    competes(before, vacated, next_quotient(before.contest, remaining, c.list))
  }

  claim every quotient: Quotient {
    if competes(before, vacated, quotient) {
      (any c in qualifying { c.list == quotient.list })
        and quotient == next_quotient(before.contest, remaining, quotient.list)
    }
  }
}
