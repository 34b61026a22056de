// The council after the count, from which people may decline (§ 17 WO).
import ./award { Seat }
import ./candidates { Candidate, are_in_ballot_order }
import ./contest { Contest }
import ./count { count }
import ./minimum { shortfall }
import ./quotient { Quotient }
import ./selection { Draw, Lots, Tie, are_as_recorded }
import ./succession { next_quotient, succeed }
import ./vacancy {
  competes, follows_the_rules, is_as_elected, is_rightly_filled, is_tie_for_vacancy, needs_minority,
  qualifies,
}

part proofs/roster

// `number` is the seat's position in the record, from 0. It belongs to the list of the quotient
// `belongs_to`, which needn't be its holder's.
pub data Mandate { number: Size, belongs_to: Quotient, seat: Seat }

// How a vacated seat was filled. If the remaining members left the minimum short, it's filled for
// the minimum wherever it can be. `compared` has the lists' next quotients, if it had to move.
pub data Refill {
  vacated: Mandate,
  entering: Seat,
  is_short: Bool,
  is_for_minimum: Bool,
  passed_over: List<Candidate>,
  compared: List<Quotient>,
  lots: Lots,
}

// What comes of one decline.
pub type Effect =
  | no_effect
  | left_reserves(Candidate)
  | left_empty(Mandate)
  | refilled(Refill)
  | tied(Tie)

// An empty seat isn't among the `members`.
pub type Roster {
  pub readonly contest: Contest,
  pub readonly members: List<Mandate>,
  pub readonly reserves: List<Candidate>,
}
  // Nobody holds two seats, or is both a member and a reserve, and no seat has two holders.
  claim every later in 0..@members.size {
    every earlier in 0..later {
      @members[earlier].seat.holder.identity != @members[later].seat.holder.identity
        and @members[earlier].number < @members[later].number
    }
  }
  claim every member in @members {
    every reserve in @reserves { reserve.identity != member.seat.holder.identity }
  }
  // The minimum is met, unless no reserve is of that gender.
  claim if @contest.minimum is some(minimum) {
    @members.count(member => member.seat.holder.gender == minimum.gender) >= minimum.seats
      or every reserve in @reserves { reserve.gender != minimum.gender }
  }
  claim are_in_ballot_order(@reserves)
  claim every reserve in @reserves { @contest.candidates.has(reserve) }
  claim every member in @members { member.seat.quotient.list == member.seat.holder.list }

pub spec fn Roster.is_member(self, person: Candidate) -> Bool {
  any member in @members { member.seat.holder == person }
}

pub spec fn Roster.has(self, person: Candidate) -> Bool {
  @is_member(person) or @reserves.has(person)
}

// There's none while a tie is open.
pub fn Roster.of(contest: Contest, draws: [Draw]) -> Roster? {
  claim (result is none) == (count(contest, draws).outcome is :stopped(_))
  claim if result is some(roster) { is_as_elected(roster, count(contest, draws)) }

  proceedings = count(contest, draws)
  council = try proceedings.council()
  members = List.filled_by(council.seats.size, number => {
    Mandate {
      number,
      belongs_to: proceedings.award.seats[number].quotient,
      seat: council.seats[number],
    }
  })

  prove if contest.minimum is some(minimum) {
    members.count(member => member.seat.holder.gender == minimum.gender)
      == council.seats.count(seat => seat.holder.gender == minimum.gender)
  }

  roster = Roster { contest, members, reserves: council.reserves }
  prove is_as_elected(roster, proceedings)
  roster
}

pub fn Roster.seats(self) -> List<Seat> { @members.map(member => member.seat) }

// The seats that nobody holds, with any that the count itself couldn't fill.
pub fn Roster.empty_seats(self) -> List<Size> {
  claim every number: Size {
    result.has(number)
      == (number < @contest.seats and every member in @members { member.number != number })
  }

  List
    .filled_by(@contest.seats, number => Size(number))
    .filter(number => not @members.any(member => member.number == number))
}

// Takes someone off the council or the reserves. It changes nothing while lots are awaited.
pub fn Roster.strike(edit self, person: Candidate, draws: [Draw]) -> Effect {
  claim follows_the_rules(old self, person, draws, result, self)
  claim @contest == old @contest

  // No other seat changes.
  claim every member in old @members { member.seat.holder == person or @members.has(member) }

  // They're then neither member nor reserve, and nobody else is lost or added.
  claim result is :tied(_)
    or every other: Candidate { @has(other) == ((old self).has(other) and other != person) }

  if @reserves.find(person) is some(rank) {
    @reserves.remove(rank)
    return :left_reserves(person)
  }

  at = @members.find_where(member => member.seat.holder == person) else return :no_effect
  if @reserves.is_empty() { return :left_empty(@members.remove(at)) }

  effect = @fill(@members[at], draws)
  if effect is :refilled(refill) {
    (vacated, entering) = (refill.vacated, refill.entering)
    belongs_to = if refill.is_for_minimum { vacated.belongs_to } else { entering.quotient }
    @members[at] = Mandate { number: vacated.number, belongs_to, seat: entering }
    @reserves.remove(@reserves.find(entering.holder) else panic("they were a reserve"))
  }

  effect
}

// A successor is found just as for a substitution, but among other people and from another list.
fn Roster.fill(self, vacated: Mandate, draws: [Draw]) -> Effect {
  proved require @members.has(vacated) and not @reserves.is_empty()
  claim match result {
    :refilled(refill) => refill.vacated == vacated and is_rightly_filled(self, refill, draws)
    :tied(tie) => is_tie_for_vacancy(self, vacated, tie) and are_as_recorded(:awaited(tie), draws)
    else => false
  }

  remaining = @members.filter(member => member != vacated).map(member => member.seat)
  of_minority = @reserves.filter(reserve => @contest.is_minority(reserve))
  is_short = shortfall(@contest, remaining) > 0
  is_for_minimum = is_short and not of_minority.is_empty()
  qualifying = if is_for_minimum { of_minority } else { @reserves }
  home = if is_for_minimum { vacated.seat.quotient } else { vacated.belongs_to }
  succession = succeed(@contest, remaining, qualifying, home, draws)

  prove is_for_minimum == needs_minority(self, vacated)
  proof next_quotients_compete(self, vacated, remaining, qualifying)
  if succession.lots is :awaited(tie) { return :tied(tie) }
  entering = succession.entering else panic("no lots are awaited")
  :refilled(Refill {
    vacated,
    entering,
    is_short,
    is_for_minimum,
    passed_over: if is_for_minimum {
      @passed_over(vacated, remaining, entering.holder)
    } else {
      []
    },
    compared: succession.compared,
    lots: succession.lots,
  })
}

// The reserves who stand above all of the minority gender on a list that had a claim to the seat.
fn Roster.passed_over(
  self,
  vacated: Mandate,
  remaining: [Seat],
  successor: Candidate,
) -> List<Candidate> {
  would_move = not @reserves.any(reserve => reserve.list == vacated.belongs_to.list)
  to_match = next_quotient(@contest, remaining, successor.list)
  var passed = List<Candidate>()
  for list in 0..@contest.tally.figures.votes.size {
    has_claim = [successor.list, vacated.seat.holder.list, vacated.belongs_to.list].has(list)
      or (would_move and not to_match.beats(next_quotient(@contest, remaining, list)))
    if not has_claim { continue }
    for reserve in @reserves {
      if reserve.list != list { continue }
      if @contest.is_minority(reserve) { break }
      passed.push(reserve)
    }
  }

  passed
}
