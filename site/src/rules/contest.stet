// All that the count starts from. A Contest can only be made from figures that hold together.
import ./ballots { Tally }
import ./candidates {
  Candidate, Gender, Slate, are_different_people, are_in_ballot_order, candidates_of, has_namesakes,
  skip_no_place,
}
import ./quotient { Divisor, Quotient }

// The least number of seats that the gender in the minority has to hold (§ 15(2) BetrVG).
pub data Minimum { gender: Gender, seats: Size }

pub type Contest {
  pub readonly tally: Tally,
  pub readonly list_names: List<Text>,
  pub readonly candidates: List<Candidate>,
  pub readonly seats: Size,
  pub readonly minimum: Minimum?,
}
  claim are_different_people(@candidates) and are_in_ballot_order(@candidates)
  claim skip_no_place(@candidates)
  claim every candidate in @candidates { candidate.list < @tally.figures.votes.size }
  claim if @minimum is some(minimum) { minimum.seats <= @seats }

// Returns none if someone stands twice, if the minimum is larger than the council, or if the tally
// is for a different number of lists.
pub fn Contest.of(tally: Tally, slates: [Slate], seats: Size, minimum: Minimum?) -> Contest? {
  claim (result is not none)
    == (slates.size == tally.figures.votes.size
      and are_different_people(candidates_of(slates))
      and (minimum?.seats else 0) <= seats)
  claim if result is some(contest) {
    contest.tally == tally
      and contest.seats == seats
      and contest.minimum == minimum
      and contest.list_names == slates.map(slate => slate.name)
      and contest.candidates == candidates_of(slates)
  }

  candidates = candidates_of(slates)
  if slates.size != tally.figures.votes.size or has_namesakes(candidates) { return none }
  if minimum is some(given) and given.seats > seats { return none }
  Contest { tally, list_names: slates.map(slate => slate.name), candidates, seats, minimum }
}

pub fn Contest.quotient(self, list: Size, divisor: Divisor) -> Quotient {
  require list < @tally.figures.votes.size
  claim result.list == list and result.divisor == divisor
  claim result.votes == @tally.figures.votes[list]

  Quotient { list, votes: @tally.figures.votes[list], divisor }
}

// The candidates who can be elected. A list that nobody voted for has no quotient above zero, and
// takes no part.
pub fn Contest.contenders(self) -> List<Candidate> {
  claim every candidate: Candidate {
    result.has(candidate)
      == (@candidates.has(candidate) and @tally.figures.votes.get(candidate.list) != 0)
  }

  @candidates.filter(candidate => @tally.figures.votes[candidate.list] > 0)
}

pub fn Contest.is_minority(self, candidate: Candidate) -> Bool {
  claim result == (@minimum?.gender == candidate.gender)

  @minimum is some(minimum) and candidate.gender == minimum.gender
}
