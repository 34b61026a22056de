// Reconciles the ballots. Seats are only ever counted from a Tally, and a Tally adds up.

// This is more than a hundred times the staff of the largest German workplace.
pub const max_count = 9_999_999

pub type Count = Int where 0 <= it <= max_count

// The figures as the committee counted them, which may disagree with each other.
pub data Figures {
  eligible: Count,
  in_person: Count,
  postal: Count,
  cast: Count,
  spoiled: Count,
  votes: List<Count>,
}

// Each valid ballot is one vote for one list.
pub fn Figures.valid(self) -> Int { @votes.sum(votes => Int(votes)) }

// How many more people voted than there are ballots. It's negative if there are more ballots.
pub fn Figures.voter_gap(self) -> Int { Int(@in_person) + @postal - @cast }

// How many more ballots were sorted into piles than were cast. It's negative if some are missing.
pub fn Figures.pile_gap(self) -> Int { @valid() + @spoiled - @cast }

// How many more ballots were cast than there are eligible voters, or 0.
pub fn Figures.excess(self) -> Int { max(Int(@cast) - @eligible, 0) }

pub type Tally { pub readonly figures: Figures }
  // Valid and spoiled ballots add up exactly to those cast.
  claim @figures.votes.sum(votes => Int(votes)) + @figures.spoiled == @figures.cast
  // There's one ballot for each person who voted, and no more than could have voted.
  claim @figures.in_person + @figures.postal == @figures.cast
  claim @figures.cast <= @figures.eligible

pub fn reconcile(figures: Figures) -> Tally? {
  claim (result is not none)
    == (figures.votes.sum(votes => Int(votes)) + figures.spoiled == figures.cast
      and figures.in_person + figures.postal == figures.cast
      and figures.cast <= figures.eligible)
  claim if result is some(tally) { tally.figures == figures }

  if figures.voter_gap() != 0 or figures.pile_gap() != 0 or figures.excess() != 0 { return none }
  Tally { figures }
}
