// Puts the reconciliation of the ballots into words.
import ../rules/ballots { Figures }

// The three sums that have to come out.
pub type Check = turnout | voters | piles

pub fn Check.passes(self, figures: Figures) -> Bool { @gap(figures) == 0 }

fn Check.gap(self, figures: Figures) -> Int {
  match self {
    :turnout => figures.excess()
    :voters => figures.voter_gap()
    :piles => figures.pile_gap()
  }
}

pub fn Check.finding(self, figures: Figures) -> Text {
  gap = @gap(figures)
  ballots = gap.abs().with_noun("ballot", "ballots")
  match self {
    :turnout if gap == 0 => "No more ballots were cast than there are eligible voters."
    :turnout => "The box held {ballots} more than there are eligible voters."
    :voters if gap == 0 => "There is one ballot for each person who voted."
    :voters if gap > 0 => "The box held {ballots} fewer than the number of people who voted."
    :voters => "The box held {ballots} more than the number of people who voted."
    :piles if gap == 0 => "Valid and spoiled ballots add up to those cast."
    :piles if gap > 0 =>
      "Valid and spoiled come to {ballots} more than were cast. Count the piles again."
    :piles => "Valid and spoiled come to {ballots} fewer than were cast. Count the piles again."
  }
}

pub fn Check.equation(self, figures: Figures) -> Text {
  cast = "{figures.cast} cast"
  sign = if @passes(figures) { "=" } else { "≠" }
  match self {
    :turnout => "{cast} {if @passes(figures) { "≤" } else { ">" }} {figures.eligible} eligible"
    :voters => "{figures.in_person} in person + {figures.postal} by post {sign} {cast}"
    :piles => "{figures.valid()} valid + {figures.spoiled} spoiled {sign} {cast}"
  }
}

// A share to one decimal place. It's only for showing, and no seat depends on it.
pub fn percent(part: Int, whole: Int) -> F64 {
  if whole == 0 { 0.0 } else { F64((part * 2000 + whole) / (whole * 2)) / 10.0 }
}

expect percent(2, 3) == 66.7 and percent(1, 16) == 6.3 and percent(0, 0) == 0.0
