// A list's votes divided by a whole number (a Teilzahl). It's kept as a fraction, and is never
// rounded in order to be compared.
import json { Json }
import ./ballots { Count }

pub type Divisor = Int where it >= 1

// `list` is the list's position on the ballot paper, from 0.
pub data Quotient is Json { list: Size, votes: Count, divisor: Divisor }

pub fn Quotient.beats(self, other: Quotient) -> Bool {
  claim result == (@votes * other.divisor > other.votes * @divisor)

  i128(@votes) * other.divisor > i128(other.votes) * @divisor
}

pub fn Quotient.ties_with(self, other: Quotient) -> Bool {
  claim result == (@votes * other.divisor == other.votes * @divisor)

  not @beats(other) and not other.beats(self)
}

// The whole part, and the numerator of what's left over the divisor.
pub fn Quotient.mixed(self) -> (Int, Int) {
  claim result.0 * @divisor + result.1 == @votes and 0 <= result.1 < @divisor

  (@votes / @divisor, @votes % @divisor)
}

// Comparisons are exact. Cut each vote into so many pieces that both divisions come out even, and
// the quotient that wins is the one with more pieces, even if it has just one more.
pub proof fn compares_exactly(a: Quotient, b: Quotient, pieces: Int, of_a: Int, of_b: Int) {
  require pieces > 0
  require of_a * a.divisor == a.votes * pieces and of_b * b.divisor == b.votes * pieces
  claim a.beats(b) == (of_a > of_b)
}

// Quotients fall into one order, so comparisons never go round in a circle.
pub proof fn order_carries_over(a: Quotient, b: Quotient, c: Quotient) {
  claim if a.beats(c) { a.beats(b) or b.beats(c) }
}
