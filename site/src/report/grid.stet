// The table of quotients that § 15(1) WO asks for, with what became of each.
import ../rules/count { Proceedings }
import ../rules/quotient { Quotient }

// Each number is a seat's, from 1. A quotient is `unusable` if its list has no votes, or too few
// candidates to take it.
pub type Fate = unused | unusable | tied | won(Int) | given_away(Int) | received(Int)

// Enough rows for every quotient of these lists that won or received a seat, and for the next.
pub fn row_count(proceedings: Proceedings, lists: [Size]) -> Size {
  seats = proceedings.award.seats + proceedings.substitutions().map(step => step.entering)
  used = seats.filter(seat => lists.has(seat.quotient.list))
  (used.map(seat => Int(seat.quotient.divisor)).max() else 0) + 1
}

pub fn fate_of(proceedings: Proceedings, quotient: Quotient) -> Fate {
  if proceedings.open_tie() is some(tie) and tie.quotients.has(quotient) { return :tied }
  for step in proceedings.substitutions() {
    if not step.is_transfer() { continue }
    if step.leaving.quotient == quotient { return :given_away(step.seat + 1) }
    if step.entering.quotient == quotient { return :received(step.seat + 1) }
  }

  if proceedings.award.seats.find_where(seat => seat.quotient == quotient) is some(at) {
    return :won(at + 1)
  }

  people = proceedings.contest.candidates.count(candidate => candidate.list == quotient.list)
  if quotient.votes == 0 or quotient.divisor > people { :unusable } else { :unused }
}
