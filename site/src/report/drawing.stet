// Explains a tie, and the drawing of lots that settled it.
import ../form/form { Drawing }
import ../rules/count { Proceedings }
import ../rules/quotient { Quotient }
import ../rules/selection { Question, Tie }
import ./words { Language, division, list_title, seat_count }

// Lists compete for a seat, but it's a person who gives way.
pub fn contender(
  proceedings: Proceedings,
  question: Question,
  quotient: Quotient,
  language: Language,
) -> Text {
  list = list_title(proceedings.contest, quotient.list, language)
  seat = proceedings.award.seats.first_where(seat => seat.quotient == quotient)
  if question == :giving_way and seat is some(held) { "{held.holder.name}, {list}" } else { list }
}

pub fn describe_tie(proceedings: Proceedings, tie: Tie, language: Language) -> Text {
  parties = tie.quotients
    .map(
      quotient => "{contender(proceedings, tie.question, quotient, language)}: {division(quotient)}"
    )
    .join("; ")
  "{stakes(tie, language)} {parties}."
}

pub fn stakes(tie: Tie, language: Language) -> Text {
  (size, room) = (tie.quotients.size, tie.room)
  match tie.question {
    :last_seat => language.pick(
      "{size} lists have exactly the same quotient, with only {seat_count(room, language)} left (§ 15(2) WO).",
      "{size} Listen haben dieselbe Höchstzahl; zu vergeben: {seat_count(room, language)} (§ 15 Abs. 2 WO).",
    )
    :giving_way => language.pick(
      "{size} members have exactly the same quotient, and {room} of them must give way to the minority gender (§ 15(5) no. 1 WO).",
      "{size} Gewählte haben dieselbe Höchstzahl; an das Geschlecht in der Minderheit abzugeben: {seat_count(room, language)} (§ 15 Abs. 5 Nr. 1 WO).",
    )
    :receiving => language.pick(
      "{size} lists have exactly the same quotient for a seat that moves to the minority gender (§ 15(5) no. 2 WO).",
      "{size} Listen haben dieselbe folgende Höchstzahl für einen Sitz, der auf das Geschlecht in der Minderheit übergeht (§ 15 Abs. 5 Nr. 2 WO).",
    )
  }
}

pub fn describe_result(proceedings: Proceedings, drawing: Drawing, language: Language) -> Text {
  question = drawing.draw.tie.question
  drawn = drawing.draw.winners()
    .map(quotient => contender(proceedings, question, quotient, language))
    .join("; ")
  if question == :giving_way {
    language.pick("Drawn to give way: {drawn}.", "Nach dem Los weicht: {drawn}.")
  } else {
    language.pick("Drawn for a seat: {drawn}.", "Einen Sitz erhält nach dem Los: {drawn}.")
  }
}

pub fn describe_method(drawing: Drawing, language: Language) -> Text {
  language.pick(
    "Drawn by {drawing.drawn_by}. Method: {drawing.method}",
    "Gezogen von {drawing.drawn_by}. Verfahren: {drawing.method}",
  )
}
