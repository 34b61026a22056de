// Explains a tie, and the drawing of lots that settled it.
import ../form/form { Drawing, Form }
import ../form/listed_drawings { Occasion, SetAside }
import ../form/typed { tidy }
import ../rules/count { Proceedings }
import ../rules/quotient { Quotient }
import ../rules/selection { Question, Tie }
import ./words { Language, division, list_title, seat_count }

// Lists compete for a seat, but it's a person who gives way.
pub fn contender(
  proceedings: Proceedings,
  question: Question,
  quotient: Quotient,
  language: Language,
) -> Text {
  list = list_title(proceedings.contest, quotient.list, language)
  seat = proceedings.award.seats.first_where(seat => seat.quotient == quotient)
  if question.is_about_giving_way() and seat is some(held) {
    "{held.holder.name}, {list}"
  } else {
    list
  }
}

// The name that a drawing or a decline kept, and the one that its row has now if that's another.
pub fn as_recorded(kept: Text?, entered: Text?, language: Language) -> Text {
  name = kept else language.pick("name not kept", "Name nicht festgehalten")
  present = entered.map(text => tidy(text)) else return name
  if kept == present { return name }
  "{name}, {language.pick("now entered as", "jetzt eingetragen als")} {present}"
}

// One of a drawing's contenders. Its list and its person may have been removed since.
fn slip_text(form: Form, drawing: Drawing, at: Size, language: Language) -> Text {
  slip = drawing.slips?.get(at)
  position = form.lists.find_where(list => drawing.list_ids.get(at) == list.id)
  entry = position.map(found => form.lists[found])
  title = match position {
    some(found) => "{language.pick("List", "Liste")} {found + 1}"
    none => language.pick("Removed list", "Entfernte Liste")
  }

  list = "{title} ({as_recorded(slip?.list, entry?.name, language)})"
  if not drawing.draw.tie.question.is_about_giving_way() { return list }

  place = drawing.draw.tie.quotients[at].divisor
  row = match drawing.nominee_ids {
    some(ids) => entry?.nominees.first_where(nominee => ids.get(at) == nominee.id)
    none => entry?.nominees.get(place - 1)
  }

  person = as_recorded(slip?.person, row?.name, language)
  if slip is none {
    "{language.pick("No.", "Nr.")} {place} ({person}), {list}"
  } else {
    "{person}, {list}"
  }
}

// All who were in the drawing, each with their quotient.
pub fn describe_contenders(form: Form, drawing: Drawing, language: Language) -> Text {
  quotients = drawing.draw.tie.quotients
  parties = List.filled_by(quotients.size, at => {
    "{slip_text(form, drawing, at, language)}: {division(quotients[at])}"
  })

  "{parties.join("; ")}."
}

pub fn stakes(tie: Tie, occasion: Occasion, language: Language) -> Text {
  (size, room) = (tie.quotients.size, tie.room)
  match tie.question {
    :last_seat => language.pick(
      "{size} lists have exactly the same quotient, with only {seat_count(room, language)} left (§ 15(2) WO).",
      "{size} Listen haben dieselbe Höchstzahl; zu vergeben: {seat_count(room, language)} (§ 15 Abs. 2 WO).",
    )
    :giving_way => language.pick(
      "{size} members have exactly the same quotient, and {room} of them must give way to the minority gender (§ 15(5) no. 1 WO).",
      "{size} Gewählte haben dieselbe Höchstzahl; an das Geschlecht in der Minderheit abzugeben: {seat_count(room, language)} (§ 15 Abs. 5 Nr. 1 WO).",
    )
    :going_first => language.pick(
      "{size} members who give way have exactly the same quotient. A seat with that quotient moves to another list, so it matters who gives way first (§ 15(5) nos. 1 and 2 WO).",
      "{size} weichende Gewählte haben dieselbe Höchstzahl. Ein Sitz mit dieser Höchstzahl geht auf eine andere Liste über; daher kommt es darauf an, wer zuerst weicht (§ 15 Abs. 5 Nr. 1 und 2 WO).",
    )
    :receiving if occasion is :decline(_) => language.pick(
      "{size} lists have exactly the same next quotient for a seat that was declined (§ 17 WO).",
      "{size} Listen haben dieselbe folgende Teilzahl für einen abgelehnten Sitz (§ 17 WO).",
    )
    :receiving => language.pick(
      "{size} lists have exactly the same quotient for a seat that moves to the minority gender (§ 15(5) no. 2 WO).",
      "{size} Listen haben dieselbe folgende Höchstzahl für einen Sitz, der auf das Geschlecht in der Minderheit übergeht (§ 15 Abs. 5 Nr. 2 WO).",
    )
  }
}

pub fn describe_result(form: Form, drawing: Drawing, language: Language) -> Text {
  // When a list was removed, an earlier version could give its position to another in the drawing.
  if not drawing.draw.settles(drawing.draw.tie) {
    return language.pick(
      "Who was drawn is no longer known.",
      "Auf wen das Los fiel, ist nicht mehr bekannt.",
    )
  }

  var winners = List<Text>()
  for at, quotient in drawing.draw.tie.quotients {
    if drawing.draw.drawn.has(quotient) { winners.push(slip_text(form, drawing, at, language)) }
  }

  drawn = winners.join("; ")
  match drawing.draw.tie.question {
    :giving_way => language.pick("Drawn to give way: {drawn}.", "Nach dem Los weicht: {drawn}.")
    :going_first =>
      language.pick("Drawn to give way first: {drawn}.", "Nach dem Los weicht zuerst: {drawn}.")
    :last_seat | :receiving =>
      language.pick("Drawn for a seat: {drawn}.", "Einen Sitz erhält nach dem Los: {drawn}.")
  }
}

pub fn describe_method(drawing: Drawing, language: Language) -> Text {
  language.pick(
    "Drawn by {drawing.drawn_by}. Method: {drawing.method}",
    "Gezogen von {drawing.drawn_by}. Verfahren: {drawing.method}",
  )
}

pub fn set_aside_title(language: Language) -> Text {
  language.pick("Drawings that don’t count", "Losentscheide ohne Wirkung")
}

pub fn why_withdrawn(reason: Str, language: Language) -> Text {
  "{language.pick("Withdrawn. Reason:", "Zurückgenommen. Grund:")} {reason}"
}

pub fn why_set_aside(reason: SetAside, occasion: Occasion, language: Language) -> Text {
  match reason {
    :withdrawn(given) => why_withdrawn(given, language)
    :tie_gone if occasion is :count => language.pick(
      "The count no longer reaches this tie.",
      "Zu diesem Gleichstand kommt es bei der Sitzverteilung nicht mehr.",
    )
    :tie_gone => language.pick(
      "It doesn’t count, since its decline no longer leads to this tie.",
      "Ohne Wirkung, da die Ablehnung nicht mehr zu diesem Gleichstand führt.",
    )
    :decline_withdrawn => language.pick(
      "It doesn’t count, since its decline was withdrawn.",
      "Ohne Wirkung, da die Ablehnung zurückgenommen wurde.",
    )
    :decline_waits => language.pick("It waits with its decline.", "Er wartet mit der Ablehnung.")
  }
}
