// Explains what the minimum for the gender in the minority required, one substitution at a time.
import ../rules/candidates { Gender }
import ../rules/count { Proceedings }
import ../rules/minimum { Substitution, minority_seats, shortfall }
import ./words { Language, division, list_title, seat_count }

pub fn group_name(gender: Gender, language: Language) -> Text {
  match gender {
    :woman => language.pick("women", "Frauen")
    :man => language.pick("men", "Männer")
    :diverse => language.pick("people of diverse gender", "Personen diversen Geschlechts")
  }
}

// How things stood after the quotients alone.
pub fn finding(proceedings: Proceedings, language: Language) -> Text {
  (contest, won) = (proceedings.contest, proceedings.award.seats)
  minimum = contest.minimum else return language.pick(
    "No minimum applies for a gender in the minority.",
    "Für ein Geschlecht in der Minderheit sind keine Mindestsitze vorgesehen.",
  )

  (group, least) = (group_name(minimum.gender, language), seat_count(minimum.seats, language))
  (held, missing) = (minority_seats(contest, won), shortfall(contest, won))
  verdict = if missing == 0 {
    language.pick("so nobody is substituted", "ein Ausgleich entfällt")
  } else {
    language.pick("which is {missing} too few", "also {missing} zu wenig")
  }

  language.pick(
    "The minimum for {group} is {least}. By the quotients alone they hold {held}, {verdict}.",
    "{group} erhalten mindestens {least}. Nach den Höchstzahlen allein sind es {held}, {verdict}.",
  )
}

// Why this person gives way, and why that one comes in.
pub fn reasons(proceedings: Proceedings, step: Substitution, language: Language) -> List<Text> {
  [why_leaving(proceedings, step, language), why_entering(proceedings, step, language)]
}

fn why_leaving(proceedings: Proceedings, step: Substitution, language: Language) -> Text {
  (name, quotient) = (step.leaving.holder.name, step.leaving.quotient)
  is_by_lots = step.turn is :held(_)
    or (proceedings.adjustment?.lots is some(:held(draw)) and draw.drawn.has(quotient))
  language.pick(
    "Of the members who aren’t of the minority gender, none has a lower quotient than {name} ({division(quotient)}){by_lots(is_by_lots, language)}.",
    "Unter den Gewählten, die nicht dem Geschlecht in der Minderheit angehören, hat niemand eine niedrigere Höchstzahl als {name} ({division(quotient)}){by_lots(is_by_lots, language)}.",
  )
}

fn why_entering(proceedings: Proceedings, step: Substitution, language: Language) -> Text {
  name = step.entering.holder.name
  if not step.is_transfer() {
    return language.pick(
      "{name} is the next candidate of the minority gender on the same list, and takes the seat (§ 15(5) no. 1 WO).",
      "{name} ist auf derselben Liste die nächste Person des Geschlechts in der Minderheit und erhält den Sitz (§ 15 Abs. 5 Nr. 1 WO).",
    )
  }

  from = list_title(proceedings.contest, step.leaving.holder.list, language)
  to = list_title(proceedings.contest, step.entering.holder.list, language)
  claim_to_it = "({division(step.entering.quotient)}){by_lots(step.lots is :held(_), language)}"
  language.pick(
    "{from} has no unelected candidate of the minority gender. Of the lists that do, {to} has the highest unused quotient {claim_to_it}. The seat moves there, to {name} (§ 15(5) no. 2 WO).",
    "{from} enthält keine nicht berücksichtigte Person des Geschlechts in der Minderheit. Unter den Listen mit einer solchen Person hat {to} die folgende Höchstzahl {claim_to_it}. Der Sitz geht dorthin über, an {name} (§ 15 Abs. 5 Nr. 2 WO).",
  )
}

pub fn by_lots(is_by_lots: Bool, language: Language) -> Text {
  if not is_by_lots { return "" }
  language.pick(", and lots settled the tie", "; bei Gleichstand entschied das Los")
}

// How things stand afterward. There's none while a tie is open, or if nothing was missing.
pub fn conclusion(proceedings: Proceedings, language: Language) -> Text? {
  contest = proceedings.contest
  council = try proceedings.council()
  if shortfall(contest, proceedings.award.seats) == 0 { return none }
  missing = shortfall(contest, council.seats)
  if missing == 0 {
    return language.pick("The minimum is now met.", "Die Mindestzahl ist damit erreicht.")
  }

  language.pick(
    "No list with votes has another candidate of the minority gender. The minimum stays {seat_count(missing, language)} short, and the other members keep their seats (§ 15(5) no. 5 WO).",
    "Keine Liste mit Stimmen enthält eine weitere Person des Geschlechts in der Minderheit. Die Mindestzahl bleibt um {seat_count(missing, language)} unterschritten; die übrigen Sitze verbleiben bei den Gewählten (§ 15 Abs. 5 Nr. 5 WO).",
  )
}
