// Explains how the seats were awarded, before any substitution.
import ../rules/award { is_seated }
import ../rules/count { Proceedings }
import ../rules/quotient { Quotient }
import ../rules/succession { next_quotient }
import ./words { Language, division, list_title, seat_count }

pub fn award_notes(proceedings: Proceedings, language: Language) -> List<Text> {
  if proceedings.award.lots is :awaited(_) { return [] }
  var notes = List<Text>()
  if last_seat(proceedings, language) is some(note) { notes.push(note) }
  for list in 0..proceedings.contest.list_names.size {
    if passed_over(proceedings, list, language) is some(note) { notes.push(note) }
  }

  empty = proceedings.contest.seats - proceedings.award.seats.size
  if empty > 0 {
    notes.push(
      language.pick(
        "The lists that received votes have too few candidates, which leaves {seat_count(empty, language)} unfilled.",
        "Die Listen, auf die Stimmen entfielen, enthalten zu wenige Personen. Unbesetzt: {seat_count(empty, language)}.",
      )
    )
  }

  notes
}

// The highest quotient that a candidate was there to take, but that won nothing.
fn runner_up(proceedings: Proceedings) -> Quotient? {
  var best: Quotient? = none
  for candidate in proceedings.contest.contenders() {
    if is_seated(proceedings.award.seats, candidate) { continue }
    quotient = proceedings.contest.quotient(candidate.list, candidate.place)
    if quotient.beats(best else quotient) or best is none { best = quotient }
  }

  best
}

// The closest call, with the whole numbers by which anyone can check it.
fn last_seat(proceedings: Proceedings, language: Language) -> Text? {
  if proceedings.award.lots is :held(_) { return none }
  last = (try proceedings.award.seats.last()).quotient
  next = try runner_up(proceedings)
  (winner, loser) = (
    list_title(proceedings.contest, last.list, language),
    list_title(proceedings.contest, next.list, language),
  )
  check = "{last.votes} × {next.divisor} = {last.votes * next.divisor} > {next.votes} × {last.divisor} = {next.votes * last.divisor}"
  language.pick(
    "The last seat goes to {winner} with {division(last)}. The next quotient is {division(next)}, of {loser}. Multiplied out, {check}.",
    "Der letzte Sitz entfällt mit {division(last)} auf {winner}. Die folgende Teilzahl ist {division(next)} von {loser}. Probe: {check}.",
  )
}

// Says why a list got fewer seats than its quotients seem to promise.
fn passed_over(proceedings: Proceedings, list: Size, language: Language) -> Text? {
  (contest, seats) = (proceedings.contest, proceedings.award.seats)
  title = list_title(contest, list, language)
  next = next_quotient(contest, seats, list)
  if next.votes == 0 {
    return language.pick(
      "{title} received no votes, so it has no seats and no reserves.",
      "{title} hat keine Stimme erhalten und stellt weder Mitglieder noch Ersatzmitglieder.",
    )
  }

  has_run_out = contest.candidates.count(candidate => candidate.list == list) < next.divisor
  if not has_run_out or (try seats.last()).quotient.beats(next) { return none }
  language.pick(
    "{title} has no candidate left for {division(next)}, so the following quotients of the other lists move up (§ 15(3) WO).",
    "{title} enthält für {division(next)} keine weitere Person. Die folgenden Höchstzahlen der anderen Listen rücken nach (§ 15 Abs. 3 WO).",
  )
}
