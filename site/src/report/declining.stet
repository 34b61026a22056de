// Explains what came of each decline, and what the council that's left is lacking.
import ../form/corrections { Names }
import ../form/declines { Decline }
import ../form/final { DeclineStatus }
import ../rules/contest { Contest }
import ../rules/minimum { minority_seats, shortfall }
import ../rules/roster { Refill, Roster }
import ./drawing { as_recorded, why_withdrawn }
import ./substituting { by_lots, group_name }
import ./words { Language, division, list_title, seat_count }

// Their row may have another name by now, or have been removed.
pub fn who_declined(names: Names, decline: Decline, language: Language) -> Text {
  row = names.rows.first_where(it => it.id == decline.nominee_id)
  as_recorded(decline.name, row?.name, language)
}

pub fn outcome(contest: Contest, names: Names, status: DeclineStatus, language: Language) -> Text {
  match status {
    :withdrawn(reason) => why_withdrawn(reason, language)
    :waits_for_lots => language.pick(
      "It waits until lots are drawn for an earlier decline.",
      "Sie wartet auf den Losentscheid zu einer früheren Ablehnung.",
    )
    :waits_for_mix_up => language.pick(
      "It waits until the mix-up of names is cleared up.",
      "Sie wartet, bis die Namensverwechslung geklärt ist.",
    )
    :applied(:tied(_)) => language.pick(
      "The seat is filled once lots are drawn.",
      "Der Sitz wird nach dem Losentscheid besetzt.",
    )
    :applied(:no_effect) => language.pick(
      "It has no effect, since this person is neither a member nor a reserve.",
      "Ohne Wirkung, da diese Person weder Mitglied noch Ersatzmitglied ist.",
    )
    :applied(:left_reserves(person)) => {
      (name, list) = (names.corrected(person).name, list_title(contest, person.list, language))
      language.pick(
        "{name} leaves the reserves of {list}. No seat changes.",
        "{name} ist nicht mehr Ersatzmitglied der {list}. Kein Sitz ändert sich.",
      )
    }
    :applied(:left_empty(vacated)) => language.pick(
      "No reserve is left, so seat {vacated.number + 1} stays empty.",
      "Es gibt kein Ersatzmitglied mehr; Sitz {vacated.number + 1} bleibt unbesetzt.",
    )
    :applied(:refilled(refill)) => {
      (seat, successor) = (refill.vacated.number + 1, names.corrected(refill.entering.holder))
      list = list_title(contest, successor.list, language)
      language.pick(
        "Seat {seat} goes to {successor.name}, {list}.",
        "Sitz {seat} erhält {successor.name}, {list}.",
      )
    }
  }
}

// Why this reserve comes in, and no other.
pub fn reasons(contest: Contest, names: Names, refill: Refill, language: Language) -> List<Text> {
  var found = List<Text>()
  if refill.is_short and contest.minimum is some(minimum) {
    found.push(about_minimum(group_name(minimum.gender, language), refill, language))
  }

  name = names.corrected(refill.entering.holder).name
  found.push(about_list(contest, refill, name, language))
  if not refill.compared.is_empty() { found.push(about_quotients(contest, refill, name, language)) }
  if not refill.passed_over.is_empty() {
    passed = in_words(refill.passed_over.map(reserve => names.corrected(reserve).name), language)
    (were, wurden) = if refill.passed_over.size == 1 {
      ("was", "wurde")
    } else {
      ("were", "wurden")
    }

    found.push(
      language.pick(
        "{passed} {were} passed over for the minimum.",
        "{passed} {wurden} wegen der Mindestzahl übergangen.",
      )
    )
  }

  found
}

fn about_minimum(group: Str, refill: Refill, language: Language) -> Text {
  if refill.is_for_minimum {
    return language.pick(
      "The remaining members are short of the minimum for {group}, so only {group} qualify.",
      "Die verbleibenden Mitglieder erreichen die Mindestzahl für {group} nicht; daher kommen nur {group} in Betracht.",
    )
  }

  language.pick(
    "The remaining members are short of the minimum for {group}, but no reserve is of that gender.",
    "Die verbleibenden Mitglieder erreichen die Mindestzahl für {group} nicht, doch kein Ersatzmitglied gehört diesem Geschlecht an.",
  )
}

fn about_list(contest: Contest, refill: Refill, name: Str, language: Language) -> Text {
  owner = list_title(contest, refill.vacated.belongs_to.list, language)
  receiver = list_title(contest, refill.entering.holder.list, language)
  match (refill.is_for_minimum, refill.compared.is_empty()) {
    (true, true) => language.pick(
      "{name} is the first of them on the declining member’s list. The seat still belongs to {owner}.",
      "{name} steht von ihnen auf der Liste des ablehnenden Mitglieds an erster Stelle. Der Sitz steht weiterhin {owner} zu.",
    )
    (true, false) => language.pick(
      "The declining member’s list has none, so the seat moves. It still belongs to {owner}.",
      "Die Liste des ablehnenden Mitglieds hat kein solches Ersatzmitglied; der Sitz geht daher über. Er steht weiterhin {owner} zu.",
    )
    (false, true) => language.pick(
      "The seat belongs to {owner}, whose first reserve is {name}.",
      "Der Sitz steht {owner} zu, deren erstes Ersatzmitglied {name} ist.",
    )
    (false, false) => language.pick(
      "The seat belonged to {owner}, which has no reserve. So it moves, and belongs to {receiver} from now on.",
      "Der Sitz stand {owner} zu, die kein Ersatzmitglied hat. Er geht daher über und steht künftig {receiver} zu.",
    )
  }
}

fn about_quotients(contest: Contest, refill: Refill, name: Str, language: Language) -> Text {
  quotients = refill.compared
    .map(quotient => "{list_title(contest, quotient.list, language)}: {division(quotient)}")
    .join("; ")
  lots = by_lots(refill.lots is :held(_), language)
  language.pick(
    "Next quotients of the lists that have a qualifying reserve: {quotients}. {name} is the first such reserve on the list with the highest{lots}.",
    "Folgende Teilzahlen der Listen mit einem in Betracht kommenden Ersatzmitglied: {quotients}. {name} ist das erste solche Ersatzmitglied der Liste mit der höchsten{lots}.",
  )
}

// Any empty seat, and an unmet minimum. These are posted, so they don't say how it came about.
pub fn shortcomings(roster: Roster, language: Language) -> List<Text> {
  var found = List<Text>()
  empty = roster.empty_seats().map(number => "{number + 1}")
  numbers = in_words(empty, language)
  if empty.size == 1 {
    found.push(language.pick("Seat {numbers} is empty.", "Sitz {numbers} ist unbesetzt."))
  } else if empty.size > 1 {
    found.push(language.pick("Seats {numbers} are empty.", "Die Sitze {numbers} sind unbesetzt."))
  }

  (contest, seats) = (roster.contest, roster.seats())
  if contest.minimum is some(minimum) and shortfall(contest, seats) > 0 {
    group = group_name(minimum.gender, language)
    held = seat_count(minority_seats(contest, seats), language)
    found.push(
      language.pick(
        "The minimum isn’t met: {group} hold {held} of their minimum of {minimum.seats}.",
        "Die Mindestzahl ist nicht erreicht: {group} haben {held} bei einer Mindestzahl von {minimum.seats}.",
      )
    )
  }

  found
}

// Such as "A, B and C". A name may have a comma of its own, as in "Berg, Anna".
fn in_words(items: [Text], language: Language) -> Text {
  if items.size < 2 { return items.join("") }
  mark = if items.any(item => item.has(',')) { "; " } else { ", " }
  "{items[..items.size - 1].join(mark)} {language.pick("and", "und")} {items[items.size - 1]}"
}
