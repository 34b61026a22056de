import ../rules/count { count }
import ../rules/contest { Contest }
import ../rules/fixtures { contest_of }

fn notes(contest: Contest, language: Language = :english) -> List<Text> {
  award_notes(count(contest, []), language).map(note => note.replace("\u{a0}", " "))
}

test "a list that runs out is named, and isn't called the runner-up" {
  expect notes(contest_of(4, 0, [(900, "mm"), (70, "mmm"), (30, "m")])) == [
    "The last seat goes to List 2 (B) with 70 ÷ 2 = 35. The next quotient is 30 ÷ 1 = 30, of List 3 (C). Multiplied out, 70 × 1 = 70 > 30 × 2 = 60.",
    "List 1 (A) has no candidate left for 900 ÷ 3 = 300, so the following quotients of the other lists move up (§ 15(3) WO).",
  ]
}

test "a list that's used up but wouldn't have won more needs no note" {
  expect notes(contest_of(3, 0, [(90, "mmm"), (50, "m")])).size == 1
}

test "a list without votes and unfilled seats are both explained" {
  expect notes(contest_of(3, 0, [(9, "mm"), (0, "mm")])) == [
    "List 2 (B) received no votes, so it has no seats and no reserves.",
    "The lists that received votes have too few candidates, which leaves 1 seat unfilled.",
  ]
}

test "the German notes name the same lists and figures" {
  expect notes(contest_of(3, 0, [(70, "mmm"), (30, "mm")]), language: :german) == [
    "Der letzte Sitz entfällt mit 30 ÷ 1 = 30 auf Liste 2 (B). Die folgende Teilzahl ist 70 ÷ 3 = 23 1/3 von Liste 1 (A). Probe: 30 × 3 = 90 > 70 × 1 = 70.",
  ]
  expect notes(contest_of(5, 0, [(9, "mm"), (1, "m")]), language: :german).last()
    == "Die Listen, auf die Stimmen entfielen, enthalten zu wenige Personen. Unbesetzt: 2 Sitze."
}
