import random
import ./ballots { Count }
import ./fixtures { contest_of, holders }
import ./roster_model { ModelCouncil, ModelSeat, after_decline }

// Any tie in the count itself goes to the first lists.
fn roster_for(contest: Contest) -> Roster {
  var draws = List<Draw>()
  while count(contest, draws).open_tie() is some(tie) {
    draws.push(Draw { tie, drawn: tie.quotients[..tie.room] })
  }

  Roster.of(contest, draws) else panic("its lots are drawn")
}

fn strike(edit roster: Roster, name: Str) -> ignorable Effect {
  person = copy roster.contest.candidates.first_where(it => it.name == name) else panic("who?")
  roster.strike(person, [])
}

fn passed_over_by(effect: Effect) -> Text {
  :refilled(refill) = effect else panic("nobody came in")
  refill.passed_over.map(reserve => reserve.name).join(" ")
}

test "a seat that moved for the minimum goes back, and one that moved for want of reserves doesn't" {
  var roster = roster_for(contest_of(2, 1, [(100, "mwm"), (30, "mwm"), (20, "mm")]))
  expect passed_over_by(strike(edit roster, "A2")) == "A3 B1" and holders(roster.seats()) == "A1 B2"
  expect passed_over_by(strike(edit roster, "B2")) == "" and holders(roster.seats()) == "A1 A3"

  // B's 30 ÷ 1 takes the first seat, and C's 20 ÷ 1 the second. B then keeps its own.
  for name in ["A1", "A3"] { strike(edit roster, name) }
  expect holders(roster.seats()) == "B1 C1"
  expect strike(edit roster, "C1") is :refilled(Refill { compared: [], .. })
  expect holders(roster.seats()) == "B1 C2"
}

test "those on the seat's own list are passed over too, if its holder stood on another" {
  var roster = roster_for(contest_of(2, 1, [(100, "mmm"), (30, "wmwm"), (25, "m")]))
  expect passed_over_by(strike(edit roster, "B1")) == "A2 A3 B2"
}

test "if the seat would have moved anyway, a list with a higher quotient is passed over" {
  var roster = roster_for(contest_of(1, 1, [(100, "w"), (60, "mm"), (30, "mwm"), (20, "mw")]))
  expect passed_over_by(strike(edit roster, "A1")) == "B1 B2 C1" and holders(roster.seats()) == "C2"
}

test "a seat is empty if the count couldn't fill it, or no reserve is left" {
  var roster = roster_for(contest_of(4, 0, [(100, "mm"), (60, "w"), (0, "w")]))
  expect strike(edit roster, "C1") is :no_effect and roster.empty_seats() == [3]
  expect strike(edit roster, "B1") is :left_empty(_) and roster.empty_seats() == [1, 3]
  expect strike(edit roster, "B1") is :no_effect
}

fn as_model(roster: Roster) -> (List<(Int, Int, Text)>, List<Text>) {
  (
    roster.members.map(it => (Int(it.number), Int(it.belongs_to.list), it.seat.holder.name)),
    roster.reserves.map(reserve => reserve.name),
  )
}

fn held_in(model: ModelCouncil) -> (List<(Int, Int, Text)>, List<Text>) {
  var held = List<(Int, Int, Text)>()
  for number, seat in model.seats {
    if seat.holder is some(name) { held.push((number, seat.belongs_to, name)) }
  }

  (held, model.reserves)
}

// Every roster that the decline can lead to, over all the ways that its lots could fall.
fn outcomes(before: Roster, person: Candidate) -> List<Roster> {
  var roster = copy before
  :tied(tie) = roster.strike(person, []) else return [roster]
  expect roster == before
  tie.quotients.map(quotient => {
    var drawn = copy before
    expect drawn.strike(person, [Draw { tie, drawn: [quotient] }]) is :refilled(_)
    drawn
  })
}

// The votes have many common factors, so ties are common.
test "until everyone has declined, each decline does just what the five rules say" {
  var rng = random.new(u64(each(0..1000)))
  lists = List.filled_by(
    2 + rng.below(4),
    _ => (
      Count([0, 12, 12, 24, 24, 25, 36, 60, 120][rng.below(9)]),
      ["m", "w", "mw", "mmw", "wmd", "mmmm", "mwmwm", "mmdwww"][rng.below(8)],
    ),
  )
  seats = 1 + rng.below(8)
  contest = contest_of(seats, rng.below(seats + 1), lists)
  var roster = roster_for(contest)
  var model = ModelCouncil {
    votes: lists.map(list => Int(list.0)),
    women: contest.candidates.filter(it => it.gender == :woman).map(it => it.name),
    minimum: contest.minimum?.seats else 0,
    seats: roster.members.map(member => {
      ModelSeat { belongs_to: member.belongs_to.list, holder: member.seat.holder.name }
    }),
    reserves: roster.reserves.map(reserve => reserve.name),
  }

  // Members decline more often than reserves, so that seats change hands again and again.
  while not roster.members.is_empty() {
    person = if rng.below(4) == 0 {
      contest.candidates[rng.below(contest.candidates.size)]
    } else {
      copy roster.members[rng.below(roster.members.size)].seat.holder
    }

    (found, expected) = (outcomes(roster, person), after_decline(model, person.name))
    expect found.map(it => as_model(it)) == expected.map(it => held_in(it))
    lot = rng.below(found.size)
    (roster, model) = (found[lot], expected[lot])
  }
}
