// The order in which the lists were entered must never decide who sits.
import random
import sha256
import ../rules/roster { Roster }
import ../rules/selection { Draw, Tie }
import ./drawings { record_drawing, roster_of }
import ./elections { counted, form_of }
import ./form { Form }

// Few different votes and few women, so that members often tie to give way, and seats often move.
fn crowded_form(seed: Int) -> Form {
  var rng = random.new(u64(seed))
  names = ["Nord", "Ost", "Süd", "West", "Mitte"][..2 + rng.below(4)]
  people = names.map(name => {
    List
      .filled_by(
        2 + rng.below(4),
        at => "{name} {at + 1}, {if rng.below(5) < at { "w" } else { "m" }}",
      )
      .join("\n")
  })

  lists = List.filled_by(names.size, at => {
    (names[at], [60, 70, 120, 120, 120][rng.below(5)], people[at][..])
  })

  seats = 3 + rng.below(7)
  form_of(seats, 2 + rng.below(seats - 2), lists)
}

// How the lots fall depends on the seed and on what's written on the slips, but not on their order.
fn lots_for(seed: Int, form: Form, tie: Tie) -> Draw {
  slips = tie.quotients.sorted_by(it => {
    sha256.sha256("{seed} {tie.question.name} {form.lists[it.list].name} {it.divisor}")
  })

  Draw { tie, drawn: slips[..tie.room] }
}

fn with_lots(seed: Int, take form: Form) -> Form {
  while counted(form).open_tie() is some(tie) {
    expect record_drawing(edit form, lots_for(seed, form, tie), "Ute", "slips")
  }

  form
}

fn elect(seed: Int, form: Form) -> Roster {
  roster_of(with_lots(seed, form)) else panic("its lots are drawn")
}

fn strike(seed: Int, form: Form, edit roster: Roster, name: Str) {
  person = copy roster.contest.candidates.first_where(it => it.name == name) else panic("who?")
  if roster.strike(person, []) is :tied(tie) {
    expect roster.strike(person, [lots_for(seed, form, tie)]) is :refilled(_)
  }
}

// Each member, with the list that their seat belongs to, which decides who would follow them.
fn who_sits(roster: Roster) -> List<(Text, Text)> {
  roster.members
    .map(it => (it.seat.holder.name, roster.contest.list_names[it.belongs_to.list]))
    .sorted()
}

test "with the same lots, the same people sit in any order of the lists, whoever declines" {
  seed = each(0..500)
  form = crowded_form(seed)
  var shuffled = copy form, rng = random.new(u64(seed))
  rng.shuffle(edit shuffled.lists)
  var first = elect(seed, form), second = elect(seed, shuffled)
  while not first.members.is_empty() {
    expect who_sits(first) == who_sits(second)
    name = copy first.members[rng.below(first.members.size)].seat.holder.name
    strike(seed, form, edit first, name)
    strike(seed, shuffled, edit second, name)
  }

  expect second.members.is_empty()
}

test "an order is drawn among just the equals who give way, and just if one of their seats moves" {
  seed = each(0..500)
  steps = counted(with_lots(seed, crowded_form(seed))).substitutions()
  for at, step in steps {
    own = step.leaving.quotient
    does_one_move = steps.any(it => it.leaving.quotient.ties_with(own) and it.is_transfer())
    left = steps[at..].map(it => it.leaving.quotient).filter(it => it.ties_with(own))
    tie = Tie { question: :going_first, quotients: left.sorted_by(it => it.list), room: 1 }
    expect step.turn
      == if does_one_move and left.size > 1 {
        :held(Draw { tie, drawn: [own] })
      } else {
        :not_needed
      }
  }
}
