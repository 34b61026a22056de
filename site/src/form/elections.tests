// Builds elections, and takes them through their lots, signatures, declines and corrections.
import random
import time
import ../rules/candidates { Candidate }
import ../rules/count { Proceedings }
import ../rules/fixtures { draw_for }
import ../rules/selection { Draw }
import ./declines { aftermath_of }
import ./dossier { Dossier, check_code }
import ./drawings { proceedings_of, record_drawing }
import ./examples { tied_example, worked_example }
import ./form { Form, Minority }
import ./pasted { read_people }
import ./rows { add_rows }

// Adds a list as the page does, with its people as they'd be pasted, and returns its id.
pub fn add_list(edit form: Form, name: Str, votes: Int, people: Str) -> ignorable Int {
  var dossier = Dossier(form)
  expect add_rows(edit dossier, :list)
  id = dossier.form.lists[form.lists.size].id
  expect add_rows(edit dossier, :nominees(id, read_people(people)))
  form = dossier.form
  form.change_list(id, list => (list.name, list.votes) = (name, "{votes}"))
  id
}

// A complete form for up to 25 seats. The votes have many common factors, so ties are common.
pub fn tie_heavy_form(seed: Int) -> Form {
  var rng = random.new(u64(seed))
  var form = Form { ..worked_example(), lists: [] }, valid = 0
  for number in 1..3 + rng.below(5) {
    votes = if number == 1 { 120 } else { [0, 12, 20, 24, 30, 40, 60, 60, 120, 240][rng.below(10)] }
    people = List.filled_by(1 + rng.below(12), at => {
      "Person {number}.{at + 1}, {["m", "m", "m", "w", "w", "d"][rng.below(6)]}"
    })

    add_list(edit form, "Liste {number}", votes, people.join("\n"))
    valid += votes
  }

  seats = 1 + rng.below(25)
  Form {
    ..form,
    seats: "{seats}",
    minority: [Minority.women, :women, :women, :men, :diverse, :no_minimum][rng.below(6)],
    minimum: "{rng.below(seats + 1)}",
    eligible: "{valid + 40}",
    in_person: "{valid}",
    postal: "3",
    cast: "{valid + 3}",
    spoiled: "3",
  }
}

// Each list is its name, its votes and its people, as they'd be pasted. The minimum is for women,
// and everyone casts a valid vote in person.
pub fn form_of(seats: Int, minimum: Int, lists: [(Str, Int, Str)]) -> Form {
  voters = "{lists.sum(list => list.1)}"
  var form = Form {
    ..worked_example(),
    seats: "{seats}",
    minimum: "{minimum}",
    women_employed: none,
    men_employed: none,
    lists: [],
    eligible: voters,
    in_person: voters,
    postal: "0",
    cast: voters,
    spoiled: "0",
  }

  for (name, votes, people) in lists { add_list(edit form, name, votes, people) }
  form
}

pub fn counted(form: Form) -> Proceedings { proceedings_of(form) else panic("the form is sound") }

// The form as it stands at each tie, and then with all its lots drawn.
pub fn stages_of(seed: Int) -> List<Form> {
  var form = tie_heavy_form(seed), rng = random.new(u64(seed))
  var stages: List<Form> = [form]
  while counted(form).open_tie() is some(tie) {
    var slips = copy tie.quotients
    rng.shuffle(edit slips)
    expect record_drawing(edit form, Draw { tie, drawn: slips[..tie.room] }, "Ute", "slips")
    stages.push(form)

    // There's one drawing for the last seats and one on who gives way. Each seat that changes hands
    // can need one for its turn, and one for where it moves.
    (turns, seats) =
      (form.drawings.count(it => it.draw.tie.question == :going_first), counted(form).contest.seats)
    expect turns < seats and form.drawings.size - turns <= 2 + seats
  }

  stages
}

// Records that the list in this position was drawn for the count's open tie.
pub fn draw_list(edit form: Form, list: Size) {
  expect record_drawing(edit form, draw_for(counted(form).open_tie(), list), "Ute", "slips")
}

// The example of a tie, once its first list has been drawn.
pub fn drawn_example() -> Form {
  var form = tied_example()
  draw_list(edit form, 0)
  form
}

pub fn date_of(text: Str) -> time.Date { time.Date.parse(text) else panic("it's a date") }

// They sign on 23 April 2026, the day of the later example's count.
pub fn sign_as(edit dossier: Dossier, member: Int) -> ignorable Bool {
  dossier.sign(member, check_code(dossier.form), date_of("2026-04-23"))
}

pub fn sign_all(edit dossier: Dossier) {
  for member in [1, 2] { expect sign_as(edit dossier, member) }
}

pub fn signed(form: Form) -> Dossier {
  var dossier = Dossier(form)
  sign_all(edit dossier)
  dossier
}

// Withdraws any signatures, and changes the form.
pub fn revise(edit dossier: Dossier, change: fn(edit Form)) {
  var form = copy dossier.form
  change(edit form)
  dossier.reopen()
  expect dossier.revise(form)
}

pub fn candidate_named(form: Form, name: Str) -> Candidate {
  counted(form).contest.candidates.first_where(it => it.name == name) else panic("nobody is {name}")
}

// Each of them declines on 4 May 2026.
pub fn decline_all(edit dossier: Dossier, names: [Str]) {
  day = date_of("2026-05-04")
  for name in names {
    expect dossier.decline(candidate_named(dossier.form, name), day, day)
  }
}

// Records that the list in this position was drawn for the decline that's tied.
pub fn draw_successor(edit dossier: Dossier, list: Size) {
  tie = aftermath_of(dossier.form, dossier.declines)?.open_tie()
  expect dossier.draw_for_decline(draw_for(tie, list), "Ute", "slips")
}

// `name` is the one that they have in the form.
pub fn correct(edit dossier: Dossier, name: Str, typed: Str) -> Bool {
  dossier.correct(candidate_named(dossier.form, name), typed)
}
