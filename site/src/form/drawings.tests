import random
import ../rules/fixtures { draw_for }
import ../rules/selection { Question }
import ./archive { read_archive, write_archive }
import ./dossier { Dossier, is_ready_to_sign }
import ./elections { add_list, counted, draw_list, stages_of }
import ./examples { tied_example, worked_example }

fn is_decided(form: Form) -> Bool { proceedings_of(form)?.council() is not none }

test "a tie is drawn once, and only with who drew and how" {
  var form = tied_example()
  tie = counted(form).open_tie()
  (first, second) = (draw_for(tie, 0), draw_for(tie, 1))
  expect not record_drawing(edit form, first, " ", "slips")
  expect not record_drawing(edit form, first, "Ute", "")
  expect not record_drawing(edit form, draw_for(tie, 2), "Ute", "slips")
  expect not is_decided(form)
  expect record_drawing(edit form, first, "Ute", "slips") and is_decided(form)
  expect not record_drawing(edit form, second, "Ute", "slips")
  expect form.drawings.map(drawing => drawing.draw) == [first]
}

test "a drawing survives a mended name, but not a different tie" {
  var form = tied_example()
  draw_list(edit form, 0)
  form.lists[0].name = "Pflege zuerst!"
  expect is_decided(form)

  // The same two lists now tie at 29 in place of 30.
  (form.lists[0].votes, form.lists[1].votes, form.lists[2].votes) = ("116", "58", "70")
  expect proceedings_of(form)?.open_tie() is not none
}

test "a drawing doesn't pass to a new list that takes a removed one's place" {
  var form = tied_example()
  form.lists.swap(1, 2)
  draw_list(edit form, 2)
  expect form.lists.remove(2).votes == "60"
  add_list(edit form, "Another", 60, "Ida, w\nEva, w")
  expect proceedings_of(form)?.open_tie() is not none
}

test "the id of a removed list isn't given to a new one while a drawing remembers it" {
  // The last list has the highest ids, so its own would be the next to be given out.
  var form = tied_example()
  (form.lists[1].votes, form.lists[2].votes) = ("64", "60")
  draw_list(edit form, 2)
  _ = form.lists.pop()
  add_list(edit form, "Another", 60, "Ida, w\nEva, w")
  expect proceedings_of(form)?.open_tie() is not none
}

test "a drawing lapses if its lists have moved up without it, and is kept if a later list goes" {
  var form = tied_example()
  add_list(edit form, "Unheard of", 0, "Ida, w")

  var last = copy form
  draw_list(edit last, 0)
  _ = last.lists.pop()
  expect is_decided(last)

  form.lists.insert(0, form.lists.remove(3))
  draw_list(edit form, 1)
  _ = form.lists.remove(0)
  expect proceedings_of(form)?.open_tie() is not none
}

test "however the lots fall, the committee gets to sign a record that has each drawing in turn" {
  stages = stages_of(each(0..300))
  finished = stages[stages.size - 1]
  expect stages.map(form => is_ready_to_sign(form)) == stages.map(form => form == finished)
  expect drawings_used(finished, counted(finished)) == finished.drawings
  expect read_archive(write_archive(Dossier(finished)))?.form == finished
}

test "the generated elections have every kind of tie, and long runs of substitutions" {
  results = List
    .filled_by(200, seed => stages_of(seed).last().map(form => counted(form)))
    .filter_map(it => it)
  for question in Question.all {
    expect results.count(it => it.draws().any(draw => draw.tie.question == question)) >= 10
  }

  expect results.any(it => it.draws().count(draw => draw.tie.question == :receiving) >= 2)
  expect results.count(it => it.substitutions().size >= 6) >= 5
}

// What was on the slips: the lists' names, or the people's if it was about giving way.
fn slips_of(form: Form, drawing: Drawing) -> List<Text> {
  drawing.draw.tie.quotients.map(quotient => {
    list = form.lists[quotient.list]
    is_personal = drawing.draw.tie.question is :giving_way | :going_first
    if is_personal { list.nominees[quotient.divisor - 1].name } else { list.name }
  })
}

test "however a ranking is mended, the record names just those who were in each drawing" {
  seed = each(0..300)
  drawn = stages_of(seed).last() else panic("there's a last stage")
  var rng = random.new(u64(seed))
  for at, list in drawn.lists {
    var mended = copy drawn
    moved = mended.lists[at].nominees.remove(rng.below(list.nominees.size))
    mended.lists[at].nominees.insert(rng.below(list.nominees.size), moved)
    for drawing in drawings_used(mended, counted(mended)) {
      expect slips_of(mended, drawing) == slips_of(drawn, drawing)
    }
  }
}

fn members_of(form: Form) -> List<Text>? {
  counted(form).council().map(council => council.seats.map(seat => seat.holder.name))
}

test "removing a list that nobody voted for leaves the members and the drawings as they were" {
  drawn = stages_of(each(0..300)).last() else panic("there's a last stage")
  for list in drawn.lists.filter(list => list.votes == "0" and drawn.lists.size > 2) {
    var mended = copy drawn
    mended.remove_list(list.id)
    expect members_of(mended) == members_of(drawn)
    expect drawings_used(mended, counted(mended)).map(drawing => slips_of(mended, drawing))
      == drawn.drawings.map(drawing => slips_of(drawn, drawing))
  }
}

test "a drawing that was saved without its people still counts, under the same check code" {
  var form = Form { ..worked_example(), seats: "3", minimum: "1", spoiled: "15" }
  for edit list in form.lists { list.votes = "100" }
  draw_list(edit form, 2)
  (form.drawings[0].nominee_ids, form.drawings[0].slips) = (none, none)
  expect is_decided(form) and not write_archive(Dossier(form)).contains("nominee_ids")
}

test "whichever lists are removed, each drawing still says who was drawn" {
  seed = each(0..300)
  drawn = stages_of(seed).last() else panic("there's a last stage")
  var mended = copy drawn, rng = random.new(u64(seed))
  while not mended.lists.is_empty() {
    mended.remove_list(mended.lists[rng.below(mended.lists.size)].id)
    expect keeps_drawings(drawn, mended)
  }
}

test "a drawing is withdrawn once, only with a reason, and then never counts again" {
  var form = tied_example()
  draw = draw_for(counted(form).open_tie(), 0)
  record_drawing(edit form, draw, "Ute", "slips")
  expect not withdraw_drawing(edit form, 0, " \u{a0}") and not withdraw_drawing(edit form, 1, "Why")
  expect is_decided(form)
  expect withdraw_drawing(edit form, 0, " Misread ") and not is_decided(form)
  expect not withdraw_drawing(edit form, 0, "Another reason")

  // The second drawing is then like the first in every way.
  expect record_drawing(edit form, draw, "Ute", "slips") and is_decided(form)
  expect account_of(form, counted(form)) == Account { counting: [1], others: [0] }
  expect withdraw_drawing(edit form, 1, "Misread") and form.drawings[0] == form.drawings[1]
  expect account_of(form, counted(form)) == Account { counting: [], others: [0, 1] }
}
