import random
import ../form/elections { draw_list, stages_of }
import ../form/examples { worked_example }

fn as_printed(recorded: Str, present: Str) -> Text {
  if recorded == present.trim() { recorded } else { "{recorded}, now entered as {present}" }
}

test "whatever names are typed afterward, a drawing gives its own, and any that have replaced them" {
  seed = each(0..200)
  drawn = stages_of(seed).last() else panic("there's a last stage")
  var mended = copy drawn, rng = random.new(u64(seed))
  for edit list in mended.lists {
    list.name = [list.name, " {list.name} ", list.name.upper_ascii(), "Another"][rng.below(4)]
    for edit nominee in list.nominees {
      name = nominee.name
      nominee.name = [name, " {name} ", "{name}.", "Karl Neu {nominee.id}"][rng.below(4)]
    }
  }

  for drawing in mended.drawings {
    tie = drawing.draw.tie
    slips = tie.quotients.map(quotient => {
      (before, after) = (drawn.lists[quotient.list], mended.lists[quotient.list])
      list = "List {quotient.list + 1} ({as_printed(before.name, after.name)})"
      if tie.question is :last_seat | :receiving { return list }
      row = quotient.divisor - 1
      "{as_printed(before.nominees[row].name, after.nominees[row].name)}, {list}"
    })

    var parties = List<Text>(), winners = List<Text>()
    for at, quotient in tie.quotients {
      parties.push("{slips[at]}: {division(quotient)}")
      if drawing.draw.drawn.has(quotient) { winners.push(slips[at]) }
    }

    expect describe_contenders(mended, drawing, :english) == "{parties.join("; ")}."
    expect describe_result(mended, drawing, :english).cut(':').1 == " {winners.join("; ")}."
  }
}

test "a drawing that was saved without names gives the place, and says whose name is there now" {
  var form = Form { ..worked_example(), seats: "3", minimum: "1", spoiled: "15" }
  for edit list in form.lists { list.votes = "100" }
  draw_list(edit form, 2)
  form.drawings[0].slips = none
  if each(true, false) { form.drawings[0].nominee_ids = none }
  form.lists[2].nominees[0].name = "Karl Neu"
  expect describe_result(form, form.drawings[0], :english)
    == "Drawn to give way: No. 1 (name not kept, now entered as Karl Neu), List 3 (name not kept, now entered as Frischer Wind)."
  expect describe_result(form, form.drawings[0], :german)
    == "Nach dem Los weicht: Nr. 1 (Name nicht festgehalten, jetzt eingetragen als Karl Neu), Liste 3 (Name nicht festgehalten, jetzt eingetragen als Frischer Wind)."
}
