import random
import ../form/elections { counted, stages_of }

fn as_printed(recorded: Str, present: Str) -> Text {
  if recorded == present.trim() { recorded } else { "{recorded}, now entered as {present}" }
}

test "whatever names are typed afterward, a drawing gives its own, and any that have replaced them" {
  seed = each(0..200)
  drawn = stages_of(seed).last() else panic("there's a last stage")
  var mended = copy drawn, rng = random.new(u64(seed))
  for edit list in mended.lists {
    list.name = [list.name, " {list.name} ", list.name.upper_ascii(), "Another"][rng.below(4)]
    for edit nominee in list.nominees {
      name = nominee.name
      nominee.name = [name, " {name} ", "{name}.", "Karl Neu {nominee.id}"][rng.below(4)]
    }
  }

  for drawing in mended.drawings {
    tie = drawing.draw.tie
    slips = tie.quotients.map(quotient => {
      (before, after) = (drawn.lists[quotient.list], mended.lists[quotient.list])
      list = "List {quotient.list + 1} ({as_printed(before.name, after.name)})"
      if tie.question != :giving_way { return list }
      row = quotient.divisor - 1
      "{as_printed(before.nominees[row].name, after.nominees[row].name)}, {list}"
    })

    var parties = List<Text>(), winners = List<Text>()
    for at, quotient in tie.quotients {
      parties.push("{slips[at]}: {division(quotient)}")
      if drawing.draw.drawn.has(quotient) { winners.push(slips[at]) }
    }

    expect describe_tie(counted(mended), tie, :english).ends_with("WO). {parties.join("; ")}.")
    expect describe_result(counted(mended), drawing, :english).cut(':').1
      == " {winners.join("; ")}."
  }
}
