// A drawing knows its lists by their positions, which change when a list is removed. There are two
// ways of keeping up with that, and both have to stay:
//
// - The count's drawings are rewritten at the removal. Saved forms have them that way, and the
//   count takes one whose positions don't match its lists' ids to have lapsed.
// - A decline's drawings are never rewritten, and are mapped whenever they're read. A list is only
//   removed from a reopened form, and nothing may change a decline then.
//
// Both codes are made from what's saved. So if either kind were treated like the other, the same
// entries would get another code.
import ../rules/quotient { Quotient }
import ../rules/selection { Draw, Tie }
import ./form { Drawing, Form }

// One of the count's drawings moves up with its lists. If it loses a list it has lapsed for good,
// and stays as it is, since two of its lists could otherwise get the same position.
pub fn follow_removal(edit draw: Draw, removed: Size) {
  if (draw.tie.quotients + draw.drawn).any(quotient => quotient.list == removed) { return }
  move_up(edit draw.tie.quotients, removed)
  move_up(edit draw.drawn, removed)
}

fn move_up(edit quotients: List<Quotient>, removed: Size) {
  for edit quotient in quotients {
    if quotient.list > removed { quotient.list -= 1 }
  }
}

// The drawing hasn't been withdrawn, was among these very lists and quotients, and fell this way.
pub spec fn is_recorded_as(form: Form, draw: Draw, drawing: Drawing) -> Bool {
  was = drawing.draw
  drawing.withdrawn_because is none
    and draw.tie.quotients.size == was.tie.quotients.size
    and (every at, quotient in draw.tie.quotients {
      form.lists.get(quotient.list) is some(list)
        and drawing.list_ids.get(at) == list.id
        and quotient == Quotient { ..was.tie.quotients[at], list: quotient.list }
    })
    and every winner in draw.drawn {
      any at, quotient in draw.tie.quotients {
        quotient == winner and was.drawn.has(was.tie.quotients[at])
      }
    }
}

// A decline's drawing, with the positions that its lists have now. There's none if one of them has
// gone, or if it's withdrawn.
pub fn present_draw(form: Form, drawing: Drawing) -> Draw? {
  claim if result is some(draw) { is_recorded_as(form, draw, drawing) }

  if drawing.withdrawn_because is not none { return none }
  var quotients = List<Quotient>(), drawn = List<Quotient>()
  for at, quotient in drawing.draw.tie.quotients {
    list = try form.lists.find_where(entry => drawing.list_ids.get(at) == entry.id)
    quotients.push(Quotient { ..quotient, list })
    if drawing.draw.drawn.has(quotient) { drawn.push(Quotient { ..quotient, list }) }
  }

  Draw { tie: Tie { ..drawing.draw.tie, quotients }, drawn }
}
