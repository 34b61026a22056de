// The committee's drawings of lots. The page never draws lots itself.
import ../rules/count { Proceedings, count, fits_the_votes }
import ../rules/quotient { Quotient }
import ../rules/roster { Roster }
import ../rules/selection { Draw, Tie, has_no_repeats, is_drawing_for }
import ../rules/vacancy { is_as_elected }
import ./form { Drawing, Form, Slip, keeps_drawings }
import ./review { review }
import ./soundness { is_contest_of, is_sound }
import ./typed { is_blank, tidy }

// The lists that were in the drawing still stand where they stood.
spec fn has_its_lists(form: Form, drawing: Drawing) -> Bool {
  drawing.list_ids.size == drawing.draw.tie.quotients.size
    and every at, quotient in drawing.draw.tie.quotients {
      form.lists.get(quotient.list)?.id == drawing.list_ids[at]
    }
}

// So do the people, if it says who they were.
spec fn has_its_people(form: Form, drawing: Drawing) -> Bool {
  ids = drawing.nominee_ids else return true
  ids.size == drawing.draw.tie.quotients.size and every at, quotient in drawing.draw.tie.quotients {
    form.lists.get(quotient.list) is some(list)
      and list.nominees.get(quotient.divisor - 1)?.id == ids[at]
  }
}

spec fn still_applies(form: Form, drawing: Drawing) -> Bool {
  drawing.withdrawn_because is none
    and has_its_lists(form, drawing)
    and has_its_people(form, drawing)
}

// It has the name that each of its lists has now, and each person's if it's about giving way.
pub spec fn has_present_names(form: Form, drawing: Drawing) -> Bool {
  tie = drawing.draw.tie
  slips = drawing.slips else return false
  slips.size == tie.quotients.size and every at, quotient in tie.quotients {
    form.lists.get(quotient.list) is some(list)
      and slips[at].list == tidy(list.name)
      and if tie.question is :giving_way | :going_first {
        list.nominees.get(quotient.divisor - 1) is some(nominee)
          and slips[at].person == tidy(nominee.name)
      } else {
        slips[at].person is none
      }
  }
}

spec fn is_recorded(form: Form, draw: Draw) -> Bool {
  any drawing in form.drawings { drawing.draw == draw and still_applies(form, drawing) }
}

// Each drawing says who drew and how, and why if it's withdrawn, and no tie has two that could
// settle it.
pub spec fn has_credible_drawings(form: Form) -> Bool {
  every drawing in form.drawings {
    not is_blank(drawing.drawn_by)
      and not is_blank(drawing.method)
      and (if drawing.withdrawn_because is some(reason) { not is_blank(reason) })
      and every other in form.drawings {
        other == drawing
          or not (still_applies(form, drawing) and is_drawing_for(drawing.draw, drawing.draw.tie))
          or not (still_applies(form, other) and is_drawing_for(other.draw, drawing.draw.tie))
      }
  }
}

fn ids_of(form: Form, tie: Tie) -> List<Int> {
  claim if every quotient in tie.quotients { quotient.list < form.lists.size } {
    result.size == tie.quotients.size
      and every at, quotient in tie.quotients { result[at] == form.lists[quotient.list].id }
  }

  tie.quotients.filter_map(quotient => form.lists.get(quotient.list)?.id)
}

fn slip_for(form: Form, tie: Tie, quotient: Quotient) -> Slip {
  list = form.lists[quotient.list]
  if not tie.question.is_about_giving_way() { return Slip { list: tidy(list.name) } }
  Slip { list: tidy(list.name), person: tidy(list.nominees[quotient.divisor - 1].name) }
}

// A quotient elects whoever is in the place of its divisor, before any substitution.
fn is_among_holders(form: Form, drawing: Drawing) -> Bool {
  claim result == has_its_people(form, drawing)

  ids = drawing.nominee_ids else return true
  ids.map(id => some(id)) == drawing.draw.tie.quotients.map(it => form.row_at(it.list, it.divisor))
}

// A tie knows lists and people only by position. So once the lists have been edited, a drawing
// could seem to fit some who weren't in it. Those drawings are left out, with the withdrawn ones.
fn current_drawings(form: Form) -> List<Drawing> {
  form.drawings.filter(drawing => {
    drawing.withdrawn_because is none
      and drawing.list_ids == ids_of(form, drawing.draw.tie)
      and is_among_holders(form, drawing)
  })
}

// The page records no others, but a file may have been written by anything.
pub fn can_trust_drawings(form: Form) -> Bool {
  claim if result { has_credible_drawings(form) }

  settling = current_drawings(form).filter(drawing => drawing.draw.settles(drawing.draw.tie))
  form.drawings.all(is_attested)
    and settling.all(a => settling.all(b => a == b or a.draw.tie != b.draw.tie))
}

// It says who drew and how, and why if it's withdrawn.
pub fn is_attested(drawing: Drawing) -> Bool {
  not is_blank(drawing.drawn_by)
    and not is_blank(drawing.method)
    and not (drawing.withdrawn_because is some(why) and is_blank(why))
}

fn current_draws(form: Form) -> List<Draw> {
  claim every draw in result {
    is_recorded(form, draw)
      or any quotient in draw.tie.quotients { quotient.list >= form.lists.size }
  }

  claim every drawing in form.drawings {
    if still_applies(form, drawing) { result.has(drawing.draw) }
  }

  current_drawings(form).map(drawing => drawing.draw)
}

pub fn proceedings_of(form: Form) -> Proceedings? {
  claim terminates

  // A sound form is always counted, and no other is.
  claim (result is not none) == is_sound(form)

  // It's the count of the form's own votes, people, order, seats and minimum.
  claim if result is some(proceedings) {
    is_contest_of(form, proceedings.contest)
      and proceedings == count(proceedings.contest, current_draws(form))
  }

  // It uses only the form's own drawings, and never asks again for one that's there.
  claim if result is some(proceedings) {
    every draw in proceedings.draws() { is_recorded(form, draw) }
  }

  claim if result is some(proceedings) and proceedings.outcome is :stopped(tie) {
    fits_the_votes(proceedings.contest, tie) and every drawing in form.drawings {
      not (is_drawing_for(drawing.draw, tie) and still_applies(form, drawing))
    }
  }

  count(try review(form).contest, current_draws(form))
}

// The council that the form elects, before anyone declines.
pub fn roster_of(form: Form) -> Roster? {
  claim (result is none) == (proceedings_of(form)?.council() is none)
  claim if result is some(roster) {
    proceedings_of(form) is some(proceedings) and is_as_elected(roster, proceedings)
  }

  Roster.of(try review(form).contest, current_draws(form))
}

// The drawings that the result rests on, in the order that they were needed.
fn drawings_used(form: Form, proceedings: Proceedings) -> List<Drawing> {
  claim every drawing in result { form.drawings.has(drawing) }

  // A drawing that has lapsed is never printed in place of a later one that fell the same way.
  claim if proceedings_of(form) == proceedings {
    every drawing in result { still_applies(form, drawing) }
  }

  claim if proceedings_of(form) == proceedings {
    every draw: Draw {
      proceedings.draws().has(draw) == any drawing in result { drawing.draw == draw }
    }
  }

  current = current_drawings(form)
  prove every drawing in current {
    still_applies(form, drawing)
      or any quotient in drawing.draw.tie.quotients { quotient.list >= form.lists.size }
  }

  prove if proceedings_of(form) == proceedings {
    every draw in proceedings.draws() {
      current.first_where(drawing => drawing.draw == draw)?.draw == draw
    }
  }

  proceedings.draws().filter_map(draw => current.first_where(drawing => drawing.draw == draw))
}

// The drawings as the record lists them, by their positions in the form, since two can be alike.
// Those that count are in the order that they were needed, and the others as they were recorded.
pub data Account { counting: List<Size>, others: List<Size> }

pub fn account_of(form: Form, proceedings: Proceedings) -> Account {
  // Every drawing is listed exactly once.
  claim every at in 0..form.drawings.size { result.counting.has(at) != result.others.has(at) }
  claim every at in result.counting + result.others { at < form.drawings.size }
  claim has_no_repeats(result.counting)
  claim every later in 0..result.others.size {
    every earlier in 0..later { result.others[earlier] < result.others[later] }
  }

  // Those that count are just the ones that decided a seat, and none of them was withdrawn.
  claim every at in result.counting { form.drawings[at].withdrawn_because is none }
  claim if proceedings_of(form) == proceedings {
    every at in result.counting { still_applies(form, form.drawings[at]) }
  }

  claim if proceedings_of(form) == proceedings {
    every draw: Draw {
      proceedings.draws().has(draw) == any at in result.counting { form.drawings[at].draw == draw }
    }
  }

  used = drawings_used(form, proceedings)
  var counting = List<Size>(), others = List<Size>()
  for done, drawing in used {
    invariant every listed in counting {
      listed < form.drawings.size and used.has(form.drawings[listed])
    }

    invariant every earlier in used[..done] {
      any listed in counting { form.drawings[listed] == earlier }
    }

    at = form.drawings.find(drawing) else panic("it's one of the form's")
    if not counting.has(at) { counting.push(at) }
  }

  for at in 0..form.drawings.size {
    if not counting.has(at) { others.push(at) }
  }

  Account { counting, others }
}

// It settles this tie, and says who drew and how.
pub fn can_record(tie: Tie, draw: Draw, drawn_by: Str, method: Str) -> Bool {
  draw.settles(tie) and not is_blank(drawn_by) and not is_blank(method)
}

// The drawing as it's kept, for the count or for a decline, with its contenders as they stand now.
pub fn new_drawing(form: Form, draw: Draw, drawn_by: Str, method: Str) -> Drawing {
  tie = draw.tie
  nominee_ids = if tie.question.is_about_giving_way() {
    some(tie.quotients.map(it => form.row_at(it.list, it.divisor) else panic("a member holds it")))
  } else {
    none
  }

  Drawing {
    draw,
    list_ids: ids_of(form, tie),
    nominee_ids,
    slips: tie.quotients.map(quotient => slip_for(form, tie, quotient)),
    drawn_by: tidy(drawn_by),
    method: tidy(method),
  }
}

// Returns false unless the drawing settles the tie that's open now, so a tie is never drawn twice.
pub fn record_drawing(edit form: Form, draw: Draw, drawn_by: Str, method: Str) -> ignorable Bool {
  claim result
    == (proceedings_of(old form)?.open_tie() is some(open)
      and is_drawing_for(draw, open)
      and not is_blank(drawn_by)
      and not is_blank(method))
  claim if result {
    form.drawings.last() is some(added)
      and form == Form { ..old form, drawings: (old form).drawings + [added] }
      and added.draw == draw
      and added.drawn_by == tidy(drawn_by)
      and added.method == tidy(method)
  } else {
    form == old form
  }

  // It keeps which lists it was among, and which people if it's about giving way, and their names.
  claim if result and form.drawings.last() is some(added) {
    still_applies(form, added)
      and has_present_names(form, added)
      and (added.nominee_ids is not none) == (draw.tie.question is :giving_way | :going_first)
  }

  claim keeps_drawings(old form, form)

  // The count then gets past that tie.
  claim if result {
    proceedings_of(form) is some(after) and after.open_tie() != draw.tie
  }

  tie = proceedings_of(form)?.open_tie() else return false
  if not can_record(tie, draw, drawn_by, method) { return false }
  form.drawings.push(new_drawing(form, draw, drawn_by, method))
  true
}

// A drawing or a decline is withdrawn once, and only with a reason.
pub fn withdraw(edit withdrawn_because: Text?, reason: Str) -> Bool {
  if is_blank(reason) or withdrawn_because is not none { return false }
  withdrawn_because = tidy(reason)
  true
}

// Returns false without a reason, or if there's no such drawing that's still to be withdrawn.
pub fn withdraw_drawing(edit form: Form, at: Size, reason: Str) -> ignorable Bool {
  claim result
    == (not is_blank(reason)
      and (old form).drawings.get(at) is some(was)
      and was.withdrawn_because is none)
  claim if result { form.drawings[at].withdrawn_because == tidy(reason) } else { form == old form }

  // Nothing else changes.
  claim keeps_drawings(old form, form) and form == Form { ..old form, drawings: form.drawings }
  claim every other, drawing in form.drawings {
    other == at or (old form).drawings.get(other) == drawing
  }

  at < form.drawings.size and withdraw(edit form.drawings[at].withdrawn_because, reason)
}
