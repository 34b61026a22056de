// The committee's drawings of lots. The page never draws lots itself.
import ../rules/count { Proceedings, count }
import ../rules/selection { Draw, Tie }
import ./form { Drawing, Form }
import ./review { review }
import ./typed { is_blank, tidy }

fn ids_of(form: Form, tie: Tie) -> List<Int> {
  tie.quotients.filter_map(quotient => form.lists.get(quotient.list)?.id)
}

// A tie knows its lists only by position. So once a list has been removed, a drawing could seem to
// fit lists that weren't in it, and those drawings are left out.
fn current_drawings(form: Form) -> List<Drawing> {
  form.drawings.filter(drawing => drawing.list_ids == ids_of(form, drawing.draw.tie))
}

pub fn proceedings_of(form: Form) -> Proceedings? {
  count(try review(form).contest, current_drawings(form).map(drawing => drawing.draw))
}

// The drawings that the result rests on, in the order that they were needed.
pub fn drawings_used(form: Form, proceedings: Proceedings) -> List<Drawing> {
  current = current_drawings(form)
  proceedings.draws().filter_map(draw => current.first_where(drawing => drawing.draw == draw))
}

// Returns false unless the drawing settles the tie that's open now, so a tie is never drawn twice.
pub fn record_drawing(edit form: Form, draw: Draw, drawn_by: Str, method: Str) -> ignorable Bool {
  tie = proceedings_of(form)?.open_tie() else return false
  if not draw.settles(tie) or is_blank(drawn_by) or is_blank(method) { return false }
  list_ids = ids_of(form, tie)
  form.drawings.push(Drawing { draw, list_ids, drawn_by: tidy(drawn_by), method: tidy(method) })
  true
}
