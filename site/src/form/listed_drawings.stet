// The drawings of lots as the screens and the papers list them: what each was drawn for, and why it
// doesn't count if it doesn't.
import ../rules/count { Proceedings }
import ./drawings { account_of }
import ./final { ListedDecline }
import ./form { Drawing, Form }

// Lots are drawn for the count, or for the decline in this position.
pub type Occasion = count | decline(Size)

pub type SetAside = withdrawn(reason: Text) | tie_gone | decline_withdrawn | decline_waits

// `at` is its position among the drawings of its occasion.
pub data ListedDrawing { occasion: Occasion, key at: Size, drawing: Drawing, set_aside: SetAside? }

// Its own withdrawal goes before any other reason.
fn list_drawing(
  occasion: Occasion,
  at: Size,
  drawing: Drawing,
  otherwise: SetAside?,
) -> ListedDrawing {
  set_aside = if drawing.withdrawn_because is some(reason) { :withdrawn(reason) } else { otherwise }
  ListedDrawing { occasion, at, drawing, set_aside }
}

// Those that count come first.
pub fn drawings_of_count(form: Form, proceedings: Proceedings) -> List<ListedDrawing> {
  spec expected = account_of(form, proceedings)
  claim result.map(listed => listed.at) == expected.counting + expected.others
  claim every listed in result {
    form.drawings.get(listed.at) == listed.drawing
      and (listed.set_aside is none) == expected.counting.has(listed.at)
  }

  account = account_of(form, proceedings)
  account.counting.map(at => list_drawing(:count, at, form.drawings[at], none))
    + account.others.map(at => list_drawing(:count, at, form.drawings[at], :tie_gone))
}

// They're in the order that they were recorded.
pub fn drawings_of_decline(form: Form, listed: ListedDecline) -> List<ListedDrawing> {
  drawings = listed.decline.drawings
  List.filled_by(drawings.size, at => {
    otherwise: SetAside? = match listed.status {
      :applied(effect) if listed.decline.counting_drawing(form, effect) == at => none
      :applied(_) => :tie_gone
      :withdrawn(_) => :decline_withdrawn
      :waits_for_lots | :waits_for_mix_up => :decline_waits
    }

    list_drawing(:decline(listed.at), at, drawings[at], otherwise)
  })
}
