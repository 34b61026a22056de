// What the committee has typed so far. Nothing here is trusted: figures are kept as their text, so
// that a slip stays in sight until it's mended, and review.stet decides what can be counted.
import json { Json }
import time
import ../rules/candidates { Candidate, Gender }
import ../rules/quotient { Divisor, Quotient }
import ../rules/selection { Draw }
import ./list_positions { follow_removal }

// The committee has to say that there's no minimum, so that one can't just be forgotten.
pub table Minority | gender: Gender? | label: Str {
  women            | :woman          | "Women"
  men              | :man            | "Men"
  diverse          | :diverse        | "Diverse"
  no_minimum       | none            | "No minimum applies"
}

pub Minority is Json

pub data Member is Json { key id: Int, name: Text = "" }
pub data Nominee is Json { key id: Int, name: Text = "", gender: Gender? = none }

pub data ListEntry is Json {
  key id: Int,
  name: Text = "",
  nominees: List<Nominee> = [],
  votes: Text = "",
}

// One contender's names, as they stood when the drawing was recorded.
pub data Slip is Json { list: Text, person: Text? = none }

// `list_ids` are the ids of the tied lists, in the tie's order, and `slips` has their names. Lots
// about giving way are drawn among people, who are in `nominee_ids`. Earlier versions saved
// drawings without `slips`, and the earliest without `nominee_ids`.
pub data Drawing is Json {
  draw: Draw,
  list_ids: List<Int>,
  nominee_ids: List<Int>? = none,
  slips: List<Slip>? = none,
  drawn_by: Text,
  method: Text,
  withdrawn_because: Text? = none,
}

// A signature is tied to this type's JSON. So a field that's added has to be optional, which leaves
// it out of the JSON of a form that was signed without it.
pub data Form is Json {
  workplace: Text = "",
  counted_on: time.Date? = none,
  // The first member is the chair.
  committee: List<Member>,
  seats: Text = "",
  minority: Minority? = none,
  minimum: Text = "",
  women_employed: Text? = none,
  men_employed: Text? = none,
  lists: List<ListEntry>,
  eligible: Text = "",
  in_person: Text = "",
  postal: Text = "",
  cast: Text = "",
  spoiled: Text = "",
  drawings: List<Drawing> = [],
  incidents: Text = "",
}

pub fn Form.blank() -> Form {
  Form {
    committee: [Member { id: 1 }, Member { id: 2 }, Member { id: 3 }],
    lists: [ListEntry { id: 4 }, ListEntry { id: 5 }],
  }
}

// Each drawing is still in its place, and says what it said. Only its lists' positions may differ,
// and it may have been withdrawn, which is final.
pub fn keeps_drawings(before: Form, after: Form) -> Bool {
  before.drawings.size <= after.drawings.size and every at, was in before.drawings {
    now = after.drawings[at]
    now == Drawing { ..copy was, draw: now.draw, withdrawn_because: now.withdrawn_because }
      and fell_alike(was.draw, now.draw)
      and (was.withdrawn_because is none or now.withdrawn_because == was.withdrawn_because)
  }
}

fn fell_alike(was: Draw, now: Draw) -> Bool {
  was.tie.question == now.tie.question
    and was.tie.room == now.tie.room
    and was.tie.quotients.size == now.tie.quotients.size
    and every at, quotient in was.tie.quotients {
      moved = now.tie.quotients[at]
      moved == Quotient { ..quotient, list: moved.list }
        and now.drawn.has(moved) == was.drawn.has(quotient)
    }
}

// The ids of all the members, lists and nominees.
pub fn Form.ids(self) -> List<Int> {
  @committee.map(member => member.id)
    + @lists.flat_map(list => list.nominees.map(nominee => nominee.id) + [list.id])
}

// The id of the nominee in this place, counting from 1, on the list in this position.
pub fn Form.row_at(self, list: Size, place: Divisor) -> Int? {
  (try @lists.get(list)).nominees.get(place - 1)?.id
}

pub fn row_of(form: Form, candidate: Candidate) -> Int? {
  form.row_at(candidate.list, candidate.place)
}

// Each of these changes does nothing if its row has gone, as it may have in another tab.
pub fn Form.change_member(edit self, id: Int, change: fn(edit Member)) {
  if edit @committee.first_where(member => member.id == id) is some(member) { change(edit member) }
}

pub fn Form.change_list(edit self, id: Int, change: fn(edit ListEntry)) {
  if edit @lists.first_where(list => list.id == id) is some(list) { change(edit list) }
}

// The drawings keep up with it as list_positions.stet explains.
pub fn Form.remove_list(edit self, id: Int) {
  claim keeps_drawings(old self, self)

  removed = @lists.find_where(list => list.id == id) else return
  @lists.remove(removed)
  for edit drawing in @drawings { follow_removal(edit drawing.draw, removed) }
}

pub fn Form.change_nominee(edit self, id: Int, change: fn(edit Nominee)) {
  for edit list in @lists {
    if edit list.nominees.first_where(nominee => nominee.id == id) is some(nominee) {
      change(edit nominee)
    }
  }
}
