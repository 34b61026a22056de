// Those who decline (§ 17 WO), and the council that's left. Declines are kept apart from the form,
// since they come after it has been signed.
import json { Json }
import time
import ../rules/candidates { Candidate }
import ../rules/contest { Contest }
import ../rules/quotient { Quotient }
import ../rules/roster { Effect, Refill, Roster }
import ../rules/selection { Draw, Tie }
import ./drawings { is_attested, roster_of }
import ./form { Drawing, Form }
import ./typed { is_blank }

// It follows the row with this id, and keeps the name that the row had when it was entered. Its
// `drawings` count for no other decline.
pub data Decline is Json {
  nominee_id: Int,
  name: Text,
  declined_on: time.Date,
  drawings: List<Drawing> = [],
  withdrawn_because: Text? = none,
}

// Each decline, and each of its drawings, is still in its place and says what it said. It may have
// been withdrawn, which is final.
pub spec fn keeps_declines(before: [Decline], after: [Decline]) -> Bool {
  before.size <= after.size and every at, was in before {
    now = after[at]
    now.nominee_id == was.nominee_id
      and now.name == was.name
      and now.declined_on == was.declined_on
      and (was.withdrawn_because is none or now.withdrawn_because == was.withdrawn_because)
      and was.drawings.size <= now.drawings.size
      and every number, drawing in was.drawings {
        kept = now.drawings[number]
        kept == Drawing { ..drawing, withdrawn_because: kept.withdrawn_because }
          and (drawing.withdrawn_because is none or kept == drawing)
      }
  }
}

pub fn row_of(form: Form, candidate: Candidate) -> Int? {
  (try form.lists.get(candidate.list)).nominees.get(candidate.place - 1)?.id
}

fn Decline.stands_for(self, form: Form, candidate: Candidate) -> Bool {
  @withdrawn_because is none and row_of(form, candidate) == @nominee_id
}

// A decline's drawing isn't changed when a list is removed. This gives it with the positions that
// its lists have now, unless one of them has gone or it's withdrawn.
fn present_draw(form: Form, drawing: Drawing) -> Draw? {
  if drawing.withdrawn_because is not none { return none }
  var quotients = List<Quotient>(), drawn = List<Quotient>()
  for at, quotient in drawing.draw.tie.quotients {
    list = try form.lists.find_where(entry => drawing.list_ids.get(at) == entry.id)
    quotients.push(Quotient { ..quotient, list })
    if drawing.draw.drawn.has(quotient) { drawn.push(Quotient { ..quotient, list }) }
  }

  Draw { tie: Tie { ..drawing.draw.tie, quotients }, drawn }
}

fn Decline.draws(self, form: Form) -> List<Draw> {
  @drawings.filter_map(drawing => present_draw(form, drawing))
}

// The position of the one drawing that counts, if lots decided this decline's `effect`.
pub fn Decline.counting_drawing(self, form: Form, effect: Effect) -> Size? {
  :refilled(Refill { lots: :held(draw), .. }) = effect else return none
  try @drawings.find_where(drawing => present_draw(form, drawing) == draw)
}

// The members and the reserves. However the seats change hands, and even while a tie is open,
// they're everyone who could be elected and has no decline that stands.
pub fn who_may_decline(form: Form, contest: Contest, declines: [Decline]) -> List<Candidate> {
  contest.contenders().filter(person => not declines.any(it => it.stands_for(form, person)))
}

// `effects` has one for each decline, up to the first that's tied. Any others wait.
pub type Aftermath { roster: Roster, pub readonly effects: List<Effect> }

pub fn Aftermath.contest(self) -> read Contest { @roster.contest }

pub fn Aftermath.open_tie(self) -> Tie? {
  :tied(tie) = try @effects.last() else return none
  tie
}

// There's none while a tie is open.
pub fn Aftermath.council(self) -> Roster? {
  if @open_tie() is none { @roster } else { none }
}

fn Aftermath.then(take self, form: Form, decline: Decline) -> Aftermath {
  if @open_tie() is not none { return self }
  match copy @roster.contest.candidates.first_where(it => decline.stands_for(form, it)) {
    some(person) => @effects.push(@roster.strike(person, decline.draws(form)))
    none => @effects.push(:no_effect)
  }

  self
}

// There's none unless the form has a council.
pub fn aftermath_of(form: Form, declines: [Decline]) -> Aftermath? {
  var aftermath = Aftermath { roster: try roster_of(form), effects: [] }
  for decline in declines { aftermath = aftermath.then(form, decline) }
  aftermath
}

// The page records no others, but a file may have been written by anything.
pub fn can_trust_declines(form: Form, declines: [Decline]) -> Bool {
  declines.all(decline => {
    ties = decline.draws(form).map(draw => draw.tie)
    not is_blank(decline.name)
      and not (decline.withdrawn_because is some(why) and is_blank(why))
      and decline.drawings.all(is_attested)
      and ties.all(tie => ties.count(other => other == tie) == 1)
  })
}
