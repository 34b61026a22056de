// Those who decline (§ 17 WO), and the council that's left. Declines are kept apart from the form,
// since they come after it has been signed.
import json { Json }
import time
import ../rules/candidates { Candidate }
import ../rules/contest { Contest }
import ../rules/roster { Effect, Refill, Roster }
import ../rules/selection { Draw, Tie }
import ../rules/vacancy { follows_the_rules }
import ./drawings { is_attested, roster_of }
import ./form { Drawing, Form, row_of }
import ./list_positions { is_recorded_as, present_draw }
import ./typed { is_blank }

// It follows the row with this id, and keeps the name that the row had when it was entered. Its
// `drawings` count for no other decline.
pub data Decline is Json {
  nominee_id: Int,
  name: Text,
  declined_on: time.Date,
  drawings: List<Drawing> = [],
  withdrawn_because: Text? = none,
}

// Each decline, and each of its drawings, is still in its place and says what it said. It may have
// been withdrawn, which is final.
pub spec fn keeps_declines(before: [Decline], after: [Decline]) -> Bool {
  before.size <= after.size and every at, was in before {
    now = after[at]
    now.nominee_id == was.nominee_id
      and now.name == was.name
      and now.declined_on == was.declined_on
      and (was.withdrawn_because is none or now.withdrawn_because == was.withdrawn_because)
      and was.drawings.size <= now.drawings.size
      and every number, drawing in was.drawings {
        kept = now.drawings[number]
        kept == Drawing { ..drawing, withdrawn_because: kept.withdrawn_because }
          and (drawing.withdrawn_because is none or kept == drawing)
      }
  }
}

fn Decline.stands_for(self, form: Form, candidate: Candidate) -> Bool {
  @withdrawn_because is none and row_of(form, candidate) == @nominee_id
}

// Whoever is in its row, unless it's withdrawn.
pub fn Decline.person(self, form: Form, contest: Contest) -> Candidate? {
  claim match result {
    some(person) => @withdrawn_because is none
      and form.lists.get(person.list)?.nominees.get(person.place - 1)?.id == @nominee_id
    none => @withdrawn_because is not none
      or every other in contest.candidates { row_of(form, other) != @nominee_id }
  }

  contest.candidates.first_where(candidate => @stands_for(form, candidate))
}

fn Decline.draws(self, form: Form) -> List<Draw> {
  claim every draw in result {
    any drawing in @drawings { is_recorded_as(form, draw, drawing) }
  }

  @drawings.filter_map(drawing => present_draw(form, drawing))
}

// The position of the one drawing that counts, if lots decided this decline's `effect`.
pub fn Decline.counting_drawing(self, form: Form, effect: Effect) -> Size? {
  :refilled(Refill { lots: :held(draw), .. }) = effect else return none
  try @drawings.find_where(drawing => present_draw(form, drawing) == draw)
}

// Just these may decline, or have their names corrected. However the seats change hands, and even
// while a tie is open, they're everyone who could be elected and has no decline that stands.
pub fn members_and_reserves(form: Form, contest: Contest, declines: [Decline]) -> List<Candidate> {
  claim every person: Candidate {
    result.has(person)
      == (contest.contenders().has(person) and every decline in declines {
        decline.withdrawn_because is not none or row_of(form, person) != decline.nominee_id
      })
  }

  contest.contenders().filter(person => not declines.any(it => it.stands_for(form, person)))
}

// `effects` has one for each decline, up to the first that's tied. Any others wait.
pub type Aftermath { roster: Roster, pub readonly effects: List<Effect> }

pub fn Aftermath.contest(self) -> read Contest { @roster.contest }

// The decline in this position is the one that's waiting for lots.
pub data TiedDecline { at: Size, tie: Tie }

pub fn Aftermath.tied_decline(self) -> TiedDecline? {
  :tied(tie) = try @effects.last() else return none
  TiedDecline { at: @effects.size - 1, tie }
}

pub fn Aftermath.open_tie(self) -> Tie? { @tied_decline()?.tie }

// There's none while a tie is open.
pub fn Aftermath.council(self) -> Roster? {
  claim if @effects.last() is some(:tied(_)) { result is none } else { result == @roster }

  if @open_tie() is none { @roster } else { none }
}

// Behind a tie, a decline waits. Otherwise it's applied by the rules, with its own drawings alone.
spec fn is_next(form: Form, before: Aftermath, decline: Decline, after: Aftermath) -> Bool {
  if before.open_tie() is not none { return after == before }
  effect = after.effects.last() else return false
  after.effects == before.effects + [effect] and match decline.person(form, before.roster.contest) {
    some(person) =>
      follows_the_rules(before.roster, person, decline.draws(form), effect, after.roster)
    none => effect is :no_effect and after.roster == before.roster
  }
}

fn Aftermath.then(take self, form: Form, decline: Decline) -> Aftermath {
  claim is_next(form, old self, decline, result)
  claim every member in old @roster.members {
    result.roster.members.has(member) or row_of(form, member.seat.holder) == decline.nominee_id
  }

  if @open_tie() is not none { return self }
  match decline.person(form, @roster.contest) {
    some(person) => @effects.push(@roster.strike(person, decline.draws(form)))
    none => @effects.push(:no_effect)
  }

  self
}

spec fn in_turn(form: Form, elected: Roster, declines: [Decline]) -> Aftermath {
  last = declines.last() else return Aftermath { roster: elected, effects: [] }
  in_turn(form, elected, declines[..declines.size - 1]).then(form, last)
}

spec fn last_changes_no_other_seat(
  form: Form,
  elected: Roster,
  declines: [Decline],
  left: Roster,
) -> Bool {
  last = declines.last() else return true
  every member in in_turn(form, elected, declines[..declines.size - 1]).roster.members {
    left.members.has(member) or row_of(form, member.seat.holder) == last.nominee_id
  }
}

spec fn are_just_the_others(
  form: Form,
  elected: Roster,
  declines: [Decline],
  left: Roster,
) -> Bool {
  every person: Candidate {
    left.has(person)
      == (elected.has(person)
        and every decline in declines { decline.person(form, elected.contest) != person })
  }
}

// There's none unless the form has a council.
pub fn aftermath_of(form: Form, declines: [Decline]) -> Aftermath? {
  claim (result is none) == (roster_of(form) is none)
  claim if result is some(aftermath) { roster_of(form)?.contest == aftermath.contest() }

  // They're applied one by one to the record's council, in the order that they were entered.
  claim if roster_of(form) is some(elected) { result == in_turn(form, elected, declines) }

  // Entering a decline changes no other seat.
  claim if roster_of(form) is some(elected) and result is some(aftermath) {
    last_changes_no_other_seat(form, elected, declines, aftermath.roster)
  }

  // Just those whose declines stand are then neither member nor reserve.
  claim if roster_of(form) is some(elected) and result is some(aftermath) {
    aftermath.open_tie() is not none
      or are_just_the_others(form, elected, declines, aftermath.roster)
  }

  var aftermath = Aftermath { roster: try roster_of(form), effects: [] }
  spec elected = aftermath.roster
  for at, decline in declines {
    invariant aftermath == in_turn(form, elected, declines[..at])
    invariant last_changes_no_other_seat(form, elected, declines[..at], aftermath.roster)
    invariant aftermath.roster.contest == elected.contest
    invariant aftermath.open_tie() is not none
      or are_just_the_others(form, elected, declines[..at], aftermath.roster)

    aftermath = aftermath.then(form, decline)
  }

  aftermath
}

// The page records no others, but a file may have been written by anything.
pub fn can_trust_declines(form: Form, declines: [Decline]) -> Bool {
  declines.all(decline => {
    ties = decline.draws(form).map(draw => draw.tie)
    not is_blank(decline.name)
      and not (decline.withdrawn_because is some(why) and is_blank(why))
      and decline.drawings.all(is_attested)
      and ties.all(tie => ties.count(other => other == tie) == 1)
  })
}
