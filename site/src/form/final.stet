// Where the last step stands: what has come of each decline, what holds up the others, and the
// council that's announced. That has to fit the declines by name as well as by row.
import ../rules/candidates { identity_of }
import ../rules/contest { Contest }
import ../rules/roster { Effect, Roster }
import ./corrections { Names, Row }
import ./declines { Aftermath, Decline, TiedDecline, aftermath_of }
import ./form { Form }

// The decline in this position stands, but the name that it kept now belongs to another `row`.
pub data MixUp { decline: Size, row: Row }

// A decline waits behind an earlier one's tie. It also waits if it or an earlier one is mixed up,
// since that may be for the wrong person.
pub type DeclineStatus =
  | applied(Effect)
  | withdrawn(reason: Text)
  | waits_for_lots
  | waits_for_mix_up

// `at` is its position among the declines.
pub data ListedDecline { key at: Size, decline: Decline, status: DeclineStatus }

// `to_draw` is the tie that lots are asked for. There's no `council` while any decline is tied or
// mixed up.
pub data Situation {
  contest: Contest,
  declines: List<ListedDecline>,
  mix_ups: List<MixUp>,
  to_draw: TiedDecline?,
  council: Roster?,
}

spec fn is_mix_up(form: Form, contest: Contest, decline: Decline, row: Row) -> Bool {
  decline.withdrawn_because is none
    and identity_of(row.name) == identity_of(decline.name)
    and decline.person(form, contest) != row.person
}

// They're in the order of the declines.
fn find_mix_ups(form: Form, contest: Contest, declines: [Decline], names: Names) -> List<MixUp> {
  claim every found in result {
    declines.get(found.decline) is some(decline)
      and names.rows.has(found.row)
      and is_mix_up(form, contest, decline, found.row)
  }

  claim every at, decline in declines {
    every row in names.rows {
      if is_mix_up(form, contest, decline, row) { result.has(MixUp { decline: at, row }) }
    }
  }

  var found = List<MixUp>()
  for at, decline in declines {
    if decline.withdrawn_because is not none { continue }
    kept = identity_of(decline.name)
    row = names.rows.first_where(it => it.identity == kept) else continue
    if decline.person(form, contest) != row.person { found.push(MixUp { decline: at, row }) }
  }

  found
}

// `effect` is the one that the aftermath has for it, unless it's behind a tie.
fn status_of(decline: Decline, effect: read Effect?, is_held: Bool) -> DeclineStatus {
  if decline.withdrawn_because is some(reason) { return :withdrawn(reason) }
  if is_held { return :waits_for_mix_up }
  :applied(effect else return :waits_for_lots)
}

pub fn situation_of(
  form: Form,
  declines: [Decline],
  aftermath: Aftermath,
  names: Names,
) -> Situation {
  // No member or reserve has a name that a standing decline kept.
  claim if aftermath_of(form, declines) == aftermath and result.council is some(council) {
    every decline in declines {
      every row in names.rows {
        if decline.withdrawn_because is none and council.has(row.person) {
          identity_of(row.name) != identity_of(decline.name)
        }
      }
    }
  }

  // It's the council that the declines leave, and nothing else holds that up.
  spec is_mixed_up = any decline in declines {
    any row in names.rows { is_mix_up(form, aftermath.contest(), decline, row) }
  }

  claim if is_mixed_up { result.council is none } else { result.council == aftermath.council() }

  // Every decline is listed exactly once, in order.
  claim result.declines.map(listed => listed.decline) == declines

  contest = aftermath.contest()
  mix_ups = find_mix_ups(form, contest, declines, names)
  held_from = mix_ups.first()?.decline else declines.size
  Situation {
    contest,
    declines: List.filled_by(declines.size, at => {
      status = status_of(declines[at], aftermath.effects.get(at), at >= held_from)
      ListedDecline { at, decline: declines[at], status }
    }),
    mix_ups,
    to_draw: if aftermath.tied_decline() is some(tied) and tied.at < held_from {
      tied
    } else {
      none
    },
    council: if mix_ups.is_empty() { aftermath.council() } else { none },
  }
}
