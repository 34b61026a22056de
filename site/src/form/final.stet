// The council that's announced, which has to fit the declines by name as well as by row.
import ../rules/candidates { identity_of }
import ../rules/contest { Contest }
import ../rules/roster { Roster }
import ./corrections { Names, Row }
import ./declines { Aftermath, Decline, aftermath_of }
import ./form { Form }

// The decline in this position stands, but the name that it kept now belongs to another `row`.
pub data MixUp { decline: Size, row: Row }

spec fn is_mix_up(form: Form, contest: Contest, decline: Decline, row: Row) -> Bool {
  decline.withdrawn_because is none
    and identity_of(row.name) == identity_of(decline.name)
    and decline.person(form, contest) != row.person
}

// They're in the order of the declines.
pub fn mix_ups(form: Form, contest: Contest, declines: [Decline], names: Names) -> List<MixUp> {
  claim every found in result {
    declines.get(found.decline) is some(decline)
      and names.rows.has(found.row)
      and is_mix_up(form, contest, decline, found.row)
  }

  claim every at, decline in declines {
    every row in names.rows {
      if is_mix_up(form, contest, decline, row) { result.has(MixUp { decline: at, row }) }
    }
  }

  var found = List<MixUp>()
  for at, decline in declines {
    if decline.withdrawn_because is not none { continue }
    kept = identity_of(decline.name)
    row = names.rows.first_where(it => it.identity == kept) else continue
    if decline.person(form, contest) != row.person { found.push(MixUp { decline: at, row }) }
  }

  found
}

pub fn final_council(
  form: Form,
  declines: [Decline],
  aftermath: Aftermath,
  names: Names,
) -> Roster? {
  // No member or reserve has a name that a standing decline kept.
  claim if aftermath_of(form, declines) == aftermath and result is some(council) {
    every decline in declines {
      every row in names.rows {
        if decline.withdrawn_because is none and council.has(row.person) {
          identity_of(row.name) != identity_of(decline.name)
        }
      }
    }
  }

  // It's the council that the declines leave, and nothing else holds that up.
  spec is_mixed_up = any decline in declines {
    any row in names.rows { is_mix_up(form, aftermath.contest(), decline, row) }
  }

  claim if is_mixed_up { result is none } else { result == aftermath.council() }

  if not mix_ups(form, aftermath.contest(), declines, names).is_empty() { return none }
  aftermath.council()
}
