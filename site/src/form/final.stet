// The council that's announced, which has to fit the declines by name as well as by row.
import ../rules/candidates { identity_of }
import ../rules/roster { Roster }
import ./corrections { Names }
import ./declines { Aftermath, Decline, aftermath_of }
import ./form { Form }

pub fn final_council(
  form: Form,
  declines: [Decline],
  aftermath: Aftermath,
  names: Names,
) -> Roster? {
  // No member or reserve has a name that a standing decline kept.
  claim if aftermath_of(form, declines) == aftermath and result is some(council) {
    every decline in declines {
      every row in names.rows {
        if decline.withdrawn_because is none and council.has(row.person) {
          identity_of(row.name) != identity_of(decline.name)
        }
      }
    }
  }

  aftermath.council()
}
