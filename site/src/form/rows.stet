// Adds rows to the form. Drawings, declines and corrections know a row by its id, even after it has
// been removed. So choosing an id takes the whole dossier, and a form alone can't add a row.
import ../rules/candidates { Gender }
import ./dossier { Dossier }
import ./form { ListEntry, Member, Nominee }

pub data Newcomer { name: Text, gender: Gender? }

// Someone who's `put_back` was removed earlier, when their id had this many `mentions`.
pub type NewRows =
  | member
  | list
  | nominees(list_id: Int, people: List<Newcomer>)
  | put_back(list_id: Int, at: Size, nominee: Nominee, mentions: Int)

fn remembered_people(dossier: Dossier) -> List<Int> {
  dossier.form.drawings.flat_map(drawing => drawing.nominee_ids else [])
    + dossier.declines.map(decline => decline.nominee_id)
    + dossier.corrections.map(correction => correction.nominee_id)
}

// The ids of all who were in a drawing, a decline or a correction, even if they've since been
// removed.
pub fn remembered_ids(dossier: Dossier) -> List<Int> {
  remembered_people(dossier)
    + dossier.form.drawings.flat_map(drawing => drawing.list_ids)
    + dossier.declines.flat_map(decline => decline.drawings.flat_map(drawing => drawing.list_ids))
}

// How many drawings, declines and corrections are about this nominee. None is ever erased, so it
// can only grow.
pub fn mentions_of(dossier: Dossier, nominee_id: Int) -> Int {
  remembered_people(dossier).count(id => id == nominee_id)
}

// Neither this id nor any above it is remembered.
fn unused_id(dossier: Dossier) -> Int {
  claim every drawing in dossier.form.drawings {
    (every id in drawing.list_ids { id < result })
      and if drawing.nominee_ids is some(people) {
        every id in people { id < result }
      }
  }

  claim every decline in dossier.declines {
    decline.nominee_id < result and every drawing in decline.drawings {
      every id in drawing.list_ids { id < result }
    }
  }

  claim every correction in dossier.corrections { correction.nominee_id < result }

  ((dossier.form.ids() + remembered_ids(dossier)).max() else 0) + 1
}

// Someone who's put back keeps their id, by which they're remembered, unless a new row has taken
// it, even one that's now only remembered too.
fn id_on_return(dossier: Dossier, id: Int, mentions_then: Int) -> Int {
  is_taken = dossier.form.ids().has(id) or mentions_of(dossier, id) > mentions_then
  if is_taken { unused_id(dossier) } else { id }
}

// Returns false, and changes nothing, once anyone has signed.
pub fn add_rows(edit dossier: Dossier, rows: NewRows) -> ignorable Bool {
  var form = copy dossier.form
  match rows {
    :member => form.committee.push(Member { id: unused_id(dossier) })
    :list => form.lists.push(ListEntry { id: unused_id(dossier) })
    :nominees(list_id, people) => {
      first_id = unused_id(dossier)
      form.change_list(list_id, list => {
        for at, person in people {
          list.nominees.push(Nominee {
            id: first_id + at,
            name: person.name,
            gender: person.gender,
          })
        }
      })
    }
    :put_back(list_id, at, nominee, mentions) => {
      id = id_on_return(dossier, nominee.id, mentions)
      form.change_list(list_id, list => {
        list.nominees.insert(min(at, list.nominees.size), Nominee { ..nominee, id })
      })
    }
  }

  // allow(slow-guard): Every change to the form is checked for a lost drawing.
  dossier.revise(form)
}
