// Remembers all that it takes to put removed candidates back, in any order.
import ./dossier { Dossier }
import ./form { Nominee }
import ./rows { NewRows, mentions_of }

// `place` is the position that the row would have if nobody had been removed from its list, and
// `mentions` is what its id had at the time.
pub type Removal { list_id: Int, place: Size, nominee: Nominee, mentions: Int }

// Why a removal no longer says where its row belongs.
pub type Upset = reordered | list_removed

pub type Removals { open: List<Removal> = [], upsets: Map<Removal, Upset> = Map() }

pub fn Removals.new() -> Removals { Removals {} }

// `position` is where the row stands now.
pub fn Removals.note(
  edit self,
  dossier: Dossier,
  list_id: Int,
  nominee: Nominee,
  position: Size,
) -> Removal {
  var place = position
  for taken in @places_on(list_id).sorted() {
    if taken <= place { place += 1 }
  }

  removal = Removal { list_id, place, nominee, mentions: mentions_of(dossier, nominee.id) }
  @open.push(removal)
  removal
}

// The row to add, in order to undo this removal now.
pub fn Removals.row_for(self, removal: Removal) -> NewRows {
  still_missing = @places_on(removal.list_id).count(place => place < removal.place)
  :put_back(removal.list_id, removal.place - still_missing, removal.nominee, removal.mentions)
}

pub fn Removals.forget(edit self, undone: Removal) { @open.retain(other => other != undone) }

// The list's removals stay open, so that no later one is taken for one of them.
pub fn Removals.upset(edit self, list_id: Int, upset: Upset) {
  for removal in @open {
    if removal.list_id == list_id { @upsets[removal] = upset }
  }
}

pub fn Removals.upset_of(self, removal: Removal) -> Upset? { @upsets.get(removal) }

fn Removals.places_on(self, list_id: Int) -> List<Size> {
  @open.filter(removal => removal.list_id == list_id).map(removal => removal.place)
}
