// Removing a candidate offers an Undo. Reordering or removing their list spoils that, so those two
// changes are made here as well.
import widgets/toasts
import ./form/form { Nominee }
import ./form/removals { Removals, Upset }
import ./form/typed { is_blank }
import ./state { change }

var removals = Removals()

pub action remove_nominee(list_id: Int, nominee: Nominee, at: Size) {
  overlap if running

  id = nominee.id
  removal = @removals.note(state.dossier, list_id, nominee, at)
  change(it => it.change_list(list_id, list => list.nominees.retain(other => other.id != id)))
  if is_blank(nominee.name) { return }
  if not await toasts.show_with_button("Removed {nominee.name}.", "Undo") { return }
  if @removals.upset_of(removal) is some(upset) {
    toasts.show("{nominee.name} can’t be put back, since {why_not(upset)}.", kind: :warning)
    return
  }

  // The removals know nothing of what another tab has done to the list.
  if not state.is_up_to_date() { return }
  if state.add(@removals.row_for(removal)) { @removals.forget(removal) }
}

table why_not(upset: Upset) -> Str {
  :reordered    => "the list has been reordered meanwhile"
  :list_removed => "the list has been removed"
}

pub fn cancel_offers() { remove_nominee.stop() }

pub fn reorder(list_id: Int, move: pure fn(edit List<Nominee>)) {
  before = ranking_of(list_id)
  change(it => it.change_list(list_id, list => move(edit list.nominees)))
  if ranking_of(list_id) != before { @removals.upset(list_id, :reordered) }
}

pub fn remove_list(list_id: Int) {
  change(it => it.remove_list(list_id))
  if ranking_of(list_id) is none { @removals.upset(list_id, :list_removed) }
}

fn ranking_of(list_id: Int) -> List<Nominee>? {
  state.form.lists.first_where(list => list.id == list_id)?.nominees
}
