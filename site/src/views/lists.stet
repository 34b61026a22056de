// The second step: the ranked lists of candidates.
import icons { Icon }
import extra/sortable { Sortable }
import ../form/field { Field }
import ../form/form { ListEntry, Nominee }
import ../form/rows { Newcomer }
import ../form/typed { is_blank }
import ../report/words { gender_label }
import ../rules/candidates { Gender }
import ../state { change }
import ../undo
import ./fields { ListMark, Mistake }
import ./paste_dialog { PasteDialog }

pub view ListsStep() {
  fn add_list() {
    state.add(:list)
    if state.form.lists.last() is some(list) { Window.focus(Field.list_name(list.id).id()) }
  }

  <p class="intro">
    "Enter the lists as they stood on the ballot paper, each with its candidates in the order they were nominated."
  </p>
  for at, list in state.form.lists { <ListCard list={list} position={at}/> }
  <Mistake field={:new_list}/>
  <button id={Field.new_list.id()} class="add" on.click={add_list()}>
    <Icon name={icons.plus}/>"Add a list"
  </button>
}

view ListCard(list: ListEntry, position: Size) {
  var is_pasting = false
  (id, number) = (list.id, position + 1)

  <section class="part slate tint-{position % 8}" aria-label="List {number}" tabindex="-1">
    <div class="slate-head">
      <ListMark position={position}/>
      <input
        id={Field.list_name(id).id()}
        aria-label="Name of list {number}"
        placeholder="The list’s name (Kennwort)"
        autocomplete="off"
        value={list.name}
        on.input={change(it => it.change_list(id, found => found.name = value))}
      />
      <button
        class="ghost icon"
        aria-label="Remove list {number}"
        on.click={remove_list(list, number)}
      >
        <Icon name={icons.trash_2}/>
      </button>
    </div>
    if list.nominees.is_empty() {
      <p class="muted">"Nobody is on this list yet."</p>
    } else {
      <Sortable
        items={list.nominees}
        id={nominee => nominee.id}
        name={nominee => nominee.name}
        label="Candidates of list {number}"
        by_handle_only
        on.move={undo.reorder(id, rows => value.apply(edit rows, nominee => nominee.id))}
      >
        view row(nominee) {
          <NomineeRow list={list} number={number} nominee={nominee}/>
        }
      </Sortable>
    }
    <div class="row">
      <button
        id={Field.new_nominee(id).id()}
        class="ghost"
        aria-label="Add a candidate to list {number}"
        on.click={add_nominee(id)}
      >
        <Icon name={icons.plus}/>"Add a candidate"
      </button>
      <button
        class="ghost"
        aria-label="Paste names into list {number}"
        on.click={@is_pasting = true}
      >
        <Icon name={icons.clipboard_paste}/>"Paste names"
      </button>
    </div>
    if @is_pasting {
      <PasteDialog list_id={id} number={number} on.close={@is_pasting = false}/>
    }
  </section>
}

view NomineeRow(list: ListEntry, number: Int, nominee: Nominee) {
  live at = list.nominees.find_where(other => other.id == nominee.id) else 0
  live place = "no. {@at + 1} on list {number}"
  id = nominee.id

  // Enter goes on to the next row, and makes one at the end of the list.
  fn go_on() {
    match list.nominees.get(@at + 1) {
      some(next) => Window.focus(Field.nominee(next.id).id())
      none => if not is_blank(nominee.name) { add_nominee(list.id) }
    }
  }

  <div class="nominee">
    <span class="rank">"{@at + 1}"</span>
    <input
      id={Field.nominee(id).id()}
      aria-label="Name of {@place}"
      placeholder="First name and surname"
      autocomplete="off"
      aria-invalid={state.mistake_in(:nominee(id)) is not none}
      value={nominee.name}
      on.input={change(it => it.change_nominee(id, found => found.name = value))}
      on.keydown.enter={go_on()}
    />
    <select
      id={Field.gender(id).id()}
      aria-label="Gender of {@place}"
      class.unset={nominee.gender is none}
      value={nominee.gender}
      on.change={change(it => it.change_nominee(id, found => found.gender = value))}
    >
      <option value="">"Gender…"</option>
      for gender in Gender.all {
        <option value={gender.name}>{gender_label(gender, :english)}</option>
      }
    </select>
    <button
      class="ghost icon"
      aria-label="Remove {@place}"
      on.click={undo.remove_nominee(list.id, nominee, @at)}
    >
      <Icon name={icons.x}/>
    </button>
    <Mistake field={:nominee(id)}/>
  </div>
}

fn add_nominee(list_id: Int) {
  state.add(:nominees(list_id, [Newcomer { name: "", gender: none }]))
  list = state.form.lists.first_where(list => list.id == list_id) else return
  if list.nominees.last() is some(added) { Window.focus(Field.nominee(added.id).id()) }
}

action remove_list(list: ListEntry, number: Int) {
  skip if running

  if not list.nominees.is_empty() or not is_blank(list.votes) {
    detail =
      "Its {list.nominees.size.with_noun("candidate", "candidates")} and its votes go with it."
    if not await state.confirm("Remove list {number}?", detail, "Remove") { return }
  }

  undo.remove_list(list.id)
}
