// Picks a member or a reserve, by the name that they have now.
import widgets/combobox
import ../form/corrections { Names, Row }
import ../form/declines { members_and_reserves }
import ../form/dossier { Dossier }
import ../rules/candidates { identity_of }
import ../rules/contest { Contest }
import ./fields { ListMark }

pub fn who_can_be_picked(dossier: Dossier, contest: Contest, names: Names) -> List<Row> {
  members_and_reserves(dossier.form, contest, dossier.declines).map(person => names.row_for(person))
}

pub fn named(people: [Row], text: Str) -> Row? {
  typed = identity_of(text)
  people.first_where(it => it.identity == typed)
}

pub view PersonField(id: HtmlName, label: Str, people: [Row], text: Str, on.enter: Text) {
  live words = identity_of(text).words().list().map(word => Text(word))
  live whole = named(people, text)

  // Enter takes the highlighted option. So none starts out that way, unless its whole name is
  // typed.
  live matches = people
    .filter(it => @words.all(word => it.identity.contains(word)))
    .sorted_by(it => it != @whole)

  <div class="field">
    <label for={id}>{label}</label>
    <combobox.Combobox
      id={id}
      placeholder="Type a name, or pick one"
      mode={if @whole is none { :suggest } else { :auto_highlight }}
      text={text}
      options={@matches}
      no_options="No member or reserve has that name."
      on.input={on.enter(value)}
      on.pick={on.enter(value.name)}
    >
      view row(option) { <ListMark position={option.person.list}/> " {option.name}" }
    </combobox.Combobox>
  </div>
}
