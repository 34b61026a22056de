// The fifth step: the record to read through and print.
import icons { Icon }
import storage
import ../report/words { Language }
import ../state
import ./fields { Part }
import ./paper { Paper }
import ./to_do { ToDo }

// The record, the addendum and the notice are all in this language.
pub live language = storage.slot("record-language", Language.english)

pub view RecordStep() {
  if state.proceedings is some(proceedings) and proceedings.council() is some(council) {
    <Incidents/>
    <Toolbar label="Language of the record"/>
    <Paper
      dossier={state.dossier}
      proceedings={proceedings}
      council={council}
      language={@language.value}
    />
  } else {
    <NoRecord/>
  }
}

view Incidents() {
  <Part title="Anything unusual?" source="Zwischenfälle · § 16(1) no. 7 WO">
    <label>
      "Incidents during the election, if there were any"
      <textarea
        disabled={state.is_locked}
        placeholder="Late postal ballots, a disputed ballot, an interruption…"
        value={state.form.incidents}
        on.input={state.change(it => it.incidents = value)}
      ></textarea>
    </label>
  </Part>
}

pub view Toolbar(label: Str, children: view()) {
  <div class="paper-tools">
    children()
    <div class="segmented" role="group" aria-label={label}>
      for choice in Language.all {
        <button
          lang={choice.code}
          aria-pressed={@language.value == choice}
          on.click={@language.set(choice)}
        >
          {choice.label}
        </button>
      }
    </div>
    <button on.click={Window.print()}><Icon name={icons.printer}/>"Print or save as PDF"</button>
  </div>
}

view NoRecord() {
  <Part title="There’s no record yet" source="Wahlniederschrift · § 16 WO">
    if state.proceedings is not none {
      <p>"A tie affects a seat. The record is written once the committee has drawn lots."</p>
      <button class="primary add" on.click={state.open_step(:seats)}>"Go to the tie"</button>
    } else {
      <p class="lead">"It’s written as soon as the seats can be counted."</p>
      <ToDo problems={state.problems.filter(problem => problem.field.is_counted())}/>
    }
  </Part>
}
