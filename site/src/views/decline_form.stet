// Picks who declines, and on what date.
import time
import widgets/combobox
import ../form/declines { who_may_decline }
import ../report/words { date_text }
import ../rules/candidates { identity_of }
import ../rules/contest { Contest }
import ../state { DeclineDraft, keep_decline_draft }
import ./fields { ListMark }

pub view DeclineForm(contest: Contest) {
  live draft = state.decline_draft
  live people = who_may_decline(state.form, contest, state.dossier.declines)
  live typed = identity_of(@draft.name)
  live words = @typed.words().list().map(word => Text(word))
  live matches = @people.filter(it => @words.all(word => it.identity.contains(word)))
  live person = @people.first_where(it => it.identity == @typed)
  live date = @draft.date else "{state.today}"
  live mistake = mistake_in(time.Date.parse(@date), state.form.counted_on, state.today)

  fn enter() {
    (chosen, day) = (copy (@person else return), time.Date.parse(@date) else return)
    if state.decline(chosen, day) { keep_decline_draft(DeclineDraft {}) }
  }

  <form class="decline-form" aria-label="A new decline" on.submit={enter()}>
    <div class="fields">
      <div class="field">
        <label for="who-declines">"Who declines"</label>
        <combobox.Combobox
          id="who-declines"
          placeholder="Type a name, or pick one"
          mode={:auto_highlight}
          text={@draft.name}
          options={@matches}
          no_options="No member or reserve has that name."
          on.input={keep_decline_draft(DeclineDraft { ..@draft, name: value })}
          on.pick={keep_decline_draft(DeclineDraft { ..@draft, name: value.name })}
        >
          view row(option) { <ListMark position={option.list}/> " {option.name}" }
        </combobox.Combobox>
      </div>
      <div class="field count">
        <label for="declined-on">"Date of the decline"</label>
        <input
          type="date"
          id="declined-on"
          aria-invalid={@mistake is not none}
          value={@date}
          on.input={keep_decline_draft(DeclineDraft { ..@draft, date: value })}
        />
      </div>
      <button class="primary" disabled={@person is none or @mistake is not none}>
        "Enter the decline"
      </button>
    </div>
    if @mistake is some(message) { <p class="mistake" role="alert">{message}</p> }
  </form>
}

fn mistake_in(date: time.Date?, counted_on: time.Date?, today: time.Date) -> Text? {
  day = date else return "Enter the date of the decline."
  if counted_on is some(count) and day < count {
    return "A decline can’t be dated before the count, on {date_text(count, :english)}."
  }

  if day > today { "A decline can’t be dated after today." } else { none }
}
