// Picks who declines, and on what date.
import time
import ../form/corrections { Names }
import ../report/words { date_text }
import ../rules/contest { Contest }
import ../state { DeclineDraft, keep_decline_draft }
import ./person_field { PersonField, named, who_can_be_picked }

pub view DeclineForm(contest: Contest, names: Names) {
  live draft = state.decline_draft
  live people = who_can_be_picked(state.dossier, contest, names)
  live person = named(@people, @draft.name)?.person
  live date = @draft.date else "{state.today}"
  live mistake = mistake_in(time.Date.parse(@date), state.form.counted_on, state.today)

  fn enter() {
    (chosen, day) = (copy (@person else return), time.Date.parse(@date) else return)
    if state.decline(chosen, day) { keep_decline_draft(DeclineDraft {}) }
  }

  <form class="entry-form" aria-label="A new decline" on.submit={enter()}>
    <div class="fields">
      <PersonField
        id="who-declines"
        label="Who declines"
        people={@people}
        text={@draft.name}
        on.enter={keep_decline_draft(DeclineDraft { ..@draft, name: value })}
      />
      <div class="field count">
        <label for="declined-on">"Date of the decline"</label>
        <input
          type="date"
          id="declined-on"
          aria-invalid={@mistake is not none}
          value={@date}
          on.input={keep_decline_draft(DeclineDraft { ..@draft, date: value })}
        />
      </div>
      <button class="primary" disabled={@person is none or @mistake is not none}>
        "Enter the decline"
      </button>
    </div>
    if @mistake is some(message) { <p class="mistake" role="alert">{message}</p> }
  </form>
}

fn mistake_in(date: time.Date?, counted_on: time.Date?, today: time.Date) -> Text? {
  day = date else return "Enter the date of the decline."
  if counted_on is some(count) and day < count {
    return "A decline can’t be dated before the count, on {date_text(count, :english)}."
  }

  if day > today { "A decline can’t be dated after today." } else { none }
}
