// Corrects a name, and lists the corrections for the page and for the addendum.
import ../form/corrections { Names, Objection }
import ../report/correcting { describe_correction, why_no_effect }
import ../report/words { Language }
import ../rules/contest { Contest }
import ../state { CorrectionDraft, keep_correction_draft }
import ./person_field { PersonField, named, who_can_be_picked }

pub view CorrectionForm(contest: Contest, names: Names) {
  live draft = state.correction_draft
  live people = who_can_be_picked(state.dossier, contest, names)
  live person = named(@people, @draft.name)?.person
  live objection = if @person is some(person) {
    names.objection(person, @draft.new_name)
  } else {
    none
  }

  // As elsewhere, a field that's merely empty isn't shown as a mistake.
  live mistake = if @draft.new_name.is_empty() { none } else { @objection.map(message_for) }

  fn enter() {
    (chosen, typed) = (copy (@person else return), copy @draft.new_name)
    if state.change_addenda(dossier => dossier.correct(chosen, typed)) {
      keep_correction_draft(CorrectionDraft {})
    }
  }

  <form class="entry-form" aria-label="A new correction" on.submit={enter()}>
    <div class="fields">
      <PersonField
        id="whose-name"
        label="Whose name"
        people={@people}
        text={@draft.name}
        on.enter={keep_correction_draft(CorrectionDraft { ..@draft, name: value })}
      />
      <div class="field">
        <label for="right-name">"The right name"</label>
        <input
          id="right-name"
          autocomplete="off"
          aria-invalid={@mistake is not none}
          value={@draft.new_name}
          on.input={keep_correction_draft(CorrectionDraft { ..@draft, new_name: value })}
        />
      </div>
      <button class="primary" disabled={@person is none or @objection is not none}>
        "Correct the name"
      </button>
    </div>
    if @mistake is some(message) { <p class="mistake" role="alert">{message}</p> }
  </form>
}

fn message_for(objection: Objection) -> Text {
  match objection {
    :blank => "Enter the right name."
    :unchanged => "That’s the name that they have already."
    :taken(other) => "{other.name} already stands as no. {other.person.place} on list {other.person.list + 1}. If these are two people, add a year of birth to the name."
  }
}

pub view CorrectionList(names: Names, language: Language) {
  if not names.listed.is_empty() {
    <ol class="corrections">
      for at, entry in names.listed key at {
        <li>
          {describe_correction(entry.correction, language)}
          if why_no_effect(entry.status, language) is some(reason) { " " <b>{reason}</b> }
        </li>
      }
    </ol>
  }
}
