// The election that's being written up. It's saved in this browser at every change.
import json { Json }
import storage
import ./form/dossier { Dossier }
import ./form/field { Field }
import ./form/form { Form }
import ./form/review { Problem, review }

// There's no dossier until someone starts one.
data Saved is Json { dossier: Dossier? = none }

live store = storage.slot("election", Saved {})

pub live is_started = @store.value.dossier is not none
pub live form = @store.value.dossier?.form else Form.blank()
live reviewed = review(@form)
pub live problems = @reviewed.problems

pub fn start(form: Form) { @store.set(Saved { dossier: Dossier { form } }) }

pub fn change(make_change: pure fn(edit Form)) {
  @store.change(saved => if edit saved.dossier is some(dossier) { make_change(edit dossier.form) })
}

// What's wrong with what was typed in a field. Being empty doesn't count.
pub fn mistake_in(field: Field) -> Text? {
  @problems.first_where(problem => problem.field == field and not problem.is_empty)?.message
}
