// Asks why a drawing of lots, or a decline, is withdrawn.
import widgets/dialog
import ../form/corrections { names_of }
import ../form/dossier { Dossier }
import ../form/drawings { withdraw_drawing }
import ../form/listed_drawings { Occasion }
import ../form/typed { is_blank }
import ../report/declining { who_declined }
import ../report/drawing { describe_result }
import ../state

// Each number is a position in the election that was `asked_about`.
pub type Subject = drawing(Occasion, Size) | decline(Size)

data Withdrawal { subject: Subject, asked_about: Dossier }

var pending: Withdrawal? = none

fn Subject.label(self) -> Text {
  match self {
    :drawing(:count, at) => "drawing {at + 1}"
    :drawing(:decline(decline), at) => "drawing {at + 1} of decline {decline + 1}"
    :decline(at) => "decline {at + 1}"
  }
}

fn Subject.summary(self, dossier: Dossier) -> Text {
  form = dossier.form
  match self {
    :drawing(:count, at) => describe_result(form, form.drawings[at], :english)
    :drawing(:decline(decline), at) =>
      describe_result(form, dossier.declines[decline].drawings[at], :english)
    :decline(at) => {
      names = names_of(form, dossier.corrections) else panic("it was asked under a signed record")
      who_declined(names, dossier.declines[at], :english)
    }
  }
}

fn Subject.advice(self) -> Text {
  paper = if self is :drawing(:count, _) { "record" } else { "addendum" }
  finality = "It will never count again, and stays in the {paper} with your reason."
  if self is :decline(_) {
    "{finality} The other declines are then applied afresh, so other seats may change."
  } else {
    "Do this only if it was entered wrongly, or no longer applies. Lots aren’t drawn again because of how they fell. {finality}"
  }
}

fn withdraw(subject: Subject, reason: Str) {
  match subject {
    :drawing(:count, at) => state.change(it => withdraw_drawing(edit it, at, reason))
    :drawing(:decline(decline), at) =>
      state.change_addenda(it => it.withdraw_decline_drawing(decline, at, reason))
    :decline(at) => state.change_addenda(it => it.withdraw_decline(at, reason))
  }
}

pub view WithdrawButton(subject: Subject) {
  <button
    class="small"
    aria-label="Withdraw {subject.label()}"
    on.click={@pending = Withdrawal { subject, asked_about: state.dossier }}
  >
    "Withdraw"
  </button>
}

// It's drawn outside the steps, which another tab may lock or close while it's open.
pub view WithdrawalDialog() {
  if @pending is some(withdrawal) { <ReasonForm withdrawal={withdrawal}/> }
}

view ReasonForm(withdrawal: Withdrawal) {
  var reason = ""
  subject = withdrawal.subject
  question = if subject is :decline(_) {
    "Withdraw this decline?"
  } else {
    "Withdraw this drawing?"
  }

  fn submit() {
    given = copy @reason
    if state.is_as_asked(withdrawal.asked_about) { withdraw(withdrawal.subject, given) }
    @pending = none
  }

  <dialog.AlertDialog aria-label={question} on.close={@pending = none}>
    <form class="withdrawal" on.submit={submit()}>
      <h2>{question}</h2>
      <p><b>{subject.summary(withdrawal.asked_about)}</b></p>
      <p>{subject.advice()}</p>
      <label>"Reason" <input autofocus autocomplete="off" value={edit @reason}/></label>
      <footer>
        <button type="button" on.click={@pending = none}>"Cancel"</button>
        <button class="danger" disabled={is_blank(@reason)}>"Withdraw it"</button>
      </footer>
    </form>
  </dialog.AlertDialog>
}
