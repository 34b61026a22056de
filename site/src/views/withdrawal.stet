// Asks why a drawing of lots is withdrawn.
import widgets/dialog
import ../form/dossier { Dossier }
import ../form/drawings { withdraw_drawing }
import ../form/typed { is_blank }
import ../report/drawing { describe_result }
import ../state

// `at` is the drawing's position in the election that was `asked_about`.
data Withdrawal { at: Size, asked_about: Dossier }

var pending: Withdrawal? = none

pub view WithdrawButton(at: Size) {
  <button
    class="small"
    aria-label="Withdraw drawing {at + 1}"
    on.click={@pending = Withdrawal { at, asked_about: state.dossier }}
  >
    "Withdraw"
  </button>
}

// It's drawn outside the steps, which another tab may lock or close while it's open.
pub view WithdrawalDialog() {
  if @pending is some(withdrawal) { <ReasonForm withdrawal={withdrawal}/> }
}

view ReasonForm(withdrawal: Withdrawal) {
  var reason = ""
  form = withdrawal.asked_about.form

  fn withdraw() {
    (at, given) = (withdrawal.at, @reason)
    if state.is_as_asked(withdrawal.asked_about) {
      state.change(it => withdraw_drawing(edit it, at, given))
    }

    @pending = none
  }

  <dialog.AlertDialog aria-label="Withdraw this drawing?" on.close={@pending = none}>
    <form class="withdrawal" on.submit={withdraw()}>
      <h2>"Withdraw this drawing?"</h2>
      <p><b>{describe_result(form, form.drawings[withdrawal.at], :english)}</b></p>
      <p>
        "Do this only if it was entered wrongly, or no longer applies. Lots aren’t drawn again because of how they fell. It will never count again, and stays in the record with your reason."
      </p>
      <label>"Reason" <input autofocus autocomplete="off" value={edit @reason}/></label>
      <footer>
        <button type="button" on.click={@pending = none}>"Cancel"</button>
        <button class="danger" disabled={is_blank(@reason)}>"Withdraw it"</button>
      </footer>
    </form>
  </dialog.AlertDialog>
}
