// The panel in which the committee signs, and the notice that a signed form is locked.
import icons { Icon }
import widgets/dialog
import widgets/toasts
import ../form/dossier { check_code, is_ready_to_sign }
import ../form/form { Member }
import ../form/typed { tidy }
import ../state
import ./to_do { ToDo }

pub view Signing() {
  <aside class="part summary" aria-label="Signatures">
    <h2>"Signatures"</h2>
    if is_ready_to_sign(state.form) {
      <p class="sign-status" class.complete={state.is_signed} role="status">
        if state.is_signed {
          "The record is signed. Print it, sign it in ink as well, and keep it with the election’s papers."
        } else {
          "The chair and at least one other member sign. The first signature locks the form."
        }
      </p>
      <ul class="signers" tabindex="-1">
        for at, member in state.form.committee { <Signer member={member} is_chair={at == 0}/> }
      </ul>
      if state.is_too_early { <ToDo problems={state.problems}/> }
    } else {
      <p>"Before anyone can sign:"</p>
      <ToDo problems={state.problems}/>
    }
  </aside>
}

view Signer(member: Member, is_chair: Bool) {
  <li>
    <span>
      {member.name}
      <small>
        if is_chair { "Chair" } else { "Member" }
      </small>
    </span>
    if state.signatures.any(signature => signature.member == member.id) {
      <span class="has-signed"><Icon name={icons.check}/>"Signed"</span>
    } else if not state.is_too_early {
      <button
        class="primary"
        aria-label="Sign as {tidy(member.name)}"
        on.click={ask_to_sign(member)}
      >
        <Icon name={icons.pen_line}/>"Sign"
      </button>
    }
  </li>
}

action ask_to_sign(member: Member) {
  skip if running

  code = check_code(state.form)
  declaration = "I have read this record (check code {code}), and it states the result correctly."
  if not await dialog.confirm(
    "Sign as {tidy(member.name)}?",
    detail: declaration,
    accept: "Sign the record",
  ) {
    return
  }

  if not state.sign(member.id, code) {
    toasts.show(
      "The record changed meanwhile, so it wasn’t signed. Please read it again.",
      kind: :error,
    )
  }
}

pub view LockNotice() {
  <div class="lock-notice">
    <Icon name={icons.lock}/>
    <span>"The form is locked, because it has been signed."</span>
    <button class="small" on.click={ask_to_reopen()}>"Reopen"</button>
  </div>
}

action ask_to_reopen() {
  skip if running

  detail = "Every signature is withdrawn, and the committee has to sign again."
  if await state.confirm("Reopen the form?", detail, "Withdraw the signatures") { state.reopen() }
}
