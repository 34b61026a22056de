// Draws each decline with what came of it, for the page and for the addendum.
import ../form/declines { Aftermath, Decline }
import ../report/declining { outcome, reasons, who_declined }
import ../report/words { Language, date_text }
import ../rules/contest { Contest }
import ../rules/roster { Effect }
import ../state
import ./withdrawal { WithdrawButton }

pub view DeclineList(aftermath: Aftermath) {
  form = state.form

  for at, decline in state.dossier.declines key at {
    effect: read Effect? = aftermath.effects.get(at)
    <section class="decline" class.withdrawn={decline.withdrawn_because is not none}>
      <div class="recorded">
        <h3>"{at + 1}. {who_declined(form, decline, :english)}"</h3>
        if decline.withdrawn_because is none { <WithdrawButton subject={:decline(at)}/> }
      </div>
      <DeclineNote
        contest={aftermath.contest()}
        decline={decline}
        effect={effect}
        language={:english}
      />
    </section>
  }
}

pub view DeclineNote(contest: Contest, decline: Decline, effect: Effect?, language: Language) {
  day = date_text(decline.declined_on, language)

  <p class="dated">{language.pick("Declined on {day}.", "Abgelehnt am {day}.")}</p>
  <p class="outcome"><b>{outcome(contest, decline, effect, language)}</b></p>
  if effect is some(:refilled(refill)) {
    for reason in reasons(contest, refill, language) { <p class="reason">{reason}</p> }
  }
}
