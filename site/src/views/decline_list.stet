// Draws each decline with what came of it, for the page and for the addendum.
import ../form/corrections { Names }
import ../form/declines { Aftermath, Decline }
import ../form/form { Form }
import ../report/declining { outcome, reasons, who_declined, why_unused }
import ../report/words { Language, date_text }
import ../rules/contest { Contest }
import ../rules/roster { Effect }
import ../state
import ./lots { DrawingNote, SetAsideNote }
import ./withdrawal { WithdrawButton }

// The declines from `first_mix_up` on are shown as waiting, since they may be for the wrong person.
pub view DeclineList(aftermath: Aftermath, names: Names, first_mix_up: Size?) {
  form = state.form

  for at, decline in state.dossier.declines key at {
    is_held = first_mix_up is some(first) and first <= at
    effect = if is_held { none } else { copy aftermath.effects.get(at) }
    <section class="decline" class.withdrawn={decline.withdrawn_because is not none}>
      <div class="recorded">
        <h3>"{at + 1}. {who_declined(names, decline, :english)}"</h3>
        if decline.withdrawn_because is none { <WithdrawButton subject={:decline(at)}/> }
      </div>
      <DeclineNote
        contest={aftermath.contest()}
        names={names}
        decline={decline}
        effect={effect}
        language={:english}
        is_held={is_held and decline.withdrawn_because is none}
      />
      for number, drawing in decline.drawings key number {
        <div class="recorded">
          <DeclineDrawing
            form={form}
            decline={decline}
            number={number}
            effect={effect}
            language={:english}
          />
          if drawing.withdrawn_because is none {
            <WithdrawButton subject={:decline_drawing(at, number)}/>
          }
        </div>
      }
    </section>
  }
}

pub view DeclineNote(
  contest: Contest,
  names: Names,
  decline: Decline,
  effect: Effect?,
  language: Language,
  is_held: Bool = false,
) {
  day = date_text(decline.declined_on, language)

  <p class="dated">{language.pick("Declined on {day}.", "Hat die Wahl am {day} abgelehnt.")}</p>
  <p class="outcome">
    <b>
      if is_held {
        "It waits until the mix-up of names is cleared up."
      } else {
        {outcome(contest, names, decline, effect, language)}
      }
    </b>
  </p>
  if effect is some(:refilled(refill)) {
    for reason in reasons(contest, names, refill, language) { <p class="reason">{reason}</p> }
  }
}

// `number` is the drawing's position among the decline's.
pub view DeclineDrawing(
  form: Form,
  decline: Decline,
  number: Size,
  effect: Effect?,
  language: Language,
) {
  drawing = decline.drawings.get(number) else return

  if effect is some(applied) and decline.counting_drawing(form, applied) == number {
    <DrawingNote form={form} drawing={drawing} language={language} is_for_decline/>
  } else {
    reason = why_unused(decline, drawing, effect, language)
    <SetAsideNote form={form} drawing={drawing} language={language} reason={reason} is_for_decline/>
  }
}
