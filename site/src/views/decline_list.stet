// Draws each decline with what came of it, for the page and for the addendum.
import ../form/corrections { Names }
import ../form/final { ListedDecline, Standing }
import ../form/form { Form }
import ../report/declining { outcome, reasons, who_declined, why_unused }
import ../report/words { Language, date_text }
import ../rules/contest { Contest }
import ../state
import ./lots { DrawingNote, SetAsideNote }
import ./withdrawal { WithdrawButton }

pub view DeclineList(standing: Standing, names: Names) {
  form = state.form

  for listed in standing.declines {
    (at, decline) = (listed.at, listed.decline)
    <section class="decline" class.withdrawn={decline.withdrawn_because is not none}>
      <div class="recorded">
        <h3>"{at + 1}. {who_declined(names, decline, :english)}"</h3>
        if decline.withdrawn_because is none { <WithdrawButton subject={:decline(at)}/> }
      </div>
      <DeclineNote contest={standing.contest} names={names} listed={listed} language={:english}/>
      for number, drawing in decline.drawings key number {
        <div class="recorded">
          <DeclineDrawing form={form} listed={listed} number={number} language={:english}/>
          if drawing.withdrawn_because is none {
            <WithdrawButton subject={:decline_drawing(at, number)}/>
          }
        </div>
      }
    </section>
  }
}

pub view DeclineNote(contest: Contest, names: Names, listed: ListedDecline, language: Language) {
  day = date_text(listed.decline.declined_on, language)

  <p class="dated">{language.pick("Declined on {day}.", "Hat die Wahl am {day} abgelehnt.")}</p>
  <p class="outcome"><b>{outcome(contest, names, listed.status, language)}</b></p>
  if listed.status is :applied(:refilled(refill)) {
    for reason in reasons(contest, names, refill, language) { <p class="reason">{reason}</p> }
  }
}

// `number` is the drawing's position among the decline's.
pub view DeclineDrawing(form: Form, listed: ListedDecline, number: Size, language: Language) {
  drawing = listed.decline.drawings.get(number) else return

  if listed.status is :applied(effect) and listed.decline.counting_drawing(form, effect) == number {
    <DrawingNote form={form} drawing={drawing} language={language} is_for_decline/>
  } else {
    reason = why_unused(drawing, listed.status, language)
    <SetAsideNote form={form} drawing={drawing} language={language} reason={reason} is_for_decline/>
  }
}
