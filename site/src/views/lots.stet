// An open tie with the form that settles it.
import icons { Icon }
import ../form/drawings { can_record, record_drawing }
import ../form/listed_drawings { Occasion }
import ../report/declining { who_declined }
import ../report/drawing { contender, stakes }
import ../report/words { division }
import ../rules/count { Proceedings }
import ../rules/quotient { Quotient }
import ../rules/selection { Draw, Tie }
import ../state { DrawingDraft, keep_drawing_draft }

pub view OpenTie(proceedings: Proceedings, tie: Tie, occasion: Occasion) {
  live decline = if occasion is :decline(at) { some(at) } else { none }
  live draft = if state.drawing_draft is some(kept)
      and kept.draw.tie == tie
      and kept.decline == @decline {
    kept
  } else {
    DrawingDraft { draw: Draw { tie, drawn: [] }, decline: @decline }
  }

  fn choose(quotient: Quotient, is_drawn: Bool) {
    var drawn = @draft.draw.drawn.filter(other => other != quotient and tie.room > 1)
    if is_drawn { drawn.push(quotient) }
    keep_drawing_draft(DrawingDraft { ..@draft, draw: Draw { tie, drawn } })
  }

  fn record() {
    entered = copy @draft
    (draw, drawn_by, method) = (entered.draw, entered.drawn_by, entered.method)
    if occasion is :count {
      state.change(form => record_drawing(edit form, draw, drawn_by, method))
    } else {
      state.change_addenda(dossier => dossier.draw_for_decline(draw, drawn_by, method))
    }

    keep_drawing_draft(none)
  }

  <form class="part open-tie" aria-label="Drawing of lots" on.submit={record()}>
    <header>
      <h2><Icon name={icons.scale}/>"A tie stops the result"</h2>
      <span class="source" lang="de">"Losentscheid"</span>
    </header>
    <p class="stakes">{stakes(tie, occasion, :english)}</p>
    if occasion is :decline(at)
        and state.dossier.declines.get(at) is some(tied)
        and state.names is some(names) {
      <p class="held-up">
        "It’s for decline {at + 1} ({who_declined(names, tied, :english)}). Until it’s settled, later declines wait, and neither paper can be printed."
      </p>
    }
    <p>
      "This page won’t decide it. Draw lots in the room, in public, and then record what happened."
    </p>
    <fieldset>
      <legend>
        match tie.question {
          :giving_way => "Who was drawn to give way?"
          :going_first => "Who was drawn to give way first?"
          :last_seat | :receiving => "Who was drawn for a seat?"
        }
        if tie.room > 1 { " Tick {tie.room}." }
      </legend>
      for quotient in tie.quotients key quotient.list {
        <label class="lot tint-{quotient.list % 8}">
          if tie.room == 1 {
            <input
              type="radio"
              name="drawn"
              checked={@draft.draw.drawn.has(quotient)}
              on.change={choose(quotient, true)}
            />
          } else {
            <input
              type="checkbox"
              checked={@draft.draw.drawn.has(quotient)}
              on.change={choose(quotient, checked)}
            />
          }
          <span>
            <b>{contender(proceedings, tie.question, quotient, :english)}</b> " "
            <small>{division(quotient)}</small>
          </span>
        </label>
      }
    </fieldset>
    <div class="fields">
      <label class="field">
        "Who drew"
        <input
          autocomplete="off"
          value={@draft.drawn_by}
          on.input={keep_drawing_draft(DrawingDraft { ..@draft, drawn_by: value })}
        />
      </label>
      <label class="field">
        "How"
        <input
          autocomplete="off"
          placeholder="Folded slips from a covered bowl"
          value={@draft.method}
          on.input={keep_drawing_draft(DrawingDraft { ..@draft, method: value })}
        />
      </label>
    </div>
    <button
      class="primary add"
      disabled={not can_record(tie, @draft.draw, @draft.drawn_by, @draft.method)}
    >
      "Record the drawing"
    </button>
  </form>
}
