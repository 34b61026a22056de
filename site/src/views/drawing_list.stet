// Draws the recorded drawings of lots, the count's or a decline's, for the page and for the papers.
import ../form/form { Form }
import ../form/listed_drawings { ListedDrawing }
import ../report/drawing {
  describe_contenders, describe_method, describe_result, set_aside_title, stakes, why_set_aside,
}
import ../report/words { Language }
import ../state
import ./withdrawal { WithdrawButton }

pub view DrawingNote(form: Form, listed: ListedDrawing, language: Language) {
  (drawing, occasion) = (listed.drawing, listed.occasion)
  result = describe_result(form, drawing, language)

  <div
    class={if listed.set_aside is none { "drawing" } else { "set-aside" }}
    class.lapsed={listed.set_aside is not none and drawing.withdrawn_because is none}
  >
    <p>
      "{stakes(drawing.draw.tie, occasion, language)} {describe_contenders(form, drawing, language)}"
    </p>
    <p>
      if listed.set_aside is none { <b>{result}</b> } else { {result} }
    </p>
    <p>{describe_method(drawing, language)}</p>
    if listed.set_aside is some(reason) {
      <p><b>{why_set_aside(reason, occasion, language)}</b></p>
    }
  </div>
}

// On the page, a drawing can be withdrawn.
pub view RecordedDrawing(listed: ListedDrawing) {
  <div class="recorded">
    <DrawingNote form={state.form} listed={listed} language={:english}/>
    if listed.drawing.withdrawn_because is none {
      <WithdrawButton subject={:drawing(listed.occasion, listed.at)}/>
    }
  </div>
}

// The count's drawings, with those that don't count under a heading of their own.
pub view CountDrawings(
  drawings: List<ListedDrawing>,
  language: Language,
  row: view(ListedDrawing),
) {
  others = drawings.filter(listed => listed.set_aside is not none)

  for listed in drawings.filter(it => it.set_aside is none) { row(listed) }
  if not others.is_empty() {
    <h3 class="set-aside-title">{set_aside_title(language)}</h3>
  }
  for listed in others { row(listed) }
}
