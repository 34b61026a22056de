// The bar along the top, with what can be done to the election as a whole.
import browser
import icons { Icon }
import ../form/archive { file_name, write_archive }
import ../form/examples { tied_example, worked_example }
import ../form/form { Form }
import ../state

pub view Masthead() {
  <header id="masthead" class="masthead">
    <h1><Icon name={icons.vote}/>"Works Council Election Record"</h1>
    if state.is_started {
      <button aria-label="Save a copy" on.click={save_copy()}>
        <Icon name={icons.download}/><span class="wide-only">"Save a copy"</span>
      </button>
      <button aria-label="Close this election" on.click={ask_to_close()}>
        <Icon name={icons.x}/><span class="wide-only">"Close this election"</span>
      </button>
    }
  </header>
}

fn save_copy() {
  Files.download(File([write_archive(state.dossier)], file_name(state.form)))
}

action ask_to_close() {
  skip if running

  is_untouched = not state.is_locked
    and state.dossier.declines.is_empty()
    and state.dossier.corrections.is_empty()
    and [Form.blank(), worked_example(), tied_example()].has(state.form)
  detail = "It’s erased from this browser. To come back to it later, save a copy first."
  if is_untouched or await state.confirm("Close this election?", detail, "Close and erase") {
    state.close()
  }
}
