// Adds many candidates to a list at once.
import widgets/dialog
import ../form/pasted { line_out_of_order, read_people }
import ../state

pub view PasteDialog(list_id: Int, number: Int, on.close) {
  var text = ""
  live people = read_people(@text)
  live without_gender = @people.count(person => person.gender is none)

  fn add_them() {
    state.add(:nominees(list_id, @people))
    on.close()
  }

  <dialog.AlertDialog aria-label="Paste names" on.close={on.close()}>
    <form on.submit={add_them()}>
      <h2>"Paste names into list {number}"</h2>
      <label>
        "One person to a line, in order"
        <textarea
          class="pasted"
          autofocus
          placeholder={"Anna Berg, w\nMehmet Kaya, m\nKim Lorenz, d"}
          value={edit @text}
        ></textarea>
      </label>
      if line_out_of_order(@text) is some(line) {
        <p class="mistake" role="alert">
          "“{line}” is out of order. Each number has to be higher than the one before. Sort the lines, or leave the numbers out."
        </p>
      }
      <p class="muted" role="status">
        if @without_gender > 0 {
          "{@without_gender.with_noun("line doesn’t", "lines don’t")} end in w, m or d. You can choose the gender afterward."
        } else {
          "Columns from a spreadsheet work too, with the gender last."
        }
      </p>
      <footer>
        <button type="button" on.click={on.close()}>"Cancel"</button>
        <button class="primary" disabled={@people.is_empty()}>
          "Add {@people.size.with_noun("candidate", "candidates")}"
        </button>
      </footer>
    </form>
  </dialog.AlertDialog>
}
