// The panel beside the form, which follows the result as the figures are typed.
import ../form/review { read_seats }
import ../state
import ./chamber { Chamber, EmptyChamber }
import ./to_do { ToDo }

pub view Summary() {
  <aside class="part summary" aria-label="The result so far">
    <h2>"The council"</h2>
    if state.proceedings is some(proceedings) and proceedings.council() is some(council) {
      <Chamber contest={proceedings.contest} seats={council.seats}/>
    } else if read_seats(state.form.seats) is some(seats) {
      <EmptyChamber seats={seats}/>
    } else {
      <p class="muted">"It takes shape here as you fill in the form."</p>
    }
    if state.proceedings?.open_tie() is not none {
      <button class="tie-notice" on.click={state.open_step(:seats)}>
        "A tie is waiting for lots"
      </button>
    }
    if not state.problems.is_empty() {
      <h3>"Still to do"</h3>
      <ToDo problems={state.problems}/>
    }
  </aside>
}
