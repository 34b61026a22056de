// The fourth step: how the votes become seats.
import ../state
import ./fields { Part }
import ./quotients { Quotients }
import ./to_do { ToDo }

pub view SeatsStep() {
  match state.proceedings {
    some(proceedings) => {
      <Part title="Seats by highest quotient" source="Höchstzahlen · § 15(1)–(4) WO">
        <p class="lead">
          "Each list’s votes are divided by 1, 2, 3 and so on, and the highest results win the seats. Nothing is rounded."
        </p>
        <Quotients proceedings={proceedings} language={:english}/>
      </Part>
    }
    none => {
      <Part title="The seats can’t be counted yet" source="Sitzverteilung">
        <p class="lead">
          "No seat is awarded until the lists are complete and the ballots add up."
        </p>
        <ToDo problems={state.problems.filter(problem => problem.field.is_counted())}/>
      </Part>
    }
  }
}
