// The first screen, which shows the example's real result.
import icons { Icon }
import uploads
import widgets/toasts
import ../form/archive { read_archive }
import ../form/dossier { Dossier }
import ../form/drawings { proceedings_of }
import ../form/examples { tied_example, worked_example }
import ../form/form { Form }
import ../state
import ./chamber { Chamber }
import ./substitutions { Swap }

pub view Welcome() {
  <main class="welcome">
    <div class="pitch">
      <p class="kicker" lang="de">"Betriebsratswahl · Wahlniederschrift"</p>
      <h2>"From the ballot box to a record that shows its working"</h2>
      <p>
        "Enter the lists and the count. The form reconciles the ballots, awards the seats, explains each substitution for the minority gender, and writes the record for you to sign, in German or English."
      </p>
      if state.is_unreadable {
        <p class="alert warning" role="alert">
          "The election that was kept in this browser can’t be read. If you saved a copy, open that."
        </p>
      }
      <div class="row">
        <button class="primary" on.click={state.start(Dossier(Form.blank()), :election)}>
          "Start a new record"
        </button>
        <uploads.FileButton
          accept=".json,application/json"
          multiple={false}
          on.files={for file in value { open_file(file) }}
        >
          <Icon name={icons.folder_open}/>"Open a saved copy"
        </uploads.FileButton>
      </div>
      <p class="muted">
        "Nothing you enter leaves this browser. The form is for list elections (Verhältniswahl), and isn’t legal advice."
      </p>
    </div>
    <Preview/>
    <ul class="promises">
      <li>
        <h3>"Every ballot accounted for"</h3>
        "No seat is awarded until valid and spoiled ballots add up exactly to those cast."
      </li>
      <li>
        <h3>"Nothing rounded"</h3>
        "Quotients are compared as exact fractions, and written out so that anyone can check them."
      </li>
      <li>
        <h3>"Your lots, not ours"</h3>
        "A tie that affects a seat stops the result until the committee records its own drawing."
      </li>
    </ul>
  </main>
}

view Preview() {
  proceedings = proceedings_of(worked_example()) else return
  council = proceedings.council() else return

  <section class="part preview" aria-label="An example">
    <Chamber contest={proceedings.contest} seats={council.seats}/>
    if proceedings.substitutions().last() is some(step) {
      <div class="substitution"><Swap step={step} language={:english}/></div>
    }
    <div class="row">
      <button on.click={state.start(Dossier(worked_example()), :seats)}>
        "Explore this example"
      </button>
      <button on.click={state.start(Dossier(tied_example()), :seats)}>"See a tie"</button>
    </div>
  </section>
}

action open_file(file: File) {
  queue if running

  text = await Files.read_text(file)
  var dossier = read_archive(text else "") else return toasts.show(
    "{Files.name(file)} isn’t an election that this page saved.",
    kind: :error,
  )

  is_altered = dossier.valid_signatures() != dossier.signatures
  if is_altered { dossier.reopen() }
  if state.start(dossier, if dossier.is_locked() { :record } else { :election }) and is_altered {
    toasts.show(
      "This file was altered after it was signed, so its signatures were withdrawn.",
      kind: :warning,
      duration: 0s,
    )
  }
}
