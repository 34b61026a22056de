// The election that's being written up. It's saved in this browser at every change.
import json { Json }
import locale
import router
import storage
import time
import widgets/dialog
import widgets/toasts
import ./form/corrections { names_of }
import ./form/declines { aftermath_of }
import ./form/dossier { Dossier, is_before_count }
import ./form/drawings { proceedings_of }
import ./form/field { Field, Step }
import ./form/final { situation_of }
import ./form/form { Form }
import ./form/review { Problem, review }
import ./form/rows { NewRows, add_rows }
import ./report/words { date_text }
import ./rules/candidates { Candidate }
import ./rules/selection { Draw }
import ./undo

// What has been entered about a tie, until the drawing is recorded. `decline` is the position of
// the decline that it's for, if it isn't for the record.
pub data DrawingDraft is Json {
  draw: Draw,
  decline: Size? = none,
  drawn_by: Text = "",
  method: Text = "",
}

// What has been typed about a decline, until it's entered. Its date is today's until one is given.
pub data DeclineDraft is Json { name: Text = "", date: Text? = none }

// What has been typed about a correction, until it's entered.
pub data CorrectionDraft is Json { name: Text = "", new_name: Text = "" }

// There's no dossier until someone starts one.
data Saved is Json {
  dossier: Dossier? = none,
  drawing_draft: DrawingDraft? = none,
  decline_draft: DeclineDraft = DeclineDraft {},
  correction_draft: CorrectionDraft = CorrectionDraft {},
}

// Only `:unsent` outlasts a crash. An Undo that was on offer may not fit what another tab has
// saved.
live store =
  storage.slot("election", Saved {}, area: :unsent, on.outside_change: undo.cancel_offers())

// Earlier versions of the page kept the election in `:local`. It waits there while another is open.
task take_over_earlier_election {
  text = Storage.get(:local, "election") else return
  if @is_started or @is_unreadable { return }
  if Storage.set(:unsent, "election", text) { _ = Storage.set(:local, "election", none) }
}

// It's the date where the committee is, and moves on while the page stays open.
pub var today = read_today()

fn read_today() -> time.Date {
  locale.local_date(Clock.now()) else panic("today has a date")
}

task follow_the_date {
  loop {
    await sleep(1m)
    @today = read_today()
  }
}

pub live is_started = @store.value.dossier is not none
pub live is_unreadable = @store.is_unreadable
pub live dossier = @store.value.dossier else Dossier(Form.blank())
pub live form = @dossier.form
pub live is_locked = @dossier.is_locked()
pub live is_signed = @dossier.is_signed()
pub live signatures = @dossier.valid_signatures()
pub live drawing_draft = @store.value.drawing_draft
pub live decline_draft = @store.value.decline_draft
pub live correction_draft = @store.value.correction_draft
live reviewed = review(@form)
pub live figures = @reviewed.figures
pub live is_too_early = is_before_count(@form, @today)

pub live problems = if @is_too_early and @form.counted_on is some(day) {
  [too_early(day)] + @reviewed.problems
} else {
  @reviewed.problems
}

pub live proceedings = proceedings_of(@form)

// Declines and corrections apply only while the record is signed.
live aftermath = if @is_signed { aftermath_of(@form, @dossier.declines) } else { none }
live corrections = @dossier.corrections
pub live names = if @is_signed { names_of(@form, @corrections) } else { none }

// The last step and its papers are drawn from this.
pub live situation = if @aftermath is some(aftermath) and @names is some(names) {
  situation_of(@form, @dossier.declines, aftermath, names)
} else {
  none
}

fn too_early(day: time.Date) -> Problem {
  Problem {
    field: :counted_on,
    message: "The count is dated {date_text(day, :english)}, which is after today. Nobody can sign before that day.",
  }
}

// The open step is kept in the address, so that Back and a reload work as they do elsewhere.
pub live step = Step.from_name(router.query("step") else "") else :election

pub fn open_step(step: Step) {
  router.push("?step={step.name}")
  Window.scroll_to("masthead")
}

pub action go_to(field: Field) {
  restart if running

  if @step != field.step() { open_step(field.step()) }
  await next_draw()
  Window.focus(field.id())
}

pub fn is_done(step: Step) -> Bool {
  match step {
    :seats => @proceedings?.council() is not none
    :record => @is_signed
    :council => @situation?.council is not none
    else => not @problems.any(problem => problem.field.step() == step)
  }
}

// Returns false if there's an election already, which another tab may have started just now.
pub fn start(dossier: Dossier, step: Step) -> ignorable Bool {
  is_free = @store.change(saved => {
    if saved.dossier is not none { return false }
    saved.dossier = dossier
    true
  })

  if is_free {
    open_step(step)
  } else {
    toasts.show("An election is already open in this browser. Close it first.", kind: :warning)
  }

  is_free
}

// Asks before something is lost. A yes counts only for the election as it stood at the question.
pub fn confirm(question: Str, detail: Str, accept: Str) -> Bool {
  asked_about = copy @store.value.dossier
  if not await dialog.confirm(question, detail: detail, accept: accept, is_destructive: true) {
    return false
  }

  is_as_asked(asked_about)
}

// Says so, and returns false, if the election has changed since a question about it.
pub fn is_as_asked(asked_about: Dossier?) -> Bool {
  @store.read_again()
  if @store.value.dossier == asked_about { return true }
  say_it_changed()
  false
}

// The same, for a change that this tab hasn't heard of.
pub fn is_up_to_date() -> Bool { is_as_asked(copy @store.value.dossier) }

fn say_it_changed() {
  toasts.show("The election changed meanwhile, so nothing was done.", kind: :warning)
}

// It erases only the election that this tab shows.
pub fn close() {
  undo.cancel_offers()
  shown = copy @store.value.dossier
  @store.change(saved => if saved.dossier == shown { saved = Saved {} })
}

pub fn change(make_change: pure fn(edit Form)) {
  revise(dossier => {
    var revised = copy dossier.form
    make_change(edit revised)
    dossier.revise(revised)
  })
}

pub fn add(rows: NewRows) -> ignorable Bool { revise(dossier => add_rows(edit dossier, rows)) }

// Says so, and returns false, if the form is locked.
fn revise(make_change: pure fn(edit Dossier) -> Bool) -> ignorable Bool {
  is_changed = change_dossier(make_change)
  if not is_changed {
    toasts.show("The form is locked, so nothing was changed.", kind: :warning)
  }

  is_changed
}

pub fn keep_drawing_draft(draft: DrawingDraft?) {
  @store.change(saved => saved.drawing_draft = draft)
}

pub fn sign(member: Int, code: Str) -> Bool {
  signed_on = read_today()
  change_dossier(dossier => dossier.sign(member, code, signed_on))
}

pub fn keep_decline_draft(draft: DeclineDraft) {
  @store.change(saved => saved.decline_draft = draft)
}

pub fn decline(person: Candidate, declined_on: time.Date) -> Bool {
  entered_on = read_today()
  change_addenda(dossier => dossier.decline(person, declined_on, entered_on))
}

pub fn keep_correction_draft(draft: CorrectionDraft) {
  @store.change(saved => saved.correction_draft = draft)
}

// It changes only the election that this tab shows, since people and declines are known by
// position.
pub fn change_addenda(make_change: pure fn(edit Dossier) -> Bool) -> ignorable Bool {
  shown = copy @dossier
  is_changed = change_dossier(dossier => dossier == shown and make_change(edit dossier))
  if not is_changed { say_it_changed() }
  is_changed
}

pub fn reopen() {
  @store.change(saved => if edit saved.dossier is some(dossier) { dossier.reopen() })
}

fn change_dossier(make_change: pure fn(edit Dossier) -> Bool) -> Bool {
  @store.change(saved => edit saved.dossier is some(dossier) and make_change(edit dossier))
}

// What's wrong with what was typed in a field. Being empty doesn't count.
pub fn mistake_in(field: Field) -> Text? {
  @problems.first_where(problem => problem.field == field and not problem.is_empty)?.message
}
