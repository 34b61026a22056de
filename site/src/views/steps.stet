// The row of steps, and whichever of them is open.
import icons { Icon }
import widgets/tabs
import ../form/field { Step }
import ../state
import ./ballots { BallotsStep }
import ./election { ElectionStep }
import ./final_council { CouncilStep, PresentSummary }
import ./lists { ListsStep }
import ./record { RecordStep }
import ./seats { SeatsStep }
import ./signing { LockNotice, Signing }
import ./summary { Summary }

pub view Steps() {
  <main class="desk">
    <tabs.Tabs
      id="steps"
      class="steps"
      aria-label="Steps"
      items={Step.all}
      selected={state.step}
      on.select={state.open_step(value)}
    >
      view label(step) { <StepLabel step={step}/> }
    </tabs.Tabs>
    <tabs.Panel id="steps" class="step">
      if state.is_locked { <LockNotice/> }
      match state.step {
        :election => <Lockable><ElectionStep/></Lockable>
        :lists => <Lockable><ListsStep/></Lockable>
        :ballots => <Lockable><BallotsStep/></Lockable>
        :seats => <Lockable><SeatsStep/></Lockable>
        :record => <RecordStep/>
        :council => <CouncilStep/>
      }
      if Step.all.get(Int(state.step) + 1) is some(next) {
        <button class="primary onward" on.click={state.open_step(next)}>
          "Next: {next.title}"<Icon name={icons.arrow_right}/>
        </button>
      }
    </tabs.Panel>
    match state.step {
      :record if state.is_done(:seats) => <Signing/>
      :council => <PresentSummary/>
      else => <Summary/>
    }
  </main>
}

view StepLabel(step: Step) {
  <span class="step-number" class.done={state.is_done(step)} aria-hidden="true">
    if state.is_done(step) { <Icon name={icons.check}/> } else { "{Int(step) + 1}" }
  </span>
  <span class="step-title">
    {step.title}<small lang="de" aria-hidden="true">{step.german}</small>
  </span>
}

view Lockable(children: view()) {
  <fieldset class="step" disabled={state.is_locked}>children()</fieldset>
}
