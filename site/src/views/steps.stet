// The row of steps, and whichever of them is open.
import icons { Icon }
import widgets/tabs
import ../form/field { Step }
import ../state
import ./ballots { BallotsStep }
import ./election { ElectionStep }
import ./lists { ListsStep }
import ./record { RecordStep }
import ./seats { SeatsStep }
import ./summary { Summary }

pub view Steps() {
  <main class="desk">
    <tabs.Tabs
      id="steps"
      class="steps"
      aria-label="Steps"
      items={Step.all}
      selected={state.step}
      on.select={state.open_step(value)}
    >
      view label(step) { <StepLabel step={step}/> }
    </tabs.Tabs>
    <tabs.Panel id="steps" class="step">
      match state.step {
        :election => <ElectionStep/>
        :lists => <ListsStep/>
        :ballots => <BallotsStep/>
        :seats => <SeatsStep/>
        :record => <RecordStep/>
      }
      if Step.all.get(Int(state.step) + 1) is some(next) {
        <button class="primary onward" on.click={state.open_step(next)}>
          "Next: {next.title}"<Icon name={icons.arrow_right}/>
        </button>
      }
    </tabs.Panel>
    <Summary/>
  </main>
}

view StepLabel(step: Step) {
  <span class="step-number" class.done={state.is_done(step)} aria-hidden="true">
    if state.is_done(step) { <Icon name={icons.check}/> } else { "{Int(step) + 1}" }
  </span>
  <span class="step-title">
    {step.title}<small lang="de" aria-hidden="true">{step.german}</small>
  </span>
}
