// The parts of a step, as every checklist and bench sheet draws them.
import ../../src/labels { Step }
import ./parts { ModNumber }
import ./words

pub view StepHeading(step: Step) {
  <span class="step">
    <span class="verb {step.verb.name}">{step.verb.to_do}</span>
    <ModNumber number={step.mod.number}/>
    <span class="title">{step.mod.title}</span>
    if step.procedure is some(procedure) {
      <span class="muted">{words.duration(procedure.minutes)}</span>
    }
  </span>
}

pub view StepNotes(step: Step) {
  if step.reason is some(why) { <p class="reason">{words.reason(why)}</p> }
  if words.caution(step.verb, step.is_permanent) is some(caution) {
    <p class="caution">{caution}</p>
  }
}

pub view StepInstructions(step: Step) {
  if step.procedure is some(procedure) { <p class="prose">{procedure.instructions}</p> }
}
