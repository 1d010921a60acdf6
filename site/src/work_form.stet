// The checklist on which a hardware engineer records work.
import widgets/toasts
import ../../share/fit { Verb, Work }
import ../../src/bench { Bench }
import ../../src/boards
import ../../src/labels { Step }
import ../../src/matching
import ./changed_notice { ChangedNotice }
import ./parts { ModNumber }
import ./words

// A tick has its verb, so that it can't turn from Apply to Undo when someone else changes the
// board.
type Tick = (Verb, Int)

fn tick_for(step: Step) -> Tick { (step.verb, step.mod.number) }

fn work_of(steps: [Step]) -> Work {
  Work { undo: numbers_with(steps, :undo), apply: numbers_with(steps, :apply) }
}

fn numbers_with(steps: [Step], verb: Verb) -> Set<Int> {
  Set.of(steps.filter(step => step.verb == verb).map(step => step.mod.number))
}

// With `needed`, it lists only those steps, and any that have been ticked.
pub view WorkForm(on_bench: Bench, edit seen_revision: Int, needed: Work? = none, on.close) {
  var ticks: List<Tick> = []
  live done = work_of(on_bench.steps.filter(step => @ticks.has(tick_for(step))))

  fn set_tick(tick: Tick, is_ticked: Bool) {
    @ticks.retain(other => other != tick)
    if is_ticked { @ticks.push(tick) }
  }

  <form
    class="long-form"
    on.submit={
      // allow(unchecked-edit): The only named field is a new note, which replaces nothing.
      await Server.boards.record_work(on_bench.board.id, @seen_revision, @done, form)
      toasts.show("Saved in the log of {on_bench.board.details.name}.", kind: :success)
      on.close()
    }
  >
    <ul class="checklist">
      for step in on_bench.steps key "{step.verb.name} {step.mod.number}" {
        is_ticked = @ticks.has(tick_for(step))
        is_open = is_ticked or needed?.includes(step.verb, step.mod.number) == true
        if needed is not none and not is_open { continue }
        <li>
          <label>
            <input
              type="checkbox"
              aria-label="{step.verb.to_do} M{step.mod.number} {step.mod.title}"
              checked={is_ticked}
              on.change={set_tick(tick_for(step), checked)}
            />
            <StepHeading step={step}/>
          </label>
          if is_open { <p class="prose">{step.procedure.instructions}</p> }
        </li>
      }
    </ul>
    if needed is none { <LostBuilds board_id={on_bench.board.id} work={@done}/> }
    <div>
      <label>
        "Note"
        <textarea name="note" placeholder="Anything that the next person should know"></textarea>
      </label>
    </div>
    <ChangedNotice log={on_bench.log} seen_revision={edit @seen_revision}/>
    <footer>
      <button type="button" on.click={on.close()}>"Cancel"</button>
      <button class="primary">"Save to the log"</button>
    </footer>
  </form>
}

pub view LostBuilds(board_id: Text, work: Work) {
  live lost = Server.matching.builds_lost(board_id, work)

  if @lost is some(titles) and not titles.is_empty() {
    <p class="alert warning long-form lost">
      "After this work, the board will no longer run {titles.join(" or ")}."
    </p>
  }
}

pub view StepHeading(step: Step) {
  <span class="step">
    <span class="verb {step.verb.name}">{step.verb.to_do}</span>
    <ModNumber number={step.mod.number}/>
    <span class="title">{step.mod.title}</span>
    <span class="muted">{words.duration(step.procedure.minutes)}</span>
  </span>
}
