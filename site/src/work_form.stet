// The checklist on which a hardware engineer records work, on Record work or on a bench sheet.
import drafts
import editing { Draft }
import widgets/toasts
import ../../share/breaches
import ../../share/fit { Work }
import ../../src/bench { Bench }
import ../../src/boards
import ../../src/labels { Step }
import ./changed_notice { ChangedNotice }
import ./checklist { Mark, tick_for }
import ./keep_reading { KeepReading }
import ./reading { Reading }
import ./reworded_notice { RewordedNotice }
import ./step_views { StepHeading, StepInstructions, StepNotes }
import ./work_draft { ConvertOldDraft, Sitting, draft_name }

// It lists the steps that are `offered`, and any others that have been ticked. A step shows its
// instructions once it's ticked, unless all do. Each screen puts its own warning of lost builds
// `above` the steps that are listed, or `below` the work that's ticked.
pub view WorkForm(
  on_bench: Bench,
  edit so_far: Reading,
  offered: [Step],
  shows_all_instructions: Bool = false,
  above: view(List<Step>),
  below: view(Work),
  on.close,
) {
  var draft = Draft<Sitting>.blank()
  live marks = @draft.marks.value() else panic("only whole marks are added")
  live ticks = checklist.standing_ticks(@marks, on_bench.log)
  live listed = checklist.listed_steps(offered, on_bench.barred + on_bench.steps, @ticks)
  live done = checklist.ticked_work(@listed, @ticks)
  live broken = checklist.breaches_after(@done, on_bench)

  // A tick that someone else's work has ended still counts here, until that work has been read.
  live read_log = on_bench.log.filter(entry => entry.revision <= @so_far.revision)
  live has_ticks = not checklist.standing_ticks(@marks, @read_log).is_empty()

  fn set_tick(step: Step, is_ticked: Bool) {
    mark = Mark { verb: step.verb, number: step.mod.number, revision: on_bench.board.revision }
    @draft.marks.retain(other => other.number.value() != mark.number)
    if is_ticked { @draft.marks.push(Draft.of(mark)) }
  }

  fn save(entered: Sitting) {
    await Server.boards.record_work(on_bench.board.id, @so_far.seen(), @done, entered.remark)
    toasts.show("Saved in the log of {on_bench.board.details.name}.", kind: :success)
  }

  above(@listed)
  <form
    class="long-form"
    edits={edit @draft}
    key={on_bench.board.id}
    on.submit={
      await save(form)
      form.reset()
      on.close()
    }
  >
    <drafts.Autosave name={draft_name}/>
    <ConvertOldDraft draft={edit @draft} so_far={edit @so_far}/>
    <KeepReading
      so_far={edit @so_far}
      has_entries={@has_ticks or @draft.remark.text() != ""}
      kept={@draft.so_far.value()}
      on.keep={@draft.so_far.set(value)}
    />
    <ul class="checklist">
      for step in @listed key "{step.verb.name} {step.mod.number}" {
        is_ticked = @ticks.has(tick_for(step))
        <li>
          <label>
            <input
              type="checkbox"
              aria-label="{step.verb.to_do} M{step.mod.number} {step.mod.title}"
              checked={is_ticked}
              on.change={set_tick(step, checked)}
            />
            <StepHeading step={step}/>
          </label>
          <StepNotes step={step}/>

          // The whole warning may be out of sight, and the work may begin at the tick.
          own = @broken.filter(breach => breach.names(step.mod.number))
          if is_ticked and not own.is_empty() {
            <p class="breach">"The board would be unsound. {breaches.in_words(own)}"</p>
          }
          if is_ticked or shows_all_instructions { <StepInstructions step={step}/> }
          if is_ticked and step.version != @so_far.version_of(step.mod.number) {
            <RewordedNotice
              number={step.mod.number}
              read_version={@so_far.version_of(step.mod.number)}
              to_untick="the step"
              on.confirm={@so_far.confirm(step.mod.number, value)}
            />
          }
        </li>
      }
    </ul>
    if not @broken.is_empty() {
      <p class="alert danger long-form unsound" role="alert">
        "The ticked steps would leave {on_bench.board.details.name} unsound. {breaches.in_words(@broken)}"
      </p>
    }
    below(@done)
    <div>
      <label>
        "Note"
        <textarea
          value={edit @draft.remark}
          placeholder="Anything that the next person should know"
        ></textarea>
      </label>
    </div>
    <ChangedNotice log={on_bench.log} since={@so_far.revision} on.read={@so_far.revision = value}/>
    <footer>
      <button
        type="button"
        on.click={
          form.reset()
          on.close()
        }
      >
        "Cancel"
      </button>
      <button class="primary">"Save to the log"</button>
    </footer>
  </form>
}
