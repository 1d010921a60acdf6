// The checklist on which a hardware engineer applies one modification to several boards.
import drafts
import editing { Draft }
import router
import widgets/toasts
import ../../share/breaches
import ../../src/account
import ../../src/bench
import ../../src/bench { Batch, Candidate }
import ../../src/boards
import ../../src/history
import ../../src/records { Note }
import ./batch_reading { BatchReading, BoardMark }
import ./changed_notice { ChangedNotice }
import ./keep_reading { KeepReading }
import ./layout { Shell }
import ./parts { ModNumber, OnlyFor }
import ./reworded_notice { RewordedNotice }
import ./step_views { StepHeading, StepInstructions, StepNotes }

// What has been entered and not yet saved, which outlasts a reload.
data Sitting { marks: List<BoardMark> = [], note: Note = "", so_far: BatchReading? = none }

view BatchScreen(number: Int) at "/mods/{number}/apply" in Shell {
  live me = await Server.account.me()
  live batch = await Server.bench.batch(number)
  var so_far = BatchReading(@batch)

  <title>"Apply M{number} to boards"</title>
  <hgroup>
    <h1>"Apply " <ModNumber number={number}/> " to boards"</h1>
    <p>"Tick each board that you've done. Either they're all logged, or none is."</p>
  </hgroup>
  <OnlyFor engineers="hardware" is_one={@me.is_hardware}>
    <div class="card stack long-form batch-step">
      <StepHeading step={@batch.step}/>
      <StepNotes step={@batch.step}/>
      <StepInstructions step={@batch.step}/>
    </div>
    <BatchForm batch={@batch} so_far={edit @so_far} on.close={router.push("/mods/{number}")}/>
  </OnlyFor>
}

view BatchForm(batch: Batch, edit so_far: BatchReading, on.close) {
  var draft = Draft<Sitting>.blank()
  live number = batch.step.mod.number
  live marks = @draft.marks.value() else panic("only whole marks are added")
  live to_send = batch.boards.filter(board => @so_far.sends(board, @marks)).map(board => board.id)
  live listed = batch.boards.filter(board => board.is_offered or @to_send.has(board.id))
  live has_entries = not @to_send.is_empty() or @draft.note.text() != ""

  fn set_tick(board: Candidate, is_ticked: Bool) {
    @draft.marks.retain(other => other.id.text() != board.id)
    if is_ticked {
      @draft.marks.push(Draft.of(BoardMark { id: board.id, revision: board.revision }))
    }
  }

  fn save(entered: Sitting) {
    count = @to_send.size
    await Server.boards.apply_to_each(@number, @so_far.seen(@number, @to_send), entered.note)
    toasts.show("Logged M{@number} on {count.with_noun("board", "boards")}.", kind: :success)
  }

  <form
    class="long-form"
    edits={edit @draft}
    key={@number}
    on.submit={
      await save(form)
      form.reset()
      on.close()
    }
  >
    <drafts.Autosave name="batch"/>
    <KeepReading
      so_far={edit @so_far}
      has_entries={@has_entries}
      kept={@draft.so_far.value()}
      on.keep={@draft.so_far.set(value)}
    />
    if batch.boards.all(board => board.is_retired) {
      <p class="alert">"There are no boards in service."</p>
    } else if not batch.boards.any(board => board.is_offered) {
      <p class="alert success">"Every board in service has M{@number}."</p>
    }
    if not @listed.is_empty() {
      <ul class="checklist">
        for board in @listed {
          <li>
            <BoardTick
              board={board}
              number={@number}
              is_ticked={batch_reading.is_ticked(board, @marks)}
              on.tick={set_tick(board, value)}
            />
            if @to_send.has(board.id) and board.revision > @so_far.revision_of(board.id) {
              <BoardNews board={board} so_far={edit @so_far}/>
            }
          </li>
        }
      </ul>
    }
    if not @to_send.is_empty() and batch.step.version != @so_far.version {
      <RewordedNotice
        number={@number}
        read_version={@so_far.version}
        to_untick="those boards"
        on.confirm={@so_far.version = value}
      />
    }

    // A note isn't lost if someone else does the last board meanwhile.
    can_enter = @has_entries or not @listed.is_empty()
    if can_enter {
      <div>
        <label>
          "Note"
          <textarea
            value={edit @draft.note}
            placeholder="Goes in each ticked board's log"
          ></textarea>
        </label>
      </div>
    }
    <footer>
      <button
        type="button"
        on.click={
          form.reset()
          on.close()
        }
      >
        "Cancel"
      </button>
      if can_enter { <button class="primary">"Save"</button> }
    </footer>
  </form>
}

// A board that has stopped being offered is only listed if it had been ticked.
view BoardTick(board: Candidate, number: Int, is_ticked: Bool, on.tick: Bool) {
  <label>
    <input
      type="checkbox"
      checked={is_ticked}
      disabled={not is_ticked and not board.is_offered}
      on.change={on.tick(checked)}
    />
    <span class="step board-name">{board.name}</span>
  </label>
  if not board.breaches.is_empty() {
    <p class="unsound">"M{number} would leave it unsound. {breaches.in_words(board.breaches)}"</p>
  }
  if is_ticked and board.is_retired {
    <p class="caution">
      "It's now retired, so it can't take M{number}. Untick it to save the rest."
    </p>
  } else if is_ticked and not board.lost.is_empty() {
    <p class="caution lost">"It would stop running {board.lost.join(" and ")}."</p>
  }
}

view BoardNews(board: Candidate, edit so_far: BatchReading) {
  live log = Server.history.of_board(board.id)

  if @log is some(entries) {
    <ChangedNotice
      log={entries}
      since={@so_far.revision_of(board.id)}
      board_name={board.name}
      on.read={@so_far.read_through(board.id, value)}
    />
  }
}
