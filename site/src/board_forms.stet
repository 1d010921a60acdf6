// The screens that add a board and edit its details.
import drafts
import editing { Draft }
import router
import ../../src/account
import ../../src/bench
import ../../src/boards
import ../../src/records { BoardDetails }
import ./changed_notice { ChangedNotice }
import ./keep_reading { KeepReading }
import ./layout { Field, Shell }
import ./parts { OnlyFor }
import ./reading { Reading }

view NewBoard() at "/boards/new" in Shell {
  live me = await Server.account.me()
  var draft = Draft<BoardDetails>.blank()

  <title>"Add a board"</title>
  <hgroup><h1>"Add a board"</h1><p>"It starts unmodified. Record any work on it next."</p></hgroup>
  <OnlyFor engineers="hardware" is_one={@me.is_hardware}>
    <form
      class="card short-form"
      edits={edit @draft}
      key={"new"}
      on.submit={
        id = await Server.boards.add(form)
        router.push("/boards/{id}")
      }
    >
      <BoardFields details={edit @draft}/>
      <footer>
        <button type="button" on.click={router.push("/boards")}>"Cancel"</button>
        <button class="primary">"Add"</button>
      </footer>
    </form>
  </OnlyFor>
}

data Correction { details: BoardDetails, so_far: Reading? = none }

// A field follows what's saved until it's typed in, so it won't put back what someone else changed.
view EditBoard(id: Text) at "/boards/{id}/edit" in Shell {
  live me = await Server.account.me()
  live on_bench = await Server.bench.open(id)
  live details = @on_bench.board.details
  var so_far = Reading(@on_bench)

  // allow(unchecked-edit): The revision refuses this if the board has changed at all.
  var draft = Draft.of(Correction { details: @details })
  live differs = @draft.details.value() != @details

  // Typing ends if the fields stop differing while the form is open, as at "Use theirs". If someone
  // else saves the same text while it's closed, the typing is only hidden, until they change that
  // field again.
  var is_typing = false

  // What was saved when the typing began, unless that was on an earlier visit.
  var typed_over: BoardDetails? = none

  task follow_fields {
    restart on @differs, @draft.so_far.is_on()

    // Someone else's change only reaches the fields after the draw that brings it.
    await next_draw()

    // An earlier release could leave typing with no Reading. Nothing then counts as read.
    if @differs and not @draft.so_far.is_on() and drafts.exists("board") { @so_far.revision = 0 }
    @is_typing = @differs
  }

  // This doesn't wait for `KeepReading`. If a keystroke changed only its field, Back would type it
  // in again, under a new Reading, even after the typing had ended (stet doc WEB.typing).
  fn begin_typing() {
    if not @draft.so_far.is_on() { @typed_over = @details }
    @draft.so_far.set(@so_far)
  }

  fn save(entered: Correction) {
    await Server.boards.update(id, @so_far.seen(), entered.details)
  }

  <title>"Edit {@details.name}"</title>
  <h1>"Edit " <span class="board-name">{@details.name}</span></h1>
  <OnlyFor engineers="hardware" is_one={@me.is_hardware}>
    <form
      class="card short-form"
      edits={edit @draft}
      key={id}
      on.input={
        if @differs {
          begin_typing()
        } else if @typed_over != @details {
          // Only a reset erases typing that's hidden. It also moves the caret.
          form.reset()
        }
      }
      on.submit={
        await save(form)
        form.reset()
        router.push("/boards/{id}")
      }
    >
      <drafts.Autosave name="board"/>
      <KeepReading
        so_far={edit @so_far}
        has_entries={@is_typing}
        kept={@draft.so_far.value()}
        on.keep={@draft.so_far.set(value)}
      />
      <BoardFields details={edit @draft.details}/>
      <ChangedNotice
        log={@on_bench.log}
        since={@so_far.revision}
        on.read={@so_far.revision = value}
      />
      <footer>
        <button
          type="button"
          on.click={
            form.reset()
            router.push("/boards/{id}")
          }
        >
          "Cancel"
        </button>
        <button class="primary">"Save"</button>
      </footer>
    </form>
  </OnlyFor>
}

view BoardFields(edit details: Draft<BoardDetails>) {
  <Field
    label="Name"
    value={edit @details.name}
    placeholder="As on its label, such as EVT-03"
    required
    autocomplete="off"
  />
  <Field label="Design" value={edit @details.design} placeholder="Such as Rev B"/>
  <Field label="Location" value={edit @details.location} placeholder="Where to find it"/>
}
