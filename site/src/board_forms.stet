// The screens that add a board and edit its details.
import drafts
import editing { Draft }
import router
import ../../src/account
import ../../src/bench
import ../../src/boards
import ../../src/records { BoardDetails }
import ./changed_notice { ChangedNotice }
import ./layout { Field, Shell }
import ./parts { OnlyFor }
import ./reading { Reading }

view NewBoard() at "/boards/new" in Shell {
  live me = await Server.account.me()
  var draft = Draft<BoardDetails>.blank()

  <title>"Add a board"</title>
  <hgroup><h1>"Add a board"</h1><p>"It starts unmodified. Record any work on it next."</p></hgroup>
  <OnlyFor engineers="hardware" is_one={@me.is_hardware}>
    <form
      class="card short-form"
      edits={edit @draft}
      key={"new"}
      on.submit={
        id = await Server.boards.add(form)
        router.push("/boards/{id}")
      }
    >
      <BoardFields details={edit @draft}/>
      <footer>
        <button type="button" on.click={router.push("/boards")}>"Cancel"</button>
        <button class="primary">"Add"</button>
      </footer>
    </form>
  </OnlyFor>
}

// If someone else saves the same text while the form is closed, the typing can't be seen, but comes
// back if they change that field again. So a form that opens with no difference keeps its `so_far`.
data Correction { details: BoardDetails, so_far: Reading? = none }

// A field follows what's saved until it's typed in, so it won't put back what someone else changed.
view EditBoard(id: Text) at "/boards/{id}/edit" in Shell {
  live me = await Server.account.me()
  live on_bench = await Server.bench.open(id)
  live details = @on_bench.board.details
  var so_far = Reading(@on_bench)

  // allow(unchecked-edit): The revision refuses this if the board has changed at all.
  var draft = Draft.of(Correction { details: @details })

  // What was saved when the typing began, unless that was on an earlier visit.
  var typed_over: BoardDetails? = none
  live differs = @draft.details.value() != @details
  var has_differed = false

  task follow_fields {
    restart on @differs, @draft.so_far.is_on()

    // Someone else's change only reaches the fields after the draw that brings it.
    await next_draw()

    // Typing is over if it stops differing while the form is open, as at "Use theirs".
    if @has_differed and not @differs { @draft.so_far.set(none) }
    @has_differed = @differs

    // An earlier release could leave typing with no Reading. Nothing then counts as read.
    if @differs and not @draft.so_far.is_on() and drafts.exists("board") {
      @so_far.revision = 0
      @draft.so_far.set(@so_far)
    }
  }

  fn save(entered: Correction) {
    await Server.boards.update(id, @so_far.seen(), entered.details)
  }

  <title>"Edit {@details.name}"</title>
  <h1>"Edit " <span class="board-name">{@details.name}</span></h1>
  <OnlyFor engineers="hardware" is_one={@me.is_hardware}>
    <form
      class="card short-form"
      edits={edit @draft}
      key={id}
      on.input={
        if @differs {
          if not @draft.so_far.is_on() { @typed_over = @details }
          @draft.so_far.set(@so_far)
        } else if @typed_over != @details {
          // Only a reset erases typing that has been matched. It also moves the caret.
          form.reset()
        }
      }
      on.submit={
        await save(form)
        form.reset()
        router.push("/boards/{id}")
      }
    >
      <drafts.Autosave name="board"/>
      <BoardFields details={edit @draft.details}/>
      <ChangedNotice
        log={@on_bench.log}
        so_far={edit @so_far}
        kept={edit @draft.so_far}
        has_entries={@draft.so_far.is_on()}
      />
      <footer>
        <button
          type="button"
          on.click={
            form.reset()
            router.push("/boards/{id}")
          }
        >
          "Cancel"
        </button>
        <button class="primary">"Save"</button>
      </footer>
    </form>
  </OnlyFor>
}

view BoardFields(edit details: Draft<BoardDetails>) {
  <Field
    label="Name"
    value={edit @details.name}
    placeholder="As on its label, such as EVT-03"
    required
    autocomplete="off"
  />
  <Field label="Design" value={edit @details.design} placeholder="Such as Rev B"/>
  <Field label="Location" value={edit @details.location} placeholder="Where to find it"/>
}
