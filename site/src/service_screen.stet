// The screen that retires a board, or returns it to service.
import drafts
import editing { Draft }
import router
import ../../src/account
import ../../src/bench
import ../../src/boards
import ../../src/records { Note }
import ./changed_notice { ChangedNotice }
import ./keep_reading { KeepReading }
import ./layout { Shell }
import ./parts { OnlyFor }
import ./reading { Reading }

data Reason { note: Note = "", so_far: Reading? = none }

view ServiceScreen(id: Text) at "/boards/{id}/service" in Shell {
  live me = await Server.account.me()
  live on_bench = await Server.bench.open(id)
  var so_far = Reading(@on_bench)
  var draft = Draft<Reason>.blank()
  live name = @on_bench.board.details.name
  live deed = if @so_far.was_retired { "Return {@name} to service" } else { "Retire {@name}" }

  fn save(entered: Reason) {
    await Server.boards.set_retired(id, @so_far.seen(), not @so_far.was_retired, entered.note)
  }

  <title>{@deed}</title>
  <hgroup>
    <h1>"{@deed}?"</h1>
    <p>"A retired board keeps its log, but isn't offered for any build."</p>
  </hgroup>
  <OnlyFor engineers="hardware" is_one={@me.is_hardware}>
    <form
      class="card short-form"
      edits={edit @draft}
      key={id}
      on.submit={
        await save(form)
        form.reset()
        router.push("/boards/{id}")
      }
    >
      <drafts.Autosave name="service"/>
      <KeepReading
        so_far={edit @so_far}
        has_entries={@draft.note.text() != ""}
        kept={@draft.so_far.value()}
        on.keep={@draft.so_far.set(value)}
      />
      <div><label>"Why" <textarea value={edit @draft.note}></textarea></label></div>
      <ChangedNotice
        log={@on_bench.log}
        since={@so_far.revision}
        on.read={@so_far.revision = value}
      />
      <footer>
        <button
          type="button"
          on.click={
            form.reset()
            router.push("/boards/{id}")
          }
        >
          "Cancel"
        </button>
        <button class="primary">{@deed}</button>
      </footer>
    </form>
  </OnlyFor>
}
