// The screen that retires a board, or returns it to service.
import router
import ../../src/account
import ../../src/bench
import ../../src/boards
import ./changed_notice { ChangedNotice }
import ./layout { Shell }
import ./parts { OnlyFor }

view ServiceScreen(id: Text) at "/boards/{id}/service" in Shell {
  live me = await Server.account.me()
  live on_bench = await Server.bench.open(id)
  var seen_revision = @on_bench.board.revision

  // This is a var, so that the button keeps its meaning if someone else gets there first.
  var is_retiring = not @on_bench.board.is_retired
  live name = @on_bench.board.details.name
  live deed = if @is_retiring { "Retire {@name}" } else { "Return {@name} to service" }

  <title>{@deed}</title>
  <hgroup>
    <h1>"{@deed}?"</h1>
    <p>"A retired board keeps its log, but isn't offered for any build."</p>
  </hgroup>
  <OnlyFor engineers="hardware" is_one={@me.is_hardware}>
    <form
      class="card short-form"
      on.submit={
        seen = changed_notice.seen_at(@seen_revision)
        // allow(unchecked-edit): The only field is a new note, which replaces nothing.
        await Server.boards.set_retired(id, seen, @is_retiring, form)
        router.push("/boards/{id}")
      }
    >
      <div><label>"Why" <textarea name="note"></textarea></label></div>
      <ChangedNotice
        log={@on_bench.log}
        seen_revision={@seen_revision}
        on.read={@seen_revision = value}
      />
      <footer>
        <button type="button" on.click={router.push("/boards/{id}")}>"Cancel"</button>
        <button class="primary">{@deed}</button>
      </footer>
    </form>
  </OnlyFor>
}
