// The screens that add a board and edit its details.
import router
import ../../src/account
import ../../src/bench
import ../../src/boards
import ../../src/records { BoardDetails }
import ./changed_notice { ChangedNotice }
import ./layout { Field, Shell }
import ./parts { OnlyFor }

view NewBoard() at "/boards/new" in Shell {
  live me = await Server.account.me()

  <title>"Add a board"</title>
  <hgroup><h1>"Add a board"</h1><p>"It starts unmodified. Record any work on it next."</p></hgroup>
  <OnlyFor engineers="hardware" is_one={@me.is_hardware}>
    <form
      class="card short-form"
      on.submit={
        id = await Server.boards.add(form)
        router.push("/boards/{id}")
      }
    >
      <BoardFields saved={none}/>
      <footer>
        <button type="button" on.click={router.push("/boards")}>"Cancel"</button>
        <button class="primary">"Add"</button>
      </footer>
    </form>
  </OnlyFor>
}

view EditBoard(id: Text) at "/boards/{id}/edit" in Shell {
  live me = await Server.account.me()
  live on_bench = await Server.bench.open(id)
  live details = @on_bench.board.details
  var seen_revision = @on_bench.board.revision

  <title>"Edit {@details.name}"</title>
  <h1>"Edit " <span class="board-name">{@details.name}</span></h1>
  <OnlyFor engineers="hardware" is_one={@me.is_hardware}>
    <form
      class="card short-form"
      on.submit={
        seen = changed_notice.seen_at(@seen_revision)
        // allow(unchecked-edit): The revision refuses this if the board has changed at all.
        await Server.boards.update(id, seen, form)
        router.push("/boards/{id}")
      }
    >
      <BoardFields saved={@details}/>
      <ChangedNotice
        log={@on_bench.log}
        seen_revision={@seen_revision}
        on.read={@seen_revision = value}
      />
      <footer>
        <button type="button" on.click={router.push("/boards/{id}")}>"Cancel"</button>
        <button class="primary">"Save"</button>
      </footer>
    </form>
  </OnlyFor>
}

// A field follows what's saved until it's typed in, so it won't put back what someone else changed.
view BoardFields(saved: BoardDetails?) {
  <Field
    label="Name"
    name="name"
    value={saved?.name else ""}
    placeholder="As on its label, such as EVT-03"
    required
    autocomplete="off"
  />
  <Field label="Design" name="design" value={saved?.design else ""} placeholder="Such as Rev B"/>
  <Field
    label="Location"
    name="location"
    value={saved?.location else ""}
    placeholder="Where to find it"
  />
}
