// The screen that adds a board.
import router
import ../../src/account
import ../../src/boards
import ../../src/records { BoardDetails }
import ./layout { Field, Shell }
import ./parts { OnlyFor }

view NewBoard() at "/boards/new" in Shell {
  live me = await Server.account.me()

  <title>"Add a board"</title>
  <hgroup><h1>"Add a board"</h1><p>"It starts unmodified. Record any work on it next."</p></hgroup>
  <OnlyFor engineers="hardware" is_one={@me.is_hardware}>
    <form
      class="card short-form"
      on.submit={
        id = await Server.boards.add(form)
        router.push("/boards/{id}")
      }
    >
      <BoardFields saved={none}/>
      <footer>
        <button type="button" on.click={router.push("/boards")}>"Cancel"</button>
        <button class="primary">"Add"</button>
      </footer>
    </form>
  </OnlyFor>
}

view BoardFields(saved: BoardDetails?) {
  <Field
    label="Name"
    name="name"
    value={saved?.name else ""}
    placeholder="As on its label, such as EVT-03"
    required
    autocomplete="off"
  />
  <Field label="Design" name="design" value={saved?.design else ""} placeholder="Such as Rev B"/>
  <Field
    label="Location"
    name="location"
    value={saved?.location else ""}
    placeholder="Where to find it"
  />
}
