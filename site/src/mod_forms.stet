// The screens that define a modification and edit one.
import editing { Draft }
import router
import ../../src/account
import ../../src/mod_form { ModForm }
import ../../src/mods
import ../../src/records { Procedure }
import ./layout { Field, Shell }
import ./parts { OnlyFor }

view NewMod() at "/mods/new" in Shell {
  live me = await Server.account.me()
  var draft = Draft<ModForm>.blank()

  <title>"Define a modification"</title>
  <h1>"Define a modification"</h1>
  <OnlyFor engineers="hardware" is_one={@me.is_hardware}>
    <form
      class="long-form"
      edits={edit @draft}
      key={"new"}
      on.submit={
        number = await Server.mods.define(form)
        router.push("/mods/{number}")
      }
    >
      <ModFields details={edit @draft}/>
      <footer>
        <button type="button" on.click={router.push("/mods")}>"Cancel"</button>
        <button class="primary">"Define"</button>
      </footer>
    </form>
  </OnlyFor>
}

view EditMod(number: Int) at "/mods/{number}/edit" in Shell {
  live me = await Server.account.me()
  live mod = await Server.mods.one(number)
  var draft = Draft.of(@mod.details)

  <title>"Edit M{number}"</title>
  <hgroup>
    <h1>"Edit M{number}"</h1>
    <p>
      "Its earlier wordings are kept, and boards that have it will still count as having it. If the circuit is different, define a new modification."
    </p>
  </hgroup>
  <OnlyFor engineers="hardware" is_one={@me.is_hardware}>
    <form
      class="long-form"
      edits={edit @draft}
      key={number}
      on.submit={
        await Server.mods.update(number, form)
        router.push("/mods/{number}")
      }
    >
      <ModFields details={edit @draft}/>
      <footer>
        <button type="button" on.click={router.push("/mods/{number}")}>"Cancel"</button>
        <button class="primary">"Save"</button>
      </footer>
    </form>
  </OnlyFor>
}

view ModFields(edit details: Draft<ModForm>) {
  <Field label="Title" value={edit @details.title} placeholder="Swap UART TX and RX" required/>
  <div><label>"What it's for" <textarea value={edit @details.reason}></textarea></label></div>
  <div class="columns">
    <ProcedureFields verb="apply" procedure={edit @details.apply}/>
    <ProcedureFields verb="undo" procedure={edit @details.undo}/>
  </div>
}

view ProcedureFields(verb: Str, edit procedure: Draft<Procedure>) {
  <div class="card stack">
    <div>
      <label>
        "How to {verb} it"
        <textarea class="tall" value={edit @procedure.instructions} required></textarea>
      </label>
    </div>
    <Field label="Minutes to {verb}" inputmode="numeric" value={edit @procedure.minutes} required/>
  </div>
}
