// The screens that define a modification and edit one.
import drafts
import editing { Draft }
import router
import ../../src/account
import ../../src/mod_form { ModForm }
import ../../src/mods { ShownMod }
import ./layout { Field, Shell }
import ./parts { OnlyFor }
import ./relation_picker { RelationPickers }

view NewMod() at "/mods/new" in Shell {
  live me = await Server.account.me()
  live catalog = await Server.mods.list()
  var draft = Draft<ModForm>.blank()

  <title>"Define a modification"</title>
  <h1>"Define a modification"</h1>
  <OnlyFor engineers="hardware" is_one={@me.is_hardware}>
    <form
      class="long-form"
      edits={edit @draft}
      key={"new"}
      on.submit={
        number = await Server.mods.define(form)
        router.push("/mods/{number}")
      }
    >
      <drafts.Autosave name="mod"/>
      <ModFields others={@catalog} details={edit @draft}/>
      <footer>
        <button
          type="button"
          on.click={
            form.reset()
            router.push("/mods")
          }
        >
          "Cancel"
        </button>
        <button class="primary">"Define"</button>
      </footer>
    </form>
  </OnlyFor>
}

view EditMod(number: Int) at "/mods/{number}/edit" in Shell {
  live me = await Server.account.me()
  live mod = await Server.mods.one(number)
  live catalog = await Server.mods.list()
  var draft = Draft.of(@mod.details)

  <title>"Edit M{number}"</title>
  <hgroup>
    <h1>"Edit M{number}"</h1>
    <p>
      "Its earlier wordings are kept, and boards that have it will still count as having it. If the circuit is different, define a new modification."
    </p>
  </hgroup>
  <OnlyFor engineers="hardware" is_one={@me.is_hardware}>
    <form
      class="long-form"
      edits={edit @draft}
      key={number}
      on.submit={
        await Server.mods.update(number, form)
        router.push("/mods/{number}")
      }
    >
      <drafts.Autosave name="mod"/>
      <ModFields others={@catalog.filter(other => other.number != number)} details={edit @draft}/>
      <footer>
        <button
          type="button"
          on.click={
            form.reset()
            router.push("/mods/{number}")
          }
        >
          "Cancel"
        </button>
        <button class="primary">"Save"</button>
      </footer>
    </form>
  </OnlyFor>
}

view ModFields(others: [ShownMod], edit details: Draft<ModForm>) {
  live is_undoable = @details.is_permanent.value() != true

  <Field label="Title" value={edit @details.title} placeholder="Swap UART TX and RX" required/>
  <div><label>"What it's for" <textarea value={edit @details.reason}></textarea></label></div>
  <div class="columns">
    <div class="card stack">
      <TallField label="How to apply it" value={edit @details.apply.instructions} required/>
      <Field
        label="Minutes to apply"
        inputmode="numeric"
        value={edit @details.apply.minutes}
        required
      />
    </div>
    <div class="card stack">
      <TallField
        label="How to undo it"
        value={edit @details.undo.instructions}
        required={@is_undoable}
      />
      <Field
        label="Minutes to undo"
        inputmode="numeric"
        value={edit @details.undo.minutes}
        required={@is_undoable}
      />
    </div>
  </div>
  <div class="stack permanence">
    <label><input type="checkbox" checked={edit @details.is_permanent}/> "Permanent"</label>
    <small class="muted">
      "It can't be undone, so it needs no undo instructions or minutes. Any that it has are kept."
    </small>
  </div>
  <RelationPickers
    others={others}
    built_on={edit @details.built_on}
    clashes={edit @details.clashes}
  />
}

view TallField(label: Str, ...textarea) {
  <div><label>{label} <textarea class="tall" ...></textarea></label></div>
}
