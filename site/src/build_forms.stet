// The screens that register a build and edit one.
import drafts
import editing { Draft }
import router
import ../../src/account
import ../../src/build_form { BuildForm, Need }
import ../../src/builds
import ../../src/mods { ShownMod }
import ./layout { Field, Shell }
import ./needs_picker { NeedsPicker }
import ./parts { OnlyFor }

view NewBuild() at "/builds/new" in Shell {
  live me = await Server.account.me()
  live catalog = await Server.mods.list()

  <title>"Register a build"</title>
  <h1>"Register a build"</h1>
  <OnlyFor engineers="firmware" is_one={@me.is_firmware}>
    <RegisterForm catalog={@catalog} previous={none}/>
  </OnlyFor>
}

view NextVersion(id: Text) at "/builds/{id}/next" in Shell {
  live me = await Server.account.me()
  live catalog = await Server.mods.list()
  live previous = await Server.builds.one(id)

  <title>"Register the next version"</title>
  <hgroup>
    <h1>"Register the next version"</h1><p>"It starts with the needs of {@previous.title}."</p>
  </hgroup>
  <OnlyFor engineers="firmware" is_one={@me.is_firmware}>
    <RegisterForm catalog={@catalog} previous={@previous.details}/>
  </OnlyFor>
}

view RegisterForm(catalog: [ShownMod], previous: BuildForm?) {
  var draft = Draft<BuildForm>.blank().preset((edit new) => if previous is some(details) {
    new.name.set(details.name)
    new.needs.set(details.needs)
  })

  <form
    class="long-form"
    edits={edit @draft}
    key={"new"}
    on.submit={
      id = await Server.builds.register(form)
      router.push("/builds/{id}")
    }
  >
    <drafts.Autosave name="build"/>
    <BuildFields catalog={catalog} saved={[]} details={edit @draft}/>
    <footer>
      <button
        type="button"
        on.click={
          form.reset()
          router.push("/builds")
        }
      >
        "Cancel"
      </button>
      <button class="primary">"Register"</button>
    </footer>
  </form>
}

view EditBuild(id: Text) at "/builds/{id}/edit" in Shell {
  live me = await Server.account.me()
  live catalog = await Server.mods.list()
  live build = await Server.builds.one(id)
  var draft = Draft.of(@build.details)

  <title>"Edit {@build.title}"</title>
  <h1>"Edit {@build.title}"</h1>
  <OnlyFor engineers="firmware" is_one={@me.is_firmware}>
    <form
      class="long-form"
      edits={edit @draft}
      key={id}
      on.submit={
        await Server.builds.update(id, form)
        router.push("/builds/{id}")
      }
    >
      <drafts.Autosave name="build"/>
      <BuildFields catalog={@catalog} saved={@build.details.needs} details={edit @draft}/>
      <footer>
        <button
          type="button"
          on.click={
            form.reset()
            router.push("/builds/{id}")
          }
        >
          "Cancel"
        </button>
        <button class="primary">"Save"</button>
      </footer>
    </form>
  </OnlyFor>
}

view BuildFields(catalog: [ShownMod], saved: [Need], edit details: Draft<BuildForm>) {
  <div class="columns">
    <Field label="Firmware" value={edit @details.name} placeholder="Such as sensor-hub" required/>
    <Field label="Version" value={edit @details.version} placeholder="A tag or a commit" required/>
  </div>
  <div><label>"Notes" <textarea value={edit @details.notes}></textarea></label></div>
  <NeedsPicker catalog={catalog} saved={saved} needs={edit @details.needs}/>
}
