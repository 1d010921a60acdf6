// The dialogs in which an admin invites someone or renames them.
import editing { Draft }
import widgets/dialog
import widgets/toasts
import ../../share/disciplines { Discipline }
import ../../src/people { NameForm, Person }
import ./layout { Field }

pub view InviteDialog(on.close) {
  <dialog.Dialog aria-label="Invitation" on.close={on.close()}>
    <form
      on.submit={
        await Server.people.invite(form)
        toasts.show("The invitation is on its way.", kind: :success)
        on.close()
      }
    >
      <h2>"Invite someone"</h2>
      <Field label="Their name" name="name" required autocomplete="off"/>
      <Field label="Their email" name="email" type="email" required autocomplete="off"/>
      <fieldset>
        <legend>"What they do"</legend>
        for discipline in Discipline.all {
          <label>
            <input type="checkbox" name="disciplines" value={discipline.name}/>{discipline.title}
          </label>
        }
        <small class="muted">"With neither, they can see everything and change nothing."</small>
      </fieldset>
      <footer>
        <button type="button" on.click={on.close()}>"Cancel"</button>
        <button class="primary">"Invite"</button>
      </footer>
    </form>
  </dialog.Dialog>
}

pub view RenameDialog(person: Person, on.close) {
  var draft = Draft.of(NameForm { name: person.name })

  <dialog.Dialog aria-label="Rename {person.name}" on.close={on.close()}>
    <form
      edits={edit @draft}
      key={person.id}
      on.submit={
        await Server.people.rename(person.id, form)
        on.close()
      }
    >
      <h2>"Rename {person.name}"</h2>
      <Field label="Their name" value={edit @draft.name} required/>
      <footer>
        <button type="button" on.click={on.close()}>"Cancel"</button>
        <button class="primary">"Save"</button>
      </footer>
    </form>
  </dialog.Dialog>
}
