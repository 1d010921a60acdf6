// The admins' list of accounts. For anyone else the query is refused, and they get the error page.
import icons { Icon }
import extra/data_table
import widgets/menus
import ../../share/disciplines { Discipline }
import ../../src/people { Person }
import ../../src/roles { Role }
import ./layout { Shell }
import ./parts { Pages }
import ./people_dialogs { InviteDialog, RenameDialog }

view PeopleScreen() at "/people" in Shell {
  live everyone = await Server.people.list()
  live columns = [
    data_table.column("name", "Name"),
    data_table.column("email", "Email"),
    data_table.column("hardware", "Hardware", has_data: false),
    data_table.column("firmware", "Firmware", has_data: false),
    data_table.actions_column("Manage"),
  ]
  live table = data_table.table(@everyone, person => person.id, @columns, default_sort: "name")
  var is_inviting = false

  <title>"People"</title>
  <header>
    <hgroup>
      <h1>"People"</h1>
      <p>"Hardware engineers keep the boards' records, and firmware engineers register builds."</p>
    </hgroup>
    <button class="primary" on.click={@is_inviting = true}>"Invite someone"</button>
  </header>
  <data_table.Table table={@table} label="People">
    view cell(person, field) {
      match field {
        "name" => <NameAndStanding person={person}/>
        "email" => "{person.email}"
        "hardware" => <DisciplineSwitch person={person} discipline={:hardware}/>
        "firmware" => <DisciplineSwitch person={person} discipline={:firmware}/>
        else => <AccountMenu person={person}/>
      }
    }
  </data_table.Table>
  <Pages table={@table}/>
  <p class="muted">"An admin can demote or disable any other admin, including you."</p>
  if @is_inviting { <InviteDialog on.close={@is_inviting = false}/> }
}

view NameAndStanding(person: Person) {
  <span class="row">
    <strong>{person.name}</strong>
    if person.role is :admin { <span class="badge primary">"Admin"</span> }
    if person.is_invited { <span class="badge">"Invited"</span> }
    if person.is_disabled { <span class="badge danger">"Disabled"</span> }
  </span>
}

view DisciplineSwitch(person: Person, discipline: Discipline) {
  <input
    type="checkbox"
    role="switch"
    aria-label="{person.name} is a {discipline.name} engineer"
    checked={person.disciplines.has(discipline)}
    on.change={await Server.people.set_discipline(person.id, discipline, checked)}
  />
}

view AccountMenu(person: Person) {
  live other_role = if person.role is :admin { Role.member } else { Role.admin }
  var is_renaming = false

  <menus.Menu class="ghost icon small" aria-label="Manage {person.email}">
    view label() { <Icon name={icons.ellipsis}/> }
    <menus.MenuItem on.click={@is_renaming = true}>"Rename"</menus.MenuItem>
    if person.may_change {
      <menus.MenuItem on.click={Server.people.set_role(person.id, @other_role)}>
        "Make {@other_role.name}"
      </menus.MenuItem>
      <menus.MenuItem on.click={Server.people.set_disabled(person.id, not person.is_disabled)}>
        if person.is_disabled { "Enable" } else { "Disable" }
      </menus.MenuItem>
    }
    if person.is_invited {
      <menus.MenuItem on.click={Server.people.withdraw(person.id)}>
        "Withdraw invitation"
      </menus.MenuItem>
    }
  </menus.Menu>
  if @is_renaming {
    <RenameDialog person={person} on.close={@is_renaming = false}/>
  }
}
