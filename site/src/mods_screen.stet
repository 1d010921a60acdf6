// The catalog of modifications.
import icons { Icon }
import extra/data_table
import ../../src/account
import ../../src/mods { ShownMod }
import ./layout { Shell }
import ./parts { ModNumber, Pages }
import ./words

view ModsScreen() at "/mods" in Shell {
  live me = await Server.account.me()
  live listed = await Server.mods.list()
  live columns = [
    data_table.column("details.title", "Modification", cell_class: "wrap", also_shows: [
      "code", "details.reason",
    ]),
    data_table.column("details.apply.minutes", "To apply"),
    data_table.column("minutes_to_undo", "To undo"),
  ]
  live table = data_table.table(@listed, mod => "{mod.number}", @columns)

  <title>"Modifications"</title>
  <header>
    <hgroup>
      <h1>"Modifications"</h1>
      <p>"The changes that can be made to a board by hand, and how to undo each one."</p>
    </hgroup>
    if @me.is_hardware {
      <a class="button primary" href="/mods/new">
        <Icon name={icons.plus}/>"Define a modification"
      </a>
    }
  </header>
  <data_table.Search table={@table}/>
  <data_table.Table
    table={@table}
    label="Modifications"
    empty="No modifications have been defined yet."
    cell={ModCell}
  />
  <Pages table={@table}/>
}

view ModCell(mod: ShownMod, field: Text) {
  match field {
    "details.title" => {
      <div class="titled">
        <a class="row-link" href="/mods/{mod.number}">
          <ModNumber number={mod.number}/>" {mod.details.title}"
        </a>
        <small>{mod.details.reason}</small>
      </div>
    }
    "details.apply.minutes" => "{words.duration(mod.details.apply.minutes)}"
    else => if mod.minutes_to_undo is some(minutes) {
      "{words.duration(minutes)}"
    } else {
      "Permanent"
    }
  }
}
