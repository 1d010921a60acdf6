// Every board, with the modifications that it has now.
import icons { Icon }
import extra/data_table
import widgets/relative_time { RelativeTime }
import ../../src/account
import ../../src/boards { ShownBoard }
import ./layout { Shell }
import ./parts { ModNumbers, Pages }

view BoardsScreen() at "/boards" in Shell {
  live me = await Server.account.me()
  live listed = await Server.boards.list()
  live columns = [
    data_table.column("details.name", "Board"),
    data_table.column("mods", "Modifications", cell_class: "wrap", has_data: false),
    data_table.column("details.design", "Design", cell_class: "wrap"),
    data_table.column("details.location", "Location", cell_class: "wrap"),
    data_table.column("changed.at", "Last change"),
  ]
  live table =
    data_table.table(@listed.sorted_by(board => board.is_retired), board => board.id, @columns)

  <title>"Boards"</title>
  <header>
    <hgroup>
      <h1>"Boards"</h1><p>"Each prototype, where it is, and what's been done to it."</p>
    </hgroup>
    if @me.is_hardware {
      <a class="button primary" href="/boards/new"><Icon name={icons.plus}/>"Add a board"</a>
    }
  </header>
  <data_table.Search table={@table}/>
  <data_table.Table
    table={@table}
    label="Boards"
    empty="No boards have been added yet."
    cell={BoardCell}
  />
  <Pages table={@table}/>
}

view BoardCell(board: ShownBoard, field: Text) {
  match field {
    "details.name" => {
      <span class="row">
        <a class="row-link board-name" href="/boards/{board.id}">{board.details.name}</a>
        if board.is_retired { <span class="badge">"Retired"</span> }
      </span>
    }
    "mods" => <ModNumbers mods={board.mods} if_none="Unmodified"/>
    "details.design" => "{board.details.design}"
    "details.location" => "{board.details.location}"
    else => <RelativeTime at={board.changed.at} is_past={true}/>
  }
}
