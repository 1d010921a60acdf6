// The builds that are in use, and those that have been archived.
import icons { Icon }
import extra/data_table
import widgets/relative_time { RelativeTime }
import widgets/tabs
import ../../src/account
import ../../src/builds { ShownBuild }
import ./layout { Shell }
import ./parts { ModNumbers, Pages }

table Shelf | label: Str | if_empty: Str {
  current   | "Current"  | "There are no current builds."
  archived  | "Archived" | "No builds have been archived."
}

view BuildsScreen(edit shelf: Shelf = :current) at "/builds" in Shell {
  live me = await Server.account.me()
  live listed = await Server.builds.list()
  live on_shelf = @listed.filter(build => build.is_archived == (@shelf is :archived))
  live columns = [
    data_table.column("title", "Build", cell_class: "wrap", also_shows: ["details.notes"]),
    data_table.column("required", "Requires", cell_class: "wrap", has_data: false),
    data_table.column("forbidden", "Forbids", cell_class: "wrap", has_data: false),
    data_table.column("registered.at", "Registered"),
  ]
  live table = data_table.table(@on_shelf, build => build.id, @columns)

  <title>"Builds"</title>
  <header>
    <hgroup><h1>"Builds"</h1><p>"Each firmware build, and what it needs from a board."</p></hgroup>
    if @me.is_firmware {
      <a class="button primary" href="/builds/new"><Icon name={icons.plus}/>"Register a build"</a>
    }
  </header>
  <tabs.Tabs
    id="shelves"
    aria-label="Which builds"
    items={Shelf.all}
    selected={@shelf}
    on.select={@shelf = value}
  >
    view label(tab) { {tab.label} }
  </tabs.Tabs>
  <tabs.Panel id="shelves" class="stack">
    <div><data_table.Search table={@table}/></div>
    <data_table.Table table={@table} label="Builds" empty={@shelf.if_empty} cell={BuildCell}/>
    <Pages table={@table}/>
  </tabs.Panel>
}

view BuildCell(build: ShownBuild, field: Text) {
  match field {
    "title" => {
      <div class="titled">
        <a class="row-link" href="/builds/{build.id}">{build.title}</a>
        <small>{build.details.notes}</small>
      </div>
    }
    "required" => <ModNumbers mods={build.required} if_none="Nothing"/>
    "forbidden" => <ModNumbers mods={build.forbidden} if_none="Nothing"/>
    else => <RelativeTime at={build.registered.at} is_past={true}/>
  }
}
