// The catalog of modifications.
import extra/data_table { DataTable }
import ../../src/mods
import ./layout { Shell }

view ModsScreen() at "/" in Shell {
  live listed = await Server.mods.list()
  live columns = [data_table.column("title", "Modification")]
  live table = data_table.table(@listed, mod => "{mod.number}", @columns)

  <title>"Modifications"</title>
  <h1>"Modifications"</h1>
  <DataTable table={@table} label="Modifications" empty="No modifications have been defined yet."/>
}
