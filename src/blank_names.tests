// A name that can't be seen can't be read, clicked or told from another.
import test_tabs { css }
import server/scenarios
import ./boards
import ./lab { add_board, hardware_engineer }
import ./main { play }

with scenarios, test_tabs

test "a board can't be named only U+200B, though a name may have one" {
  play(() => {
    hana = hardware_engineer("Hana")
    expect add_board(hana, "\u{200b}") fails e and e.field == "name"
    _ = add_board(hana, "EVT-5\u{200b}")
    expect hana.send(Server.boards.list()).map(it => it.details.name) == ["EVT-5\u{200b}"]
  })
}
