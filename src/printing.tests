// A bench sheet on paper can't follow the board, so it has to say how old it is.
import test_tabs { css }
import server/scenarios { wait }
import ./boards
import ./lab { board_details, record, seen_at, stocked_lab, work }
import ./main { play }

with scenarios, test_tabs

// After `suit` the sheet has no steps, and after `retire` it has no plan.
type Deed = rework | suit | rename | retire

test "every kind of sheet is printed with the board's latest entry, for every reader" {
  set_time_limit(5m)
  deed = each(Deed.all)
  play(() => {
    lab = stocked_lab()
    tabs = [lab.hana, lab.finn].map(it => it.open_tab("/builds/{lab.hub("2.0")}/on/{lab.evt(1)}"))
    wait(2m)
    match deed {
      :rework => record(lab.hugo, lab.evt(1), work(apply: [3]))
      :suit => record(lab.hugo, lab.evt(1), work(undo: [2], apply: [1]))
      :rename => lab.hugo.send(Server.boards.update(lab.evt(1), seen_at(2), board_details("EVT-9")))
      :retire => lab.hugo.send(Server.boards.set_retired(lab.evt(1), seen_at(2), true, ""))
    }

    wait(1m)
    for tab in tabs {
      for is_printing in [false, true] {
        tab.set_printing(is_printing)
        expect tab.is_visible("Print") != is_printing
        expect tab.texts(css(".as-of")) == ["Latest log entry by Hugo on Mar 1, 2027, 9:02 AM"]
      }
    }
  })
}
