import test_tabs { css }
import server/scenarios { wait }
import ./lab { add_board, define_mods, hardware_engineer, record, stocked_lab, work }
import ./main { play }

with scenarios, test_tabs

test "the overview has each current build against each board in service" {
  play(() => {
    tab = stocked_lab().finn.open_tab("/")
    expect tab.texts(css("thead th")) == ["Build", "EVT-1", "EVT-2", "EVT-3", "EVT-4"]
    expect tab.texts(css(".titled > *"))
      == ["hub 2.0", "Runs on 1 board", "hub 1.0", "Runs on 2 boards"]

    // A board that suits has a tick, which has no text.
    expect tab.texts(css("tbody .pad")) == ["2", "1", "", "1", "", "", "1", "1"]
    expect tab.is_visible("EVT-3 runs hub 2.0")
    tab.click("EVT-4 needs 1 step, 1 h 10 min for hub 1.0")
    expect tab.texts(css("h1")) == ["EVT-4 for hub 1.0"] and tab.is_visible("Fit Crystal.")
  })
}

test "a new lab is shown what's left to set up" {
  play(() => {
    hana = hardware_engineer("Hana")
    define_mods(hana)
    tab = hana.open_tab("/")
    expect tab.texts(css(".first-step .row")) == ["1. Modifications Done", "2. Boards", "3. Builds"]
    expect tab.is_visible("Add a board") and not tab.is_visible("Register a build")
  })
}

test "the latest entries come from every board, newest first" {
  play(() => {
    hana = hardware_engineer("Hana")
    define_mods(hana)
    ids = List.filled_by(9, i => add_board(hana, "B{i}"))
    wait(1m)
    record(hana, ids[0], work(apply: [2]))
    tab = hana.open_tab("/")
    expect tab.texts(css(".news > a")) == ["B0", "B8", "B7", "B6", "B5", "B4", "B3", "B2"]
    expect tab.texts(css(".event"))[0] == "Applied M2 Crystal"
  })
}

test "the sidebar's Overview link leads to the overview" {
  play(() => {
    tab = hardware_engineer("Hana").open_tab("/boards")
    tab.click("Overview")
    expect tab.texts(css("h1")) == ["Which board runs this?"]
  })
}
