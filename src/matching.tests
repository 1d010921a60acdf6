// These read the answers off the screens, and compare them with ones worked out by hand.
import test_tabs { css }
import server/scenarios { becomes_true }
import ./lab { firmware_engineer, record, register_build, seen_at, stocked_lab, work }
import ./main { play }

with scenarios, test_tabs

test "a build's screen has the boards that suit it, and the others' work, quickest first" {
  play(() => {
    lab = stocked_lab()
    tab = lab.finn.open_tab("/builds/{lab.hub("2.0")}")
    expect tab.texts(css("section h2")) == ["Runs on 1 of 4 boards", "3 boards need bench work"]
    expect tab.texts(css("#suitable .board-name")) == ["EVT-3"]
    expect tab.texts(css("#rework .board-name")) == ["EVT-4", "EVT-2", "EVT-1"]
    expect tab.texts(css(".steps"))
      == ["Apply M1 Pull-ups", "Undo M2 Crystal", "Undo M2 Crystal Apply M1 Pull-ups"]
    expect tab.texts(css("#rework tbody td:nth-child(3)")) == ["10 min", "25 min", "35 min"]
  })
}

test "the answer follows work that's recorded while the screen is open" {
  play(() => {
    lab = stocked_lab()
    tab = lab.finn.open_tab("/builds/{lab.hub("2.0")}")
    record(lab.hana, lab.evt(1), work(undo: [2], apply: [1]))
    expect becomes_true(15s, () => tab.texts(css("#suitable .board-name")) == ["EVT-1", "EVT-3"])
  })
}

test "a board's screen says which current builds it runs" {
  play(() => {
    lab = stocked_lab()
    tab = lab.finn.open_tab("/boards/{lab.evt(1)}")
    expect tab.texts(css("#builds li")) == ["hub 1.0 Runs", "hub 2.0 2 steps, 35 min"]
  })
}

test "a build's screen says so if there are no boards" {
  play(() => {
    finn = firmware_engineer("Finn")
    tab = finn.open_tab("/builds/{register_build(finn, "1.0")}")
    expect tab.is_visible("There are no boards in service.")
    tab.visit("/builds/unknown")
    expect tab.is_visible("There's no such build.")
  })
}

test "ticking a step warns of the builds that it would stop the board from running" {
  play(() => {
    lab = stocked_lab()
    tab = lab.hana.open_tab("/boards/{lab.evt(1)}/work")
    tab.click("Apply M3 Bypass")
    expect tab.count(css(".lost")) == 0
    tab.click("Undo M2 Crystal")
    expect tab.texts(css(".lost")) == ["After this work, the board will no longer run hub 1.0."]
  })
}

test "a retired board runs no builds, so there are none to warn of" {
  play(() => {
    lab = stocked_lab()
    lab.hana.send(Server.boards.set_retired(lab.evt(1), seen_at(2), true, ""))
    tab = lab.hana.open_tab("/boards/{lab.evt(1)}/work")
    tab.click("Undo M2 Crystal")
    expect tab.texts(css(".lost")).is_empty()
  })
}
