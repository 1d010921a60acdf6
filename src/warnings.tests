// A checklist warns of an unsound board before anything is saved, and so before anything is cut.
import test_tabs { BrowserTab, css }
import server/scenarios { wait }
import ./history
import ./lab { mods_on, record, relate, related_lab, register_build, work }
import ./main { play }

with scenarios, test_tabs

// Returns each listed board's name, and then its warning if it has one.
fn boards_on(tab: BrowserTab) -> List<Text> {
  tab.texts(css(".checklist :is(.board-name, .unsound)"))
}

fn warnings_on(tab: BrowserTab) -> List<Text> { tab.texts(css(".unsound")) }

test "Apply to boards warns of a clash, ticked or not, until someone takes it away" {
  play(() => {
    lab = related_lab()
    tab = lab.hana.open_tab("/mods/4/apply")
    warned: List<Text> = [
      "EVT-1",
      "M4 would leave it unsound. It would have M2 and M4, which clash.",
      "EVT-2",
      "EVT-3",
    ]
    expect boards_on(tab) == warned
    for name in ["EVT-1", "EVT-2"] { tab.click(name) }
    expect boards_on(tab) == warned

    before = lab.finn.send(Server.history.latest())
    tab.click("Save")
    expect tab.has_text(css(".form-error"), "EVT-1 would be unsound")
    expect lab.finn.send(Server.history.latest()) == before

    record(lab.hugo, lab.evt_1, work(undo: [7, 2]))
    wait(3s)
    expect boards_on(tab) == ["EVT-1", "EVT-2", "EVT-3"]
    tab.click("Save")
    expect tab.has_text(css(".form-error"), "Hugo changed EVT-1")
    for press in ["I've read this about EVT-1", "Save"] { tab.click(press) }
    expect mods_on(lab.finn, lab.evt_1) == [4] and mods_on(lab.finn, lab.evt_2) == [4, 5, 6]
  })
}

test "Apply to boards warns of a missing base, until the relation is lifted" {
  play(() => {
    lab = related_lab()
    tab = lab.hana.open_tab("/mods/3/apply")
    warning = "M3 would leave it unsound. It would have M3 without M5, which M3 is built on."
    expect boards_on(tab) == ["EVT-1", warning, "EVT-2", "EVT-3", warning]
    relate(lab.hugo, 3)
    wait(3s)
    expect boards_on(tab) == ["EVT-1", "EVT-2", "EVT-3"]
  })
}

fn lacking(board: Str, top: Int, base: Int) -> List<Text> {
  [
    "The ticked steps would leave {board} unsound. It would have M{top} without M{base}, which M{top} is built on.",
  ]
}

test "Record work's warning is about all the ticks together" {
  play(() => {
    lab = related_lab()
    tab = lab.hana.open_tab("/boards/{lab.evt_3}/work")
    expect warnings_on(tab).is_empty()
    tab.click("Apply M3 Level shifter")
    expect warnings_on(tab) == lacking("EVT-3", 3, 5)
    tab.click("Apply M5 Header")
    expect warnings_on(tab) == lacking("EVT-3", 5, 6)
    tab.click("Apply M6 Cut trace")
    expect warnings_on(tab).is_empty()
    tab.click("Save to the log")
    expect mods_on(lab.finn, lab.evt_3) == [1, 3, 5, 6]

    tab.visit("/boards/{lab.evt_1}/work")
    tab.click("Undo M2 Crystal")
    expect warnings_on(tab) == lacking("EVT-1", 7, 2)
    tab.click("Undo M7 Trim caps")
    expect warnings_on(tab).is_empty()
  })
}

test "a sheet has no warning if it's ticked in its order, and has one if a step is skipped" {
  play(() => {
    lab = related_lab()
    build = register_build(lab.finn, "4.0", required: [3])
    tab = lab.hana.open_tab("/builds/{build}/on/{lab.evt_3}")
    for step in ["Apply M6 Cut trace", "Apply M5 Header", "Apply M3 Level shifter"] {
      tab.click(step)
      expect warnings_on(tab).is_empty()
    }

    for step in ["Apply M6 Cut trace", "Apply M5 Header"] { tab.click(step) }
    expect warnings_on(tab) == lacking("EVT-3", 3, 5)
  })
}

test "a tick brings its warning even while the server is out of reach" {
  play(() => {
    lab = related_lab()
    tab = lab.hana.open_tab("/boards/{lab.evt_3}/work")
    tab.set_network(:offline)
    tab.click("Apply M3 Level shifter")
    expect warnings_on(tab) == lacking("EVT-3", 3, 5)
  })
}
