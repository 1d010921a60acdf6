// Reading a bench sheet and ticking it off, while its board and its build change.
import calls { Edit }
import test_tabs { css }
import server/scenarios { becomes_true, wait }
import ./boards
import ./builds
import ./lab { build_details, mods_on, record, register_build, seen_at, stocked_lab, work }
import ./main { play }

with scenarios, test_tabs

test "a bench sheet has the instructions, and warns of the builds that will be lost" {
  play(() => {
    lab = stocked_lab()
    tab = lab.finn.open_tab("/builds/{lab.hub("2.0")}")
    tab.click("Bench sheet for EVT-1")
    expect tab.texts(css("h2")) == ["2 steps, 35 min"]
    expect tab.texts(css(".checklist li"))
      == ["Undo M2 Crystal 25 min Remove Crystal.", "Apply M1 Pull-ups 10 min Fit Pull-ups."]
    expect tab.texts(css(".lost")) == ["After this work, the board will no longer run hub 1.0."]
    expect not tab.is_visible("Save to the log")
    tab.back()
    tab.click("Bench sheet for EVT-4")
    expect tab.texts(css("h2")) == ["1 step, 10 min"] and tab.count(css(".lost")) == 0
  })
}

test "a sheet can be done in two sittings, and the board then suits the build" {
  play(() => {
    lab = stocked_lab()
    tab = lab.hana.open_tab("/builds/{lab.hub("2.0")}/on/{lab.evt(1)}")
    tab.click("Undo M2 Crystal")
    tab.click("Save to the log")
    expect tab.texts(css("#suitable .board-name")) == ["EVT-3"]

    tab.click("Bench sheet for EVT-1")
    expect tab.texts(css(".step")) == ["Apply M1 Pull-ups 10 min"]
    tab.click("Apply M1 Pull-ups")
    tab.click("Save to the log")
    expect tab.texts(css("#suitable .board-name")) == ["EVT-1", "EVT-3"]
    tab.back()
    expect tab.is_visible("EVT-1 suits hub 2.0 as it is.")
  })
}

test "a sheet is refused if the board has changed, even in a way that the build ignores" {
  play(() => {
    lab = stocked_lab()
    tab = lab.hugo.open_tab("/builds/{lab.hub("2.0")}/on/{lab.evt(1)}")
    record(lab.hana, lab.evt(1), work(apply: [3]))
    wait(1h)
    tab.click("Undo M2 Crystal")
    tab.click("Save to the log")
    expect tab.has_text(css("form"), "Hana changed EVT-1 after this screen was loaded")
    expect mods_on(lab.hana, lab.evt(1)) == [2, 3]
  })
}

test "a ticked step can still be recorded after the build stops needing it" {
  play(() => {
    lab = stocked_lab()
    tab = lab.hana.open_tab("/builds/{lab.hub("2.0")}/on/{lab.evt(1)}")
    tab.click("Undo M2 Crystal")
    relaxed = Edit.of(build_details("2.0", [1], [2]), build_details("2.0"))
    _ = lab.finn.send(Server.builds.update(lab.hub("2.0"), relaxed))
    expect becomes_true(15s, () => tab.texts(css(".step")) == ["Undo M2 Crystal 25 min"])
    tab.click("Save to the log")
    expect mods_on(lab.hana, lab.evt(1)).is_empty()
  })
}

test "a sheet follows an edit to the build, and keeps a dropped step on top while it's ticked" {
  play(() => {
    lab = stocked_lab()
    tab = lab.hana.open_tab("/builds/{lab.hub("2.0")}/on/{lab.evt(1)}")
    tab.click("Apply M1 Pull-ups")
    swapped = Edit.of(build_details("2.0", [1], [2]), build_details("2.0", [3], [2]))
    _ = lab.finn.send(Server.builds.update(lab.hub("2.0"), swapped))
    expect becomes_true(15s, () => tab.texts(css("h2")) == ["2 steps, 40 min"])
    expect tab.texts(css(".step .title")) == ["Pull-ups", "Crystal", "Bypass"]
    tab.click("Apply M1 Pull-ups")
    expect tab.texts(css(".step .title")) == ["Crystal", "Bypass"]
  })
}

test "a retired board's sheet has no work, and doesn't say that it suits" {
  play(() => {
    lab = stocked_lab()
    lab.hana.send(Server.boards.set_retired(lab.evt(1), seen_at(2), true, ""))
    tab = lab.hana.open_tab("/builds/{lab.hub("2.0")}/on/{lab.evt(1)}")
    expect tab.texts(css(".alert, .step"))
      == ["This board is retired, so it isn't offered for any build."]
  })
}

test "a ticked step is kept even if the board suited the build when its sheet was opened" {
  play(() => {
    lab = stocked_lab()
    id = register_build(lab.finn, "3.0")
    tab = lab.hana.open_tab("/builds/{id}/on/{lab.evt(1)}")
    (relaxed, strict) = (build_details("3.0"), build_details("3.0", required: [3]))
    _ = lab.finn.send(Server.builds.update(id, Edit.of(relaxed, strict)))
    expect becomes_true(15s, () => tab.is_visible("Apply M3 Bypass"))
    tab.click("Apply M3 Bypass")
    _ = lab.finn.send(Server.builds.update(id, Edit.of(strict, relaxed)))
    expect becomes_true(15s, () => tab.is_visible("EVT-1 suits hub 3.0 as it is."))
    tab.click("Save to the log")
    expect mods_on(lab.hana, lab.evt(1)) == [2, 3]
  })
}

test "a sheet warns of the builds that are lost by a ticked step which its build has dropped" {
  play(() => {
    lab = stocked_lab()
    tab = lab.hana.open_tab("/builds/{lab.hub("2.0")}/on/{lab.evt(1)}")
    tab.click("Undo M2 Crystal")
    reversed = Edit.of(build_details("2.0", [1], [2]), build_details("2.0", required: [2]))
    _ = lab.finn.send(Server.builds.update(lab.hub("2.0"), reversed))
    expect becomes_true(15s, () => tab.is_visible("EVT-1 suits hub 2.0 as it is."))
    expect tab.texts(css(".lost"))
      == ["After this work, the board will no longer run hub 2.0 or hub 1.0."]
  })
}

test "a sheet's ticks and note are still there after a reload" {
  play(() => {
    lab = stocked_lab()
    tab = lab.hana.open_tab("/builds/{lab.hub("2.0")}/on/{lab.evt(1)}")
    tab.click("Undo M2 Crystal")
    tab.type("Note", "Lifted a pad.")
    tab.reload()
    expect tab.is_checked("Undo M2 Crystal") and tab.value("Note") == "Lifted a pad."
    tab.click("Save to the log")
    expect mods_on(lab.hana, lab.evt(1)).is_empty()
  })
}

test "a sheet says who made the board's latest entry, and when" {
  play(() => {
    lab = stocked_lab()
    wait(29h + 30m)
    lab.hugo.send(Server.boards.record_work(lab.evt(1), seen_at(2), work(), "Smells warm."))
    wait(2h)
    for reader in [lab.hana, lab.finn] {
      tab = reader.open_tab("/builds/{lab.hub("2.0")}/on/{lab.evt(1)}")
      expect tab.is_visible("Latest log entry by Hugo on Mar 2, 2027, 2:30 PM")
    }
  })
}
