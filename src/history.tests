// What the screens say about a board, and about the past.
import calls { Edit }
import test_tabs { css }
import server/scenarios
import ./lab {
  Lab, add_board, build_details, define_mods, empty_lab, firmware_engineer, hardware_engineer,
  related_lab, seen_at, stocked_lab, work,
}
import ./main { play }
import ./boards
import ./builds

with scenarios, test_tabs

test "boards are listed by name with their modifications, and retired ones last" {
  play(() => {
    hana = hardware_engineer("Hana")
    define_mods(hana)
    _ = (add_board(hana, "EVT-10", [3, 1]), add_board(hana, "EVT-2", [2]))
    hana.send(Server.boards.set_retired(add_board(hana, "EVT-1"), seen_at(1), true, ""))
    tab = firmware_engineer("Finn").open_tab("/boards")
    expect tab.texts(css("tbody .board-name")) == ["EVT-2", "EVT-10", "EVT-1"]
    expect tab.texts(css(".mod-numbers")) == ["M2", "M1 M3", "Unmodified"]
    expect tab.texts(css("tbody td"))[..4] == ["EVT-2", "M2", "Rev A", "Bench 1"]
    expect not tab.is_visible("Add a board")
  })
}

test "a board's screen has only its own log, newest first, with who did what" {
  play(() => {
    Lab { hana, hugo, .. } = empty_lab()
    define_mods(hana)
    (id, _) = (add_board(hana, "EVT-1", [1, 3]), add_board(hana, "EVT-2", [2]))
    hugo.send(
      Server.boards.record_work(id, seen_at(2), work(undo: [3], apply: [2]), "Lifted a pad.")
    )
    tab = hana.open_tab("/boards/{id}")
    expect tab.texts(css("#mods li")) == ["M1 Pull-ups", "M2 Crystal"]
    expect tab.texts(css(".event")) == [
      "Undid M3 Bypass Applied M2 Crystal",
      "Applied M1 Pull-ups Applied M3 Bypass",
      "Added to the lab",
    ]
    expect tab.texts(css(".entry small")).map(line => Text(line.cut(' ').0))
      == ["Hugo", "Hana", "Hana"]
    expect tab.texts(css(".note")) == ["Lifted a pad."]
  })
}

test "when a build or a modification was made and edited can be read without a mouse" {
  play(() => {
    lab = stocked_lab()
    scenarios.wait(48h)
    _ = lab.finn.send(
      Server.builds.update(
        lab.hub("2.0"),
        Edit.of(build_details("2.0", [1], [2]), build_details("2.0")),
      )
    )
    tab = lab.finn.open_tab("/builds/{lab.hub("2.0")}")
    expect tab.texts(css(".credits"))
      == ["Registered by Finn on Mar 1, 2027, 9:00 AM · Edited by Finn on Mar 3, 2027, 9:00 AM"]
    tab.visit("/mods/1")
    expect tab.texts(css(".credits")) == ["Defined by Hana on Mar 1, 2027, 9:00 AM"]
  })
}

test "an edit's entry has a line for each detail that was removed, changed or set" {
  play(() => {
    lab = related_lab()
    tab = lab.hana.open_tab("/boards/{lab.evt(1)}/edit")
    tab.type("Location", "")
    tab.click("Save")
    expect tab.texts(css(".event"))[0] == "Location “Bench 1” removed"

    tab.click("Edit")
    for (field, text) in [("Design", "Rev B"), ("Location", "Shelf")] { tab.type(field, text) }
    tab.click("Save")
    events = tab.texts(css(".event"))
    expect events.size == 4
      and events[0] == "Design changed from “Rev A” to “Rev B” Location set to “Shelf”"
  })
}
