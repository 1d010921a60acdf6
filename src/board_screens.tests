// Adding, editing and retiring a board through the page.
import test_tabs { css }
import server/scenarios { becomes_true, wait }
import ./boards
import ./lab {
  Lab, add_board, board_details, define_mods, empty_lab, firmware_engineer, hardware_engineer,
  record, seen_at, work,
}
import ./main { play }

with scenarios, test_tabs

test "a hardware engineer adds a board, but not under a name that's taken" {
  play(() => {
    hana = hardware_engineer("Hana")
    tab = hana.open_tab("/boards")
    expect tab.is_visible("No boards have been added yet.")
    _ = add_board(hana, "EVT-1")
    tab.click("Add a board")
    tab.type("Name", "evt-1")
    tab.type("Location", "Thermal chamber")
    tab.click("Add")
    expect tab.is_visible("Another board already has that name.")
    tab.type("Name", "EVT-2")
    tab.click("Add")
    expect tab.texts(css("hgroup > *")) == ["EVT-2", "Thermal chamber"]
    expect tab.is_visible("It has no modifications.")
  })
}

test "an edit is refused after someone else's, and then keeps both" {
  play(() => {
    Lab { hana, hugo, .. } = empty_lab()
    id = add_board(hana, "EVT-1")
    tab = hana.open_tab("/boards/{id}/edit")
    tab.type("Location", "Finn's desk")
    hugo.send(Server.boards.update(id, seen_at(1), board_details("EVT-01")))
    wait(each(0s, 1m))  // The page may or may not have heard of it.
    tab.click("Save")
    expect tab.has_text(css("main"), "Hugo changed EVT-01 after this screen was loaded")
    tab.click("I've read this")
    tab.click("Save")
    expect tab.texts(css(".event")) == [
      "Location changed from “Bench 1” to “Finn's desk”",
      "Name changed from “EVT-1” to “EVT-01”",
      "Added to the lab",
    ]
  })
}

test "a board is retired and returned to service" {
  play(() => {
    hana = hardware_engineer("Hana")
    tab = hana.open_tab("/boards/{add_board(hana, "EVT-1")}")
    tab.click("Retire")
    tab.type("Why", "Dead regulator.")
    tab.click("Retire EVT-1")
    expect tab.is_visible("Dead regulator.") and not tab.is_visible("Record work")
    tab.click("Return to service")
    tab.click("Return EVT-1 to service")
    expect tab.texts(css(".event")) == ["Returned to service", "Retired", "Added to the lab"]
  })
}

test "a board isn't retired if it has been worked on since the screen was loaded" {
  play(() => {
    Lab { hana, hugo, .. } = empty_lab()
    id = add_board(hana, "EVT-1")
    tab = hana.open_tab("/boards/{id}/service")
    hugo.send(Server.boards.record_work(id, seen_at(1), work(), "It boots again."))
    expect becomes_true(15s, () => tab.is_visible("It boots again."))
    tab.click("Retire EVT-1")
    expect tab.has_text(css("form"), "Hugo changed EVT-1 after this screen was loaded")
    expect not hana.send(Server.boards.one(id)).is_retired
  })
}

test "a reason for retiring that Back brings back isn't saved until the work since has been read" {
  play(() => {
    Lab { hana, hugo, .. } = empty_lab()
    define_mods(hana)
    id = add_board(hana, "EVT-1", [2])
    tab = hana.open_tab("/boards/{id}/service")
    tab.type("Why", "Dead")
    tab.click("Mods")
    record(hugo, id, work(apply: [1]))
    tab.back()
    wait(1s)
    expect tab.value("Why") == "Dead"
    tab.click("Retire EVT-1")
    expect not hana.send(Server.boards.one(id)).is_retired
    expect tab.texts(css(".changed .event")) == ["Applied M1 Pull-ups"]

    tab.click("I've read this")
    tab.click("Retire EVT-1")
    expect tab.texts(css(".trace .event"))[0] == "Retired" and tab.texts(css(".note")) == ["Dead"]
  })
}

test "a firmware engineer is offered no way to change a board" {
  play(() => {
    id = add_board(hardware_engineer("Hana"), "EVT-1")
    tab = firmware_engineer("Finn").open_tab("/boards/{id}")
    expect tab.count(css("main .button")) == 0
    for screen in ["work", "edit", "service"] {
      tab.visit("/boards/{id}/{screen}")
      expect tab.is_visible("Only hardware engineers can do this. An admin can make you one.")
    }
  })
}
