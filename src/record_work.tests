// The Record work screen.
import test_tabs { css }
import server/scenarios { becomes_true, wait }
import ./lab { Lab, add_board, define_mods, empty_lab, hardware_engineer, mods_on, record, work }
import ./main { play }

with scenarios, test_tabs

test "only the steps that are left ticked are recorded" {
  play(() => {
    hana = hardware_engineer("Hana")
    define_mods(hana)
    tab = hana.open_tab("/boards/{add_board(hana, "EVT-1", [2])}")
    tab.click("Record work")
    expect tab.texts(css(".step"))
      == ["Undo M2 Crystal 25 min", "Apply M1 Pull-ups 10 min", "Apply M3 Bypass 15 min"]
    tab.click("Save to the log")
    expect tab.is_visible("Tick the steps that you've done, or write a note.")

    for step in ["Apply M1 Pull-ups", "Undo M2 Crystal", "Apply M3 Bypass", "Apply M1 Pull-ups"] {
      tab.click(step)
    }

    expect tab.texts(css(".checklist p")) == ["Remove Crystal.", "Fit Bypass."]
    tab.click("Save to the log")
    expect tab.texts(css("#mods li")) == ["M3 Bypass"]
  })
}

test "work is refused until someone else's change has been read" {
  play(() => {
    Lab { hana, hugo, .. } = empty_lab()
    define_mods(hana)
    id = add_board(hana, "EVT-1")
    tab = hana.open_tab("/boards/{id}/work")
    tab.click("Apply M1 Pull-ups")
    tab.click("Apply M2 Crystal")
    record(hugo, id, work(apply: [1]))
    expect becomes_true(15s, () => tab.texts(css(".changed .event")) == ["Applied M1 Pull-ups"])

    for _ in 0..2 {
      tab.click("Save to the log")
      expect tab.has_text(css("form"), "Hugo changed EVT-1 after this screen was loaded")
      expect mods_on(hana, id) == [1]
    }

    tab.click("I've read this")
    expect not tab.is_checked("Undo M1 Pull-ups")
    tab.click("Save to the log")
    expect mods_on(hana, id) == [1, 2]
  })
}

test "a tick for Apply doesn't come back as Undo after a reload" {
  play(() => {
    Lab { hana, hugo, .. } = empty_lab()
    define_mods(hana)
    id = add_board(hana, "EVT-1")
    tab = hana.open_tab("/boards/{id}/work")
    tab.click("Apply M1 Pull-ups")
    record(hugo, id, work(apply: [1]))
    tab.reload()
    expect not tab.is_checked("Undo M1 Pull-ups")
  })
}

test "a tick doesn't come back once someone else has logged that step and then reversed it" {
  play(() => {
    Lab { hana, hugo, .. } = empty_lab()
    define_mods(hana)
    id = add_board(hana, "EVT-1")
    tab = hana.open_tab("/boards/{id}/work")
    tab.click("Apply M1 Pull-ups")
    tab.click("Apply M2 Crystal")
    for done in [work(apply: [1]), work(undo: [1])] {
      record(hugo, id, done)
      wait(3s)
      tab.click("I've read this")
    }

    tab.click("Save to the log")
    expect mods_on(hana, id) == [2]
  })
}

test "ticks wait on the work screen until they're saved or canceled" {
  play(() => {
    hana = hardware_engineer("Hana")
    define_mods(hana)
    tab = hana.open_tab("/boards/{add_board(hana, "EVT-1")}/work")
    tab.click("Apply M1 Pull-ups")
    tab.type("Note", "Lifted a pad.")
    tab.reload()
    expect tab.texts(css(".checklist p")) == ["Fit Pull-ups."]
    tab.click(each("Save to the log", "Cancel"))
    tab.click("Record work")
    expect tab.count(css(".checklist p, .changed")) == 0 and tab.value("Note") == ""
  })
}

test "work is logged once, whatever the network does" {
  play(() => {
    hana = hardware_engineer("Hana")
    define_mods(hana)
    tab = hana.open_tab("/boards/{add_board(hana, "EVT-1")}/work")
    tab.click("Apply M1 Pull-ups")
    tab.set_network(each(:lost_request(1), :lost_reply(1), :repeat(5s)))
    tab.click("Save to the log")
    wait(45s)
    expect tab.texts(css(".trace .event")) == ["Applied M1 Pull-ups", "Added to the lab"]
  })
}
