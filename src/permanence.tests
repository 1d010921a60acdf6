// What can't be undone, and how a mistake about it is put right.
import test_tabs { css }
import server/scenarios { kill, start, wait }
import ./boards
import ./lab { edit_mod, mods_on, record, register_build, relate, related_lab, set_permanent, work }
import ./main { play }
import ./records { Undoing }

with scenarios, test_tabs

test "a request to undo what's permanent is refused, with or without a note" {
  play(() => {
    lab = related_lab()
    for note in ["", "Logged on the wrong board"] {
      expect record(lab.hana, lab.evt(2), work(undo: [5, 6]), note) fails e
        and e.message == "M6 is permanent, so it can't be undone, and nothing was saved."
    }

    expect record(lab.hana, lab.evt(2), work(strike_off: [5]), "Oops") fails e
      and e.message.starts_with("M5 isn't permanent")
    expect record(lab.hana, lab.evt(1), work(strike_off: [6]), "Oops") fails e
      and e.kind is :invalid
    expect record(lab.finn, lab.evt(2), work(undo: [5], strike_off: [6]), "Oops") fails e
      and e.kind is :forbidden
    expect lab.hana.send(Server.boards.one(lab.evt(2))).revision == 2
  })
}

test "a permanent modification is struck off with a note, and its entry never changes" {
  play(() => {
    lab = related_lab()
    _ = register_build(lab.finn, "cut", required: [6])
    tab = lab.hana.open_tab("/boards/{lab.evt(2)}/work")
    expect not tab.is_visible("Undo M6 Cut trace")
    tab.click("Strike off M6 Cut trace")
    expect tab.texts(css(".lost")) == ["After this work, the board will no longer run hub cut."]
    tab.type("Note", "Oops")
    tab.click("Save to the log")
    expect tab.has_text(css(".form-error"), "It would have M5 without M6")

    tab.click("Undo M5 Header")
    for blank in ["", " \u{200b}"] {
      tab.type("Note", blank)
      tab.click("Save to the log")
      expect tab.texts(css(".form-error")) == ["Write a note that says why it's being struck off."]
    }

    tab.type("Note", "Logged on the wrong board")
    tab.click("Save to the log")
    log = tab.texts(css(".entry"))
    expect log.size == 3
      and log[0].starts_with("Undid M5 Header Struck off M6 Cut trace Logged on the wrong board")
    tab.visit("/builds/{lab.hub("3.0")}/on/{lab.evt(2)}")
    expect tab.texts(css(".step")) == ["Apply M1 Pull-ups 10 min"]

    set_permanent(lab.hugo, 5, true)
    edit_mod(lab.hugo, 6, (edit m6) => {
      (m6.is_permanent, m6.undo) = (false, Undoing { instructions: "Bridge it.", minutes: 9 })
    })

    kill()
    start([])
    tab.visit("/boards/{lab.evt(2)}")
    expect tab.texts(css(".entry")) == log
  })
}

test "a tick keeps its verb when its modification becomes permanent or stops being so" {
  (was_permanent, delay) = (each(false, true), each(0s, 5s))
  (ticked, offered) = if was_permanent { ("Strike off", "Undo") } else { ("Undo", "Strike off") }
  play(() => {
    lab = related_lab()
    set_permanent(lab.hugo, 7, was_permanent)
    tab = lab.hana.open_tab("/boards/{lab.evt(1)}/work")
    tab.click("{ticked} M7 Trim caps")
    tab.type("Note", "Wrong board.")
    set_permanent(lab.hugo, 7, not was_permanent)
    wait(delay)
    tab.click("Save to the log")
    expect tab.has_text(css(".form-error"), "M7 is") and mods_on(lab.hana, lab.evt(1)) == [2, 7]

    tab.reload()
    expect tab.is_checked("{ticked} M7 Trim caps") and not tab.is_checked("{offered} M7 Trim caps")
    tab.click("{offered} M7 Trim caps")
    expect not tab.is_visible("{ticked} M7 Trim caps")
    tab.click("Save to the log")
    expect mods_on(lab.hana, lab.evt(1)) == [2]
  })
}

test "a tick is dropped once someone else has struck its modification off, even if it's put back" {
  play(() => {
    lab = related_lab()
    set_permanent(lab.hugo, 7, true)
    tab = lab.hana.open_tab("/boards/{lab.evt(1)}/work")
    tab.click("Strike off M7 Trim caps")
    record(lab.hugo, lab.evt(1), work(strike_off: [7]), "Wrong board.")
    wait(3s)
    expect tab.count(css(":checked")) == 0
    expect tab.texts(css(".changed .event")) == ["Struck off M7 Trim caps"]
    record(lab.hugo, lab.evt(1), work(apply: [7]))
    wait(3s)
    expect not tab.is_checked("Strike off M7 Trim caps")
  })
}

test "a ticked strike that's reworded has to be confirmed, as any other step does" {
  play(() => {
    lab = related_lab()
    set_permanent(lab.hugo, 7, true)
    tab = lab.hana.open_tab("/boards/{lab.evt(1)}/work")
    tab.click("Strike off M7 Trim caps")
    tab.type("Note", "Wrong board.")
    edit_mod(lab.hugo, 7, (edit m7) => m7.title = "Load caps")
    wait(3s)
    tab.click("Save to the log")
    expect mods_on(lab.hana, lab.evt(1)) == [2, 7]
    for press in ["My work matches the new wording of M7", "Save to the log"] { tab.click(press) }
    expect tab.texts(css(".event"))[0] == "Struck off M7 Load caps"
  })
}

test "a board is Can't, and comes last, if something permanent would have to come off" {
  play(() => {
    lab = related_lab()
    why = "M6 is permanent, and the build forbids it."
    for reader in [lab.hana, lab.finn] {
      tab = reader.open_tab("/builds/{lab.hub("3.0")}")
      expect tab.texts(css("section h2"))
        == ["Runs on 1 of 3 boards", "1 board needs bench work", "1 board can't be made to suit it"]
      expect tab.texts(css("main .board-name")) == ["EVT-3", "EVT-1", "EVT-2"]
      expect tab.texts(css("#rework tbody td:nth-child(3), #cant li"))
        == ["10 min", "EVT-2 {why} Can't"]
      tab.visit("/boards/{lab.evt(2)}")
      expect tab.texts(css("#builds li"))
        == ["hub 2.0 3 steps, 55 min", "hub 1.0 1 step, 1 h 10 min", "hub 3.0 Can't"]
      tab.click("Overview")
      tab.click("EVT-2 can't be made to run hub 3.0")
      expect tab.texts(css("h2, .alert, .step, form")) == ["Can't", why]
    }
  })
}

test "a sheet that becomes Can't keeps its ticks and note, and saves those that are still possible" {
  (delay, is_reloaded) = (each(0s, 5s), each(false, true))
  play(() => {
    lab = related_lab()
    tab = lab.hana.open_tab("/builds/{lab.hub("2.0")}/on/{lab.evt(1)}")
    for step in ["Undo M7 Trim caps", "Apply M1 Pull-ups"] { tab.click(step) }
    tab.type("Note", "Half way.")
    set_permanent(lab.hugo, 7, true)
    wait(delay)
    tab.click("Save to the log")
    expect tab.has_text(css(".form-error"), "M7 is permanent")
    expect lab.hana.send(Server.boards.one(lab.evt(1))).revision == 2

    if is_reloaded { tab.reload() } else { wait(5s) }
    expect tab.texts(css("h2, .alert.danger"))
      == ["Can't", "M7 is permanent, and it's built on M2, which would have to come off."]
    expect tab.texts(css(":checked + .step"))
      == ["Undo M7 Trim caps 3 min", "Apply M1 Pull-ups 10 min"]
    expect tab.count(css(".step")) == 2 and tab.value("Note") == "Half way."
    for press in ["Undo M7 Trim caps", "Save to the log"] { tab.click(press) }
    tab.visit("/boards/{lab.evt(1)}")
    expect tab.texts(css(".event"))[0] == "Applied M1 Pull-ups"
      and tab.count(css(".badge.warning")) == 0

    set_permanent(lab.hugo, 7, false)
    tab.visit("/builds/{lab.hub("2.0")}/on/{lab.evt(1)}")
    expect tab.texts(css(".checklist li"))[0]
      == "Undo M7 Trim caps 3 min Built on M2, which has to come off Remove Trim caps."
  })
}

test "a sheet is Can't if something permanent clashes with what the build needs, and names both" {
  play(() => {
    lab = related_lab()
    relate(lab.hana, 6, clashes: [1])
    build = register_build(lab.finn, "4.0", required: [1])
    tab = lab.hana.open_tab("/builds/{build}/on/{lab.evt(2)}")
    expect tab.texts(css("h2, .alert, .step"))
      == ["Can't", "M6 is permanent, and it clashes with M1, which the build needs."]
  })
}
