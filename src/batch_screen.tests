// The checklist that applies one modification to several boards.
import test_tabs { BrowserTab, css }
import server/scenarios { kill, start, wait }
import ./builds
import ./lab { BatchLab, batch_lab, define_mods, hardware_engineer, mods_on, register_build }
import ./main { play }

with scenarios, test_tabs

fn tick(lab: BatchLab, names: [Str], number: Int = 1) -> BrowserTab {
  tab = lab.hana.open_tab("/mods/{number}")
  tab.click("Apply to boards")
  for name in names { tab.click(name) }
  tab
}

fn listed(tab: BrowserTab) -> List<Text> { tab.texts(css(".checklist .board-name")) }
fn ticked(tab: BrowserTab) -> List<Text> { tab.texts(css(":checked + .board-name")) }

test "each ticked board gets one entry, with the same note, author and time, and no other does" {
  play(() => {
    lab = batch_lab()
    before = lab.logs()
    wait(2m)
    tab = tick(lab, [])
    expect tab.texts(css(".batch-step")) == ["Apply M1 Pull-ups 10 min Fit Pull-ups."]
    expect listed(tab) == ["EVT-1", "EVT-2", "EVT-4"] and ticked(tab).is_empty()
    for name in ["EVT-2", "EVT-4"] { tab.click(name) }
    tab.type("Note", "Friday batch")
    tab.click("Save")
    expect tab.address() == "/mods/1"
    expect tab.texts(css(".uses .board-name")) == ["EVT-2", "EVT-3", "EVT-4"]

    after = lab.logs()
    for n in [0, 1, 3] { expect after[n] == before[n] }
    expect after[2][0] == after[4][0]
    for n in [2, 4] {
      expect after[n][1..] == before[n]
      tab.visit("/boards/{lab.evt[n]}")
      expect tab.texts(css(".entry"))[0]
        == "Applied M1 Pull-ups Friday batch Hana · Mar 1, 2027, 9:02 AM"
    }

    tab.visit("/builds/{lab.v2}")
    expect tab.texts(css("section h2")) == ["Runs on 3 of 4 boards", "1 board needs bench work"]
    expect tab.texts(css("#rework .board-name, #rework tbody td:nth-child(3)"))
      == ["EVT-1", "10 min"]
  })
}

test "a board says which current builds it would stop running, while it's ticked" {
  play(() => {
    lab = batch_lab()
    tab = tick(lab, ["EVT-1", "EVT-2"])
    expect tab.texts(css(".checklist li"))
      == ["EVT-1 It would stop running hub 1.0.", "EVT-2", "EVT-4"]
    tab.click("EVT-1")
    expect tab.texts(css(".checklist li")) == ["EVT-1", "EVT-2", "EVT-4"]

    _ = register_build(lab.finn, "1.1", forbidden: [1])
    lab.finn.send(Server.builds.set_archived(register_build(lab.finn, "0.9", forbidden: [1]), true))
    wait(3s)
    tab.click("EVT-1")
    expect tab.texts(css(".lost"))
      == ["It would stop running hub 1.1 and hub 1.0.", "It would stop running hub 1.1."]
  })
}

test "a permanent modification's checklist warns of that, and is saved with no note" {
  play(() => {
    lab = batch_lab()
    tab = tick(lab, ["EVT-3"], number: 3)
    expect tab.texts(css(".batch-step .caution")) == ["Permanent: this can't be undone."]
    expect tab.texts(css(".checklist li"))
      == ["EVT-1", "EVT-2", "EVT-3 It would stop running hub 2.0.", "EVT-4"]
    tab.click("Save")
    tab.visit("/boards/{lab.evt[3]}")
    expect tab.texts(css("#builds li")).has("hub 2.0 Can't") and tab.count(css(".note")) == 0
  })
}

test "saving with no ticks is refused, and once every board is done the checklist says so" {
  play(() => {
    lab = batch_lab()
    (before, tab) = (lab.logs(), tick(lab, []))
    for note in ["", "Friday batch"] {
      tab.type("Note", note)
      tab.click("Save")
      expect tab.texts(css(".form-error")) == ["Tick the boards that you've applied M1 to."]
      expect lab.logs() == before and tab.value("Note") == note
    }

    for press in ["EVT-1", "EVT-2", "EVT-4", "Save", "Apply to boards"] { tab.click(press) }
    expect tab.texts(css(".alert")) == ["Every board in service has M1."]
    expect tab.count(css("input, textarea")) == 0 and not tab.is_visible("Save")
  })
}

test "a lab with no boards has none to tick, and an undefined modification has no checklist" {
  play(() => {
    hana = hardware_engineer("Hana")
    define_mods(hana)
    tab = hana.open_tab("/mods/1/apply")
    expect tab.texts(css(".alert")) == ["There are no boards in service."]
    tab.visit("/mods/4/apply")
    expect tab.is_visible("There's no modification M4.")
  })
}

test "a firmware engineer has no button, and no form at the checklist's address" {
  play(() => {
    tab = batch_lab().finn.open_tab("/mods/1")
    expect not tab.is_visible("Apply to boards")
    tab.visit("/mods/1/apply")
    expect tab.count(css("main :is(form, input, button)")) == 0
    expect tab.has_text(css(".alert"), "Only hardware engineers")
  })
}

test "the ticks outlast a reload and the entries a restart, and each board is undone by itself" {
  play(() => {
    lab = batch_lab()
    tab = tick(lab, ["EVT-2", "EVT-4"])
    tab.type("Note", "Friday batch")
    tab.reload()
    expect ticked(tab) == ["EVT-2", "EVT-4"] and tab.value("Note") == "Friday batch"
    tab.click("Save")
    saved = lab.logs()
    kill()
    start([])
    expect lab.logs() == saved and [2, 4].all(n => saved[n][0].note == "Friday batch")

    his = lab.hugo.open_tab("/boards/{lab.evt[2]}/work")
    for press in ["Undo M1 Pull-ups", "Save to the log"] { his.click(press) }
    expect mods_on(lab.finn, lab.evt[2]).is_empty() and mods_on(lab.finn, lab.evt[4]) == [1]
    tab.visit("/mods/1/apply")
    expect listed(tab) == ["EVT-1", "EVT-2"] and ticked(tab).is_empty() and tab.value("Note") == ""
  })
}
