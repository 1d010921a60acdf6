// The checklist that applies one modification to several boards.
import test_tabs { BrowserTab, css }
import server/scenarios { kill, start, wait }
import ./boards
import ./builds
import ./lab {
  Lab, add_board, batch_lab, define_mods, edit_mod, hardware_engineer, mods_on, record,
  register_build, relate, seen_at, work,
}
import ./main { play }

with scenarios, test_tabs

fn tick(lab: Lab, names: [Str], number: Int = 1) -> BrowserTab {
  tab = lab.hana.open_tab("/mods/{number}")
  tab.click("Apply to boards")
  for name in names { tab.click(name) }
  tab
}

fn listed(tab: BrowserTab) -> List<Text> { tab.texts(css(".checklist .board-name")) }
fn ticked(tab: BrowserTab) -> List<Text> { tab.texts(css(":checked + .board-name")) }

test "each ticked board gets one entry, with the same note, author and time, and no other does" {
  play(() => {
    lab = batch_lab()
    before = lab.logs()
    wait(2m)
    tab = tick(lab, [])
    expect tab.texts(css(".batch-step")) == ["Apply M1 Pull-ups 10 min Fit Pull-ups."]
    expect listed(tab) == ["EVT-1", "EVT-2", "EVT-4"] and ticked(tab).is_empty()
    for name in ["EVT-2", "EVT-4"] { tab.click(name) }
    tab.type("Note", "Friday batch")
    tab.click("Save")
    expect tab.address() == "/mods/1"
    expect tab.texts(css(".uses .board-name")) == ["EVT-2", "EVT-3", "EVT-4"]

    after = lab.logs()
    for n in [0, 1, 3] { expect after[n] == before[n] }
    expect after[2][0] == after[4][0]
    for n in [2, 4] {
      expect after[n][1..] == before[n]
      tab.visit("/boards/{lab.evt(n)}")
      expect tab.texts(css(".entry"))[0]
        == "Applied M1 Pull-ups Friday batch Hana · Mar 1, 2027, 9:02 AM"
    }

    tab.visit("/builds/{lab.hub("2.0")}")
    expect tab.texts(css("section h2")) == ["Runs on 3 of 4 boards", "1 board needs bench work"]
    expect tab.texts(css("#rework .board-name, #rework tbody td:nth-child(3)"))
      == ["EVT-1", "10 min"]
  })
}

test "a board says which current builds it would stop running, while it's ticked" {
  play(() => {
    lab = batch_lab()
    tab = tick(lab, ["EVT-1", "EVT-2"])
    expect tab.texts(css(".checklist li"))
      == ["EVT-1 It would stop running hub 1.0.", "EVT-2", "EVT-4"]
    tab.click("EVT-1")
    expect tab.texts(css(".checklist li")) == ["EVT-1", "EVT-2", "EVT-4"]

    _ = register_build(lab.finn, "1.1", forbidden: [1])
    lab.finn.send(Server.builds.set_archived(register_build(lab.finn, "0.9", forbidden: [1]), true))
    wait(3s)
    tab.click("EVT-1")
    expect tab.texts(css(".lost"))
      == ["It would stop running hub 1.1 and hub 1.0.", "It would stop running hub 1.1."]
  })
}

test "a permanent modification's checklist warns of that, and is saved with no note" {
  play(() => {
    lab = batch_lab()
    tab = tick(lab, ["EVT-3"], number: 3)
    expect tab.texts(css(".batch-step .caution")) == ["Permanent: this can't be undone."]
    expect tab.texts(css(".checklist li"))
      == ["EVT-1", "EVT-2", "EVT-3 It would stop running hub 2.0.", "EVT-4"]
    tab.click("Save")
    tab.visit("/boards/{lab.evt(3)}")
    expect tab.texts(css("#builds li")).has("hub 2.0 Can't") and tab.count(css(".note")) == 0
  })
}

test "saving with no ticks is refused, and once every board is done the checklist says so" {
  play(() => {
    lab = batch_lab()
    (before, tab) = (lab.logs(), tick(lab, []))
    for note in ["", "Friday batch"] {
      tab.type("Note", note)
      tab.click("Save")
      expect tab.texts(css(".form-error")) == ["Tick the boards that you've applied M1 to."]
      expect lab.logs() == before and tab.value("Note") == note
    }

    for press in ["EVT-1", "EVT-2", "EVT-4", "Save", "Apply to boards"] { tab.click(press) }
    expect tab.texts(css(".alert")) == ["Every board in service has M1."]
    expect tab.count(css("input, textarea")) == 0 and not tab.is_visible("Save")
  })
}

test "a lab with no boards has none to tick, and an undefined modification has no checklist" {
  play(() => {
    hana = hardware_engineer("Hana")
    define_mods(hana)
    tab = hana.open_tab("/mods/1/apply")
    expect tab.texts(css(".alert")) == ["There are no boards in service."]
    tab.visit("/mods/4/apply")
    expect tab.is_visible("There's no modification M4.")
  })
}

test "a firmware engineer has no button, and no form at the checklist's address" {
  play(() => {
    tab = batch_lab().finn.open_tab("/mods/1")
    expect not tab.is_visible("Apply to boards")
    tab.visit("/mods/1/apply")
    expect tab.count(css("main :is(form, input, button)")) == 0
    expect tab.has_text(css(".alert"), "Only hardware engineers")
  })
}

test "the ticks outlast a reload and the entries a restart, and each board is undone by itself" {
  play(() => {
    lab = batch_lab()
    tab = tick(lab, ["EVT-2", "EVT-4"])
    tab.type("Note", "Friday batch")
    tab.reload()
    expect ticked(tab) == ["EVT-2", "EVT-4"] and tab.value("Note") == "Friday batch"
    tab.click("Save")
    saved = lab.logs()
    kill()
    start([])
    expect lab.logs() == saved and [2, 4].all(n => saved[n][0].note == "Friday batch")

    his = lab.hugo.open_tab("/boards/{lab.evt(2)}/work")
    for press in ["Undo M1 Pull-ups", "Save to the log"] { his.click(press) }
    expect mods_on(lab.finn, lab.evt(2)).is_empty() and mods_on(lab.finn, lab.evt(4)) == [1]
    tab.visit("/mods/1/apply")
    expect listed(tab) == ["EVT-1", "EVT-2"] and ticked(tab).is_empty() and tab.value("Note") == ""
  })
}

// ## When others get there first

fn expect_refused(lab: Lab, tab: BrowserTab, why: Str) {
  (before, note) = (lab.logs(), tab.value("Note"))
  tab.click("Save")
  expect tab.has_text(css(".form-error"), why)
  expect lab.logs() == before and tab.value("Note") == note
}

// Returns the numbers in the names of the boards that have M1.
fn with_m1(lab: Lab) -> List<Int> {
  [0, 1, 2, 3, 4].filter(n => mods_on(lab.finn, lab.evt(n)).has(1))
}

test "a refusal names each board that would be unsound, and keeps the ticks and the note" {
  play(() => {
    lab = batch_lab()
    tab = tick(lab, ["EVT-1", "EVT-2", "EVT-4"], number: 3)
    tab.type("Note", "Friday batch")
    relate(lab.hugo, 3, built_on: [2])
    unsound = "would be unsound. It would have M3 without M2, which M3 is built on."
    expect_refused(lab, tab, "Nothing was saved. EVT-2 {unsound} EVT-4 {unsound}")
    expect ticked(tab) == ["EVT-1", "EVT-2", "EVT-4"]
    for press in ["EVT-2", "EVT-4", "Save"] { tab.click(press) }
    expect tab.texts(css(".uses .board-name")) == ["EVT-1"]
  })
}

test "each ticked board's news has to be read, even from before its tick, and no other board's" {
  (delay, is_reloaded) = (each(0s, 5s), each(false, true))
  play(() => {
    lab = batch_lab()
    tab = tick(lab, ["EVT-2"])
    for n in [1, 2, 4] { record(lab.hugo, lab.evt(n), work(apply: [3])) }
    wait(delay)
    if is_reloaded { tab.reload() }
    tab.click("EVT-4")
    since = "after this screen was loaded."
    expect_refused(lab, tab, "saved. Hugo changed EVT-2 {since} Hugo changed EVT-4 {since}")
    expect ticked(tab) == ["EVT-2", "EVT-4"]
    expect tab.texts(css(".changed .event")) == ["Applied M3 Cut trace", "Applied M3 Cut trace"]

    tab.click("I've read this about EVT-2")
    expect_refused(lab, tab, "saved. Hugo changed EVT-4 {since}")
    for press in ["I've read this about EVT-4", "Save"] { tab.click(press) }
    expect with_m1(lab) == [2, 3, 4]
  })
}

test "a board that's added while the checklist is open has to be read too" {
  play(() => {
    lab = batch_lab()
    tab = tick(lab, [])
    id = add_board(lab.hugo, "EVT-10")
    wait(3s)
    expect listed(tab) == ["EVT-1", "EVT-2", "EVT-4", "EVT-10"]
    tab.click("EVT-10")
    expect_refused(lab, tab, "Hugo changed EVT-10")
    for press in ["I've read this about EVT-10", "Save"] { tab.click(press) }
    expect mods_on(lab.finn, id) == [1]
  })
}

test "a ticked board that's retired stays in the way until it's unticked" {
  (delay, is_reloaded) = (each(0s, 5s), each(false, true))
  play(() => {
    lab = batch_lab()
    tab = tick(lab, ["EVT-2", "EVT-4"])
    lab.hugo.send(Server.boards.set_retired(lab.evt(2), seen_at(1), true, ""))
    wait(delay)
    if is_reloaded { tab.reload() }
    expect_refused(lab, tab, "Hugo changed EVT-2")
    tab.click("I've read this about EVT-2")
    expect_refused(lab, tab, "EVT-2 is retired.")
    expect ticked(tab) == ["EVT-2", "EVT-4"] and tab.has_text(css(".caution"), "It's now retired")
    tab.click("EVT-2")
    expect listed(tab) == ["EVT-1", "EVT-4"]
    tab.click("Save")
    expect with_m1(lab) == [3, 4]
  })
}

test "someone else's work on the modification ends a tick, and holds up the rest until it's read" {
  (delay, is_reloaded, is_reversed) = (each(0s, 5s), each(false, true), each(false, true))
  play(() => {
    lab = batch_lab()
    tab = tick(lab, ["EVT-2", "EVT-4"])
    record(lab.hugo, lab.evt(2), work(apply: [1]))
    if is_reversed { record(lab.hugo, lab.evt(2), work(undo: [1])) }
    wait(delay)
    if is_reloaded { tab.reload() }
    expect_refused(lab, tab, "Hugo changed EVT-2")
    expect ticked(tab) == ["EVT-4"] and tab.is_disabled("EVT-2") != is_reversed
    expect tab.texts(css(".changed .event")).last() == "Applied M1 Pull-ups"

    tab.click("I've read this about EVT-2")
    expect listed(tab).has("EVT-2") == is_reversed
    before = lab.logs()
    tab.click("Save")
    expect lab.logs()[2] == before[2] and mods_on(lab.finn, lab.evt(4)) == [1]
  })
}

test "a note is kept if someone else does every board that was left" {
  play(() => {
    lab = batch_lab()
    tab = tick(lab, [])
    tab.type("Note", "Friday batch")
    for n in [1, 2, 4] { record(lab.hugo, lab.evt(n), work(apply: [1])) }
    tab.reload()
    expect tab.is_visible("Every board in service has M1.") and tab.value("Note") == "Friday batch"
  })
}

test "a rewording, even from before the ticks, is shown both ways and confirmed once for all" {
  (delay, is_reloaded) = (each(0s, 5s), each(false, true))
  play(() => {
    lab = batch_lab()
    tab = tick(lab, [])
    edit_mod(lab.hugo, 1, (edit m1) => (m1.title, m1.apply.instructions) = ("2.2k", "Fit 2.2k."))
    wait(delay)
    for name in ["EVT-2", "EVT-4"] { tab.click(name) }
    if is_reloaded { tab.reload() }
    expect_refused(lab, tab, "Hugo reworded M1 after this checklist was loaded")
    expect tab.texts(css(".reworded h3")) == ["Pull-ups", "2.2k"] and ticked(tab).size == 2

    for press in ["My work matches the new wording of M1", "Save"] { tab.click(press) }
    for n in [2, 4] {
      tab.visit("/boards/{lab.evt(n)}")
      expect tab.texts(css(".event"))[0] == "Applied M1 2.2k"
    }
  })
}

test "a batch whose reply is lost is logged once" {
  play(() => {
    lab = batch_lab()
    tab = tick(lab, ["EVT-2", "EVT-4"])
    tab.set_network(:lost_reply(1))
    tab.click("Save")
    tab.set_network(:ok)
    wait(1m)
    expect tab.address() == "/mods/1" and lab.logs().map(log => log.size) == [2, 2, 2, 2, 2]
  })
}
