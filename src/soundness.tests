// No edit, work or return leaves a board in service unsound.
import calls { Edit }
import tasks
import test_tabs { css }
import server/scenarios { wait }
import ./boards
import ./lab { add_board, mod_details, mods_on, record, relate, related_lab, seen_at, work }
import ./main { play }
import ./mod_form { Base, ModForm, Rival }
import ./mods

with scenarios, test_tabs

test "an edit is refused if it makes a circle, an impossible modification or an unsound board" {
  play(() => {
    lab = related_lab()
    before = lab.hana.send(Server.mods.list())
    expect relate(lab.hugo, 2, built_on: [7], clashes: [4]) fails e
      and e.message == "That would make a circle: M2 would be built on M7, which is built on M2."
    expect relate(lab.hugo, 6, built_on: [1, 3]) fails e
      and e.message.ends_with(
        "M6 would be built on M3, which is built on M5, which is built on M6."
      )
    expect relate(lab.hugo, 1, built_on: [1]) fails e
      and e.message == "That would make a circle: M1 would be built on M1."
    expect relate(lab.hugo, 4, built_on: [7], clashes: [2]) fails e
      and e.message
        == "No sound board could have M4. It needs M2 and M4, which clash. M4 can't go on without M2."
    expect relate(lab.hugo, 6, clashes: [3]) fails e
      and e.message
        == "No sound board could have M3. It needs M3 and M6, which clash. M3 can't go on without M6."
    expect relate(lab.hugo, 1, built_on: [2]) fails e
      and e.message
        == "EVT-3 would be unsound. It would have M1 without M2, which M1 is built on. Boards in service have to be reworked or retired first."
    expect relate(lab.hugo, 1, clashes: [8]) fails e and e.message.contains("hasn't been defined")
    expect lab.hana.send(Server.mods.list()) == before
  })
}

test "a definition is refused on the same terms, and takes no number" {
  play(() => {
    lab = related_lab()
    (shield, m7) = (mod_details("Shield"), Base { number: 7 })
    for refused in [
      ModForm { ..shield, built_on: [Base { number: 4 }, m7] },
      ModForm { ..shield, built_on: [m7], clashes: [Rival { number: 2 }] },
    ] {
      expect lab.hana.send(Server.mods.define(refused)) fails e
        and e.message.starts_with("No sound board could have M8.")
    }

    expect lab.hana.send(Server.mods.define(ModForm { ..shield, built_on: [m7] })) == 8
  })
}

test "a refused edit names every board that it would make unsound, and no other" {
  play(() => {
    lab = related_lab()
    _ = (add_board(lab.hana, "EVT-4", [1, 2]), add_board(lab.hana, "EVT-5", [1, 2, 7]))
    expect relate(lab.hugo, 1, clashes: [2]) fails e
      and List.filled_by(5, i => e.message.contains("EVT-{i + 1}"))
        == [false, false, false, true, true]
  })
}

test "a retired board doesn't block an edit, and can't return while it's unsound" {
  play(() => {
    lab = related_lab()
    lab.hana.send(Server.boards.set_retired(lab.evt(3), seen_at(2), true, ""))
    relate(lab.hugo, 1, built_on: [2])
    tab = lab.hana.open_tab("/boards/{lab.evt(3)}/service")
    tab.click("Return EVT-3 to service")
    expect tab.texts(css(".form-error")) == [
      "EVT-3 isn't sound, so it can't be returned to service. It would have M1 without M2, which M1 is built on.",
    ]

    relate(lab.hugo, 1)
    tab.click("Return EVT-3 to service")
    expect not lab.hana.send(Server.boards.one(lab.evt(3))).is_retired

    // The rest of README.md's way round.
    record(lab.hana, lab.evt(3), work(apply: [2]))
    expect relate(lab.hugo, 1, built_on: [2]) succeeds
  })
}

test "work that would leave a board unsound is refused, from any screen or none" {
  (step, done, fault) = each(
    ("Undo M2 Crystal", work(undo: [2]), "M7 without M2, which M7 is built on"),
    ("Apply M4 Oscillator", work(apply: [4]), "M2 and M4, which clash"),
    ("Apply M3 Level shifter", work(apply: [3]), "M3 without M5, which M3 is built on"),
  )
  refusal = "That would leave EVT-1 unsound, so nothing was saved. It would have {fault}."
  play(() => {
    lab = related_lab()
    for address in ["/builds/{lab.hub("2.0")}/on/{lab.evt(1)}", "/boards/{lab.evt(1)}/work"] {
      tab = lab.hana.open_tab(address)
      tab.click(step)
      tab.click("Save to the log")
      expect tab.texts(css(".form-error")) == [refusal]
    }

    expect record(lab.hana, lab.evt(1), done) fails e and e.message == refusal
    expect lab.hana.send(Server.boards.one(lab.evt(1))).revision == 2
    record(lab.hana, lab.evt(1), work(undo: [2, 7], apply: [4]))
    expect mods_on(lab.hana, lab.evt(1)) == [4]
  })
}

test "the relations at the moment of saving count, and ticks survive a change to them" {
  delay = each(0s, 5s)
  play(() => {
    lab = related_lab()
    tab = lab.hana.open_tab("/builds/{lab.hub("2.0")}/on/{lab.evt(3)}")
    for step in ["Apply M4 Oscillator", "Apply M6 Cut trace"] { tab.click(step) }
    relate(lab.hugo, 6, clashes: [4])
    wait(delay)
    tab.click("Save to the log")
    expect tab.has_text(css(".form-error"), "It would have M4 and M6, which clash.")

    relate(lab.hugo, 6)
    wait(delay)
    tab.click("Save to the log")
    expect mods_on(lab.hana, lab.evt(3)) == [1, 4, 6]
  })
}

// Hana's request is fine by itself, and so is Hugo's edit, but they can't both stand.
test "of two requests that are sent at once and would break a relation together, one is saved" {
  is_work = each(true, false)
  play(() => {
    lab = related_lab()
    (m1, m4) =
      (lab.hana.send(Server.mods.one(1)).details, lab.hana.send(Server.mods.one(4)).details)
    (hers, his) = (
      Edit.of(m1, ModForm { ..m1, clashes: [Rival { number: 6 }] }),
      Edit.of(m4, ModForm { ..m4, built_on: [Base { number: 1 }, Base { number: 6 }] }),
    )
    replies = simulate(only: [], () => tasks.map_index(2, i => match (i, is_work) {
      (0, _) => lab.hana.post_call(Server.mods.update(1, hers))
      (_, true) =>
        lab.hugo.post_call(Server.boards.record_work(lab.evt(3), seen_at(2), work(apply: [6]), ""))
      (_, false) => lab.hugo.post_call(Server.mods.update(4, his))
    }))

    expect replies.count(reply => reply.status() == 200) == 1
    expect replies.count(reply => reply.contains("M1 and M6, which clash")) == 1
  })
}
