// What happens to the log and to open checklists when a modification is reworded.
import calls { Edit }
import tasks
import test_tabs { BrowserTab, css }
import server/scenarios { kill, start, wait }
import ./boards
import ./lab {
  Lab, add_board, define_mods, edit_mod, empty_lab, mod_details, mods_on, record, seen_at,
  stocked_lab, work,
}
import ./main { play }
import ./mods

with scenarios, test_tabs

// EVT-1 has M2, and hub 2.0 requires M1 and forbids M2.
fn small_lab() -> Lab {
  var lab = empty_lab()
  define_mods(lab.hana)
  lab.add_evt(1, [2])
  lab.add_hub("2.0", required: [1], forbidden: [2])
  lab
}

test "an edit to a modification doesn't change what the log said" {
  play(() => {
    lab = stocked_lab()
    edit_mod(lab.hugo, 1, (edit m1) => m1.title = "Pull-downs")
    tab = lab.finn.open_tab("/")
    expect tab.has_text(css(".trace"), "Applied M1 Pull-ups")
    expect not tab.has_text(css(".trace"), "Pull-downs")
  })
}

test "a tick isn't logged under a wording that was written after it" {
  play(() => {
    lab = stocked_lab()
    tab = lab.hana.open_tab("/boards/{lab.evt(1)}/work")
    tab.click("Apply M1 Pull-ups")
    edit_mod(lab.hugo, 1, (edit m1) => m1.title = "Pull-downs")
    wait(3s)
    tab.click("Save to the log")
    expect mods_on(lab.hana, lab.evt(1)) == [2]
  })
}

test "a modification's screen has its earlier wordings, newest first, with who wrote each and when" {
  play(() => {
    lab = stocked_lab()
    tab = lab.finn.open_tab("/mods/1")
    for minute in 1..=4 {
      wait(1m)
      edit_mod(if minute == 3 { lab.hana } else { lab.hugo }, 1, (edit m1) => match minute {
        1 => (m1.apply.minutes, m1.reason) = (12, "For I2C.")
        2 => m1.title = "I2C pull-ups"
        3 => m1.undo.minutes = 3
        else => m1.undo.instructions = "Lift R7."
      })

      wait(3s)
      expect tab.is_visible("Earlier wordings") == (minute > 1)
    }

    instructions = "To apply it Fit Pull-ups. To undo it Remove Pull-ups."
    expect tab.texts(css(".wording")) == [
      "I2C pull-ups Written by Hugo on Mar 1, 2027, 9:02 AM {instructions}",
      "Pull-ups Written by Hana on Mar 1, 2027, 9:00 AM {instructions}",
    ]
  })
}

test "a step keeps its wording, and a board is marked until the work is done again" {
  play(() => {
    lab = small_lab()
    evt_2 = add_board(lab.hana, "EVT-2", [1])
    edit_mod(
      lab.hugo,
      1,
      (edit m1) => (m1.title, m1.apply.instructions) = ("I2C pull-ups", "Fit 2.2k."),
    )
    if each(false, true) {
      kill()
      start([])
    }

    (tab, first) = (lab.finn.open_tab("/"), "Applied M1 Pull-ups Reworded since")
    for (address, link) in [
      ("/", "M1 Pull-ups Reworded since"),
      ("/boards/{evt_2}", "M1 Pull-ups Reworded since"),
      ("/boards/{evt_2}", "Applied under an earlier wording"),
    ] {
      tab.visit(address)
      expect tab.texts(css(".event"))[0] == first
      tab.click(link)
      expect tab.texts(css(".wording :is(h3, .prose)"))
        == ["Pull-ups", "Fit Pull-ups.", "Remove Pull-ups."]
    }

    tab.back()
    expect tab.texts(css("#mods li")) == ["M1 I2C pull-ups Applied under an earlier wording"]
    expect tab.texts(css("#builds li")) == ["hub 2.0 Runs"]

    record(lab.hana, lab.evt(1), work(apply: [1]))
    for done in [work(undo: [1]), work(apply: [1])] { record(lab.hana, evt_2, done) }
    kill()
    start([])
    tab.reload()
    expect tab.texts(css("#mods li")) == ["M1 I2C pull-ups"]
    expect tab.texts(css(".event"))
      == ["Applied M1 I2C pull-ups", "Undid M1 I2C pull-ups", first, "Added to the lab"]
    tab.visit("/boards/{lab.evt(1)}")
    expect tab.texts(css("#mods li")) == ["M1 I2C pull-ups", "M2 Crystal"]
    expect tab.texts(css(".event"))[0] == "Applied M1 I2C pull-ups"
  })
}

test "each unread step leads to the wording of its own time" {
  play(() => {
    lab = small_lab()
    tab = lab.hana.open_tab("/boards/{lab.evt(1)}/service")
    for (done, title) in [(work(apply: [1]), "Second"), (work(undo: [1]), "Third")] {
      record(lab.hugo, lab.evt(1), done)
      edit_mod(lab.hugo, 1, (edit m1) => m1.title = title)
    }

    wait(3s)
    expect tab.texts(css(".changed .event"))
      == ["Undid M1 Second Reworded since", "Applied M1 Pull-ups Reworded since"]
    tab.click("M1 Second Reworded since")
    expect tab.texts(css("h1, h3")) == ["M1 Wording 2 of 3", "Second"]
    tab.visit("/mods/1/wordings/{each(0, 4)}")
    expect tab.is_visible("M1 has no such wording.")
  })
}

// ## Open checklists

const confirm_m1 = "My work matches the new wording of M1"

fn tick_both_steps(lab: Lab) -> BrowserTab {
  tab = lab.hana.open_tab("/builds/{lab.hub("2.0")}/on/{lab.evt(1)}")
  for step in ["Undo M2 Crystal", "Apply M1 Pull-ups"] { tab.click(step) }
  tab
}

fn expect_refused(lab: Lab, tab: BrowserTab, was: Str, now: Str) {
  tab.click("Save to the log")
  expect tab.has_text(css("form"), "Hugo reworded M1 after this checklist was loaded")
  expect lab.hana.send(Server.boards.one(lab.evt(1))).revision == 2
  expect tab.texts(css(".reworded .prose")) == [was, "Remove Pull-ups.", now, "Remove Pull-ups."]
}

test "a reworded step is refused until it's confirmed or unticked" {
  set_time_limit(2m)
  (has_heard, confirms) = (each(true, false), each(true, false))
  play(() => {
    lab = small_lab()
    tab = tick_both_steps(lab)
    edit_mod(lab.hugo, 1, (edit m1) => m1.apply.instructions = "Fit 2.2k.")
    if has_heard { wait(3s) }
    expect tab.is_visible(confirm_m1) == has_heard
    expect_refused(lab, tab, "Fit Pull-ups.", "Fit 2.2k.")
    tab.reload()
    expect_refused(lab, tab, "Fit Pull-ups.", "Fit 2.2k.")
    tab.click("Mods")
    tab.back()
    for _ in 0..2 { tab.click("Apply M1 Pull-ups") }
    expect_refused(lab, tab, "Fit Pull-ups.", "Fit 2.2k.")

    tab.click(if confirms { confirm_m1 } else { "Apply M1 Pull-ups" })
    tab.click("Save to the log")
    tab.visit("/boards/{lab.evt(1)}")
    expect tab.texts(css(".event")) == [
      if confirms { "Undid M2 Crystal Applied M1 Pull-ups" } else { "Undid M2 Crystal" },
      "Applied M2 Crystal",
      "Added to the lab",
    ]
  })
}

test "confirming one wording doesn't confirm the next, even one that puts the first back" {
  play(() => {
    lab = small_lab()
    tab = tick_both_steps(lab)
    edit_mod(lab.hugo, 1, (edit m1) => m1.apply.instructions = "Fit 2.2k.")
    wait(3s)
    tab.set_network(:offline)
    next = each("Fit 1k.", "Fit Pull-ups.")
    edit_mod(lab.hugo, 1, (edit m1) => m1.apply.instructions = next)
    tab.click(confirm_m1)
    tab.set_network(:ok)
    wait(10s)
    expect_refused(lab, tab, "Fit 2.2k.", next)
  })
}

test "new minutes and a new purpose aren't a new wording" {
  play(() => {
    lab = small_lab()
    tab = tick_both_steps(lab)
    edit_mod(lab.hugo, 1, (edit m1) => (m1.apply.minutes, m1.reason) = (12, "I2C"))
    wait(3s)
    expect tab.texts(css("h2")) == ["2 steps, 37 min"]
    tab.click("Save to the log")
    expect mods_on(lab.hana, lab.evt(1)) == [1]
    for address in ["/", "/mods/1", "/boards/{lab.evt(1)}"] {
      tab.visit(address)
      expect tab.count(css(".wording, .badge.warning")) == 0
    }
  })
}

test "work that's sent during a rewording is refused, or else logged under the old wording" {
  play(() => {
    lab = small_lab()
    change = Edit.of(mod_details("Pull-ups", 10, 4), mod_details("Pull-downs"))
    recording = Server.boards.record_work(lab.evt(1), seen_at(2), work(apply: [1]), "")
    replies = simulate(only: [], () => tasks.map_index(2, i => {
      if i == 0 {
        lab.hana.post_call(recording)
      } else {
        lab.hugo.post_call(Server.mods.update(1, change))
      }
    }))

    expect replies[1].status() == 200
    latest = lab.finn.open_tab("/boards/{lab.evt(1)}").texts(css(".event"))[0]
    if replies[0].status() == 200 {
      expect latest == "Applied M1 Pull-ups Reworded since"
    } else {
      expect replies[0].contains("reworded") and latest == "Applied M2 Crystal"
    }
  })
}
