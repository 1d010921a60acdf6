// A checklist warns of an unsound board before anything is saved, and so before anything is cut.
import test_tabs { BrowserTab, css }
import server/scenarios { wait }
import ./history
import ./lab { Lab, mods_on, record, register_build, relate, related_lab, toggled, work }
import ./main { play }
import ./mods

with scenarios, test_tabs

// Returns each listed board's name, and then its warning if it has one.
fn boards_on(tab: BrowserTab) -> List<Text> {
  tab.texts(css(".checklist :is(.board-name, .unsound)"))
}

fn warnings_on(tab: BrowserTab) -> List<Text> { tab.texts(css(".unsound")) }

test "Apply to boards warns of a clash, ticked or not, until someone takes it away" {
  play(() => {
    lab = related_lab()
    tab = lab.hana.open_tab("/mods/4/apply")
    warned: List<Text> = [
      "EVT-1",
      "M4 would leave it unsound. It would have M2 and M4, which clash.",
      "EVT-2",
      "EVT-3",
    ]
    expect boards_on(tab) == warned
    for name in ["EVT-1", "EVT-2"] { tab.click(name) }
    expect boards_on(tab) == warned

    before = lab.finn.send(Server.history.latest())
    tab.click("Save")
    expect tab.has_text(css(".form-error"), "EVT-1 would be unsound")
    expect lab.finn.send(Server.history.latest()) == before

    record(lab.hugo, lab.evt(1), work(undo: [7, 2]))
    wait(3s)
    expect boards_on(tab) == ["EVT-1", "EVT-2", "EVT-3"]
    tab.click("Save")
    expect tab.has_text(css(".form-error"), "Hugo changed EVT-1")
    for press in ["I've read this about EVT-1", "Save"] { tab.click(press) }
    expect mods_on(lab.finn, lab.evt(1)) == [4] and mods_on(lab.finn, lab.evt(2)) == [4, 5, 6]
  })
}

test "Apply to boards warns of a missing base, until the relation is lifted" {
  play(() => {
    lab = related_lab()
    tab = lab.hana.open_tab("/mods/3/apply")
    warning = "M3 would leave it unsound. It would have M3 without M5, which M3 is built on."
    expect boards_on(tab) == ["EVT-1", warning, "EVT-2", "EVT-3", warning]
    relate(lab.hugo, 3)
    wait(3s)
    expect boards_on(tab) == ["EVT-1", "EVT-2", "EVT-3"]
  })
}

fn lacking(board: Str, top: Int, base: Int) -> List<Text> {
  [
    "The ticked steps would leave {board} unsound. It would have M{top} without M{base}, which M{top} is built on.",
  ]
}

test "Record work's warning is about all the ticks together" {
  play(() => {
    lab = related_lab()
    tab = lab.hana.open_tab("/boards/{lab.evt(3)}/work")
    expect warnings_on(tab).is_empty()
    tab.click("Apply M3 Level shifter")
    expect warnings_on(tab) == lacking("EVT-3", 3, 5)
    tab.click("Apply M5 Header")
    expect warnings_on(tab) == lacking("EVT-3", 5, 6)
    tab.click("Apply M6 Cut trace")
    expect warnings_on(tab).is_empty()
    tab.click("Save to the log")
    expect mods_on(lab.finn, lab.evt(3)) == [1, 3, 5, 6]

    tab.visit("/boards/{lab.evt(1)}/work")
    tab.click("Undo M2 Crystal")
    expect warnings_on(tab) == lacking("EVT-1", 7, 2)
    tab.click("Undo M7 Trim caps")
    expect warnings_on(tab).is_empty()
  })
}

test "a sheet has no warning if it's ticked in its order, and has one if a step is skipped" {
  play(() => {
    lab = related_lab()
    build = register_build(lab.finn, "4.0", required: [3])
    tab = lab.hana.open_tab("/builds/{build}/on/{lab.evt(3)}")
    for step in ["Apply M6 Cut trace", "Apply M5 Header", "Apply M3 Level shifter"] {
      tab.click(step)
      expect warnings_on(tab).is_empty()
    }

    for step in ["Apply M6 Cut trace", "Apply M5 Header"] { tab.click(step) }
    expect warnings_on(tab) == lacking("EVT-3", 3, 5)
  })
}

test "a ticked step says which relations it has a part in breaking, above its instructions" {
  play(() => {
    lab = related_lab()
    tab = lab.hana.open_tab("/boards/{lab.evt(1)}/work")
    for step in ["Apply M1 Pull-ups", "Apply M3 Level shifter", "Apply M4 Oscillator"] {
      tab.click(step)
    }

    expect tab.texts(css(".checklist :is(.breach, .prose)")) == [
      "Fit Pull-ups.",
      "The board would be unsound. It would have M3 without M5, which M3 is built on.",
      "Fit Level shifter.",
      "The board would be unsound. It would have M2 and M4, which clash.",
      "Fit Oscillator.",
    ]
  })
}

test "a tick brings its warning even while the server is out of reach" {
  play(() => {
    lab = related_lab()
    tab = lab.hana.open_tab("/boards/{lab.evt(3)}/work")
    tab.set_network(:offline)
    tab.click("Apply M3 Level shifter")
    expect warnings_on(tab) == lacking("EVT-3", 3, 5)
  })
}

// ## Generated sittings

type Number = Int where 1 <= it <= 7
type Board = Int where 1 <= it <= 3

// The sheet is for build 2.0.
type Checklist = record_work(Board) | sheet(Board) | batch(Number)

// Hana ticks or unticks a row, by its position. Hugo applies or undoes a modification, or adds or
// lifts a relation, unless he's refused.
type Event = tick(Number) | rework(Board, Number) | base(Number, Number) | clash(Number, Number)
type Sitting = List<Event> where it.size <= 10

const numbers: List<Int> = [1, 2, 3, 4, 5, 6, 7]

fn named_in(texts: [Text]) -> List<Int> {
  numbers.filter(number => texts.any(text => text.contains("M{number}")))
}

// The modifications of each relation that such a board would break, from the rule's own words.
fn in_the_way(lab: Lab, board: [Int]) -> List<Int> {
  var found = List<Int>()
  for mod in lab.finn.send(Server.mods.list()).filter(it => board.has(it.number)) {
    for base in mod.details.built_on {
      if not board.has(base.number) { found += [mod.number, base.number] }
    }

    for rival in mod.details.clashes {
      if board.has(rival.number) { found += [mod.number, rival.number] }
    }
  }

  numbers.filter(it => found.has(it))
}

fn let_hugo(lab: Lab, event: Event) {
  match event {
    :tick(_) => {}
    :rework(board, number) => {
      id = lab.evt(board)
      has_it = mods_on(lab.hugo, id).has(number)
      record(lab.hugo, id, if has_it { work(undo: [number]) } else { work(apply: [number]) })
    }
    :base(number, other) | :clash(number, other) => {
      details = lab.hugo.send(Server.mods.one(number)).details
      (bases, rivals) =
        (details.built_on.map(it => it.number), details.clashes.map(it => it.number))
      if event is :base(_, _) {
        relate(lab.hugo, number, toggled(bases, other), rivals)
      } else {
        relate(lab.hugo, number, bases, toggled(rivals, other))
      }
    }
  }
}

fn row(position: Int, part: Str) -> Text { css(".checklist > li:nth-child({position}) {part}") }

fn expect_right_warnings(lab: Lab, tab: BrowserTab, checklist: Checklist) {
  match checklist {
    :batch(number) => for i, name in tab.texts(css(".checklist .board-name")) {
      board = Board(name.strip_prefix("EVT-")?.to_int() else panic("that's how they're named"))
      expect named_in(tab.texts(row(i + 1, ".unsound")))
        == in_the_way(lab, mods_on(lab.finn, lab.evt(board)) + [number])
    }
    :record_work(board) | :sheet(board) => {
      (had, ticked) =
        (mods_on(lab.finn, lab.evt(board)), named_in(tab.texts(css(":checked + .step"))))
      expected = in_the_way(lab, numbers.filter(it => had.has(it) != ticked.has(it)))
      expect named_in(warnings_on(tab)) == expected
      expect warnings_on(tab).is_empty() == expected.is_empty()
    }
  }
}

test "every checklist names just the modifications in the way, as ticks, boards and relations change" (
  sitting: Sitting,
) {
  set_time_limit(5m)
  play(() => {
    lab = related_lab()
    checklists: List<Checklist> = [
      :record_work(1), :record_work(2), :sheet(1), :sheet(3), :batch(3), :batch(4),
    ]
    tabs = checklists.map(checklist => lab.hana.open_tab(match checklist {
      :record_work(board) => "/boards/{lab.evt(board)}/work"
      :sheet(board) => "/builds/{lab.hub("2.0")}/on/{lab.evt(board)}"
      :batch(number) => "/mods/{number}/apply"
    }))

    for i, tab in tabs { expect_right_warnings(lab, tab, checklists[i]) }
    for event in sitting {
      let_hugo(lab, event) catch e { expect e.kind is :invalid }
      for tab in tabs {
        if event is :tick(position) and tab.count(row(position, "input:enabled")) == 1 {
          tab.click(row(position, "input"))
        }
      }

      wait(3s)
      for i, tab in tabs { expect_right_warnings(lab, tab, checklists[i]) }
    }
  })
}
