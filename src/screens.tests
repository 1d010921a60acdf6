// The proofs stop at what the server sends. These tests set up every board and every build that
// three modifications allow, and compare what each screen draws with a plain reading of the spec.
import test_tabs { css }
import server/scenarios { TestClient }
import ./lab {
  add_board, firmware_engineer, hardware_engineer, mod_details, mods_on, register_build,
}
import ./main { play }
import ./mods

with scenarios, test_tabs

data PlainMod { number: Int, title: Text, to_apply: Int, to_undo: Int }
data PlainBoard { id: Text, name: Text, applied: List<Int> }
data PlainBuild { id: Text, title: Text, required: List<Int>, forbidden: List<Int> }
data PlainStep { heading: Text, minutes: Int, instructions: Text }

// No two sets of steps take the same time.
const catalog: List<PlainMod> = [
  PlainMod { number: 1, title: "Pull-ups", to_apply: 4, to_undo: 8 },
  PlainMod { number: 2, title: "Crystal", to_apply: 16, to_undo: 1 },
  PlainMod { number: 3, title: "Bypass", to_apply: 2, to_undo: 32 },
]

const subsets: List<List<Int>> = [[], [1], [2], [3], [2, 1], [3, 1], [2, 3], [3, 1, 2]]

// Its builds are newest first.
data FullLab {
  hana: TestClient,
  finn: TestClient,
  boards: List<PlainBoard>,
  builds: List<PlainBuild>,
}

fn full_lab() -> FullLab {
  (hana, finn) = (hardware_engineer("Hana"), firmware_engineer("Finn"))
  for mod in catalog {
    _ = hana.send(Server.mods.define(mod_details(mod.title, mod.to_apply, mod.to_undo)))
  }

  var boards = List<PlainBoard>(), builds = List<PlainBuild>()
  for i, applied in subsets {
    boards.push(PlainBoard { id: add_board(hana, "B{i}", applied), name: "B{i}", applied })
  }

  for required in subsets {
    for forbidden in subsets.filter(other => not other.any(number => required.has(number))) {
      id = register_build(finn, "{builds.size}", required, forbidden)
      builds.push(PlainBuild { id, title: "hub {builds.size}", required, forbidden })
    }
  }

  FullLab { hana, finn, boards, builds: builds.reversed() }
}

fn runs(applied: [Int], build: PlainBuild) -> Bool {
  build.required.all(number => applied.has(number))
    and not build.forbidden.any(number => applied.has(number))
}

fn steps_for(board: PlainBoard, build: PlainBuild) -> List<PlainStep> {
  to_undo = catalog.filter(mod => build.forbidden.has(mod.number) and board.applied.has(mod.number))
  to_apply =
    catalog.filter(mod => build.required.has(mod.number) and not board.applied.has(mod.number))
  to_undo.map(mod => step("Undo", mod, mod.to_undo, "Remove"))
    + to_apply.map(mod => step("Apply", mod, mod.to_apply, "Fit"))
}

fn step(verb: Str, mod: PlainMod, minutes: Int, deed: Str) -> PlainStep {
  PlainStep {
    heading: "{verb} M{mod.number} {mod.title}",
    minutes,
    instructions: "{deed} {mod.title}.",
  }
}

fn minutes_for(board: PlainBoard, build: PlainBuild) -> Int {
  steps_for(board, build).sum(it => it.minutes)
}

fn effort(board: PlainBoard, build: PlainBuild) -> Text {
  "{steps_for(board, build).size.with_noun("step", "steps")}, {minutes_for(board, build)} min"
}

fn reworked(board: PlainBoard, build: PlainBuild) -> List<Int> {
  [1, 2, 3].filter(
    number => build.required.has(number)
      or (board.applied.has(number) and not build.forbidden.has(number))
  )
}

test "the overview is right about every board and build" {
  set_time_limit(2m)
  play(() => {
    lab = full_lab()
    tab = lab.finn.open_tab("/")
    for build in lab.builds {
      if not tab.is_visible(build.title) { tab.click("Next page") }
      for board in lab.boards {
        if runs(board.applied, build) {
          expect tab.is_visible("{board.name} runs {build.title}")
        } else {
          cell = "{board.name} needs {effort(board, build)} for {build.title}"
          expect tab.texts(cell) == ["{steps_for(board, build).size}"]
          expect tab.attribute(cell, "href") == "/builds/{build.id}/on/{board.id}"
        }
      }
    }
  })
}

test "each build's screen is right about every board" {
  set_time_limit(2m)
  play(() => {
    lab = full_lab()
    tab = lab.finn.open_tab("/builds")
    for build in lab.builds {
      tab.visit("/builds/{build.id}")
      suitable = lab.boards.filter(board => runs(board.applied, build))
      others = lab.boards
        .filter(board => not runs(board.applied, build))
        .sorted_by(board => minutes_for(board, build))
      expect tab.texts(css("#suitable .board-name")) == suitable.map(board => board.name)
      expect tab.texts(css("#rework .board-name")) == others.map(board => board.name)
      expect tab.texts(css(".steps"))
        == others.map(board => steps_for(board, build).map(it => it.heading).join(" "))
      expect tab.texts(css("#rework tbody td:nth-child(3)"))
        == others.map(board => "{minutes_for(board, build)} min")
    }
  })
}

test "each board's screen is right about every build" {
  set_time_limit(2m)
  play(() => {
    lab = full_lab()
    tab = lab.finn.open_tab("/boards")
    for board in lab.boards {
      tab.visit("/boards/{board.id}")
      expect tab.texts(css("#builds li"))
        == lab.builds.sorted_by(build => minutes_for(board, build)).map(build => {
          if runs(board.applied, build) {
            "{build.title} Runs"
          } else {
            "{build.title} {effort(board, build)}"
          }
        })

      for build in lab.builds.filter(it => not runs(board.applied, it)) {
        expect tab.texts(css("a[href='/builds/{build.id}/on/{board.id}']"))
          == [effort(board, build)]
      }
    }
  })
}

fn expect_right_sheets(lab: FullLab, reader: TestClient) {
  tab = reader.open_tab("/builds")
  for build in lab.builds {
    for board in lab.boards {
      tab.visit("/builds/{build.id}/on/{board.id}")
      expect tab.texts(css(".checklist li"))
        == steps_for(board, build).map(it => "{it.heading} {it.minutes} min {it.instructions}")
      verdict = if runs(board.applied, build) {
        "{board.name} suits {build.title} as it is."
      } else {
        effort(board, build)
      }

      expect tab.texts(css("h2, .alert.success")) == [verdict]

      lost = lab.builds
        .filter(other => runs(board.applied, other) and not runs(reworked(board, build), other))
        .map(other => other.title)
      warning = "After this work, the board will no longer run {lost.join(" or ")}."
      expect tab.texts(css(".lost")).join("") == (if lost.is_empty() { "" } else { warning })
    }
  }
}

test "every bench sheet that a firmware engineer can print is right" {
  set_time_limit(5m)
  play(() => {
    lab = full_lab()
    expect_right_sheets(lab, lab.finn)
  })
}

test "every bench sheet that a hardware engineer can tick off is right" {
  set_time_limit(5m)
  play(() => {
    lab = full_lab()
    expect_right_sheets(lab, lab.hana)
  })
}

test "ticking off a whole sheet makes any board run the build, and changes nothing else on it" {
  set_time_limit(2m)
  play(() => {
    lab = full_lab()
    build = lab.builds.first_where(it => it.required == [1] and it.forbidden == [3])
      else panic("it has every build")
    tab = lab.hana.open_tab("/builds/{build.id}")
    for board in lab.boards.filter(it => not runs(it.applied, build)) {
      tab.click("Bench sheet for {board.name}")
      for needed in steps_for(board, build) { tab.click(needed.heading) }
      tab.click("Save to the log")
      expect mods_on(lab.hana, board.id) == reworked(board, build)
    }

    expect tab.is_visible("Runs on 8 of 8 boards")
  })
}

test "a board isn't left out when more need work than fit on one page" {
  play(() => {
    hana = hardware_engineer("Hana")
    _ = hana.send(Server.mods.define(mod_details("Pull-ups")))
    names = List.filled_by(27, i => "B{i}")
    for name in names { _ = add_board(hana, name) }
    tab = hana.open_tab("/builds/{register_build(firmware_engineer("Finn"), "1.0", required: [1])}")
    first_page = tab.texts(css("#rework .board-name"))
    tab.click("Next page")
    expect first_page + tab.texts(css("#rework .board-name")) == names
  })
}
