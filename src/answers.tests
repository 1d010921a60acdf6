// The work that the screens show when modifications are related, against answers worked by hand.
import test_tabs { css }
import server/scenarios
import ./boards
import ./builds
import ./lab { mods_on, register_build, relate, related_lab, seen_at }
import ./main { play }

with scenarios, test_tabs

const seven_steps: List<Text> = [
  "Undo M7 Trim caps", "Undo M2 Crystal", "Apply M1 Pull-ups", "Apply M4 Oscillator",
  "Apply M6 Cut trace", "Apply M5 Header", "Apply M3 Level shifter",
]

test "a sheet has every step that the relations call for, in order and with reasons" {
  set_time_limit(2m)
  play(() => {
    lab = related_lab()
    for reader in [lab.hana, lab.finn] {
      tab = reader.open_tab("/builds/{lab.hub("2.0")}/on/{lab.evt(1)}")
      for is_printing in [false, true] {
        tab.set_printing(is_printing)
        expect tab.texts(css("h2")) == ["7 steps, 1 h 48 min"]
        expect tab.texts(css(".checklist li")) == [
          "Undo M7 Trim caps 3 min Built on M2, which has to come off Remove Trim caps.",
          "Undo M2 Crystal 25 min Clashes with M4 Remove Crystal.",
          "Apply M1 Pull-ups 10 min Fit Pull-ups.",
          "Apply M4 Oscillator 30 min Fit Oscillator.",
          "Apply M6 Cut trace 5 min M5 is built on it Permanent: this can't be undone. Fit Cut trace.",
          "Apply M5 Header 20 min M3 is built on it Fit Header.",
          "Apply M3 Level shifter 15 min Fit Level shifter.",
        ]
        expect tab.texts(css(".lost")) == ["After this work, the board will no longer run hub 1.0."]
      }
    }
  })
}

test "every screen counts those steps, and ticking them all off makes the board suit" {
  play(() => {
    lab = related_lab()
    tab = lab.hana.open_tab("/")
    for (name, id, effort) in [
      ("EVT-1", lab.evt(1), "7 steps, 1 h 48 min"),
      ("EVT-2", lab.evt(2), "3 steps, 55 min"),
      ("EVT-3", lab.evt(3), "4 steps, 1 h 10 min"),
    ] {
      tab.visit("/")
      expect tab.is_visible("{name} needs {effort} for hub 2.0")
      tab.visit("/boards/{id}")
      expect tab.texts(css("#builds li")).has("hub 2.0 {effort}")
    }

    tab.visit("/builds/{lab.hub("2.0")}")
    expect tab.texts(css("#rework .board-name")) == ["EVT-2", "EVT-3", "EVT-1"]
    expect tab.texts(css("#rework tbody td:nth-child(3)")) == ["55 min", "1 h 10 min", "1 h 48 min"]
    expect tab.count(css(".steps > span")) == 14 and tab.count(css(".steps .reason")) == 6
    expect tab.texts(css(".steps .badge")) == ["Permanent", "Permanent"]

    tab.click("Bench sheet for EVT-1")
    for step in seven_steps { tab.click(step) }
    tab.click("Save to the log")
    expect tab.texts(css("#suitable .board-name")) == ["EVT-1"]
    expect mods_on(lab.hana, lab.evt(1)) == [1, 3, 4, 5, 6]
    expect lab.hana.send(Server.boards.one(lab.evt(1))).revision == 3
  })
}

test "part of a sheet can be saved if it leaves the board sound" {
  play(() => {
    lab = related_lab()
    tab = lab.hana.open_tab("/builds/{lab.hub("2.0")}/on/{lab.evt(1)}")
    for press in ["Undo M7 Trim caps", "Save to the log", "Bench sheet for EVT-1"] {
      tab.click(press)
    }

    expect tab.texts(css("h2")) == ["6 steps, 1 h 45 min"]
  })
}

test "every board is Can't for a build that a later relation makes impossible" {
  play(() => {
    lab = related_lab()
    lab.hana.send(Server.boards.set_retired(lab.evt(3), seen_at(2), true, ""))
    relate(lab.hugo, 1, built_on: [2])
    why = "No sound board could run this build. It needs M2 and M4, which clash. M1 can't go on without M2."
    tab = lab.finn.open_tab("/builds/{lab.hub("2.0")}")
    expect tab.texts(css("#cant li")) == ["EVT-1 {why} Can't", "EVT-2 {why} Can't"]
    expect tab.count(css("#rework, .pcb")) == 0
    tab.click("EVT-1")
    expect tab.texts(css("h2, .alert, .step")) == ["Can't", why]
    tab.click("Overview")
    expect tab.texts("EVT-2 can't be made to run hub 2.0") == ["Can't"]
  })
}

test "a build that no sound board could run isn't saved, and the form says why" {
  (choices, why) = each(
    (
      ["M3 Required", "M6 Forbidden"],
      "It needs M6, and also forbids it. M3 can't go on without M6.",
    ),
    (["M4 Required", "M7 Required"], "It needs M2 and M4, which clash. M7 can't go on without M2."),
  )
  is_new = each(true, false)
  play(() => {
    lab = related_lab()
    id = register_build(lab.finn, "4.0")
    before = lab.finn.send(Server.builds.list())
    tab = lab.finn.open_tab(if is_new { "/builds/{id}/next" } else { "/builds/{id}/edit" })
    tab.type("Version", "4.1")
    for choice in choices { tab.click(choice) }
    tab.click(if is_new { "Register" } else { "Save" })
    expect tab.texts(css(".form-error")) == ["No sound board could run this build. {why}"]
    expect lab.finn.send(Server.builds.list()) == before
  })
}

test "a build that has become impossible says why with no boards, and can be archived or corrected" {
  play(() => {
    lab = related_lab()
    for id in [lab.evt(1), lab.evt(2), lab.evt(3)] {
      lab.hana.send(Server.boards.set_retired(id, seen_at(2), true, ""))
    }

    relate(lab.hugo, 1, built_on: [2])
    tab = lab.finn.open_tab("/builds/{lab.hub("2.0")}")
    expect tab.has_text(css(".alert.danger"), "It needs M2 and M4, which clash.")
    tab.click("Archive")
    expect tab.is_visible("This build is archived, so it's left off the overview.")
    for press in ["Unarchive", "Edit", "M4 Either way", "Save"] { tab.click(press) }
    expect tab.texts(css("h1, .alert")) == ["hub 2.0"]
  })
}
