// What the scenes use to set up a lab.
import calls { Edit, Seen }
import server/scenarios { TestClient }
import ../share/fit { Needs, Work }
import ./bench
import ./boards
import ./build_form { BuildForm }
import ./builds
import ./history { ShownEntry }
import ./mod_form { Base, ModForm, Rival }
import ./mods
import ./people { invited }
import ./records { BoardDetails, BuildDetails, Minutes, ModTitle, Name, Note, Procedure, Undoing }
import ./viewed { Viewed }

pub fn hardware_engineer(name: Str) -> TestClient { invited(name, [:hardware]).0 }
pub fn firmware_engineer(name: Str) -> TestClient { invited(name, [:firmware]).0 }

pub fn mod_details(title: ModTitle, to_apply: Minutes = 10, to_undo: Minutes = 5) -> ModForm {
  ModForm {
    title,
    reason: "",
    apply: Procedure { instructions: "Fit {title}.", minutes: to_apply },
    undo: Undoing { instructions: "Remove {title}.", minutes: to_undo },
  }
}

// Defines M1 to M3. No two times are alike, so a total that uses the wrong one will differ.
pub fn define_mods(engineer: TestClient) {
  for details in [
    mod_details("Pull-ups", 10, 4), mod_details("Crystal", 70, 25), mod_details("Bypass", 15, 7),
  ] {
    _ = engineer.send(Server.mods.define(details))
  }
}

pub fn edit_mod(engineer: TestClient, number: Int, change: fn(edit ModForm)) {
  was = engineer.send(Server.mods.one(number)).details
  var now = copy was
  change(edit now)
  _ = engineer.send(Server.mods.update(number, Edit.of(was, now)))
}

pub fn set_permanent(engineer: TestClient, number: Int, is_permanent: Bool) {
  edit_mod(engineer, number, (edit details) => details.is_permanent = is_permanent)
}

// Replaces what a modification is built on, and what it clashes with.
pub fn relate(engineer: TestClient, number: Int, built_on: [Int] = [], clashes: [Int] = []) {
  edit_mod(engineer, number, (edit details) => {
    details.built_on = built_on.map(base => Base { number: base })
    details.clashes = clashes.map(rival => Rival { number: rival })
  })
}

pub fn board_details(name: Name) -> BoardDetails {
  BoardDetails { name, design: "Rev A", location: "Bench 1" }
}

pub fn work(undo: [Int] = [], apply: [Int] = [], strike_off: [Int] = []) -> Work {
  Work { undo: Set.of(undo), apply: Set.of(apply), strike_off: Set.of(strike_off) }
}

// What a screen sends if it was loaded at this revision of the board, before any rewording.
pub fn seen_at(revision: Int) -> Seen<Viewed> { Seen.of(Viewed { revision }) }

// Returns the id of a new board that has these modifications.
pub fn add_board(engineer: TestClient, name: Name, applied: [Int] = []) -> Text {
  id = engineer.send(Server.boards.add(board_details(name)))
  if not applied.is_empty() { record(engineer, id, work(apply: applied)) }
  id
}

// Records work as if from a screen that has just been loaded.
pub fn record(engineer: TestClient, id: Str, done: Work, note: Note = "") {
  loaded = engineer.send(Server.bench.open(id))
  reworded = loaded.steps.filter(step => step.version > 1)
  versions = Map.of(reworded, step => (step.mod.number, step.version))
  seen = Seen.of(Viewed { revision: loaded.board.revision, versions })
  engineer.send(Server.boards.record_work(id, seen, done, note))
}

// What Apply to boards sends if it has just been loaded, and these boards are ticked.
pub fn ticks_on(viewer: TestClient, ids: [Text]) -> Seen<Map<Text, Viewed>> {
  Seen.of(Map.of(ids, id => (id, Viewed { revision: viewer.send(Server.boards.one(id)).revision })))
}

pub fn mods_on(viewer: TestClient, id: Str) -> List<Int> {
  viewer.send(Server.boards.one(id)).mods.map(mod => mod.number)
}

pub fn build_details(version: Name, required: [Int] = [], forbidden: [Int] = []) -> BuildForm {
  needs = Needs { required: Set.of(required), forbidden: Set.of(forbidden) }
  build_form.of(BuildDetails { name: "hub", version, notes: "", needs })
}

// Returns the id of a new build of the firmware "hub".
pub fn register_build(
  engineer: TestClient,
  version: Name,
  required: [Int] = [],
  forbidden: [Int] = [],
) -> Text {
  engineer.send(Server.builds.register(build_details(version, required, forbidden)))
}

pub data Lab { hana: TestClient, finn: TestClient, evt_1: Text, v2: Text }

// EVT-1 has M2, EVT-2 has M1 and M2, EVT-3 has M1 and M3, and EVT-4 has none. EVT-0 has M1, but is
// retired. Build 1.0 requires M2, 2.0 requires M1 and forbids M2, and 0.9 is like 1.0, but
// archived.
pub fn stocked_lab() -> Lab {
  (hana, finn) = (hardware_engineer("Hana"), firmware_engineer("Finn"))
  define_mods(hana)
  hana.send(Server.boards.set_retired(add_board(hana, "EVT-0", [1]), seen_at(2), true, ""))
  evt_1 = add_board(hana, "EVT-1", [2])
  _ = (add_board(hana, "EVT-2", [1, 2]), add_board(hana, "EVT-3", [1, 3]), add_board(hana, "EVT-4"))
  finn.send(Server.builds.set_archived(register_build(finn, "0.9", required: [2]), true))
  _ = register_build(finn, "1.0", required: [2])
  v2 = register_build(finn, "2.0", required: [1], forbidden: [2])
  Lab { hana, finn, evt_1, v2 }
}

pub data RelatedLab {
  hana: TestClient,
  hugo: TestClient,
  finn: TestClient,
  evt_1: Text,
  evt_2: Text,
  evt_3: Text,
  v2: Text,
  v3: Text,
}

// M3 is built on M5, which is built on the permanent M6. M7 is built on M2, which clashes with M4.
// EVT-1 has M2 and M7, EVT-2 has M5 and M6, and EVT-3 has M1. Build 1.0 requires M2, and 2.0
// requires M1, M3 and M4. Build 3.0 requires M1 and forbids M6.
pub fn related_lab() -> RelatedLab {
  (hana, hugo, finn) =
    (hardware_engineer("Hana"), hardware_engineer("Hugo"), firmware_engineer("Finn"))
  for details in [
    mod_details("Pull-ups", 10, 4),
    mod_details("Crystal", 70, 25),
    mod_details("Level shifter", 15, 7),
    ModForm { ..mod_details("Oscillator", 30, 12), clashes: [Rival { number: 2 }] },
    mod_details("Header", 20, 8),
    ModForm {
      ..mod_details("Cut trace", 5),
      undo: Undoing { instructions: none, minutes: none },
      is_permanent: true,
    },
    ModForm { ..mod_details("Trim caps", 6, 3), built_on: [Base { number: 2 }] },
  ] {
    _ = hana.send(Server.mods.define(details))
  }

  relate(hana, 3, built_on: [5])
  relate(hana, 5, built_on: [6])
  _ = register_build(finn, "1.0", required: [2])
  RelatedLab {
    evt_1: add_board(hana, "EVT-1", [2, 7]),
    evt_2: add_board(hana, "EVT-2", [5, 6]),
    evt_3: add_board(hana, "EVT-3", [1]),
    v2: register_build(finn, "2.0", required: [1, 3, 4]),
    v3: register_build(finn, "3.0", required: [1], forbidden: [6]),
    hana,
    hugo,
    finn,
  }
}

// `evt[n]` is the id of EVT-n.
pub data BatchLab {
  hana: TestClient,
  hugo: TestClient,
  finn: TestClient,
  evt: List<Text>,
  v2: Text,
}

// M3 is permanent. EVT-1 has M2, EVT-3 has M1, and the others have none. EVT-0 is retired. Build
// 1.0 requires M2 and forbids M1, and 2.0 requires M1 and forbids M3.
pub fn batch_lab() -> BatchLab {
  (hana, hugo, finn) =
    (hardware_engineer("Hana"), hardware_engineer("Hugo"), firmware_engineer("Finn"))
  for details in [
    mod_details("Pull-ups", 10, 4),
    mod_details("Crystal", 70, 25),
    ModForm { ..mod_details("Cut trace", 5), is_permanent: true },
  ] {
    _ = hana.send(Server.mods.define(details))
  }

  // They're added backward, so that the order of their ids isn't that of their names.
  evt = [
    add_board(hana, "EVT-4"),
    add_board(hana, "EVT-3", [1]),
    add_board(hana, "EVT-2"),
    add_board(hana, "EVT-1", [2]),
    add_board(hana, "EVT-0"),
  ].reversed()
  hana.send(Server.boards.set_retired(evt[0], seen_at(1), true, ""))
  _ = register_build(finn, "1.0", required: [2], forbidden: [1])
  v2 = register_build(finn, "2.0", required: [1], forbidden: [3])
  BatchLab { hana, hugo, finn, evt, v2 }
}

pub fn BatchLab.logs(self) -> List<List<ShownEntry>> {
  @evt.map(id => @finn.send(Server.history.of_board(id)))
}
