// What the scenes use to set up a lab.
import calls { Edit, Seen }
import server/scenarios { TestClient }
import ../share/fit { Needs, Work }
import ./bench
import ./boards
import ./build_form { BuildForm }
import ./builds
import ./history { ShownEntry }
import ./mod_form { Base, ModForm, Rival }
import ./mods
import ./people { invited }
import ./records { BoardDetails, BuildDetails, Minutes, ModTitle, Name, Note, Procedure, Undoing }
import ./viewed { Viewed }

pub fn hardware_engineer(name: Str) -> TestClient { invited(name, [:hardware]).0 }
pub fn firmware_engineer(name: Str) -> TestClient { invited(name, [:firmware]).0 }

pub fn mod_details(title: ModTitle, to_apply: Minutes = 10, to_undo: Minutes = 5) -> ModForm {
  ModForm {
    title,
    reason: "",
    apply: Procedure { instructions: "Fit {title}.", minutes: to_apply },
    undo: Undoing { instructions: "Remove {title}.", minutes: to_undo },
  }
}

// Defines M1 to M3. No two times are alike, so a total that uses the wrong one will differ.
pub fn define_mods(engineer: TestClient) {
  for details in [
    mod_details("Pull-ups", 10, 4), mod_details("Crystal", 70, 25), mod_details("Bypass", 15, 7),
  ] {
    _ = engineer.send(Server.mods.define(details))
  }
}

pub fn edit_mod(engineer: TestClient, number: Int, change: fn(edit ModForm)) {
  was = engineer.send(Server.mods.one(number)).details
  var now = copy was
  change(edit now)
  _ = engineer.send(Server.mods.update(number, Edit.of(was, now)))
}

pub fn set_permanent(engineer: TestClient, number: Int, is_permanent: Bool) {
  edit_mod(engineer, number, (edit details) => details.is_permanent = is_permanent)
}

// Replaces what a modification is built on, and what it clashes with.
pub fn relate(engineer: TestClient, number: Int, built_on: [Int] = [], clashes: [Int] = []) {
  edit_mod(engineer, number, (edit details) => {
    details.built_on = built_on.map(base => Base { number: base })
    details.clashes = clashes.map(rival => Rival { number: rival })
  })
}

pub fn board_details(name: Name) -> BoardDetails {
  BoardDetails { name, design: "Rev A", location: "Bench 1" }
}

pub fn work(undo: [Int] = [], apply: [Int] = [], strike_off: [Int] = []) -> Work {
  Work { undo: Set.of(undo), apply: Set.of(apply), strike_off: Set.of(strike_off) }
}

// What a screen sends if it was loaded at this revision of the board, before any rewording.
pub fn seen_at(revision: Int) -> Seen<Viewed> { Seen.of(Viewed { revision }) }

// Returns the id of a new board that has these modifications.
pub fn add_board(engineer: TestClient, name: Name, applied: [Int] = []) -> Text {
  id = engineer.send(Server.boards.add(board_details(name)))
  if not applied.is_empty() { record(engineer, id, work(apply: applied)) }
  id
}

// Records work as if from a screen that has just been loaded.
pub fn record(engineer: TestClient, id: Str, done: Work, note: Note = "") {
  loaded = engineer.send(Server.bench.open(id))
  reworded = loaded.steps.filter(step => step.version > 1)
  versions = Map.of(reworded, step => (step.mod.number, step.version))
  seen = Seen.of(Viewed { revision: loaded.board.revision, versions })
  engineer.send(Server.boards.record_work(id, seen, done, note))
}

// What Apply to boards sends if it has just been loaded, and these boards are ticked.
pub fn ticks_on(viewer: TestClient, ids: [Text]) -> Seen<Map<Text, Viewed>> {
  Seen.of(Map.of(ids, id => (id, Viewed { revision: viewer.send(Server.boards.one(id)).revision })))
}

pub fn mods_on(viewer: TestClient, id: Str) -> List<Int> {
  viewer.send(Server.boards.one(id)).mods.map(mod => mod.number)
}

// Adds the number or takes it out, for a model that keeps its modifications in order.
pub fn toggled(listed: [Int], number: Int) -> List<Int> {
  if listed.has(number) { listed.filter(it => it != number) } else { (listed + [number]).sorted() }
}

pub fn build_details(version: Name, required: [Int] = [], forbidden: [Int] = []) -> BuildForm {
  needs = Needs { required: Set.of(required), forbidden: Set.of(forbidden) }
  build_form.of(BuildDetails { name: "hub", version, notes: "", needs })
}

// Returns the id of a new build of the firmware "hub".
pub fn register_build(
  engineer: TestClient,
  version: Name,
  required: [Int] = [],
  forbidden: [Int] = [],
) -> Text {
  engineer.send(Server.builds.register(build_details(version, required, forbidden)))
}

// ## Whole labs

// Hana and Hugo are hardware engineers, and Finn is a firmware engineer.
pub data Lab {
  hana: TestClient,
  hugo: TestClient,
  finn: TestClient,
  board_ids: Map<Int, Text> = Map(),
  build_ids: Map<Text, Text> = Map(),
}

pub fn empty_lab() -> Lab {
  Lab {
    hana: hardware_engineer("Hana"),
    hugo: hardware_engineer("Hugo"),
    finn: firmware_engineer("Finn"),
  }
}

pub fn Lab.add_evt(edit self, number: Int, applied: [Int] = []) {
  @board_ids[number] = add_board(@hana, Name("EVT-{number}"), applied)
}

pub fn Lab.add_hub(edit self, version: Name, required: [Int] = [], forbidden: [Int] = []) {
  @build_ids[version] = register_build(@finn, version, required, forbidden)
}

// The id of the board that was added as EVT-`number`.
pub fn Lab.evt(self, number: Int) -> Text {
  @board_ids.get(number) else panic("this lab has no EVT-{number}")
}

// The id of the build that was registered with this version.
pub fn Lab.hub(self, version: Str) -> Text {
  @build_ids.get(version) else panic("this lab has no hub {version}")
}

// Each board's log, in the order of their numbers.
pub fn Lab.logs(self) -> List<List<ShownEntry>> {
  @board_ids.keys().sorted().map(number => @finn.send(Server.history.of_board(@evt(number))))
}

// EVT-1 has M2, EVT-2 has M1 and M2, EVT-3 has M1 and M3, and EVT-4 has none. EVT-0 has M1, but is
// retired. Build 1.0 requires M2, 2.0 requires M1 and forbids M2, and 0.9 is like 1.0, but
// archived.
pub fn stocked_lab() -> Lab {
  var lab = empty_lab()
  define_mods(lab.hana)
  lab.add_evt(0, [1])
  lab.hana.send(Server.boards.set_retired(lab.evt(0), seen_at(2), true, ""))
  lab.add_evt(1, [2])
  lab.add_evt(2, [1, 2])
  lab.add_evt(3, [1, 3])
  lab.add_evt(4)
  lab.add_hub("0.9", required: [2])
  lab.finn.send(Server.builds.set_archived(lab.hub("0.9"), true))
  lab.add_hub("1.0", required: [2])
  lab.add_hub("2.0", required: [1], forbidden: [2])
  lab
}

// M3 is built on M5, which is built on the permanent M6. M7 is built on M2, which clashes with M4.
// EVT-1 has M2 and M7, EVT-2 has M5 and M6, and EVT-3 has M1. Build 1.0 requires M2, and 2.0
// requires M1, M3 and M4. Build 3.0 requires M1 and forbids M6.
pub fn related_lab() -> Lab {
  var lab = empty_lab()
  for details in [
    mod_details("Pull-ups", 10, 4),
    mod_details("Crystal", 70, 25),
    mod_details("Level shifter", 15, 7),
    ModForm { ..mod_details("Oscillator", 30, 12), clashes: [Rival { number: 2 }] },
    mod_details("Header", 20, 8),
    ModForm {
      ..mod_details("Cut trace", 5),
      undo: Undoing { instructions: none, minutes: none },
      is_permanent: true,
    },
    ModForm { ..mod_details("Trim caps", 6, 3), built_on: [Base { number: 2 }] },
  ] {
    _ = lab.hana.send(Server.mods.define(details))
  }

  relate(lab.hana, 3, built_on: [5])
  relate(lab.hana, 5, built_on: [6])
  lab.add_evt(1, [2, 7])
  lab.add_evt(2, [5, 6])
  lab.add_evt(3, [1])
  lab.add_hub("1.0", required: [2])
  lab.add_hub("2.0", required: [1, 3, 4])
  lab.add_hub("3.0", required: [1], forbidden: [6])
  lab
}

// M3 is permanent. EVT-1 has M2, EVT-3 has M1, and EVT-2 and EVT-4 have none. EVT-0 is retired.
// Build 1.0 requires M2 and forbids M1, and 2.0 requires M1 and forbids M3.
pub fn batch_lab() -> Lab {
  var lab = empty_lab()
  for details in [
    mod_details("Pull-ups", 10, 4),
    mod_details("Crystal", 70, 25),
    ModForm { ..mod_details("Cut trace", 5), is_permanent: true },
  ] {
    _ = lab.hana.send(Server.mods.define(details))
  }

  // They're added backward, so that the order of their ids isn't that of their names.
  lab.add_evt(4)
  lab.add_evt(3, [1])
  lab.add_evt(2)
  lab.add_evt(1, [2])
  lab.add_evt(0)
  lab.hana.send(Server.boards.set_retired(lab.evt(0), seen_at(1), true, ""))
  lab.add_hub("1.0", required: [2], forbidden: [1])
  lab.add_hub("2.0", required: [1], forbidden: [3])
  lab
}
