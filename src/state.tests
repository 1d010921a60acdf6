// These tests break each rule in `State.rules` on purpose. The mutations never do, so nothing else
// would notice if a rule were weakened or removed.
import ./lab { board_details, build_details, mod_details, work }

fn stamp(user_id: Str) -> Stamp { Stamp { user_id, at: Moment.epoch() } }

fn a_mod() -> Mod {
  Mod { details: mod_details("Pull-ups").to_save(), defined: stamp("hana") }
}

fn a_build(required: [Int] = [], forbidden: [Int] = []) -> Build {
  Build { details: build_details("1.0", required, forbidden).to_save(), registered: stamp("finn") }
}

pub fn empty_state() -> State { State {} }

// Hana is a hardware engineer, and Finn is a firmware engineer. M1 and M2 have been defined, and
// the board "b" has neither.
fn small_lab() -> State {
  var sample = State {}
  sample.disciplines.put("hana", Set.of([Discipline.hardware]))
  sample.disciplines.put("finn", Set.of([Discipline.firmware]))
  for number in 1..=2 { sample.mods.put(number, a_mod()) }
  sample.add_board("b", board_details("EVT-1"), stamp("hana"))
  sample.builds.put("v1", a_build())
  sample
}

// Returns whether the rules let `user_id` make this edit.
fn is_allowed(user_id: Str, role: Int = 0, make_edit: fn(edit State)) -> Bool {
  is_allowed_in(small_lab(), user_id, role, make_edit)
}

fn is_allowed_in(before: State, user_id: Str, role: Int, make_edit: fn(edit State)) -> Bool {
  var after = copy before, tx = saved_state.fake_tx(user_id, Moment.epoch(), role)
  make_edit(edit after)
  saved_state.run_rules(before, after, edit tx)
  tx.broken_rule is none  // It's an Error, whose text() is the rule's message, or else its name.
}

test "only an admin can set someone else's name" {
  expect is_allowed("ann", current => current.names.put("ann", "Ann"))
  expect not is_allowed("bo", current => current.names.put("ann", "Ann"))
  expect is_allowed("bo", Role.admin.rank(), current => current.names.put("ann", "Ann"))
}

test "only an admin can rename someone" {
  var before = small_lab()
  before.names.put("hana", "Hana")
  expect is_allowed_in(
    before,
    "bo",
    Role.admin.rank(),
    current => current.names.put("hana", "Finn"),
  )
  expect not is_allowed_in(before, "hana", 0, current => current.names.put("hana", "Finn"))
}

test "only an admin can say who is an engineer" {
  hardware = Set.of([Discipline.hardware])
  expect is_allowed("bo", Role.admin.rank(), current => current.disciplines.put("bo", hardware))
  expect not is_allowed("bo", current => current.disciplines.put("bo", hardware))
}

test "only a hardware engineer can define or edit a modification" {
  (number, mod) =
    (each(1, 3), Mod { ..a_mod(), details: mod_details("Pull-ups", to_apply: 99).to_save() })
  expect is_allowed("hana", current => current.mods.put(number, mod))

  // A new one is signed by Finn, so that it breaks no other rule.
  his = if number == 3 { Mod { ..mod, defined: stamp("finn") } } else { mod }
  expect not is_allowed("finn", Role.admin.rank(), current => current.mods.put(number, his))
}

// Gives M1 a new wording, and saves `kept` as its first.
fn force_rewording(edit current: State, kept: SignedWording?, version: Int = 2, by: Str = "hana") {
  if kept is some(wording) { current.earlier_wordings.put((1, 1), wording) }
  current.mods.put(1, Mod {
    ..a_mod(),
    details: mod_details("Crystal").to_save(),
    version,
    worded: stamp(by),
  })
}

test "no wording is lost, changed or forged" {
  first = a_mod().present_wording()
  other = SignedWording { ..first, written: stamp("finn") }
  expect is_allowed("hana", current => force_rewording(edit current, first))
  expect not is_allowed("hana", current => force_rewording(edit current, none, version: 1))
  expect not is_allowed("hana", current => force_rewording(edit current, none))
  expect not is_allowed("hana", current => force_rewording(edit current, other))
  expect not is_allowed("hana", current => force_rewording(edit current, first, version: 3))
  expect not is_allowed("hana", current => force_rewording(edit current, first, by: "finn"))
  expect not is_allowed("hana", current => current.earlier_wordings.put((1, 1), first))

  var before = small_lab()
  force_rewording(edit before, first)
  expect not is_allowed_in(before, "hana", 0, current => current.earlier_wordings.remove((1, 1)))
  expect not is_allowed_in(
    before,
    "hana",
    0,
    current => current.earlier_wordings.put((1, 1), other),
  )
}

test "nothing is deleted" {
  expect not is_allowed("hana", current => current.mods.remove(2))
  expect not is_allowed("hana", current => current.boards.remove("b"))
  expect not is_allowed("finn", current => current.builds.remove("v1"))
}

// Gives the board one modification and logs another, without any of the ledger's checks.
fn force_work(edit current: State, made: Stamp, applied: Int = 1, logged: Int = 1) {
  current.boards.put("b", Board {
    details: board_details("EVT-1"),
    mods: Set.of([applied]),
    revision: 2,
  })

  current.log.put(("b", 2), Entry { change: :worked(work(apply: [logged])), note: "", made })
}

test "only a hardware engineer can change a board's record" {
  expect is_allowed("hana", current => force_work(edit current, stamp("hana")))
  expect not is_allowed(
    "finn",
    Role.admin.rank(),
    current => force_work(edit current, stamp("finn")),
  )
}

test "every change to a board is in its log" {
  expect not is_allowed("hana", current => force_work(edit current, stamp("hana"), logged: 2))
  expect not is_allowed("hana", current => {
    force_work(edit current, stamp("hana"))
    current.log.remove(("b", 2))
  })
}

test "the log is never rewritten or forged" {
  rewritten = Entry { change: :added(board_details("EVT-1")), note: "Later", made: stamp("hana") }
  expect not is_allowed("hana", current => current.log.put(("b", 1), rewritten))
  expect not is_allowed("hana", current => current.log.put(("b", 5), rewritten))
  expect not is_allowed("hana", current => current.log.remove(("b", 1)))
  forged = each(stamp("finn"), Stamp { user_id: "hana", at: Moment.epoch() + 1h })
  expect not is_allowed("hana", current => force_work(edit current, forged))
}

// Makes a change and logs it, without any of the ledger's checks.
fn force_change(edit current: State, id: Str, change: Change) {
  board = (current.boards.get(id) else Board { details: board_details("EVT-2") }).after(change)
  current.log.put((id, board.revision), Entry { change, note: "", made: stamp("hana") })
  current.boards.put(id, board)
}

fn is_change_allowed(before: State, id: Str, change: Change) -> Bool {
  is_allowed_in(before, "hana", 0, current => force_change(edit current, id, change))
}

test "an entry fits the board as it was" {
  var before = small_lab()
  force_change(edit before, "b", :worked(work(apply: [1])))
  (saved, other) = (board_details("EVT-1"), board_details("EVT-9"))

  expect is_change_allowed(before, "b", :edited(saved, other))
  expect not is_change_allowed(before, "b", :edited(other, other))
  expect is_change_allowed(before, "b", :worked(work(undo: [1], apply: [2])))
  expect not is_change_allowed(before, "b", :worked(work(apply: [1])))
  expect not is_change_allowed(before, "b", :worked(work(undo: [2])))
  expect is_change_allowed(before, "b", :retired)
  expect not is_change_allowed(before, "b", :returned)
  expect is_change_allowed(before, "new", :added(other))
  expect not is_change_allowed(before, "b", :added(other))
  expect not is_change_allowed(before, "new", :worked(work(apply: [1])))
}

test "a step is logged under the wording that stands" {
  var before = small_lab()
  force_rewording(edit before, a_mod().present_wording())
  version = each(1, 2, 3)
  is_saved = is_allowed_in(before, "hana", 0, current => {
    force_work(edit current, stamp("hana"))
    _ = current.log.update(("b", 2), entry => { entry.versions[1] = version })
  })

  expect is_saved == (version == 2)
}

test "a retired board takes no change but its return" {
  var before = small_lab()
  force_change(edit before, "b", :retired)
  expect is_change_allowed(before, "b", :returned)

  renamed = Change.edited(board_details("EVT-1"), board_details("EVT-9"))
  for change in [renamed, :worked(work(apply: [1])), :worked(work()), :retired] {
    expect not is_change_allowed(before, "b", change)
  }
}

test "no name, version or title is given that looks blank" {
  name = each("\u{3164}", "5\u{3164}")
  is_seen = name.starts_with("5")
  expect is_change_allowed(small_lab(), "new", :added(board_details(name))) == is_seen
  mod = Mod { ..a_mod(), details: mod_details(name).to_save() }
  expect is_allowed("hana", current => current.mods.put(3, mod)) == is_seen
  expect is_allowed("bo", current => current.names.put("bo", name)) == is_seen
  var build = a_build()
  if each(false, true) { build.details.name = name } else { build.details.version = name }
  expect is_allowed("finn", current => current.builds.put("v1", build)) == is_seen
}

test "a board that was saved with a blank name can still be worked on" {
  var before = small_lab()
  force_change(edit before, "old", :added(board_details("\u{200b}")))
  expect is_change_allowed(before, "old", :worked(work(apply: [1])))
}

test "only modifications that exist are named" {
  expect not is_allowed("hana", current => force_work(edit current, stamp("hana"), 3, 3))
  unknown = each(a_build(required: [3]), a_build(forbidden: [3]))
  expect not is_allowed("finn", current => current.builds.put("v1", unknown))
}

// A change that broke this would break another rule first, so this tries it as a start does.
test "a board's latest revision has an entry" {
  var found = small_lab()
  force_work(edit found, stamp("hana"))
  expect rules.latest_revisions_are_logged(State {}, found)
  found.log.remove(("b", 2))
  expect not rules.latest_revisions_are_logged(State {}, found)
}

test "only a firmware engineer can register or change a build" {
  expect is_allowed("finn", current => current.builds.put("v1", a_build([1])))
  expect not is_allowed("hana", Role.admin.rank(), current => current.builds.put("v1", a_build([
    1,
  ])))
}

fn set_relations(edit current: State, built_on: [(Int, Int)] = [], clashes: [(Int, Int)] = []) {
  current.relations = Relations { built_on: Set.of(built_on), clashes: Set.of(clashes) }
}

test "only a hardware engineer can change a relation" {
  expect is_allowed("hana", current => set_relations(edit current, [(1, 2)]))
  expect not is_allowed("finn", Role.admin.rank(), current => set_relations(edit current, [(1, 2)]))
}

test "relations name modifications that exist, have no circle, and leave each one possible" {
  expect is_allowed("hana", current => set_relations(edit current, clashes: [(1, 2)]))
  expect not is_allowed("hana", current => set_relations(edit current, [(1, 3)]))
  expect not is_allowed("hana", current => set_relations(edit current, [(1, 2), (2, 1)]))
  expect not is_allowed("hana", current => set_relations(edit current, [(1, 2)], [(1, 2)]))
}

test "every board in service is sound, after work, a new relation or its return" {
  var related = small_lab()
  set_relations(edit related, [(1, 2)])
  expect is_change_allowed(related, "b", :worked(work(apply: [1, 2])))
  expect not is_change_allowed(related, "b", :worked(work(apply: [1])))

  var before = small_lab()
  force_change(edit before, "b", :worked(work(apply: [1])))
  expect not is_allowed_in(before, "hana", 0, current => set_relations(edit current, [(1, 2)]))
  force_change(edit before, "b", :retired)
  expect is_allowed_in(before, "hana", 0, current => set_relations(edit current, [(1, 2)]))
  set_relations(edit before, [(1, 2)])
  expect not is_change_allowed(before, "b", :returned)
}

test "no build is given needs that no sound board could meet" {
  var before = small_lab()
  set_relations(edit before, [(1, 2)])
  expect is_allowed_in(before, "finn", 0, current => current.builds.put("v1", a_build([2], [1])))
  expect not is_allowed_in(
    before,
    "finn",
    0,
    current => current.builds.put("v1", a_build([1], [2])),
  )
}

test "what's permanent is only struck off, with a note, and nothing else is" {
  (is_permanent, is_struck, note) =
    (each(false, true), each(false, true), each("", "\u{200b}", "Wrong board"))
  var before = small_lab()
  force_change(edit before, "b", :worked(work(apply: [1])))
  _ = before.mods.update(1, mod => { mod.details.is_permanent = is_permanent })
  is_saved = is_allowed_in(before, "hana", 0, current => {
    force_change(
      edit current,
      "b",
      :worked(if is_struck { work(strike_off: [1]) } else { work(undo: [1]) }),
    )
    _ = current.log.update(("b", 3), entry => { entry.note = note })
  })

  expect is_saved
    == (if is_permanent { is_struck and note == "Wrong board" } else { not is_struck })
}
