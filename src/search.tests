// A plain model of relations, from the rules' own words. It finds bench work by trying every board
// that safe steps can lead to, and generated labs and days have to agree with it.
import calls { Edit }
import server/scenarios { TestClient, kill, start }
import ../share/fit { Needs }
import ../share/relations { Relations }
import ./answers { Answer }
import ./bench
import ./boards
import ./builds
import ./lab {
  add_board, board_details, build_details, firmware_engineer, hardware_engineer, mod_details,
  record, register_build, relate, seen_at, set_permanent, ticks_on, toggled, work,
}
import ./main { play }
import ./mods
import ./records { Board, Mod, Stamp }
import ./state { empty_state }

with scenarios

type Number = Int where 1 <= it <= 5

const numbers: List<Int> = [1, 2, 3, 4, 5]

const all_boards: List<List<Int>> =
  List.filled_by(32, bits => numbers.filter(it => (bits >> (it - 1)) % 2 == 1))

// `clashes` has each pair both ways round.
data Model {
  built_on: List<(Int, Int)> = [],
  clashes: List<(Int, Int)> = [],
  permanent: List<Int> = [],
  required: List<Int> = [],
  forbidden: List<Int> = [],
}

fn toggle_pair(edit pairs: List<(Int, Int)>, pair: (Int, Int)) {
  if pairs.has(pair) { pairs.retain(it => it != pair) } else { pairs.push(pair) }
}

fn Model.is_sound(self, board: [Int]) -> Bool {
  board.all(mod => numbers.all(other => {
    not (if board.has(other) { @clashes } else { @built_on }).has((mod, other))
  }))
}

fn Model.suits(self, board: [Int]) -> Bool {
  @required.all(it => board.has(it)) and not @forbidden.any(it => board.has(it))
}

// With no circle, a chain of bases ends within five links.
fn Model.is_workable(self) -> Bool {
  var ends = copy numbers
  for _ in numbers {
    ends = numbers.filter(base => ends.any(top => @built_on.has((top, base))))
  }

  ends.is_empty()
    and numbers.all(mod => all_boards.any(board => board.has(mod) and @is_sound(board)))
}

// The nearest suitable board, by single steps that keep it sound and undo nothing permanent.
fn Model.goal(self, board: [Int]) -> List<Int>? {
  var queue: List<List<Int>> = [board], at = 0
  while at < queue.size {
    here = copy queue[at]
    if @suits(here) { return here }
    for mod in numbers.filter(it => not (here.has(it) and @permanent.has(it))) {
      next = toggled(here, mod)
      if @is_sound(next) and not queue.has(next) { queue.push(next) }
    }

    at += 1
  }

  none
}

// A step to undo is negative. Undoing comes first, and then the lowest that can be done.
fn Model.steps(self, board: [Int]) -> List<Int>? {
  goal = try @goal(board)
  var here: List<Int> = board, steps = List<Int>()
  while here != goal {
    next = numbers
        .filter(it => here.has(it) != goal.has(it) and @is_sound(toggled(here, it)))
        .min_by(it => (goal.has(it), it))
      else panic("some step can come next")
    steps.push(if goal.has(next) { next } else { -next })
    here = toggled(here, next)
  }

  steps
}

// No two sets of steps take the same time.
fn minutes(step: Int) -> Int { 1 << (step + 5) }

fn Model.expect_answer(self, board: [Int], answer: Answer) {
  steps = @steps(board) else {
    expect answer is :cant(why) and why.contains("M")
    return
  }

  :possible(plan) = answer else panic("{steps} would do")
  expect plan.steps.map(it => if it.verb is :apply { it.mod.number } else { -it.mod.number })
    == steps
  expect plan.minutes == steps.sum(minutes)
  for step in plan.steps {
    mod = step.mod.number
    expect step.is_permanent == @permanent.has(mod)
    expect (step.reason is none) == (@required.has(mod) or @forbidden.has(mod))
    expect match step.reason {
      none => true
      some(:base_of(top)) => steps.has(mod) and steps.has(top) and @built_on.has((top, mod))
      some(:built_on(base)) => steps.has(-mod) and steps.has(-base) and @built_on.has((mod, base))
      some(:clashes_with(rival)) =>
        steps.has(-mod) and steps.has(rival) and @clashes.has((mod, rival))
    }
  }
}

// Each of these switches something on, or else off again.
type Setting =
  | base(Number, Number)
  | clash(Number, Number)
  | permanent(Number)
  | require(Number)
  | forbid(Number)

fn Model.with_setting(self, setting: Setting) -> Model {
  var next = copy self
  match setting {
    :base(top, base) => toggle_pair(edit next.built_on, (top, base))
    :clash(one, other) => {
      toggle_pair(edit next.clashes, (one, other))
      if one != other { toggle_pair(edit next.clashes, (other, one)) }
    }
    :permanent(mod) => next.permanent = toggled(@permanent, mod)
    :require(mod) => (next.required, next.forbidden) =
      (toggled(@required, mod), @forbidden.filter(it => it != mod))
    :forbid(mod) => (next.forbidden, next.required) =
      (toggled(@forbidden, mod), @required.filter(it => it != mod))
  }

  next
}

test "every sound board gets the answer that a search finds" (settings: List<Setting>) {
  set_time_limit(2m)
  var model = Model {}, db = empty_state()
  for setting in settings {
    if model.with_setting(setting).is_workable() { model = model.with_setting(setting) }
  }

  db.relations = Relations {
    built_on: Set.of(model.built_on),
    clashes: Set.of(model.clashes.filter(it => it.0 < it.1)),
  }

  for number in numbers {
    var details = mod_details("Mod", minutes(number), minutes(-number)).to_save()
    details.is_permanent = model.permanent.has(number)
    db.mods.put(number, Mod { details, defined: Stamp { user_id: "hana", at: Moment.epoch() } })
  }

  needs = Needs { required: Set.of(model.required), forbidden: Set.of(model.forbidden) }
  for board in all_boards.filter(it => model.is_sound(it)) {
    saved = Board { details: board_details("EVT-1"), mods: Set.of(board) }
    model.expect_answer(board, answers.work_out(db, saved, needs))
  }
}

// ## Whole days, on the server

// `rework` applies what the board hasn't, and takes off what it has. `service` retires or returns
// it. `batch` is Apply to boards, with it ticked.
type Action =
  | set(Setting)
  | rework(Number, Number, is_struck: Bool)
  | batch(Number)
  | service
  | restart

type Day = List<Action> where it.size <= 30

fn send_setting(hana: TestClient, finn: TestClient, build_id: Str, was: Model, setting: Setting) {
  now = was.with_setting(setting)
  match setting {
    :base(mod, _) | :clash(mod, _) => relate(
      hana,
      mod,
      numbers.filter(it => now.built_on.has((mod, it))),
      numbers.filter(it => now.clashes.has((mod, it))),
    )
    :permanent(mod) => set_permanent(hana, mod, now.permanent.has(mod))
    :require(_) | :forbid(_) => {
      saved = finn.send(Server.builds.one(build_id)).details
      _ = finn.send(
        Server.builds.update(
          build_id,
          Edit.of(saved, build_details("1.0", now.required, now.forbidden)),
        )
      )
    }
  }
}

fn run_day(day: [Action]) {
  (hana, finn) = (hardware_engineer("Hana"), firmware_engineer("Finn"))
  for number in numbers {
    _ = hana.send(Server.mods.define(mod_details("Mod", minutes(number), minutes(-number))))
  }

  var model = Model {}, board: List<Int> = [1, 2], is_retired = false
  (id, build_id) = (add_board(hana, "EVT-1", board), register_build(finn, "1.0"))
  for action in day {
    match action {
      :set(setting) => {
        next = model.with_setting(setting)
        is_accepted = if setting is :require(_) | :forbid(_) {
          all_boards.any(it => next.is_sound(it) and next.suits(it))
        } else {
          next.is_workable() and (is_retired or next.is_sound(board))
        }

        expect_outcome(is_accepted, () => send_setting(hana, finn, build_id, model, setting))
        if is_accepted { model = next }
      }
      :rework(one, other, is_struck) => {
        changed = numbers.filter(it => it == one or it == other)
        (removed, added) =
          (changed.filter(it => board.has(it)), changed.filter(it => not board.has(it)))
        next = numbers.filter(it => board.has(it) != changed.has(it))
        is_accepted = not is_retired
          and model.is_sound(next)
          and removed.all(it => model.permanent.has(it) == is_struck)
        done = if is_struck {
          work(apply: added, strike_off: removed)
        } else {
          work(removed, added)
        }

        expect_outcome(is_accepted, () => record(hana, id, done, "Why"))
        if is_accepted { board = next }
      }
      :batch(number) => {
        next = numbers.filter(it => board.has(it) or it == number)
        is_accepted = not is_retired and not board.has(number) and model.is_sound(next)
        applying = Server.boards.apply_to_each(number, ticks_on(hana, [id]), "")
        expect_outcome(is_accepted, () => hana.send(applying))
        if is_accepted { board = next }
      }
      :service => {
        seen = seen_at(hana.send(Server.boards.one(id)).revision)
        is_accepted = not is_retired or model.is_sound(board)
        expect_outcome(
          is_accepted,
          () => hana.send(Server.boards.set_retired(id, seen, not is_retired, "")),
        )
        if is_accepted { is_retired = not is_retired }
      }
      :restart => {
        kill()
        start([])
      }
    }

    sheet = finn.send(Server.bench.sheet(build_id, id))
    expect sheet.on_bench.board.mods.map(it => it.number) == board
      and (sheet.answer is none) == is_retired
    if sheet.answer is some(answer) { model.expect_answer(board, answer) }
  }
}

fn expect_outcome(is_accepted: Bool, send: fn() fails calls.CallError) {
  if is_accepted { expect send() succeeds } else { expect send() fails e and e.kind is :invalid }
}

test "the server accepts, refuses and plans as the model does" (day: Day) {
  set_time_limit(5m)
  play(() => run_day(day))
}
