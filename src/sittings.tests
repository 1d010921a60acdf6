// A bench sheet may be open for hours. This plays generated sittings at one, and after each event
// compares it with a paper sheet that's kept by hand.
import calls { Edit }
import test_tabs { BrowserTab, css }
import server/scenarios { TestClient, wait }
import ./boards
import ./builds
import ./lab {
  Lab, add_board, build_details, define_mods, edit_mod, empty_lab, mods_on, record, register_build,
  seen_at, toggled, work,
}
import ./main { play }

with scenarios, test_tabs

type Number = Int where 1 <= it <= 3

// Hana has the sheet open. `tick` ticks a step or unticks it, if it's listed. At `reverse`, the
// build comes to forbid what it required, or to require what it forbade. At `rework`, Hugo logs
// whichever of Apply and Undo is possible, and at `try_out` he then logs the opposite too. At
// `reword` he changes the instructions, and at `confirm` she accepts those, if she's asked to.
type Event =
  | tick(Number)
  | reverse(Number)
  | rework(Number)
  | try_out(Number)
  | reword(Number)
  | confirm(Number)
  | interrupt(Interruption)

// None of these loses a tick.
type Interruption = reload | look_at_board | retire_and_return
type Sitting = List<Event> where it.size <= 12

const numbers: List<Int> = [1, 2, 3]
const titles: List<Text> = ["Pull-ups", "Crystal", "Bypass"]

// The build forbids whatever it doesn't require. `marked` also has the ticks that Hugo has ended.
data Paper {
  applied: List<Int> = [2],
  required: List<Int> = [1, 3],
  ticked: List<Int> = [],
  marked: List<Int> = [],
  reworded: List<Int> = [],
  has_begun: Bool = false,
  has_news: Bool = false,
}

fn Paper.forbidden(self) -> List<Int> { numbers.filter(it => not @required.has(it)) }

fn Paper.listed(self) -> List<Int> {
  numbers.filter(it => @ticked.has(it) or @applied.has(it) != @required.has(it))
}

fn Paper.in_doubt(self) -> List<Int> { @ticked.filter(it => @reworded.has(it)) }

fn confirmation(number: Int) -> Text { "My work matches the new wording of M{number}" }

fn Paper.step(self, number: Int) -> Text {
  "{if @applied.has(number) { "Undo" } else { "Apply" }} M{number} {titles[number - 1]}"
}

// Each step loses a build of its own, so the warning shows just which steps it's about.
fn Paper.warnings(self) -> List<Text> {
  if @listed().is_empty() { return [] }
  var lost = @listed().map(it => "hub {if @applied.has(it) { "with" } else { "without" }} M{it}")
  if @applied == @required { lost.push("hub 2.0") }
  ["After this work, the board will no longer run {lost.reversed().join(" or ")}."]
}

fn expect_same(tab: BrowserTab, paper: Paper) {
  expect tab.count(css(".checklist li")) == paper.listed().size
  expect paper.listed().filter(it => tab.is_checked(paper.step(it))) == paper.ticked
  expect tab.texts(css(".lost")) == paper.warnings()
  expect numbers.filter(it => tab.is_visible(confirmation(it))) == paper.in_doubt()
}

fn rework(engineer: TestClient, board_id: Str, edit paper: Paper, number: Int) {
  done = if paper.applied.has(number) { work(undo: [number]) } else { work(apply: [number]) }
  record(engineer, board_id, done)
  paper.applied = toggled(paper.applied, number)
  paper.ticked.retain(it => it != number)
  paper.has_news = true
}

fn retire_and_return(engineer: TestClient, board_id: Str) {
  for is_retired in [true, false] {
    revision = engineer.send(Server.boards.one(board_id)).revision
    engineer.send(Server.boards.set_retired(board_id, seen_at(revision), is_retired, ""))
    wait(3s)
  }
}

fn run_sitting(sitting: [Event]) {
  Lab { hana, hugo, finn, .. } = empty_lab()
  define_mods(hana)
  for number in numbers {
    _ = register_build(finn, "with M{number}", required: [number])
    _ = register_build(finn, "without M{number}", forbidden: [number])
  }

  var paper = Paper {}
  board_id = add_board(hana, "EVT-1", paper.applied)
  build_id = register_build(finn, "2.0", paper.required, paper.forbidden())
  tab = hana.open_tab("/builds/{build_id}/on/{board_id}")
  for count, event in sitting {
    match event {
      :tick(number) => {
        if not paper.listed().has(number) { continue }
        tab.click(paper.step(number))
        paper.ticked = toggled(paper.ticked, number)
        paper.marked.retain(it => it != number)
        if paper.ticked.has(number) { paper.marked.push(number) }
        paper.has_begun = true
      }
      :reverse(number) => {
        was = build_details("2.0", paper.required, paper.forbidden())
        paper.required = toggled(paper.required, number)
        now = build_details("2.0", paper.required, paper.forbidden())
        _ = finn.send(Server.builds.update(build_id, Edit.of(was, now)))
      }
      :rework(number) => rework(hugo, board_id, edit paper, number)
      :try_out(number) => for _ in 0..2 { rework(hugo, board_id, edit paper, number) }
      :reword(number) => {
        edit_mod(hugo, number, (edit details) => details.apply.instructions = "Fit {count}.")
        paper.reworded.push(number)
      }
      :confirm(number) => {
        if not paper.in_doubt().has(number) { continue }
        tab.click(confirmation(number))
        paper.reworded.retain(it => it != number)
      }
      :interrupt(:reload) => tab.reload()
      :interrupt(:look_at_board) => {
        tab.click("EVT-1")
        tab.back()
      }
      :interrupt(:retire_and_return) => {
        retire_and_return(hugo, board_id)
        paper.has_news = true
      }
    }

    // A screen with nothing to restore starts afresh.
    if event is :interrupt(:reload | :look_at_board) and paper.marked.is_empty() {
      (paper.has_begun, paper.has_news, paper.reworded) = (false, false, [])
    }

    wait(3s)
    expect_same(tab, paper)
  }

  if paper.listed().is_empty() and not paper.has_begun {
    expect tab.is_visible("EVT-1 suits hub 2.0 as it is.")
    return
  }

  tab.type("Note", "That's all for today.")
  if paper.has_news {
    tab.click("Save to the log")
    expect tab.has_text(css("form"), "Hugo changed EVT-1 after this screen was loaded")
    tab.click("I've read this")
  }

  for number in paper.in_doubt() {
    tab.click("Save to the log")
    expect mods_on(hana, board_id) == paper.applied
    tab.click(confirmation(number))
  }

  tab.click("Save to the log")
  expect tab.address() == "/builds/{build_id}"
  expect mods_on(hana, board_id)
    == numbers.filter(it => paper.applied.has(it) != paper.ticked.has(it))
}

test "an open sheet has the right steps, ticks and warning, and saves what's ticked" (
  sitting: Sitting,
) {
  set_time_limit(5m)
  play(() => run_sitting(sitting))
}
