// A bench sheet may be open for hours. This plays generated sittings at one, and after each event
// compares it with a paper sheet that's kept by hand.
import calls { Edit }
import test_tabs { BrowserTab, css }
import server/scenarios { wait }
import ./builds
import ./lab {
  add_board, build_details, define_mods, firmware_engineer, hardware_engineer, mods_on,
  register_build,
}
import ./main { play }

with scenarios, test_tabs

type Number = Int where 1 <= it <= 3

// Hana has the sheet open. `tick` ticks a step or unticks it, if it's listed. At `reverse`, the
// build comes to forbid what it required, or to require what it forbade.
type Event = tick(Number) | reverse(Number)
type Sitting = List<Event> where it.size <= 12

const numbers: List<Int> = [1, 2, 3]
const titles: List<Text> = ["Pull-ups", "Crystal", "Bypass"]

// The build forbids whatever it doesn't require.
data Paper { applied: List<Int> = [2], required: List<Int> = [1, 3], ticked: List<Int> = [] }

fn toggled(listed: [Int], number: Int) -> List<Int> {
  numbers.filter(it => listed.has(it) != (it == number))
}

fn Paper.forbidden(self) -> List<Int> { numbers.filter(it => not @required.has(it)) }

fn Paper.listed(self) -> List<Int> {
  numbers.filter(it => @ticked.has(it) or @applied.has(it) != @required.has(it))
}

fn Paper.step(self, number: Int) -> Text {
  "{if @applied.has(number) { "Undo" } else { "Apply" }} M{number} {titles[number - 1]}"
}

// Each step loses a build of its own, so the warning shows just which steps it's about.
fn Paper.warnings(self) -> List<Text> {
  if @listed().is_empty() { return [] }
  var lost = @listed().map(it => "hub {if @applied.has(it) { "with" } else { "without" }} M{it}")
  if @applied == @required { lost.push("hub 2.0") }
  ["After this work, the board will no longer run {lost.reversed().join(" or ")}."]
}

fn expect_same(tab: BrowserTab, paper: Paper) {
  expect tab.count(css(".checklist li")) == paper.listed().size
  expect paper.listed().filter(it => tab.is_checked(paper.step(it))) == paper.ticked
  expect tab.texts(css(".lost")) == paper.warnings()
}

fn run_sitting(sitting: [Event]) {
  (hana, finn) = (hardware_engineer("Hana"), firmware_engineer("Finn"))
  define_mods(hana)
  for number in numbers {
    _ = register_build(finn, "with M{number}", required: [number])
    _ = register_build(finn, "without M{number}", forbidden: [number])
  }

  var paper = Paper {}
  board_id = add_board(hana, "EVT-1", paper.applied)
  build_id = register_build(finn, "2.0", paper.required, paper.forbidden())
  tab = hana.open_tab("/builds/{build_id}/on/{board_id}")
  for event in sitting {
    match event {
      :tick(number) => {
        if not paper.listed().has(number) { continue }
        tab.click(paper.step(number))
        paper.ticked = toggled(paper.ticked, number)
      }
      :reverse(number) => {
        was = build_details("2.0", paper.required, paper.forbidden())
        paper.required = toggled(paper.required, number)
        now = build_details("2.0", paper.required, paper.forbidden())
        _ = finn.send(Server.builds.update(build_id, Edit.of(was, now)))
      }
    }

    wait(3s)
    expect_same(tab, paper)
  }

  tab.type("Note", "That's all for today.")
  tab.click("Save to the log")
  expect tab.address() == "/builds/{build_id}"
  expect mods_on(hana, board_id)
    == numbers.filter(it => paper.applied.has(it) != paper.ticked.has(it))
}

test "an open sheet has the right steps, ticks and warning, and saves what's ticked" (
  sitting: Sitting,
) {
  set_time_limit(5m)
  play(() => run_sitting(sitting))
}
