// Runs generated days in the lab on both the server and a plain notebook. The proofs leave out a
// call that panics, restarts, and the log as it's read back, and this covers those.
import calls { Seen }
import server/scenarios { TestClient, kill, start }
import ./bench
import ./boards
import ./history { Event, LoggedStep }
import ./lab {
  add_board, board_details, define_mods, edit_mod, firmware_engineer, hardware_engineer, work,
}
import ./main { play }
import ./mod_form { ModForm }
import ./records { BoardDetails }
import ./viewed { Viewed }

with scenarios

type Person = hana | hugo | finn
type Which = first | second
type Ticks = both | only(Which) | neither
type Place = bench | chamber
type Number = Int where 1 <= it <= 4  // M4 is never defined.
type Defined = Int where 1 <= it <= 3
type Part = title | how_to_apply | how_to_undo | minutes | purpose

// `flip` is whichever of Apply and Undo is possible, so that plenty of work is accepted.
type Deed = flip(Number) | swap(undo: Number, apply: Number) | move(Place) | retire | bring_back

// A screen is loaded just before `fresh`. `late` sends from whatever that person loaded last.
type Action =
  | fresh(Person, Which, Deed)
  | late(Person, Which, Deed)
  | batch(Person, Defined, Ticks, is_fresh: Bool)
  | amend(Defined, Part)
  | restart

type Day = List<Action> where it.size <= 24

// The title of each of M1 to M3, and how many wordings it has had.
data Listed { title: Text, version: Int = 1 }

// One board's page in the notebook. `seen` has how many lines it had when each person last looked,
// and `versions_seen` has the wordings of that time.
data Page {
  id: Text,
  details: BoardDetails,
  applied: List<Int> = [],
  is_retired: Bool = false,
  lines: List<Text> = ["hana: added"],
  seen: List<Int> = [1, 1, 1],
  versions_seen: List<List<Int>> = List.filled(3, [1, 1, 1]),
}

fn Page.steps_of(self, deed: Deed) -> (List<Int>, List<Int>) {
  match deed {
    :flip(number) => if @applied.has(number) { ([number], []) } else { ([], [number]) }
    :swap(undo, apply) => ([undo], [apply])
    else => ([], [])
  }
}

// Returns whether the deed is accepted.
fn Page.write(edit self, person: Person, deed: Deed, catalog: [Listed]) -> Bool {
  if person is :finn { return false }
  if deed is :move(place) and place.name == @details.location { return true }
  if @seen[Int(person)] != @lines.size or @is_retired != (deed is :bring_back) { return false }
  match deed {
    :flip(_) | :swap(_, _) => {
      (undo, apply) = @steps_of(deed)
      if undo.any(it => not @applied.has(it)) or apply.any(it => @applied.has(it) or it == 4) {
        return false
      }

      versions = @versions_seen[Int(person)]
      if (undo + apply).any(it => versions[it - 1] != catalog[it - 1].version) { return false }
      @applied = (@applied.filter(it => not undo.has(it)) + apply).sorted()
      @lines.push("{person.name}: {work_line(named(undo, catalog), named(apply, catalog))}")
    }
    :move(place) => {
      @lines.push("{person.name}: moved from {@details.location} to {place.name}")
      @details.location = place.name
    }
    :retire | :bring_back => {
      @is_retired = deed is :retire
      @lines.push("{person.name}: {if @is_retired { "retired" } else { "returned" }}")
    }
  }

  true
}

fn named(numbers: [Int], catalog: [Listed]) -> List<Text> {
  numbers.map(number => "M{number} {catalog[number - 1].title}")
}

fn named_as_shown(steps: [LoggedStep]) -> List<Text> { steps.map(it => "M{it.number} {it.title}") }

fn work_line(undone: [Text], applied: [Text]) -> Text {
  (undone.map(it => "undid {it}") + applied.map(it => "applied {it}")).join(", ")
}

// `count` makes each edit different from the last.
fn amend(edit details: ModForm, part: Part, count: Int) {
  match part {
    :title => details.title = "Title {count}"
    :how_to_apply => details.apply.instructions = "Fit {count}."
    :how_to_undo => details.undo.instructions = "Remove {count}."
    :minutes => (details.apply.minutes, details.undo.minutes) = (100 + count, 200 + count)
    :purpose => details.reason = "For {count}."
  }
}

fn Page.look(edit self, person: Person, catalog: [Listed]) {
  @seen[Int(person)] = @lines.size
  @versions_seen[Int(person)] = catalog.map(it => it.version)
}

fn Page.viewed_by(self, person: Person) -> Viewed {
  versions = Map.of([1, 2, 3], number => (number, @versions_seen[Int(person)][number - 1]))
  Viewed { revision: @seen[Int(person)], versions }
}

// Returns the pages after a batch, or none if it's refused.
fn after_batch(
  pages: [Page],
  person: Person,
  number: Int,
  ticked: [Int],
  catalog: [Listed],
) -> List<Page>? {
  if ticked.is_empty() { return none }
  var next: List<Page> = pages
  for i in ticked {
    if next[i].applied.has(number) { return none }
    if not next[i].write(person, :flip(Number(number)), catalog) { return none }
  }

  next
}

fn send(client: TestClient, page: Page, person: Person, deed: Deed) {
  seen = Seen.of(page.viewed_by(person))
  (undo, apply) = page.steps_of(deed)
  client.send(match deed {
    :flip(_) | :swap(_, _) => Server.boards.record_work(page.id, seen, work(undo, apply), "")
    :move(place) =>
      Server.boards.update(page.id, seen, BoardDetails { ..page.details, location: place.name })
    :retire | :bring_back => Server.boards.set_retired(page.id, seen, deed is :retire, "")
  })
}

fn line_for(event: Event) -> Text {
  match event {
    :added => "added"
    :edited(was, now) => "moved from {was.location} to {now.location}"
    :worked(undone, _, applied) => work_line(named_as_shown(undone), named_as_shown(applied))
    :retired => "retired"
    :returned => "returned"
  }
}

fn expect_same(reader: TestClient, page: Page) {
  shown = reader.send(Server.bench.open(page.id))
  expect shown.board.details == page.details and shown.board.is_retired == page.is_retired
  expect shown.board.mods.map(mod => mod.number) == page.applied
  expect shown.board.revision == page.lines.size and shown.log[0].revision == page.lines.size
  expect shown.log.reversed().map(entry => "{entry.made.name}: {line_for(entry.event)}")
    == page.lines
}

fn run_day(day: [Action]) {
  clients = [hardware_engineer("hana"), hardware_engineer("hugo"), firmware_engineer("finn")]
  define_mods(clients[0])
  var pages = ["EVT-1", "EVT-2"].map(name => Page {
    id: add_board(clients[0], name),
    details: board_details(name),
  })

  var catalog = ["Pull-ups", "Crystal", "Bypass"].map(title => Listed { title })
  for count, action in day {
    match action {
      :fresh(person, which, deed) | :late(person, which, deed) => {
        edit page = pages[Int(which)]
        if action is :fresh(_, _, _) { page.look(person, catalog) }
        (client, before) = (clients[Int(person)], copy page)
        if page.write(person, deed, catalog) {
          expect send(client, before, person, deed) succeeds
        } else {
          expect send(client, before, person, deed) fails e
            and e.kind == (if person is :finn { :forbidden } else { :invalid })
        }
      }
      :batch(person, number, ticks, is_fresh) => {
        if is_fresh {
          for edit page in pages { page.look(person, catalog) }
        }

        ticked = [Which.first, :second]
          .filter(it => ticks is :both or ticks == :only(it))
          .map(it => Int(it))
        seen = Seen.of(Map.of(ticked, i => (pages[i].id, pages[i].viewed_by(person))))
        applying = Server.boards.apply_to_each(number, seen, "")
        if after_batch(pages, person, number, ticked, catalog) is some(next) {
          expect clients[Int(person)].send(applying) succeeds
          pages = next
        } else {
          expect clients[Int(person)].send(applying) fails e
            and e.kind == (if person is :finn { :forbidden } else { :invalid })
        }
      }
      :amend(number, part) => {
        edit_mod(clients[1], number, (edit details) => amend(edit details, part, count))
        if part is :title { catalog[number - 1].title = "Title {count}" }
        if part is not (:minutes | :purpose) { catalog[number - 1].version += 1 }
      }
      :restart => {
        kill()
        start([])
      }
    }

    for page in pages { expect_same(clients[2], page) }
  }
}

test "the boards and their logs agree with a plain notebook" (day: Day) {
  set_time_limit(5m)
  play(() => run_day(day))
}
