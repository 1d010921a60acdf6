// Nothing that was begun before someone else's change to a board is saved until that change has
// been read.
import test_tabs { BrowserTab, css }
import server/scenarios { TestClient, wait }
import ./boards
import ./forms { Form, with_ids }
import ./lab { Lab, edit_mod, record, related_lab, seen_at, stocked_lab, work }
import ./main { play }
import ./records { BoardDetails, Detail }

with scenarios, test_tabs

type BoardForm = Form where it.alters_board()

const board_forms: List<Form> = Form.all.filter(it => it.alters_board())

// The ways to leave a screen and come to it again.
type Trip = reload | back | same_address | new_tab

data Desk { form: Form, address: Text, lab: Lab, tab: BrowserTab }

fn sit_down(form: Form) -> Desk {
  lab = stocked_lab()

  // A draft then has a wording to keep too.
  edit_mod(lab.hana, 1, (edit m1) => m1.title = "I2C pull-ups")
  Desk { form, address: with_ids(form.address, lab), tab: form.open(lab), lab }
}

// A batch is only about the boards that are ticked.
fn Desk.begin(self, text: Str) {
  @tab.type(@form.field, text)
  if @form is :batch { @tab.click("EVT-1") }
}

fn Desk.revision(self) -> Int { @lab.hugo.send(Server.boards.one(@lab.evt(1))).revision }

// Returns the entries that Hugo makes, newest first. The form's own change is still possible.
fn Desk.let_hugo_work(self) -> List<Text> {
  if @form is not :bring_back {
    record(@lab.hugo, @lab.evt(1), work(apply: [3]))
    return ["Applied M3 Bypass"]
  }

  for is_retired in [false, true] {
    @lab.hugo.send(Server.boards.set_retired(@lab.evt(1), seen_at(@revision()), is_retired, ""))
  }

  ["Retired", "Returned to service"]
}

fn Desk.leave(self, trip: Trip) {
  if trip is :back | :same_address { @tab.click("Mods") }
  if trip is :new_tab { @tab.close() }
}

fn Desk.come_back(edit self, trip: Trip) {
  match trip {
    :reload => @tab.reload()
    :back => @tab.back()
    :same_address => @tab.visit(@address)
    :new_tab => @tab = @lab.hana.open_tab(@address)
  }

  wait(3s)
}

// Hugo works while Hana is away. Returns his entries.
fn Desk.go(edit self, trip: Trip) -> List<Text> {
  @leave(trip)
  news = @let_hugo_work()
  @come_back(trip)
  news
}

// Returns whether the press added an entry to the log.
fn Desk.saves(self) -> Bool {
  before = @revision()
  @tab.click(@form.button)
  wait(1s)
  @revision() > before
}

test "whatever a form restores is refused until the entries since it was begun have been read" {
  set_time_limit(5m)
  (form, trip) = (each(board_forms), each(Trip.all))
  play(() => {
    var desk = sit_down(form)
    desk.begin("Half done")
    news = desk.go(trip)
    for _ in 0..2 {
      expect desk.tab.value(form.field) == "Half done"
      expect desk.tab.texts(css(".changed .event")) == news
      expect not desk.saves()
      desk.tab.reload()
    }

    // Nor does typing it again count as reading.
    for text in ["", "All done"] { desk.tab.type(form.field, text) }
    expect not desk.saves()

    desk.tab.click(css("button", text: "I've read this"))
    if each(false, true) { desk.tab.reload() }
    expect desk.saves()
    expect desk.lab.hugo.open_tab("/boards/{desk.lab.evt(1)}").has_text(css(".trace"), "All done")
  })
}

test "a form with nothing to restore starts afresh" {
  set_time_limit(5m)
  (form, trip, was_erased) = (each(board_forms), each(Trip.reload, Trip.back), each(false, true))
  play(() => {
    var desk = sit_down(form)
    if was_erased {
      for text in ["Never mind", desk.tab.value(form.field)] { desk.tab.type(form.field, text) }
    }

    _ = desk.go(trip)
    expect desk.tab.count(css(".changed")) == 0
    desk.begin("All done")
    expect desk.saves()
  })
}

test "a reason for retiring doesn't return a board that someone else has retired meanwhile" {
  play(() => {
    desk = sit_down(:retire)
    desk.tab.type("Why", "Dead")
    desk.lab.hugo.send(Server.boards.set_retired(desk.lab.evt(1), seen_at(2), true, ""))
    desk.tab.reload()
    expect desk.tab.texts(css(".changed .event")) == ["Retired"]
    desk.tab.click("I've read this")
    expect not desk.saves()
  })
}

test "a restored edit keeps what someone else changed, and says at its field that a name is taken" {
  play(() => {
    desk = sit_down(:edit_board)
    for (field, text) in [("Name", "EVT-2"), ("Location", "Chamber")] { desk.tab.type(field, text) }
    desk.tab.click("Mods")
    his = BoardDetails { name: "EVT-1", design: "Rev B", location: "Shelf" }
    desk.lab.hugo.send(Server.boards.update(desk.lab.evt(1), seen_at(2), his))
    desk.tab.back()
    wait(3s)
    expect not desk.saves()
    for answer in ["I've read this", "Keep mine"] { desk.tab.click(answer) }
    expect not desk.saves()
    expect desk.tab.texts(css("div:has(> .field-error)"))
      == ["Name Another board already has that name."]
    desk.tab.type("Name", "EVT-9")
    expect desk.saves()
    expect desk.lab.hugo.send(Server.boards.one(desk.lab.evt(1))).details
      == BoardDetails { name: "EVT-9", design: "Rev B", location: "Chamber" }
  })
}

fn location_of(viewer: TestClient, id: Str) -> Text {
  viewer.send(Server.boards.one(id)).details.location
}

fn move_board(engineer: TestClient, id: Str, location: Detail) {
  board = engineer.send(Server.boards.one(id))
  moved = BoardDetails { ..board.details, location }
  engineer.send(Server.boards.update(id, seen_at(board.revision), moved))
}

test "an edit that someone else had matched for a while is still refused until all is read" {
  set_time_limit(2m)
  (read, keep) = ("I've read this", "Keep mine")
  answers: List<Str> = each([read], [read, keep], [keep, read])
  his: Detail = if answers.has(keep) { "Drawer" } else { "Bench 1" }
  delay = each(0s, 3s)
  play(() => {
    lab = related_lab()
    tab = lab.hana.open_tab("/boards/{lab.evt(1)}/edit")
    tab.type("Location", "Shelf")
    tab.click("Overview")
    move_board(lab.hugo, lab.evt(1), "Shelf")
    tab.back()
    wait(delay)
    tab.click("Overview")
    move_board(lab.hugo, lab.evt(1), his)
    record(lab.hugo, lab.evt(1), work(apply: [1]), "keep it on the bench")

    tab.visit("/boards/{lab.evt(1)}/edit")
    for is_reloaded in [false, true] {
      if is_reloaded { tab.reload() }
      expect tab.value("Location") == "Shelf"
      expect tab.texts(css(".changed :is(.event, .note)")) == [
        "Applied M1 Pull-ups",
        "keep it on the bench",
        "Location changed from “Shelf” to “{his}”",
        "Location changed from “Bench 1” to “Shelf”",
      ]

      tab.click("Save")
      expect location_of(lab.finn, lab.evt(1)) == his
    }

    for answer in answers {
      for _ in 0..2 {
        wait(1s)
        tab.click("Save")
      }

      expect location_of(lab.finn, lab.evt(1)) == his
      tab.click(answer)
    }

    wait(1s)
    tab.click("Save")
    expect location_of(lab.finn, lab.evt(1)) == "Shelf"
  })
}

// An earlier release left this on the device, once someone else had saved "Shelf" too.
const old_draft = `{"id":"old","place":"/boards/BOARD/edit#board","path":"/boards/BOARD/edit","key":"BOARD[]","presets":[],"changes":[[["details","location"],"{\"kind\":\"text\",\"isOptional\":false,\"names\":[],\"parts\":[],\"rowKey\":null,\"hasPassword\":false}",[0,"Bench 1","Bench 1",null,false,[]],[0,"Shelf","Shelf",null,false,[]]]],"fields":{"details.location":[{"label":"Location","text":"Shelf"}]},"changedAt":1803891600747}`

test "an edit that comes back without saying what had been read waits until the whole log is" {
  trip = each(Trip.same_address, Trip.new_tab)
  play(() => {
    var desk = sit_down(:edit_board)
    desk.tab.store(:unsent, "stet-draft/old", with_ids(old_draft, desk.lab), is_heard: false)

    // It may still be matched when the form opens, and only then come to differ.
    if each(false, true) { desk.let_hugo_move(:shelf) }
    _ = desk.go(trip)
    desk.let_hugo_move(:bench)
    wait(3s)
    for _ in 0..2 {
      expect desk.tab.value("Location") == "Shelf"
      expect desk.tab.count(css(".changed .entry")) == desk.revision() and not desk.saves()
      desk.tab.reload()
    }

    desk.tab.click("I've read this")
    expect desk.saves()
  })
}

test "an edit that's given up for someone else's leaves nothing to restore" {
  play(() => {
    var desk = sit_down(:edit_board)
    desk.begin("Shelf")
    desk.leave(:back)
    move_board(desk.lab.hugo, desk.lab.evt(1), "Drawer")
    desk.come_back(:back)
    for press in ["Save", "Use theirs"] { desk.tab.click(press) }
    _ = desk.go(:back)
    expect desk.tab.value("Location") == "Drawer" and desk.tab.count(css(".changed")) == 0
  })
}

test "taking back a slip leaves the caret where it was" {
  play(() => {
    tab = sit_down(:edit_board).tab
    tab.press_in("Location", "home")
    for key in ["x", "backspace", "y"] { tab.press(key) }
    expect tab.value("Location") == "yBench 1"
  })
}

test "Back doesn't bring back an edit that ended when someone else saved the same" {
  visit = Visit { deeds: [:enter(:shelf), :move(:shelf)], trip: :back, moved_to: :bench }
  play(() => run_visits(:edit_board, [visit]))
}

// ## Generated visits to a form

// There are few, so that Hana and Hugo often choose the same.
table Place | text: Str {
  bench     | "Bench 1"
  shelf     | "Shelf"
  drawer    | "Drawer"
}

// Hana types a place or erases what she had typed, Hugo moves the board, or she reads his entries.
type Deed = enter(Place) | erase | move(Place) | read
type Deeds = List<Deed> where it.size <= 3

// After the deeds she leaves, and Hugo moves the board before she's back.
data Visit { deeds: Deeds, trip: Trip, moved_to: Place }
type Visits = List<Visit> where it.size <= 4

// What the form's field has if nothing is typed in it.
fn Desk.untouched(self) -> Text {
  if @form is :edit_board { location_of(@lab.hugo, @lab.evt(1)) } else { "" }
}

fn Desk.enter(self, text: Str) {
  @tab.type(@form.field, text)
  if @form is :batch and @tab.is_checked("EVT-1") == text.is_empty() { @tab.click("EVT-1") }
}

fn Desk.let_hugo_move(self, place: Place) {
  if @form is :bring_back {
    _ = @let_hugo_work()
  } else {
    move_board(@lab.hugo, @lab.evt(1), Detail(place.text))
  }
}

// Hugo moves the board while the form is open. If he saves just what she has typed, that's the end
// of her typing, and the field follows the board again.
fn Desk.sees_typing_saved(self, place: Place) -> Bool {
  is_matched =
    @form is :edit_board and @tab.value("Location") == place.text and @untouched() != place.text
  @let_hugo_move(place)
  is_matched
}

fn run_visits(form: Form, visits: [Visit]) {
  var desk = sit_down(form)
  var read_through = desk.revision(), has_typing = false
  read_button = css("button", text: "I've read this")
  for visit in visits {
    for deed in visit.deeds {
      match deed {
        :enter(_) | :erase => {
          text: Text = if deed is :enter(place) { place.text } else { desk.untouched() }
          desk.enter(text)
          has_typing = text != desk.untouched()
        }
        :move(place) => if desk.sees_typing_saved(place) { has_typing = false }
        :read => if desk.tab.is_visible(read_button) {
          desk.tab.click(read_button)
          read_through = desk.revision()
        }
      }

      wait(3s)
    }

    desk.leave(visit.trip)
    if visit.trip is not :reload {
      desk.let_hugo_move(visit.moved_to)
    } else if desk.sees_typing_saved(visit.moved_to) {
      has_typing = false
    }

    desk.come_back(visit.trip)
    if not has_typing {
      expect desk.tab.value(form.field) == desk.untouched()
      read_through = desk.revision()
    }

    expect desk.tab.count(css(".changed .entry")) == desk.revision() - read_through
  }

  if desk.tab.value(form.field) == desk.untouched() { desk.enter("All done") }
  if read_through < desk.revision() {
    expect not desk.saves()
    if desk.tab.is_visible("Keep mine") { desk.tab.click("Keep mine") }
    expect not desk.saves()
    desk.tab.click(read_button)
  } else if form is :edit_board {
    // Stet stops the first press if someone else's edit has come in beside hers.
    if desk.saves() { return }
    if desk.tab.is_visible("Keep mine") { desk.tab.click("Keep mine") }
  }

  expect desk.saves()
}

test "however often a form is left, what's unread since its typing began is shown, and stops it" (
  form: BoardForm,
  visits: Visits,
) {
  set_time_limit(5m)
  play(() => run_visits(form, visits))
}

// This form's typing can be the same as what's saved, so it gets more of the tries.
test "however often an edit is left, the same holds whichever places the two choose" (
  visits: Visits,
) {
  set_time_limit(5m)
  play(() => run_visits(:edit_board, visits))
}

// Few generated visits have Hugo choose Hana's place and then another, so this tries every way.
test "however Hugo moves a board while an edit is left twice, it waits until that's read" {
  set_time_limit(5m)
  between: Deeds = each([], [:read], [:move(:drawer)], [:enter(:drawer), :enter(:shelf)])
  visits = [
    Visit {
      deeds: [:enter(:shelf)],
      trip: each(Trip.back, Trip.reload),
      moved_to: each(Place.all),
    },
    Visit { deeds: between, trip: :same_address, moved_to: each(Place.all) },
  ]

  play(() => run_visits(:edit_board, visits))
}

test "however soon it's reloaded after Hugo's move, an erased edit doesn't put the old place back" {
  visits = [
    Visit { deeds: [:erase], trip: :reload, moved_to: :shelf },
    Visit { deeds: [], trip: :reload, moved_to: :bench },
  ]

  play(() => run_visits(:edit_board, visits))
}
