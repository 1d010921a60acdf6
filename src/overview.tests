import test_tabs { BrowserTab, css }
import server/scenarios { wait }
import ./build_form { BuildForm }
import ./builds
import ./lab {
  add_board, build_details, define_mods, firmware_engineer, hardware_engineer, record,
  register_build, related_lab, stocked_lab, work,
}
import ./main { play }
import ./records { Name }

with scenarios, test_tabs

test "the overview has each current build against each board in service" {
  play(() => {
    tab = stocked_lab().finn.open_tab("/")
    expect tab.texts(css("thead th")) == ["Build", "EVT-1", "EVT-2", "EVT-3", "EVT-4"]
    expect tab.texts(css(".titled > *"))
      == ["hub 2.0", "Runs on 1 board", "hub 1.0", "Runs on 2 boards"]

    // A board that suits has a tick, which has no text.
    expect tab.texts(css("tbody .pad")) == ["2", "1", "", "1", "", "", "1", "1"]
    expect tab.is_visible("EVT-3 runs hub 2.0")
    tab.click("EVT-4 needs 1 step, 1 h 10 min for hub 1.0")
    expect tab.texts(css("h1")) == ["EVT-4 for hub 1.0"] and tab.is_visible("Fit Crystal.")
  })
}

test "a new lab is shown what's left to set up" {
  play(() => {
    hana = hardware_engineer("Hana")
    define_mods(hana)
    tab = hana.open_tab("/")
    expect tab.texts(css(".first-step .row")) == ["1. Modifications Done", "2. Boards", "3. Builds"]
    expect tab.is_visible("Add a board") and not tab.is_visible("Register a build")
  })
}

test "the latest entries come from every board, newest first" {
  play(() => {
    hana = hardware_engineer("Hana")
    define_mods(hana)
    ids = List.filled_by(9, i => add_board(hana, "B{i}"))
    wait(1m)
    record(hana, ids[0], work(apply: [2]))
    tab = hana.open_tab("/")
    expect tab.texts(css(".news > a")) == ["B0", "B8", "B7", "B6", "B5", "B4", "B3", "B2"]
    expect tab.texts(css(".event"))[0] == "Applied M2 Crystal"
  })
}

test "the sidebar's Overview link leads to the overview" {
  play(() => {
    tab = hardware_engineer("Hana").open_tab("/boards")
    tab.click("Overview")
    expect tab.texts(css("h1")) == ["Which board runs this?"]
  })
}

// ## Widths

// The Build column has at most half of what can be seen, and none of its titles is cut off.
fn expect_room_for_boards(tab: BrowserTab) {
  (table, column) =
    (tab.bounding_box(css(":has(> .matrix)")), tab.bounding_box(css("thead th:first-child")))
  expect column.width <= table.width / 2.0
  expect not tab.overflows_horizontally(css("html, tbody td:first-child, .titled, .titled > a"))
}

// Scrolling sideways brings each board's name and answers clear of the Build column, all at once.
fn expect_each_board_in_reach(tab: BrowserTab) {
  for position in 2..=tab.count(css("thead th")) {
    (name, pinned) = (css("thead th:nth-child({position})"), css("thead th:first-child"))
    left = tab.bounding_box(pinned).x + tab.bounding_box(pinned).width
    tab.scroll_by(pinned, tab.bounding_box(name).x - left, 0.0)
    table = tab.bounding_box(css(".matrix"))
    cells = css("thead th:nth-child({position}), tbody td:nth-child({position})")
    expect not tab.overflows_horizontally(cells)

    // A box scrolls by whole pixels.
    for box in tab.bounding_boxes(cells) {
      expect box.x >= left - 1.0 and box.x + box.width <= table.x + table.width + 1.0
    }
  }
}

const commit = "3f2a9c1d4e5b6a7f8091a2b3c4d5e6f708192a3b"

test "on a phone, a build that's named by its commit leaves room for the boards" {
  width = each(360, 390)
  play(() => {
    (lab, widest) = (related_lab(), Name("W".repeat(40)))
    _ = register_build(lab.finn, commit)
    _ = lab.finn.send(Server.builds.register(BuildForm { ..build_details(widest), name: widest }))
    tab = lab.finn.open_tab("/")
    tab.resize(width, 800)
    expect tab.texts(css(".titled > a"))[..2] == ["{widest} {widest}", "hub {commit}"]
    expect_room_for_boards(tab)
    expect_each_board_in_reach(tab)
  })
}

test "at any width and with any names, the Build column takes at most half, and each board fits" {
  set_time_limit(5m)
  name = Name(each("a", "W".repeat(40), "WWWWWWW ".repeat(5), "板".repeat(40), "🔧".repeat(40)))
  board_count = each(1, 12)
  play(() => {
    (hana, finn) = (hardware_engineer("Hana"), firmware_engineer("Finn"))
    _ = add_board(hana, name)
    for number in 1..board_count { _ = add_board(hana, "EVT-{number}") }
    _ = finn.send(Server.builds.register(BuildForm { ..build_details(name), name }))
    tab = finn.open_tab("/")
    for width in [360, 480, 640, 720, 800, 1024, 1920] {
      tab.resize(width, 800)
      expect_room_for_boards(tab)
      if width is 360 | 800 { expect_each_board_in_reach(tab) }
    }
  })
}
