// The lab's forms, for the tests that try each of them. List each new form here.
import test_tabs { BrowserTab }
import server/scenarios { wait }
import ./boards
import ./lab { Lab, seen_at }

// `field` is one of its text fields, and `choice` is something to tick or pick in `stocked_lab`.
pub table Form | address: Str             | field: Str       | choice: Str?      | button: Str {
  new_board    | "/boards/new"            | "Location"       | none              | "Add"
  edit_board   | "/boards/BOARD/edit"     | "Location"       | none              | "Save"
  retire       | "/boards/BOARD/service"  | "Why"            | none              | "Retire EVT-1"
  bring_back   | "/boards/BOARD/service"  | "Why"            | none              | "Return EVT-1 to service"
  work         | "/boards/BOARD/work"     | "Note"           | "Apply M3 Bypass" | "Save to the log"
  sheet        | "/builds/BUILD/on/BOARD" | "Note"           | "Undo M2 Crystal" | "Save to the log"
  batch        | "/mods/1/apply"          | "Note"           | "EVT-4"           | "Save"
  new_mod      | "/mods/new"              | "How to undo it" | "Permanent"       | "Define"
  edit_mod     | "/mods/1/edit"           | "How to undo it" | "Permanent"       | "Save"
  new_build    | "/builds/new"            | "Version"        | "M3 Forbidden"    | "Register"
  next_build   | "/builds/BUILD/next"     | "Version"        | "M1 Either way"   | "Register"
  edit_build   | "/builds/BUILD/edit"     | "Version"        | "M2 Required"     | "Save"
}

pub table Form.alters_board(self) -> Bool {
  :edit_board or :retire or :bring_back or :work or :sheet or :batch              => true
  :new_board or :new_mod or :edit_mod or :new_build or :next_build or :edit_build => false
}

// The forms are for EVT-1 and hub 2.0.
pub fn with_ids(text: Str, lab: Lab) -> Text {
  text.replace("BOARD", lab.evt(1)).replace("BUILD", lab.hub("2.0"))
}

// Opens it for whichever of Hana and Finn may send it.
pub fn Form.open(self, lab: Lab) -> BrowserTab {
  if self is :bring_back {
    lab.hana.send(Server.boards.set_retired(lab.evt(1), seen_at(2), true, ""))
  }

  engineer = if self is :new_build | :next_build | :edit_build { lab.finn } else { lab.hana }
  engineer.open_tab(with_ids(@address, lab))
}

// The first press is stopped if someone else has saved an edit. If that's to the same part, this
// fails without `keeps_mine`.
pub fn insist_on_saving(tab: BrowserTab, keeps_mine: Bool = false) {
  tab.click("Save")
  if keeps_mine and tab.is_visible("Keep mine") { tab.click("Keep mine") }
  wait(1s)
  if tab.is_visible("Save") { tab.click("Save") }
  expect not tab.is_visible("Save")
}
