// What's been entered on a screen and not yet saved. List each new form here.
import test_tabs { BrowserTab, css }
import server/scenarios
import ./lab { stocked_lab }
import ./main { play }

with scenarios, test_tabs

table Form   | address: Str             | field: Str       | choice: Str? {
  new_board  | "/boards/new"            | "Location"       | none
  edit_board | "/boards/BOARD/edit"     | "Location"       | none
  retire     | "/boards/BOARD/service"  | "Why"            | none
  work       | "/boards/BOARD/work"     | "Note"           | "Apply M3 Bypass"
  sheet      | "/builds/BUILD/on/BOARD" | "Note"           | "Undo M2 Crystal"
  batch      | "/mods/1/apply"          | "Note"           | "EVT-4"
  new_mod    | "/mods/new"              | "How to undo it" | "Permanent"
  edit_mod   | "/mods/1/edit"           | "How to undo it" | "Permanent"
  new_build  | "/builds/new"            | "Version"        | "M3 Forbidden"
  next_build | "/builds/BUILD/next"     | "Version"        | "M1 Either way"
  edit_build | "/builds/BUILD/edit"     | "Version"        | "M2 Required"
}

fn open(form: Form) -> BrowserTab {
  lab = stocked_lab()
  engineer = if form is :new_build | :next_build | :edit_build { lab.finn } else { lab.hana }
  engineer.open_tab(form.address.replace("BOARD", lab.evt(1)).replace("BUILD", lab.hub("2.0")))
}

fn fill_in(tab: BrowserTab, form: Form) {
  tab.type(form.field, "Half done")
  if form.choice is some(choice) { tab.click(choice) }
}

fn entries(tab: BrowserTab, form: Form) -> (Text, List<Text>) {
  (
    tab.value(form.field),
    tab.texts(css(":checked + .step, [aria-pressed=true], .permanence label:has(:checked)")),
  )
}

test "every form keeps what was typed and chosen, through a reload or a link and Back" {
  (form, is_reload) = (each(Form.all), each(true, false))
  play(() => {
    tab = open(form)
    fill_in(tab, form)
    entered = entries(tab, form)
    if is_reload {
      tab.reload()
    } else {
      tab.click("Mods")
      tab.back()
    }

    expect entries(tab, form) == entered
  })
}

test "every form starts afresh after Cancel" {
  form = each(Form.all)
  play(() => {
    tab = open(form)
    at_first = entries(tab, form)
    fill_in(tab, form)
    tab.click("Cancel")
    tab.back()
    expect entries(tab, form) == at_first
  })
}
