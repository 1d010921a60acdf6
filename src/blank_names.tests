// A name that can't be seen can't be read, clicked or told from another.
import test_tabs { css }
import server/scenarios
import ./account { signed_in }
import ./boards
import ./forms { Form }
import ./lab {
  add_board, board_details, hardware_engineer, register_build, related_lab, seen_at, stocked_lab,
}
import ./main { play }
import ./records { Name }

with scenarios, test_tabs

test "a board can't be named only U+200B, though a name may have one" {
  play(() => {
    hana = hardware_engineer("Hana")
    expect add_board(hana, "\u{200b}") fails e and e.field == "name"
    _ = add_board(hana, "EVT-5\u{200b}")
    expect hana.send(Server.boards.list()).map(it => it.details.name) == ["EVT-5\u{200b}"]
  })
}

test "a blank braille pattern or a control character doesn't free a name or a version" {
  extra = each("\u{2800}", "\u{1}", "\u{7f}")
  play(() => {
    lab = related_lab()
    (twin, taken) = (Name("EVT-1{extra}"), "Another board already has that name.")
    expect add_board(lab.hana, twin) fails e and e.message == taken
    expect lab.hana.send(Server.boards.update(lab.evt(2), seen_at(2), board_details(twin))) fails e
      and e.message == taken
    expect register_build(lab.finn, Name("1.0{extra}")) fails e
      and e.message == "That version of hub is already registered."

    _ = add_board(lab.hana, Name("EVT-9{extra}"))
    expect add_board(lab.hana, "EVT-9") fails e and e.message == taken
  })
}

// Each row is a field that takes a name, a version or a title. The last two are under People.
table Place    | form: Form? | field: Str {
  new_board    | :new_board  | "Name"
  board        | :edit_board | "Name"
  new_mod      | :new_mod    | "Title"
  mod          | :edit_mod   | "Title"
  new_firmware | :new_build  | "Firmware"
  new_version  | :new_build  | "Version"
  firmware     | :edit_build | "Firmware"
  version      | :edit_build | "Version"
  invitation   | none        | "Their name"
  person       | none        | "Their name"
}

test "every form refuses an invisible name at its field, just as it does a blank one" {
  set_time_limit(5m)
  place = each(Place.all)
  play(() => {
    lab = stocked_lab()
    (tab, button) = match place.form {
      some(form) => (form.open(lab), form.button)
      none => (
        signed_in("admin").open_tab("/people"),
        if place is :invitation { "Invite" } else { "Save" },
      )
    }

    match place {
      :new_mod => for verb in ["apply", "undo"] {
        for field in ["How to {verb} it", "Minutes to {verb}"] { tab.type(field, "5") }
      }
      :new_firmware | :new_version => for field in ["Firmware", "Version"] { tab.type(field, "5") }
      :invitation => {
        tab.click("Invite someone")
        tab.type("Their email", "ann@example.com")
      }
      :person => for step in ["Manage finn@example.com", "Rename"] { tab.click(step) }
      else => {}
    }

    refusals = [" ", "\u{200b}", "\u{a0}\u{2060}", "\u{3164}"].map(name => {
      tab.type(place.field, name)
      tab.click(button)
      tab.texts(css("div:has(> .field-error)"))
    })

    expect refusals[0].size == 1 and refusals[0][0].starts_with(place.field)
    expect refusals.all(it => it == refusals[0])
  })
}
