import test_tabs { BrowserTab, css }
import server/scenarios { wait }
import ./account { signed_in }
import ./forms { insist_on_saving }
import ./lab { build_details, define_mods, firmware_engineer, hardware_engineer, register_build }
import ./main { play }
import ./people { invited }

with scenarios

test "nobody but a firmware engineer can register, edit or archive a build" {
  play(() => {
    id = register_build(firmware_engineer("Finn"), "1.0")
    change = Edit.of(build_details("1.0"), build_details("1.1"))
    for other in [hardware_engineer("Hana"), invited("Val").0, signed_in("admin")] {
      expect register_build(other, "2.0") fails e
        and e.message.starts_with("Only firmware engineers")
      expect other.send(Server.builds.update(id, change)) fails e and e.kind is :forbidden
      expect other.send(Server.builds.set_archived(id, true)) fails e and e.kind is :forbidden
    }
  })
}

test "a build can't name an undefined modification, or take another's version" {
  play(() => {
    finn = firmware_engineer("Finn")
    (_, id) = (register_build(finn, "1.0-rc"), register_build(finn, "2.0"))
    (mistake, reason) = each(
      (build_details("3.0", required: [1]), "hasn't been defined"),
      (build_details("3.0", forbidden: [1]), "hasn't been defined"),
      (build_details("1.0-RC "), "already registered"),
    )
    expect finn.send(Server.builds.register(mistake)) fails e and e.message.contains(reason)
    change = Edit.of(build_details("2.0"), mistake)
    expect finn.send(Server.builds.update(id, change)) fails e and e.message.contains(reason)
  })
}

test "a direct call can't both require and forbid a modification" {
  play(() => {
    define_mods(hardware_engineer("Hana"))
    needs = `[{"number":1,"stance":"required"},{"number":1,"stance":"forbidden"}]`
    body = `{"entered":{"name":"a","version":"1","notes":"","needs":` + needs + "}}"
    reply = firmware_engineer("Finn").post("/_calls/builds/register", body)
    expect reply.contains("both require and forbid")
  })
}

test "an edit from an old screen doesn't overwrite a newer one" {
  play(() => {
    define_mods(hardware_engineer("Hana"))
    (finn, fay) = (firmware_engineer("Finn"), firmware_engineer("Fay"))
    (id, seen) = (register_build(finn, "1.0"), build_details("1.0"))
    _ = fay.send(Server.builds.update(id, Edit.of(seen, build_details("1.0", forbidden: [2]))))
    late = Server.builds.update(id, Edit.of(seen, build_details("1.0", required: [1])))
    expect finn.send(late) fails e and e.code == "changed_elsewhere"
  })
}

// ## Through the page

test "a firmware engineer registers a build, and then its next version" with test_tabs {
  play(() => {
    define_mods(hardware_engineer("Hana"))
    tab = firmware_engineer("Finn").open_tab("/builds/new")
    tab.type("Firmware", "hub")
    tab.type("Version", "1.0")
    for choice in ["M1 Required", "M2 Required", "M2 Forbidden", "M3 Forbidden", "M3 Either way"] {
      tab.click(choice)
    }

    tab.click("Register")
    expect tab.texts(css(".needs")) == ["Requires M1 Pull-ups", "Forbids M2 Crystal"]

    tab.click("Next version")
    tab.type("Version", "1.0")
    tab.click("M3 Required")
    tab.click("Register")
    expect tab.is_visible("That version of hub is already registered.")
    tab.type("Version", "1.1")
    tab.click("Register")
    tab.click("All builds")
    expect tab.texts(css(".titled a, .mod-numbers"))
      == ["hub 1.1", "M1 M3", "M2", "hub 1.0", "M1", "M2"]
  })
}

test "the needs that were chosen are still there after a look at the catalog" with test_tabs {
  play(() => {
    define_mods(hardware_engineer("Hana"))
    tab = firmware_engineer("Finn").open_tab("/builds/new")
    tab.click("M2 Forbidden")
    tab.click("Mods")
    tab.back()
    tab.type("Firmware", "hub")
    tab.type("Version", "1.0")
    tab.click("Register")
    expect tab.texts(css("#forbidden a")) == ["M2 Crystal"]
  })
}

test "a build is corrected, archived and brought back" with test_tabs {
  play(() => {
    (hana, finn) = (hardware_engineer("Hana"), firmware_engineer("Finn"))
    define_mods(hana)
    (id, _) = (register_build(finn, "1.0", required: [1]), register_build(finn, "1.1"))
    tab = finn.open_tab("/builds/{id}/edit")
    tab.click("M1 Forbidden")
    tab.click("Save")
    expect tab.texts(css(".needs")) == ["Requires Nothing", "Forbids M1 Pull-ups"]

    tab.click("Archive")
    other_tab = hana.open_tab("/builds")
    expect other_tab.texts(css(".titled a")) == ["hub 1.1"]
    other_tab.click("Archived")
    other_tab.click("hub 1.0")
    expect not other_tab.is_visible("Unarchive") and not other_tab.is_visible("Edit")
    tab.click("Unarchive")
    expect not finn.send(Server.builds.one(id)).is_archived
  })
}

test "two edits that contradict each other aren't merged, and lose no other need" with test_tabs {
  play(() => {
    define_mods(hardware_engineer("Hana"))
    (finn, fay) = (firmware_engineer("Finn"), firmware_engineer("Fay"))
    id = register_build(finn, "1.0", required: [3])
    (first, second) = (finn.open_tab("/builds/{id}/edit"), fay.open_tab("/builds/{id}/edit"))
    first.click("M1 Required")
    second.click("M1 Forbidden")
    first.click("Save")
    second.click("Save")
    expect finn.send(Server.builds.one(id)).details == build_details("1.0", required: [1, 3])

    expect second.has_text(
      css(".need", showing: "Pull-ups"),
      "This changed while you were editing.",
    )
    second.click("Keep mine")
    expect second.attribute("M3 Required", "aria-pressed") == "true"
    second.click("Save")
    expect second.texts(css(".needs")) == ["Requires M3 Bypass", "Forbids M1 Pull-ups"]
  })
}

test "an edit to one need doesn't drop another that someone has just added" with test_tabs {
  play(() => {
    define_mods(hardware_engineer("Hana"))
    (finn, fay) = (firmware_engineer("Finn"), firmware_engineer("Fay"))
    id = register_build(finn, "1.0")
    (first, second) = (finn.open_tab("/builds/{id}/edit"), fay.open_tab("/builds/{id}/edit"))
    first.click("M3 Forbidden")
    second.click("M2 Forbidden")
    first.click("Save")
    if each(false, true) { second.reload() }
    insist_on_saving(second)
    expect second.texts(css("#forbidden a")) == ["M2 Crystal", "M3 Bypass"]
  })
}

test "someone who clears a need that has just been reversed is told what it is now" with test_tabs {
  (answer, forbidden) = each(("Keep mine", "M2 Crystal"), ("Use theirs", "M1 Pull-ups M2 Crystal"))
  play(() => {
    define_mods(hardware_engineer("Hana"))
    (finn, fay) = (firmware_engineer("Finn"), firmware_engineer("Fay"))
    id = register_build(finn, "2.0", required: [1], forbidden: [2])
    (his, hers) = (finn.open_tab("/builds/{id}/edit"), fay.open_tab("/builds/{id}/edit"))
    his.click("M1 Either way")
    for step in ["M1 Forbidden", "Save"] { hers.click(step) }
    his.click("Save")
    expect his.is_visible("M1 Pull-ups is now forbidden.")

    his.click(answer)
    wait(1s)
    his.click("Save")
    expect his.texts(css(".needs")) == ["Requires Nothing", "Forbids {forbidden}"]
  })
}

const stances: List<Text> = ["Required", "Either way", "Forbidden"]

// Each person moves one modification on from the stance that it had, and Finn also forbids M3.
test "when two people edit a build, each need ends as the last who chose it left it"
    with test_tabs {
  set_time_limit(5m)
  before = [each(0..3), each(0..3), 1]
  (finns, fays_index) = ((before[0] + each(1, 2)) % 3, each(0, 1))
  (fays, delay) = ((before[fays_index] + each(1, 2)) % 3, each(0s, 5s))
  play(() => {
    define_mods(hardware_engineer("Hana"))
    (finn, fay) = (firmware_engineer("Finn"), firmware_engineer("Fay"))
    id = register_build(
      finn,
      "1.0",
      with_stance(before, "Required"),
      with_stance(before, "Forbidden"),
    )
    (first, second) = (finn.open_tab("/builds/{id}/edit"), fay.open_tab("/builds/{id}/edit"))
    first.click("M1 {stances[finns]}")
    first.click("M3 Forbidden")
    second.click("M{fays_index + 1} {stances[fays]}")
    first.click("Save")
    wait(delay)
    insist_on_saving(second, keeps_mine: true)

    var after = [finns, before[1], 2]
    after[fays_index] = fays
    saved = finn.send(Server.builds.one(id))
    expect second.address() == "/builds/{id}"
    expect saved.required.map(mod => mod.number) == with_stance(after, "Required")
    expect saved.forbidden.map(mod => mod.number) == with_stance(after, "Forbidden")
  })
}

fn with_stance(chosen: [Int], stance: Str) -> List<Int> {
  [1, 2, 3].filter(number => stances[chosen[number - 1]] == stance)
}

const new_stances: List<Text> = ["is now required", "can now be either way", "is now forbidden"]

// Finn and Fay take M1 and M2 in opposite directions, and only Finn changes M3.
test "each need that two people dispute is asked about by name, with the other's choice"
    with test_tabs {
  set_time_limit(5m)
  (before, step, is_reloaded) = (each(0..3), each(1, 2), each(false, true))
  (finns, fays) = ((before + step) % 3, (before + 3 - step) % 3)
  play(() => {
    define_mods(hardware_engineer("Hana"))
    (finn, fay) = (firmware_engineer("Finn"), firmware_engineer("Fay"))
    at_first = [before, before, 0]
    id = register_build(
      finn,
      "1.0",
      with_stance(at_first, "Required"),
      with_stance(at_first, "Forbidden"),
    )
    (his, hers) = (finn.open_tab("/builds/{id}/edit"), fay.open_tab("/builds/{id}/edit"))
    for number in 1..=2 {
      his.click("M{number} {stances[finns]}")
      hers.click("M{number} {stances[fays]}")
    }

    his.click("M3 Either way")
    expect his.texts(css(".theirs")).is_empty()
    hers.click("Save")
    if is_reloaded { his.reload() }
    his.click("Save")
    expect his.texts(css(".theirs"))
      == ["M1 Pull-ups {new_stances[fays]}.", "M2 Crystal {new_stances[fays]}."]

    his.click(css(".need:nth-child(1) button", text: "Use theirs"))
    his.click(css(".need:nth-child(2) button", text: "Keep mine"))
    wait(1s)
    his.click("Save")
    after = [fays, finns, 1]
    saved = finn.send(Server.builds.one(id))
    expect saved.required.map(mod => mod.number) == with_stance(after, "Required")
    expect saved.forbidden.map(mod => mod.number) == with_stance(after, "Forbidden")
  })
}

test "a modification that's defined during an edit can be chosen, and doesn't stop the save"
    with test_tabs {
  play(() => {
    (hana, finn) = (hardware_engineer("Hana"), firmware_engineer("Finn"))
    tab = finn.open_tab("/builds/{register_build(finn, "1.0")}/edit")
    tab.type("Notes", "Needs a rework.")
    define_mods(hana)
    wait(3s)
    for step in ["M2 Required", "Save"] { tab.click(step) }
    expect tab.texts(css("#required a")) == ["M2 Crystal"]
  })
}

test "two people who clear the same need aren't asked about it" with test_tabs {
  play(() => {
    define_mods(hardware_engineer("Hana"))
    (finn, fay) = (firmware_engineer("Finn"), firmware_engineer("Fay"))
    id = register_build(finn, "1.0", required: [1])
    (his, hers) = (finn.open_tab("/builds/{id}/edit"), fay.open_tab("/builds/{id}/edit"))
    for step in ["M1 Either way", "M3 Forbidden"] { his.click(step) }
    for step in ["M1 Either way", "Save"] { hers.click(step) }
    if each(false, true) { his.reload() }
    his.click("Save")
    expect not his.is_visible("Keep mine")
    insist_on_saving(his)
    expect his.texts(css(".needs")) == ["Requires Nothing", "Forbids M3 Bypass"]
  })
}
