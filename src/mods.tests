import test_tabs { css, open_tab }
import server/scenarios
import ./account { sign_in_by_form, signed_in }
import ./lab {
  Lab, define_mods, empty_lab, firmware_engineer, hardware_engineer, mod_details, stocked_lab,
}
import ./main { play }
import ./people { invited }

with scenarios

test "a new lab has no modifications, and a sign-out clears every tab" with test_tabs {
  play(() => {
    (_, tab) = (invited("ann"), open_tab("/mods"))
    sign_in_by_form(tab, "ann", "a-password")
    expect tab.is_visible("No modifications have been defined yet.")
    open_tab("/").click("Sign out")
    expect tab.is_visible("Sign in") and not tab.is_visible("Modifications")
  })
}

test "a hardware engineer defines a modification, after a mistake is explained" with test_tabs {
  play(() => {
    tab = hardware_engineer("Hana").open_tab("/mods")
    tab.click("Define a modification")
    tab.type("Title", "Swap TX and RX")
    tab.type("How to apply it", "Cross R1 and R2.")
    tab.type("Minutes to apply", "0")
    tab.type("How to undo it", "Refit R1 and R2.")
    tab.type("Minutes to undo", "5")
    tab.click("Define")
    expect tab.is_visible("Enter from 1 to 9,999 minutes.")

    tab.type("Minutes to apply", "75")
    tab.click("Define")
    expect tab.texts(css("h1")) == ["M1 Swap TX and RX"]
    expect tab.texts(css(".procedure"))
      == ["To apply it 1 h 15 min Cross R1 and R2.", "To undo it 5 min Refit R1 and R2."]
    tab.click("All modifications")
    expect tab.texts(css("tbody td")) == ["M1 Swap TX and RX", "1 h 15 min", "5 min"]
  })
}

test "an edit doesn't overwrite one that someone else has just saved" with test_tabs {
  play(() => {
    Lab { hana, hugo, .. } = empty_lab()
    define_mods(hana)
    (first, second) = (hana.open_tab("/mods/2/edit"), hugo.open_tab("/mods/2/edit"))
    first.type("Title", "32 kHz crystal")
    second.type("Title", "Watch crystal")
    first.click("Save")
    second.click("Save")
    expect second.has_text(css("form"), "This changed to “32 kHz crystal” while you were editing")
    expect first.texts(css("h1")) == ["M2 32 kHz crystal"]
    expect first.has_text(css(".credits"), "Edited by Hana")
  })
}

test "nobody but a hardware engineer can define or edit a modification" with test_tabs {
  play(() => {
    define_mods(hardware_engineer("Hana"))
    change = Edit.of(mod_details("Pull-ups", 10, 4), mod_details("Pull-downs"))
    for other in [firmware_engineer("Finn"), invited("Val").0, signed_in("admin")] {
      expect other.send(Server.mods.define(mod_details("Shield"))) fails e and e.kind is :forbidden
      expect other.send(Server.mods.update(1, change)) fails e and e.kind is :forbidden
      tab = other.open_tab("/mods/1")
      expect tab.is_visible("Fit Pull-ups.") and not tab.is_visible("Edit")
    }
  })
}

test "a modification's screen lists the boards that have it and the builds that care"
    with test_tabs {
  play(() => {
    (tab, listed) = (stocked_lab().finn.open_tab("/mods/2"), css(".uses h2, .uses a"))
    expect tab.texts(listed) == [
      "On 2 boards in service", "EVT-1", "EVT-2",
      "Required by 1 current build", "hub 1.0",
      "Forbidden by 1 current build", "hub 2.0",
    ]
    tab.visit("/mods/1")
    expect tab.texts(css(".uses a")) == ["EVT-2", "EVT-3", "hub 2.0"]
  })
}

test "a modification is found by its number" with test_tabs {
  play(() => {
    hana = hardware_engineer("Hana")
    define_mods(hana)
    tab = hana.open_tab("/mods")
    tab.type("Search", "m2")
    expect scenarios.becomes_true(2s, () => tab.texts(css(".titled a")) == ["M2 Crystal"])
  })
}
