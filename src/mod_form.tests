// Setting relations on a modification's form, and reading them on its screen.
import test_tabs { BrowserTab, css }
import server/scenarios { kill, start, wait }
import ./forms { insist_on_saving }
import ./lab { add_board, edit_mod, relate, related_lab, set_permanent }
import ./main { play }
import ./mods
import ./records { Undoing }

with scenarios, test_tabs

fn pick(tab: BrowserTab, field: Str, mod: Str) {
  tab.type(field, mod)
  tab.click(css("[role=option]", text: mod))
}

fn unpick(tab: BrowserTab, mod: Str) { tab.click(css(".chip-remove[aria-label*='{mod}']")) }

// What the modification is built on, what it clashes with, and what's built on it.
fn relations_on(tab: BrowserTab, number: Int) -> List<Text> {
  tab.visit("/mods/{number}")
  ["#built-on a", "#clashes a", "#base-of a"].map(links => tab.texts(css(links)).join(", "))
}

test "a modification is defined with relations, which both sides show after a restart" {
  play(() => {
    lab = related_lab()
    tab = lab.hana.open_tab("/mods/new")
    fill_in(tab)
    for base in ["M5 Header", "M1 Pull-ups"] { pick(tab, "Built on", base) }
    pick(tab, "Clashes with", "M2 Crystal")
    if each(false, true) { tab.reload() }
    tab.click("Define")
    kill()
    start([])
    expect relations_on(tab, 8) == ["M1 Pull-ups, M5 Header", "M2 Crystal", ""]
    expect relations_on(tab, 5) == ["M6 Cut trace", "", "M3 Level shifter, M8 Shield"]
    expect relations_on(tab, 2) == ["", "M4 Oscillator, M8 Shield", "M7 Trim caps"]
  })
}

fn fill_in(tab: BrowserTab) {
  tab.type("Title", "Shield")
  for verb in ["apply", "undo"] {
    tab.type("How to {verb} it", "Solder it.")
    tab.type("Minutes to {verb}", "5")
  }
}

const no_match = "No other modification matches."

test "Enter after a mistyped clash keeps the form, and after the right one picks it" {
  play(() => {
    lab = related_lab()
    tab = lab.hana.open_tab("/mods/new")
    fill_in(tab)
    tab.type("Clashes with", "Crystl")
    tab.press("enter")
    expect lab.finn.send(Server.mods.list()).size == 7
    expect tab.value("Title") == "Shield" and tab.value("Clashes with") == "Crystl"
    expect tab.is_visible(no_match)

    tab.type("Clashes with", "Crystal")
    for _ in 0..2 {
      tab.press("enter")
      wait(1s)
      expect tab.texts(css(".chip")) == ["M2 Crystal ×"] and not tab.is_visible(no_match)
    }

    expect lab.finn.send(Server.mods.list()).size == 7
    tab.click("Define")
    expect relations_on(tab, 8) == ["", "M2 Crystal", ""]
  })
}

test "clicking Define after a mistyped clash defines the modification without it" {
  play(() => {
    tab = related_lab().hana.open_tab("/mods/new")
    fill_in(tab)
    tab.type("Clashes with", "Crystl")
    expect tab.is_visible(no_match)
    tab.click("Define")
    expect tab.texts(css("h1")) == ["M8 Shield"] and relations_on(tab, 8) == ["", "", ""]
  })
}

test "Enter after a mistyped base doesn't save an edit" {
  play(() => {
    lab = related_lab()
    tab = lab.hana.open_tab("/mods/1/edit")
    tab.type("Title", "I2C pull-ups")
    tab.type("Built on", "Hedr")
    tab.press("enter")
    expect lab.finn.send(Server.mods.one(1)).details.title == "Pull-ups"
    expect tab.value("Built on") == "Hedr" and tab.is_visible(no_match)
  })
}

// It finds the pickers by their role, so it covers any that these forms are given later.
test "no kind of Enter in any picker saves its form, whatever is typed and whether its list is open" {
  set_time_limit(5m)
  (address, key) = (each("/mods/new", "/mods/4/edit"), each("enter", "shift+enter", "ctrl+enter"))
  play(() => {
    lab = related_lab()
    (before, tab) = (lab.finn.send(Server.mods.list()), lab.hana.open_tab(address))
    fill_in(tab)
    count = tab.count(css("[role=combobox]"))
    expect count >= 2
    for position in 1..=count {
      picker = css(".picker:nth-child({position}) [role=combobox]")
      for text in ["", " ", "Crystl", "Oscillator", "Pull", "M"] {
        for is_closed in [false, true] {
          tab.type(picker, text)
          if is_closed { tab.press("escape") }
          tab.press(key)
          wait(1s)
          expect lab.finn.send(Server.mods.list()) == before and tab.address() == address
          expect tab.count(css(".form-error, .field-error")) == 0
          if text == "Crystl" and not is_closed { expect tab.value(picker) == text }
          if text == "Crystl" or tab.value(picker) == "" {
            expect tab.has_text(css(".picker:nth-child({position})"), no_match)
              == (tab.value(picker) != "")
          }
        }
      }
    }
  })
}

test "Enter still removes a chip at its button, and saves the form from any other field" {
  play(() => {
    tab = related_lab().hana.open_tab("/mods/4/edit")
    tab.press_in(css(".chip-remove"), "enter")
    tab.press_in("Title", "enter")
    expect tab.address() == "/mods/4" and relations_on(tab, 4) == ["", "", ""]
  })
}

test "a refused edit says why on its form, and keeps what was picked" {
  play(() => {
    tab = related_lab().hana.open_tab("/mods/2/edit")
    pick(tab, "Built on", "M7 Trim caps")
    tab.click("Save")
    expect tab.has_text(css(".form-error"), "That would make a circle")
    expect tab.texts(css(".chip")) == ["M7 Trim caps ×", "M4 Oscillator ×"]
    tab.click("Cancel")
    tab.back()
    expect tab.texts(css(".chip")) == ["M4 Oscillator ×"]
  })
}

test "a firmware engineer sees every relation, and can change none" {
  play(() => {
    lab = related_lab()
    expect relate(lab.finn, 4) fails e and e.kind is :forbidden
    tab = lab.finn.open_tab("/mods/4/edit")
    expect not tab.is_visible("Clashes with")
    expect relations_on(tab, 4) == ["", "M2 Crystal", ""]
    expect relations_on(tab, 5) == ["M6 Cut trace", "", "M3 Level shifter"]
  })
}

test "a clash that's added from the other side survives an open form, and can be removed on it" {
  (delay, is_reloaded) = (each(0s, 5s), each(false, true))
  play(() => {
    lab = related_lab()
    (hers, his) = (lab.hana.open_tab("/mods/5/edit"), lab.hugo.open_tab("/mods/7/edit"))
    hers.type("Minutes to apply", "21")
    pick(his, "Clashes with", "M5 Header")
    his.click("Save")
    wait(delay)
    if is_reloaded { hers.reload() }
    insist_on_saving(hers)
    expect hers.has_text(css("main"), "21 min")
    expect relations_on(hers, 5)[1] == "M7 Trim caps" and relations_on(hers, 7)[1] == "M5 Header"

    hers.visit("/mods/5/edit")
    unpick(hers, "M7 Trim caps")
    hers.click("Save")
    expect relations_on(hers, 5)[1] == "" and relations_on(hers, 7)[1] == ""
  })
}

// Each of them removes M4's clash with M2, or adds one with M1 or M5.
test "two people's edits to one modification's clashes are both kept" {
  set_time_limit(2m)
  titles: List<Text> = ["M1 Pull-ups", "M2 Crystal", "M5 Header"]
  (changed, is_reloaded) = ([titles[each(0..3)], titles[each(0..3)]], each(false, true))
  play(() => {
    lab = related_lab()
    tabs = [lab.hana, lab.hugo].map(engineer => engineer.open_tab("/mods/4/edit"))
    for i, tab in tabs {
      if changed[i] == "M2 Crystal" {
        unpick(tab, "M2 Crystal")
      } else {
        pick(tab, "Clashes with", changed[i])
      }
    }

    tabs[0].click("Save")
    if is_reloaded { tabs[1].reload() }
    insist_on_saving(tabs[1])
    expect relations_on(tabs[1], 4)[1]
      == titles.filter(title => changed.has(title) != (title == "M2 Crystal")).join(", ")
  })
}

test "a permanent modification needs no way to undo it, until it stops being permanent" {
  play(() => {
    lab = related_lab()
    tab = lab.hugo.open_tab("/mods/new")
    for (field, text) in [
      ("Title", "Pot it"), ("How to apply it", "Pour."), ("Minutes to apply", "9"),
    ] {
      tab.type(field, text)
    }

    for press in ["Define", "Permanent", "Define"] { tab.click(press) }
    expect tab.texts(css(".procedure h2")) == ["To apply it", "Permanent"]
    tab.click("All modifications")
    expect tab.texts(css("tbody tr:last-child td")) == ["M8 Pot it", "9 min", "Permanent"]

    board = lab.finn.open_tab("/boards/{add_board(lab.hana, "EVT-4", [8])}")
    before = board.screen()
    expect set_permanent(lab.hugo, 8, false) fails e and e.message.starts_with("Say how to undo it")
    tab.visit("/mods/8/edit")
    tab.click("Permanent")
    for (field, text) in [("How to undo it", "Chip it off."), ("Minutes to undo", "90")] {
      tab.click("Save")
      expect tab.count(css(".field-error")) > 0 and tab.address() == "/mods/8/edit"
      tab.type(field, text)
    }

    tab.click("Save")
    expect tab.texts(css(".procedure"))[1] == "To undo it 1 h 30 min Chip it off."
    expect tab.count(css("#earlier .wording")) == 1
    board.reload()
    expect board.screen() == before

    edit_mod(lab.hugo, 8, (edit m8) => m8.undo.instructions = "Grind it off.")
    board.reload()
    expect board.is_visible("Reworded since")
  })
}

test "relations and permanence mark nothing, and lose no instructions, even ones left blank" {
  is_blanked = each(false, true)
  play(() => {
    lab = related_lab()
    relate(lab.hugo, 7, built_on: [2], clashes: [5])
    edit_mod(lab.hugo, 7, (edit m7) => {
      m7.is_permanent = true
      if is_blanked { m7.undo = Undoing { instructions: none, minutes: none } }
    })

    tab = lab.hugo.open_tab("/mods/7/edit")
    for press in ["Permanent", "Save"] { tab.click(press) }
    expect tab.texts(css(".procedure"))[1] == "To undo it 3 min Remove Trim caps."
    expect lab.hana.send(Server.mods.wordings(7)).size == 1
    tab.visit("/boards/{lab.evt(1)}")
    expect tab.count(css(".badge.warning")) == 0
  })
}
