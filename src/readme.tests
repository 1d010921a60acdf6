// The example in README.md, step for step. Change both together.
import test_tabs { BrowserTab, css, open_tab }
import server/scenarios
import ./account { sign_in_by_form }
import ./main { play }

with scenarios, test_tabs

fn fill_in(tab: BrowserTab, entries: [(Str, Str)]) {
  for (field, text) in entries { tab.type(field, text) }
}

test "README.md's example leads from an empty lab to logged work" {
  play(() => {
    tab = open_tab("/")
    sign_in_by_form(tab, "admin", "a-password")
    for press in ["People", "Admin is a hardware engineer", "Admin is a firmware engineer"] {
      tab.click(press)
    }

    for press in ["Mods", "Define a modification"] { tab.click(press) }
    fill_in(tab, [
      ("Title", "Pull-ups"),
      ("How to apply it", "Fit 4.7k at R1 and R2."),
      ("Minutes to apply", "10"),
      ("How to undo it", "Remove R1 and R2."),
      ("Minutes to undo", "5"),
    ])
    tab.click("Define")
    expect tab.texts(css("h1")) == ["M1 Pull-ups"]

    for press in ["Boards", "Add a board"] { tab.click(press) }
    tab.type("Name", "EVT-1")
    tab.click("Add")

    for press in ["Builds", "Register a build"] { tab.click(press) }
    fill_in(tab, [("Firmware", "hub"), ("Version", "1.0")])
    for press in ["M1 Required", "Register"] { tab.click(press) }
    expect tab.texts(css("section h2")) == ["Runs on 0 of 1 board", "1 board needs bench work"]

    tab.click("Bench sheet for EVT-1")
    expect tab.texts(css("h2, .checklist li"))
      == ["1 step, 10 min", "Apply M1 Pull-ups 10 min Fit 4.7k at R1 and R2."]

    for press in ["Apply M1 Pull-ups", "Save to the log"] { tab.click(press) }
    expect tab.texts(css("section h2")) == ["Runs on 1 of 1 board"]
    tab.click("EVT-1")
    expect tab.texts(css(".event")) == ["Applied M1 Pull-ups", "Added to the lab"]
  })
}
