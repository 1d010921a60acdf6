// What happens to the log and to open checklists when a modification is reworded.
import test_tabs { css }
import server/scenarios { wait }
import ./lab { edit_mod, hardware_engineer, mods_on, stocked_lab }
import ./main { play }

with scenarios, test_tabs

test "an edit to a modification doesn't change what the log said" {
  play(() => {
    lab = stocked_lab()
    edit_mod(hardware_engineer("Hugo"), 1, (edit m1) => m1.title = "Pull-downs")
    tab = lab.finn.open_tab("/")
    expect tab.has_text(css(".trace"), "Applied M1 Pull-ups")
    expect not tab.has_text(css(".trace"), "Pull-downs")
  })
}

test "a tick isn't logged under a wording that was written after it" {
  play(() => {
    lab = stocked_lab()
    tab = lab.hana.open_tab("/boards/{lab.evt_1}/work")
    tab.click("Apply M1 Pull-ups")
    edit_mod(hardware_engineer("Hugo"), 1, (edit m1) => m1.title = "Pull-downs")
    wait(3s)
    tab.click("Save to the log")
    expect mods_on(lab.hana, lab.evt_1) == [2]
  })
}

test "a modification's screen has its earlier wordings, newest first, with who wrote each and when" {
  play(() => {
    (lab, hugo) = (stocked_lab(), hardware_engineer("Hugo"))
    tab = lab.finn.open_tab("/mods/1")
    for minute in 1..=4 {
      wait(1m)
      edit_mod(if minute == 3 { lab.hana } else { hugo }, 1, (edit m1) => match minute {
        1 => (m1.apply.minutes, m1.reason) = (12, "For I2C.")
        2 => m1.title = "I2C pull-ups"
        3 => m1.undo.minutes = 3
        else => m1.undo.instructions = "Lift R7."
      })

      wait(3s)
      expect tab.is_visible("Earlier wordings") == (minute > 1)
    }

    instructions = "To apply it Fit Pull-ups. To undo it Remove Pull-ups."
    expect tab.texts(css(".wording")) == [
      "I2C pull-ups Written by Hugo on Mar 1, 2027, 9:02 AM {instructions}",
      "Pull-ups Written by Hana on Mar 1, 2027, 9:00 AM {instructions}",
    ]
  })
}
