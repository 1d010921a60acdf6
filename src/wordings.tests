// What happens to the log and to open checklists when a modification is reworded.
import test_tabs { css }
import server/scenarios { wait }
import ./lab { edit_mod, hardware_engineer, mods_on, stocked_lab }
import ./main { play }

with scenarios, test_tabs

test "an edit to a modification doesn't change what the log said" {
  play(() => {
    lab = stocked_lab()
    edit_mod(hardware_engineer("Hugo"), 1, (edit m1) => m1.title = "Pull-downs")
    tab = lab.finn.open_tab("/")
    expect tab.has_text(css(".trace"), "Applied M1 Pull-ups")
    expect not tab.has_text(css(".trace"), "Pull-downs")
  })
}

test "a tick isn't logged under a wording that was written after it" {
  play(() => {
    lab = stocked_lab()
    tab = lab.hana.open_tab("/boards/{lab.evt_1}/work")
    tab.click("Apply M1 Pull-ups")
    edit_mod(hardware_engineer("Hugo"), 1, (edit m1) => m1.title = "Pull-downs")
    wait(3s)
    tab.click("Save to the log")
    expect mods_on(lab.hana, lab.evt_1) == [2]
  })
}
