// What happens to the log and to open checklists when a modification is reworded.
import calls { Edit }
import test_tabs { css }
import server/scenarios { TestClient, wait }
import ./lab { hardware_engineer, mods_on, stocked_lab }
import ./main { play }
import ./mods
import ./records { ModDetails }

with scenarios, test_tabs

fn edit_m1(engineer: TestClient, change: fn(edit ModDetails)) {
  was = engineer.send(Server.mods.one(1)).details
  var now = copy was
  change(edit now)
  _ = engineer.send(Server.mods.update(1, Edit.of(was, now)))
}

test "an edit to a modification doesn't change what the log said" {
  play(() => {
    lab = stocked_lab()
    edit_m1(hardware_engineer("Hugo"), (edit m1) => m1.title = "Pull-downs")
    tab = lab.finn.open_tab("/")
    expect tab.has_text(css(".trace"), "Applied M1 Pull-ups")
    expect not tab.has_text(css(".trace"), "Pull-downs")
  })
}

test "a tick isn't logged under a wording that was written after it" {
  play(() => {
    lab = stocked_lab()
    tab = lab.hana.open_tab("/boards/{lab.evt_1}/work")
    tab.click("Apply M1 Pull-ups")
    edit_m1(hardware_engineer("Hugo"), (edit m1) => m1.title = "Pull-downs")
    wait(3s)
    tab.click("Save to the log")
    expect mods_on(lab.hana, lab.evt_1) == [2]
  })
}
