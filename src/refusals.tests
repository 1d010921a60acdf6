// What a checklist says when both its board and its wording have changed, from first press to last.
import test_tabs { css }
import server/scenarios
import ./lab { Lab, edit_mod, mods_on, record, related_lab, work }
import ./main { play }

with scenarios, test_tabs

fn let_hugo_reword_and_log(lab: Lab) {
  edit_mod(lab.hugo, 1, (edit m1) => m1.apply.instructions = "Fit 2.2k.")
  record(lab.hugo, lab.evt(2), work(), "Smells warm.")
}

test "Record work is refused for the unread entry, and then for the wording" {
  play(() => {
    lab = related_lab()
    tab = lab.hana.open_tab("/boards/{lab.evt(2)}/work")
    tab.click("Apply M1 Pull-ups")
    let_hugo_reword_and_log(lab)
    tab.click("Save to the log")
    expect tab.texts(css(".form-error")) == [
      "Hugo changed EVT-2 after this screen was loaded, so nothing was saved. Read what changed, and then try again.",
    ]

    for press in ["I've read this", "Save to the log"] { tab.click(press) }
    expect tab.texts(css(".form-error")) == [
      "Hugo reworded M1 after this checklist was loaded, so nothing was saved. Read both wordings, and then confirm that step or untick it.",
    ]
    expect mods_on(lab.finn, lab.evt(2)) == [5, 6]

    for press in ["My work matches the new wording of M1", "Save to the log"] { tab.click(press) }
    expect tab.is_visible("Saved in the log of EVT-2.")
    expect mods_on(lab.finn, lab.evt(2)) == [1, 5, 6]
  })
}

test "Apply to boards is refused for the unread entry, and then for the wording" {
  play(() => {
    lab = related_lab()
    tab = lab.hana.open_tab("/mods/1/apply")
    for name in ["EVT-1", "EVT-2"] { tab.click(name) }
    let_hugo_reword_and_log(lab)
    tab.click("Save")
    expect tab.texts(css(".form-error"))
      == ["Nothing was saved. Hugo changed EVT-2 after this screen was loaded."]

    for press in ["I've read this about EVT-2", "Save"] { tab.click(press) }
    expect tab.texts(css(".form-error")) == [
      "Hugo reworded M1 after this checklist was loaded, so nothing was saved. Read both wordings, and then confirm that your work matches.",
    ]
    expect mods_on(lab.finn, lab.evt(1)) == [2, 7] and mods_on(lab.finn, lab.evt(2)) == [5, 6]

    for press in ["My work matches the new wording of M1", "Save"] { tab.click(press) }
    expect tab.is_visible("Logged M1 on 2 boards.")
    expect mods_on(lab.finn, lab.evt(1)) == [1, 2, 7] and mods_on(lab.finn, lab.evt(2)) == [1, 5, 6]
  })
}
