// A draft may be on someone's device for months. Each file in old_drafts/ is one as an earlier
// release stored it, so don't bring those up to date. They have BOARD and BUILD in place of ids.
import test_tabs { BrowserTab, css }
import server/scenarios { TestClient, wait }
import ./boards
import ./forms { Form, with_ids }
import ./lab { edit_mod, mods_on, record, related_lab, work }
import ./main { play }

with scenarios, test_tabs

const note_before_wordings: Str = embed "old_drafts/note_before_wordings.json"
const tick_before_wordings: Str = embed "old_drafts/tick_before_wordings.json"
const edit_draft: Str = embed "old_drafts/edit_board.json"
const retire_draft: Str = embed "old_drafts/retire.json"
const work_draft: Str = embed "old_drafts/work.json"
const sheet_draft: Str = embed "old_drafts/sheet.json"
const batch_draft: Str = embed "old_drafts/batch.json"

fn open_with_draft(owner: TestClient, address: Str, draft: Str) -> BrowserTab {
  tab = owner.open_tab("/")
  tab.store(:unsent, "stet-draft/old", draft, is_heard: false)
  tab.close()
  reopened = owner.open_tab(address)
  wait(3s)
  reopened
}

fn revision_of(viewer: TestClient, id: Str) -> Int { viewer.send(Server.boards.one(id)).revision }

test "a note from before wordings were kept comes back, and waits until the whole log is read" {
  play(() => {
    lab = related_lab()
    draft = note_before_wordings.replace("BOARD", lab.evt(3))
    tab = open_with_draft(lab.hana, "/boards/{lab.evt(3)}/work", draft)
    for _ in 0..2 {
      expect tab.value("Note") == "Lifted a pad."
      expect tab.texts(css(".changed .event")) == ["Applied M1 Pull-ups", "Added to the lab"]
      tab.click("Save to the log")
      expect revision_of(lab.finn, lab.evt(3)) == 2
      tab.reload()
    }

    for press in ["I've read this", "Save to the log"] { tab.click(press) }
    expect revision_of(lab.finn, lab.evt(3)) == 3 and tab.texts(css(".note")) == ["Lifted a pad."]
  })
}

test "a tick from before wordings were kept comes back with its revision, and the first wording" {
  play(() => {
    lab = related_lab()
    edit_mod(lab.hugo, 1, (edit m1) => m1.apply.instructions = "Fit 2.2k.")
    record(lab.hugo, lab.evt(1), work(undo: [7]))
    draft = tick_before_wordings.replace("BOARD", lab.evt(1))
    tab = open_with_draft(lab.hana, "/boards/{lab.evt(1)}/work", draft)
    if each(false, true) { tab.reload() }
    expect tab.is_checked("Apply M1 Pull-ups") and tab.value("Note") == "Lifted a pad."
    expect tab.texts(css(".changed .event")) == ["Undid M7 Trim caps"]
    for answer in ["I've read this", "My work matches the new wording of M1"] {
      tab.click("Save to the log")
      expect revision_of(lab.finn, lab.evt(1)) == 3
      tab.click(answer)
    }

    tab.click("Save to the log")
    expect mods_on(lab.finn, lab.evt(1)) == [1, 2] and tab.texts(css(".note")) == ["Lifted a pad."]
  })
}

// Each was begun at EVT-1's second entry and M1's second wording. The checklists have a tick for
// M1.
test "each form's draft comes back with its typing, its ticks and what had been read" {
  (form, draft) = each(
    (Form.edit_board, edit_draft),
    (Form.retire, retire_draft),
    (Form.work, work_draft),
    (Form.sheet, sheet_draft),
    (Form.batch, batch_draft),
  )
  play(() => {
    lab = related_lab()
    edit_mod(lab.hugo, 1, (edit m1) => m1.title = "I2C pull-ups")
    record(lab.hugo, lab.evt(1), work(undo: [7]))
    tab = open_with_draft(lab.hana, with_ids(form.address, lab), with_ids(draft, lab))
    expect tab.value(form.field) == "Half done"
    expect tab.texts(css(".changed .event")) == ["Undid M7 Trim caps"]
    tab.click(form.button)
    expect revision_of(lab.finn, lab.evt(1)) == 3

    for press in [css("button", text: "I've read this"), form.button] { tab.click(press) }
    expect revision_of(lab.finn, lab.evt(1)) == 4
    expect mods_on(lab.finn, lab.evt(1)).has(1) == (form is :work | :sheet | :batch)
  })
}
