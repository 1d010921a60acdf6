// What `WorkForm` keeps on the device until it's saved, and how an older draft becomes that.
import editing { Draft }
import ../../src/records { Note }
import ./checklist { Mark }
import ./reading { Reading }

pub const draft_name = "work"

// The note is called `remark` so that an old draft can be told by its `note`. One with no ticks had
// nothing else, and would pass for a draft that was begun just now.
pub data Sitting {
  marks: List<Mark> = [],
  remark: Note = "",
  so_far: Reading? = none,

  // Only a draft from before wordings were kept has these.
  note: Note = "",
  seen_revision: Int? = none,
}

// An old draft had only read the first wordings. If it doesn't say which entries it had read, none
// counts as read.
pub view ConvertOldDraft(edit draft: Draft<Sitting>, edit so_far: Reading) {
  task convert {
    run while @draft.note.text() != "" or @draft.seen_revision.value() is not none

    @so_far = Reading { ..@so_far, revision: @draft.seen_revision.value() else 0, wordings: [] }
    editing.enter(edit @draft.remark, Text(@draft.note.text()))
    @draft.note.set("")
    @draft.seen_revision.set(none)
  }
}
