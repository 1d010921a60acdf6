// The boards, and the changes that hardware engineers record on them.
import calls
import fields
import unicode
import server/backend { Tx, User }
import ../share/fit { Work }
import ./access
import ./labels { Byline, ModLabel }
import ./records { Board, BoardDetails, Change, Entry, Note }
import ./state { State }

pub data ShownBoard {
  key id: Text,
  details: BoardDetails,
  mods: List<ModLabel>,
  is_retired: Bool,
  revision: Int,
  changed: Byline,
}

pub ShownBoard is fields.Fields

pub fn shown(db: State, id: Str, saved: Board) -> ShownBoard {
  ShownBoard {
    id,
    details: saved.details,
    mods: labels.mods(db, saved.mods),
    is_retired: saved.is_retired,
    revision: saved.revision,
    changed: labels.byline(db, db.last_change(id, saved)),
  }
}

export query list(user: User, db: State) -> List<ShownBoard> {
  access.boards(db, user).map(((id, saved)) => shown(db, id, saved))
}

export query one(user: User, db: State, id: Text) -> ShownBoard {
  shown(db, id, access.board(db, user, id))
}

// Returns the new board's id. It starts with no modifications.
export mutation add(edit db: State, edit tx: Tx, details: BoardDetails) -> Text {
  made = access.as_engineer(db, tx, :hardware)
  id = tx.new_id()
  db.add_board(id, details, made)
  id
}

export mutation record_work(
  edit db: State,
  edit tx: Tx,
  id: Text,
  seen_revision: Int,
  work: Work,
  note: Note,
) {
  claim if succeeds { (old db).boards.row(id)?.revision == seen_revision }

  made = access.as_engineer(db, tx, :hardware)
  if work.is_empty() and unicode.trim(note).is_empty() {
    fail calls.invalid("Tick the steps that you've done, or write a note.")
  }

  db.change_board(id, seen_revision, Entry { change: :worked(work), note, made })
}

export mutation update(
  user: User,
  edit db: State,
  edit tx: Tx,
  id: Text,
  seen_revision: Int,
  details: BoardDetails,
) {
  spec was = (old db).boards.row(id)
  claim if succeeds {
    was?.revision == seen_revision or identical(db.boards.row(id), was)
  }

  made = access.as_engineer(db, tx, :hardware)
  saved = access.board(db, user, id)

  // Saving the form as it was mustn't put everyone else's screens out of date.
  if details == saved.details { return }
  db.change_board(id, seen_revision, Entry {
    change: :edited(saved.details, details),
    note: "",
    made,
  })
}

export mutation set_retired(
  edit db: State,
  edit tx: Tx,
  id: Text,
  seen_revision: Int,
  is_retired: Bool,
  note: Note,
) {
  claim if succeeds { (old db).boards.row(id)?.revision == seen_revision }

  made = access.as_engineer(db, tx, :hardware)
  change: Change = if is_retired { :retired } else { :returned }
  db.change_board(id, seen_revision, Entry { change, note, made })
}
