// The boards, and the changes that hardware engineers record on them.
import calls { Seen }
import fields
import unicode
import server/backend { Tx, User }
import ../share/fit
import ../share/fit { Work }
import ./access
import ./batches
import ./labels { Byline, ModLabel }
import ./records { Board, BoardDetails, Change, Entry, Note }
import ./state { State }
import ./viewed { Viewed }

pub data ShownBoard {
  key id: Text,
  details: BoardDetails,
  mods: List<ModLabel>,
  is_retired: Bool,
  revision: Int,
  changed: Byline,
}

pub ShownBoard is fields.Fields

pub fn shown(db: State, id: Str, saved: Board) -> ShownBoard {
  ShownBoard {
    id,
    details: saved.details,
    mods: labels.mods(db, saved.mods),
    is_retired: saved.is_retired,
    revision: saved.revision,
    changed: labels.byline(db, db.last_change(id, saved)),
  }
}

// A screen has the board as it's saved, with the revision that a change will be tested against.
pub spec fn is_as_saved(db: State, board: ShownBoard) -> Bool {
  db.boards.row(board.id) is some(saved)
    and board.details == saved.details
    and board.is_retired == saved.is_retired
    and board.revision == saved.revision
    and labels.are_labels_of(db, board.mods, saved.mods)
    and db.log.row((board.id, saved.revision)) is some(latest)
    and board.changed == labels.byline(db, latest.made)
}

export query list(user: User, db: State) -> List<ShownBoard> {
  access.boards(db, user).map(((id, saved)) => shown(db, id, saved))
}

export query one(user: User, db: State, id: Text) -> ShownBoard {
  claim if succeeds {
    result.id == id and is_as_saved(db, result)
  } else {
    db.boards.row(id) is none
  }

  shown(db, id, access.board(db, user, id))
}

// Returns the new board's id. It starts with no modifications.
export mutation add(edit db: State, edit tx: Tx, details: BoardDetails) -> Text {
  claim if (old db).is_engineer(tx.user_id, :hardware)
      and can_take_name(old db, details.name, none) {
    succeeds
  }

  claim if succeeds {
    can_take_name(old db, details.name, result)
      and (old db).boards.row(result) is none
      and db.boards.row(result) is some(now)
      and now.details == details
      and now.mods.is_empty()
      and not now.is_retired
      and logs_only(old db, db, tx, result, :added(details), "")
  }

  made = access.as_engineer(db, tx, :hardware)
  id = tx.new_id()
  db.add_board(id, details, made)
  id
}

export mutation record_work(
  edit db: State,
  edit tx: Tx,
  id: Text,
  seen: Seen<Viewed>,
  work: Work,
  note: Note,
) {
  claim succeeds
    == (may_change(old db, tx, id, seen)
      and (old db).boards.row(id) is some(was)
      and not was.is_retired
      and work.is_possible_on(was.mods)
      and (old db).defines(work.apply)
      and (old db).respects_permanence(work, note)
      and (old db).relations.is_sound(work.done_on(was.mods))
      and (every number in work.mods() {
        (old db).mods.row(number)?.version == seen.value.version_of(number)
      })
      and not (work.is_empty() and unicode.trim(note).is_empty()))

  claim if succeeds {
    (old db).boards.row(id) is some(was)
      and db.boards.row(id) is some(now)
      and now.mods == work.done_on(was.mods)
      and now.details == was.details
      and not now.is_retired
      and logs_only(old db, db, tx, id, :worked(work), note)
  }

  made = access.as_engineer(db, tx, :hardware)
  if work.is_empty() and unicode.trim(note).is_empty() {
    fail calls.invalid("Tick the steps that you've done, or write a note.")
  }

  db.change_board(id, seen, Entry { change: :worked(work), note, made })
}

// Applies one modification to several boards. `ticked` has what the checklist had shown of each,
// by its id.
export mutation apply_to_each(
  user: User,
  edit db: State,
  edit tx: Tx,
  number: Int,
  ticked: Seen<Map<Text, Viewed>>,
  note: Note,
) {
  claim succeeds
    == ((old db).is_engineer(tx.user_id, :hardware)
      and batches.can_apply(old db, number, ticked.value))

  // Either every ticked board gets its entry, or none does.
  claim if fails { identical(db, old db) }
  claim if succeeds {
    every id, viewed in ticked.value {
      (old db).boards.row(id) is some(was)
        and db.boards.row(id) is some(now)
        and (every mod: Int { now.mods.has(mod) == (mod == number or was.mods.has(mod)) })
        and now.details == was.details
        and not now.is_retired
        and now.revision == was.revision + 1
        and db.log.row((id, now.revision)) is some(entry)
        and identical(entry.change, :worked(fit.applying(number)))
        and entry.note == note
        and entry.made == access.stamp_of(tx)
        and entry.version_of(number) == viewed.version_of(number)
    }
  }

  // No other board changes, and no other entry.
  claim every id: Text {
    if not ticked.value.has(id) { identical(db.boards.row(id), (old db).boards.row(id)) }
  }

  claim every id: Text {
    every revision: Int {
      (ticked.value.get(id) is some(viewed) and revision == viewed.revision + 1)
        or identical(db.log.row((id, revision)), (old db).log.row((id, revision)))
    }
  }

  made = access.as_engineer(db, tx, :hardware)
  batches.check_ticked(user, db, number, ticked.value)
  db.work_on_boards(ticked, fit.applying(number), note, made)
}

export mutation update(
  user: User,
  edit db: State,
  edit tx: Tx,
  id: Text,
  seen: Seen<Viewed>,
  details: BoardDetails,
) {
  spec is_same = (old db).boards.row(id)?.details == details
  claim if is_same {
    succeeds == db.is_engineer(tx.user_id, :hardware) and identical(db, old db)
  } else {
    succeeds
      == (may_change(old db, tx, id, seen)
        and (old db).boards.row(id)?.is_retired == false
        and can_take_name(old db, details.name, id))
  }

  claim if succeeds and not is_same {
    (old db).boards.row(id) is some(was)
      and db.boards.row(id) is some(now)
      and now.details == details
      and now.mods == was.mods
      and not now.is_retired
      and logs_only(old db, db, tx, id, :edited(was.details, details), "")
  }

  made = access.as_engineer(db, tx, :hardware)
  saved = access.board(db, user, id)

  // Saving the form as it was mustn't put everyone else's screens out of date.
  if details == saved.details { return }
  db.change_board(id, seen, Entry { change: :edited(saved.details, details), note: "", made })
}

export mutation set_retired(
  edit db: State,
  edit tx: Tx,
  id: Text,
  seen: Seen<Viewed>,
  is_retired: Bool,
  note: Note,
) {
  claim succeeds
    == (may_change(old db, tx, id, seen)
      and (old db).boards.row(id) is some(was)
      and was.is_retired != is_retired
      and (is_retired or (old db).relations.is_sound(was.mods)))

  claim if succeeds {
    (old db).boards.row(id) is some(was)
      and db.boards.row(id) is some(now)
      and now.is_retired == is_retired
      and now.details == was.details
      and now.mods == was.mods
      and logs_only(old db, db, tx, id, if is_retired { :retired } else { :returned }, note)
  }

  made = access.as_engineer(db, tx, :hardware)
  change: Change = if is_retired { :retired } else { :returned }
  db.change_board(id, seen, Entry { change, note, made })
}

// ## The words that those claims use

// The caller is a hardware engineer, and nobody has altered the board since their screen was
// loaded.
spec fn may_change(db: State, tx: Tx, id: Text, seen: Seen<Viewed>) -> Bool {
  db.is_engineer(tx.user_id, :hardware) and db.boards.row(id)?.revision == seen.value.revision
}

// The name can be seen, and no other board has it.
spec fn can_take_name(db: State, name: Str, own_id: Text?) -> Bool {
  not records.looks_blank(name) and every id: Text {
    if db.boards.row(id) is some(board) and own_id != id {
      records.name_key(board.details.name) != records.name_key(name)
    }
  }
}

// The board has moved on by one revision, whose entry is this change, signed by the caller. No
// other board or entry is touched.
spec fn logs_only(
  before: State,
  after: State,
  tx: Tx,
  id: Text,
  change: Change,
  note: Str,
) -> Bool {
  after.boards.row(id) is some(board)
    and board.revision == (before.boards.row(id)?.revision else 0) + 1
    and after.log.row((id, board.revision)) is some(entry)
    and identical(entry.change, change)
    and entry.note == note
    and entry.made == access.stamp_of(tx)
    and after.boards.differs_only_at(before.boards, id)
    and after.log.differs_only_at(before.log, (id, board.revision))
}
