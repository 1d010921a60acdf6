// The longer conditions of `State.rules` and `State.invariants`. Each compares the State before a
// change with the one after.
import ./records { Board, Stamp, looks_blank }
import ./state { State }

// Each board that changed has a new entry, and is just what that entry makes of it. So reading a
// log from its start gives the board as it is now.
pub fn changes_are_logged(before: State, after: State) -> Bool {
  after.boards.all_changes(before.boards, (id, old_board, new_board) => {
    board = new_board else return false
    entry = after.log.get((id, board.revision)) else return false
    start = old_board else Board { details: board.details }
    not before.log.has((id, board.revision)) and board == start.after(entry.change)
  })
}

pub fn latest_revisions_are_logged(before: State, after: State) -> Bool {
  after.boards.all_changes(before.boards, (id, _, new_board) => {
    board = new_board else return true
    after.log.has((id, board.revision))
  })
}

// An entry can only be added, under its board's latest revision, and with the true name and time.
pub fn log_only_grows(before: State, after: State, made: Stamp) -> Bool {
  after.log.all_changes(before.log, ((id, revision), old_entry, entry) => {
    old_entry is none and entry?.made == made and after.boards.get(id)?.revision == revision
  })
}

// Each new entry tells the truth about the board as it was just before. `Board.after` doesn't ask,
// and would let an entry undo what was never there.
pub fn entries_fit_their_boards(before: State, after: State) -> Bool {
  after.log.all_changes(before.log, ((id, _), _, new_entry) => {
    entry = new_entry else return true
    board = before.boards.get(id) else return entry.change is :added(_)
    match entry.change {
      :added(_) => false
      :edited(was, _) => was == board.details
      :worked(work) => work.is_possible_on(board.mods)
      :retired => not board.is_retired
      :returned => board.is_retired
    }
  })
}

pub fn steps_have_present_wordings(before: State, after: State) -> Bool {
  after.log.all_changes(before.log, (_, _, new_entry) => {
    entry = new_entry else return true
    :worked(work) = entry.change else return true
    work.mods().all(number => after.mods.get(number)?.version == entry.version_of(number))
  })
}

pub fn permanence_is_respected(before: State, after: State) -> Bool {
  after.log.all_changes(before.log, (_, _, new_entry) => {
    entry = new_entry else return true
    :worked(work) = entry.change else return true
    work.undo.all(number => not before.is_permanent(number))
      and work.strike_off.all(number => before.is_permanent(number))
      and (work.strike_off.is_empty() or not looks_blank(entry.note))
  })
}

// This reads only the boards, so that it holds whatever the log says.
pub fn retired_boards_only_return(before: State, after: State) -> Bool {
  after.boards.all_changes(before.boards, (_, old_board, new_board) => {
    (some(was), some(now)) = (old_board, new_board) else return true
    not was.is_retired
      or (not now.is_retired and now.details == was.details and now.mods == was.mods)
  })
}

pub fn boards_are_untouched(before: State, after: State) -> Bool {
  after.boards.all_changes(before.boards, (_, _, _) => false)
    and after.log.all_changes(before.log, (_, _, _) => false)
}

// A wording stays as it was written, under the same version. A new one takes the next version, and
// is signed with the true name and time.
pub fn wordings_are_kept(before: State, after: State, made: Stamp) -> Bool {
  in_mods = after.mods.all_changes(before.mods, (number, old_mod, new_mod) => {
    now = new_mod else return false
    is_signed = now.present_wording().written == made
    was = old_mod else return now.version == 1 and is_signed
    after.wording(number, was.version) == was.present_wording()
      and if now.details.wording() == was.details.wording() {
        now.version == was.version
      } else {
        now.version - 1 == was.version and is_signed
      }
  })

  in_earlier = after.earlier_wordings.all_changes(
    before.earlier_wordings,
    ((number, version), old_wording, _) => {
      old_wording is none
        and before.mods.get(number)?.version == version
        and after.mods.get(number)?.version != version
    },
  )

  in_mods and in_earlier
}

// A name that's already saved may stay as it is.
pub fn new_names_can_be_seen(before: State, after: State) -> Bool {
  after.boards.all_new_values(before.boards, it => it.details.name, name => not looks_blank(name))
    and after.builds.all_new_values(
      before.builds,
      it => it.details.name,
      name => not looks_blank(name),
    )
    and after.builds.all_new_values(
      before.builds,
      it => it.details.version,
      name => not looks_blank(name),
    )
    and after.mods.all_new_values(
      before.mods,
      it => it.details.title,
      name => not looks_blank(name),
    )
}

pub fn nothing_is_deleted(before: State, after: State) -> Bool {
  after.mods.all_changes(before.mods, (_, _, mod) => mod is not none)
    and after.boards.all_changes(before.boards, (_, _, board) => board is not none)
    and after.builds.all_changes(before.builds, (_, _, build) => build is not none)
}

// Modifications are never deleted, so only those that a row has gained need testing.
pub fn mods_are_defined(before: State, after: State) -> Bool {
  on_boards = after.boards.all_changes(before.boards, (_, old_board, new_board) => {
    board = new_board else return true
    board.mods.all(number => after.mods.has(number) or old_board?.mods.has(number) == true)
  })

  in_builds = after.builds.all_new_values(
    before.builds,
    build => build.details.needs,
    needs => {
      needs.required.all(number => after.mods.has(number))
        and needs.forbidden.all(number => after.mods.has(number))
    },
  )

  in_relations = after.relations == before.relations
    or after.relations.mods()
      .difference(before.relations.mods())
      .all(number => after.mods.has(number))
  on_boards and in_builds and in_relations
}

// While the relations stay as they are, only the boards that changed need testing. A proof starts
// from any rows at all, so this lets off one that was in service and unsound already.
// `State.invariants` goes on to prove that none is.
pub fn boards_stay_sound(before: State, after: State) -> Bool {
  if after.relations != before.relations { return all_boards_are_sound(after) }

  after.boards.all_changes(before.boards, (_, old_board, new_board) => {
    board = new_board else return true
    board.is_retired
      or (old_board is some(was) and not was.is_retired and not after.relations.is_sound(was.mods))
      or after.relations.is_sound(board.mods)
  })
}

fn all_boards_are_sound(db: State) -> Bool {
  claim result == db.has_sound_boards(db.relations)

  listed = db.boards.all().to_list()
  prove every (id, board) in listed { identical(db.boards.row(id), some(board)) }
  listed.all(((_, board)) => board.is_retired or db.relations.is_sound(board.mods))
}
