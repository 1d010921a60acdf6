// The longer conditions of `State.rules`. Each compares the State before a change with the one
// after.
import ./records { Board, Stamp }
import ./state { State }

// Each board that changed has a new entry, and is just what that entry makes of it. So reading a
// log from its start gives the board as it is now.
pub fn changes_are_logged(before: State, after: State) -> Bool {
  after.boards.all_changes(before.boards, (id, old_board, new_board) => {
    board = new_board else return false
    entry = after.log.get((id, board.revision)) else return false
    start = old_board else Board { details: board.details }
    not before.log.has((id, board.revision)) and board == start.after(entry.change)
  })
}

// An entry can only be added, under its board's latest revision, and with the true name and time.
pub fn log_only_grows(before: State, after: State, made: Stamp) -> Bool {
  after.log.all_changes(before.log, ((id, revision), old_entry, entry) => {
    old_entry is none and entry?.made == made and after.boards.get(id)?.revision == revision
  })
}

pub fn boards_are_untouched(before: State, after: State) -> Bool {
  after.boards.all_changes(before.boards, (_, _, _) => false)
    and after.log.all_changes(before.log, (_, _, _) => false)
}

pub fn nothing_is_deleted(before: State, after: State) -> Bool {
  after.mods.all_changes(before.mods, (_, _, mod) => mod is not none)
    and after.boards.all_changes(before.boards, (_, _, board) => board is not none)
    and after.builds.all_changes(before.builds, (_, _, build) => build is not none)
}

// Modifications are never deleted, so only those that a row has gained need testing.
pub fn mods_are_defined(before: State, after: State) -> Bool {
  on_boards = after.boards.all_changes(before.boards, (_, old_board, new_board) => {
    board = new_board else return true
    board.mods.all(number => after.mods.has(number) or old_board?.mods.has(number) == true)
  })

  in_builds = after.builds.all_new_values(
    before.builds,
    build => build.details.needs,
    needs => {
      needs.required.all(number => after.mods.has(number))
        and needs.forbidden.all(number => after.mods.has(number))
    },
  )

  on_boards and in_builds
}
