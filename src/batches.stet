// What stands in the way of applying one modification to several boards. The ledger refuses those
// boards too, but would stop at the first, and this names them all.
import calls
import server/backend { User }
import ../share/fit
import ./access
import ./records { Board }
import ./refusals
import ./state { State }
import ./viewed { Viewed }

pub fn check_ticked(user: User, db: State, number: Int, ticked: Map<Text, Viewed>) {
  claim succeeds == can_apply(db, number, ticked)

  mod = access.mod(db, user, number)
  if ticked.is_empty() {
    fail calls.invalid("Tick the boards that you've applied M{number} to.")
  }

  for id, _ in ticked { _ = access.board(db, user, id) }

  obstacles = access.boards(db, user)
    .filter_map(((id, board)) => { obstacle(db, number, id, board, try ticked.get(id)) })

  if not obstacles.is_empty() {
    fail calls.invalid("Nothing was saved. {obstacles.join(" ")}")
  }

  if ticked.any((_, viewed) => viewed.version_of(number) != mod.version) {
    fail refusals.batch_reworded(db, number)
  }
}

// Says why this board can't be given the modification, if it can't.
fn obstacle(db: State, number: Int, id: Str, board: Board, viewed: Viewed) -> Text? {
  claim (result is none) == can_take(db, number, board, viewed)

  name = board.details.name
  if board.revision != viewed.revision { return "{refusals.who_changed(db, id, board)}." }
  if board.is_retired { return "{name} is retired." }
  if board.mods.has(number) { return "{name} already has M{number}." }
  reworked = fit.applying(number).done_on(board.mods)
  if db.relations.is_sound(reworked) { return none }
  refusals.would_be_unsound(name, db.relations.broken_by(reworked))
}

// ## The words that those claims use

// At least one board is ticked, each can take the modification, and the checklist had its present
// wording.
pub spec fn can_apply(db: State, number: Int, ticked: Map<Text, Viewed>) -> Bool {
  not ticked.is_empty() and db.mods.row(number) is some(mod) and every id, viewed in ticked {
    db.boards.row(id) is some(board)
      and can_take(db, number, board, viewed)
      and viewed.version_of(number) == mod.version
  }
}

spec fn can_take(db: State, number: Int, board: Board, viewed: Viewed) -> Bool {
  board.revision == viewed.revision
    and not board.is_retired
    and not board.mods.has(number)
    and db.relations.is_sound(fit.applying(number).done_on(board.mods))
}
