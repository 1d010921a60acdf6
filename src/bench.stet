// What someone at the bench needs to work on a board.
import server/backend { User }
import ../share/fit { Work }
import ./access
import ./boards { ShownBoard }
import ./history { ShownEntry }
import ./labels { Step }
import ./state { State }

// These come from one query, so that they're all of the same revision. `steps` has all that could
// be done to the board, which is one step for each modification.
pub data Bench { board: ShownBoard, steps: List<Step>, log: List<ShownEntry> }

export query open(user: User, db: State, board_id: Text) -> Bench {
  saved = access.board(db, user, board_id)
  defined = Set.of(access.mods(db, user).keys())
  Bench {
    board: boards.shown(db, board_id, saved),
    steps: labels.steps(db, Work { undo: saved.mods, apply: defined.difference(saved.mods) }),
    log: history.of_board(user, db, board_id),
  }
}
