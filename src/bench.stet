// What someone at the bench needs to work on a board.
import server/backend { User }
import ../share/fit
import ../share/fit { Work }
import ./access
import ./boards { ShownBoard }
import ./history { ShownEntry }
import ./labels { Step }
import ./matching { Plan }
import ./state { State }

// These come from one query, so that they're all of the same revision. `steps` has all that could
// be done to the board, which is one step for each modification.
pub data Bench { board: ShownBoard, steps: List<Step>, log: List<ShownEntry> }

export query open(user: User, db: State, board_id: Text) -> Bench {
  claim succeeds == (db.boards.row(board_id) is not none)
  claim if succeeds {
    result.board.id == board_id and boards.is_as_saved(db, result.board)
  }

  claim if succeeds and db.boards.row(board_id) is some(board) {
    every step in result.steps {
      (step.verb is :undo) == board.mods.has(step.mod.number) and labels.is_as_defined(db, step)
    }
  }

  claim if succeeds {
    every number: Int {
      if db.mods.row(number) is not none {
        any step in result.steps { step.mod.number == number }
      }
    }
  }

  saved = access.board(db, user, board_id)
  defined = Set.of(access.mods(db, user).keys())
  Bench {
    board: boards.shown(db, board_id, saved),
    steps: labels.steps(db, Work { undo: saved.mods, apply: defined.difference(saved.mods) }),
    log: history.of_board(user, db, board_id),
  }
}

// `lost` has the titles of the builds that the board would stop running. A retired board has no
// plan.
pub data Sheet { on_bench: Bench, build_title: Text, plan: Plan?, lost: List<Text> }

// Gives all that's on a bench sheet at once, so that the page has nothing to work out.
export query sheet(user: User, db: State, build_id: Text, board_id: Text) -> Sheet {
  claim succeeds == (db.builds.row(build_id) is not none and db.boards.row(board_id) is not none)
  claim if succeeds {
    identical(result.on_bench, open(user, db, board_id))
      and db.builds.row(build_id)?.title() == result.build_title
  }

  claim if succeeds {
    result.plan
      == (if db.boards.row(board_id)?.is_retired == true {
        none
      } else {
        matching.answer(db, board_id, build_id)
      })
  }

  claim if succeeds
      and db.boards.row(board_id) is some(saved)
      and db.builds.row(build_id) is some(wanted) {
    matching.are_lost(db, result.lost, saved, fit.work_to_suit(saved.mods, wanted.details.needs))
  }

  build = access.build(db, user, build_id)
  board = access.board(db, user, board_id)
  needs = build.details.needs
  Sheet {
    on_bench: open(user, db, board_id),
    build_title: build.title(),
    plan: if board.is_retired { none } else { matching.plan(db, board, needs) },
    lost: matching.lost_by(user, db, board, fit.work_to_suit(board.mods, needs)),
  }
}
