// What someone at the bench needs to work on a board.
import server/backend { User }
import ../share/breaches { Breach }
import ../share/fit
import ../share/relations { Relations }
import ./access
import ./answers { Answer }
import ./boards { ShownBoard }
import ./history { ShownEntry }
import ./labels { Step }
import ./matching
import ./planning { Move }
import ./state { State }

// These come from one query, so that they're all of the same revision. `steps` has all that could
// be done to the board, which is one step for each modification. `barred` has the other way
// to take each one off, which may have been ticked before it became permanent or stopped being so.
// With the lab's relations, a checklist can warn at a tick, and needn't wait for the server.
pub data Bench {
  board: ShownBoard,
  steps: List<Step>,
  barred: List<Step>,
  relations: Relations,
  log: List<ShownEntry>,
}

export query open(user: User, db: State, board_id: Text) -> Bench {
  claim succeeds == (db.boards.row(board_id) is not none)
  claim if succeeds {
    result.board.id == board_id
      and boards.is_as_saved(db, result.board)
      and result.relations == db.relations
  }

  claim if succeeds and db.boards.row(board_id) is some(board) {
    every step in result.steps {
      (step.verb is :apply) != board.mods.has(step.mod.number)
        and (step.verb is :apply or (step.verb is :strike_off) == step.is_permanent)
        and labels.is_as_defined(db, step)
    }
  }

  claim if succeeds {
    every number: Int {
      if db.mods.row(number) is not none {
        any step in result.steps { step.mod.number == number }
      }
    }
  }

  saved = access.board(db, user, board_id)
  defined = access.mods(db, user).keys()
  fitted = defined.filter(number => saved.mods.has(number))
  moves = fitted.map(number => removal(number, db.is_permanent(number)))
    + defined
      .filter(number => not saved.mods.has(number))
      .map(number => Move { verb: :apply, number })
  steps = labels.steps(db, moves)
  prove every number in defined {
    any move in moves { move.number == number }
  }

  prove every i in 0..moves.size { steps[i].mod.number == moves[i].number }
  prove every move in moves {
    any step in steps { step.mod.number == move.number }
  }

  Bench {
    board: boards.shown(db, board_id, saved),
    steps,
    barred: labels.steps(db, fitted.map(number => removal(number, not db.is_permanent(number)))),
    relations: db.relations,
    log: history.of_board(user, db, board_id),
  }
}

fn removal(number: Int, is_permanent: Bool) -> Move {
  Move { verb: if is_permanent { :strike_off } else { :undo }, number }
}

// `lost` has the titles of the builds that the board would stop running. A retired board has no
// answer.
pub data Sheet { on_bench: Bench, build_title: Text, answer: Answer?, lost: List<Text> }

// Gives all that's on a bench sheet at once, so that the page has nothing to work out.
export query sheet(user: User, db: State, build_id: Text, board_id: Text) -> Sheet {
  claim succeeds == (db.builds.row(build_id) is not none and db.boards.row(board_id) is not none)
  claim if succeeds {
    identical(result.on_bench, open(user, db, board_id))
      and db.builds.row(build_id)?.title() == result.build_title
  }

  claim if succeeds {
    result.answer
      == (if db.boards.row(board_id)?.is_retired == true {
        none
      } else {
        matching.answer(db, board_id, build_id)
      })
  }

  claim if succeeds
      and db.boards.row(board_id) is some(saved)
      and db.builds.row(build_id) is some(wanted) {
    if result.answer is some(:possible(_)) {
      matching.are_lost(
        db,
        result.lost,
        saved,
        planning.work_to_suit(db.relations, saved.mods, wanted.details.needs),
      )
    } else {
      result.lost.is_empty()
    }
  }

  build = access.build(db, user, build_id)
  board = access.board(db, user, board_id)
  needs = build.details.needs
  answer = if board.is_retired { none } else { some(answers.work_out(db, board, needs)) }
  lost = if answer is some(:possible(_)) {
    matching.lost_by(user, db, board, planning.work_to_suit(db.relations, board.mods, needs))
  } else {
    []
  }

  Sheet { on_bench: open(user, db, board_id), build_title: build.title(), answer, lost }
}

// `lost` has the titles of the builds that the board would stop running if it were given the
// modification, and `breaches` has the relations that it would break. `worked_at` has the revisions
// whose entries applied that modification or took it off.
pub data Candidate {
  key id: Text,
  name: Text,
  revision: Int,
  is_retired: Bool,
  is_offered: Bool,
  lost: List<Text>,
  breaches: List<Breach>,
  worked_at: List<Int>,
}

// The checklist for applying one modification to several boards. It has every board, since one may
// stop being offered while it's ticked.
pub data Batch { step: Step, boards: List<Candidate> }

export query batch(user: User, db: State, number: Int) -> Batch {
  claim succeeds == (db.mods.row(number) is not none)
  claim if succeeds {
    result.step.verb is :apply
      and result.step.mod.number == number
      and labels.is_as_defined(db, result.step)
  }

  claim if succeeds {
    ids = result.boards.map(board => board.id)
    ids.all_distinct(id => id) and every id: Text { ids.has(id) == (db.boards.row(id) is not none) }
  }

  claim if succeeds {
    every board in result.boards {
      db.boards.row(board.id) is some(saved)
        and board.name == saved.details.name
        and board.revision == saved.revision
        and board.is_retired == saved.is_retired
        and board.is_offered == (not saved.is_retired and not saved.mods.has(number))
        and matching.are_lost(db, board.lost, saved, fit.applying(number))
    }
  }

  // A board has a warning exactly when the modification would leave it unsound.
  claim if succeeds {
    every board in result.boards {
      db.boards.row(board.id) is some(saved)
        and board.breaches == db.relations.broken_by(fit.applying(number).done_on(saved.mods))
        and board.breaches.is_empty()
          == db.relations.is_sound(fit.applying(number).done_on(saved.mods))
    }
  }

  _ = access.mod(db, user, number)
  Batch {
    step: labels.step(db, Move { verb: :apply, number }, none),
    boards: access.boards(db, user).map(((id, board)) => Candidate {
      id,
      name: board.details.name,
      revision: board.revision,
      is_retired: board.is_retired,
      is_offered: not board.is_retired and not board.mods.has(number),
      lost: matching.lost_by(user, db, board, fit.applying(number)),
      breaches: db.relations.broken_by(fit.applying(number).done_on(board.mods)),
      worked_at: history.revisions_with_work_on(user, db, id, number),
    }),
  }
}
