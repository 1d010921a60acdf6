// Which boards suit which builds. Nothing here is saved, so an answer can't fall behind the
// records.
import server/backend { User }
import ../share/fit
import ../share/fit { Work }
import ./access
import ./answers { Answer, Effort }
import ./boards { ShownBoard }
import ./records { Board, Build }
import ./state { State }

// The one answer for a board and a build. Each screen's query claims to give this, so they agree.
pub spec fn answer(db: State, board_id: Text, build_id: Text) -> Answer? {
  answers.work_out(db, try db.boards.row(board_id), (try db.builds.row(build_id)).details.needs)
}

// The same, for a screen that shows only how much work there is.
pub spec fn is_effort(db: State, board_id: Text, build_id: Text, effort: Effort?) -> Bool {
  answer(db, board_id, build_id) is some(given) and effort == given.effort()
}

pub data BoardMatch { board: ShownBoard, answer: Answer }

// Gives each board that's in service, with those that need the least time first.
export query boards_for(user: User, db: State, build_id: Text) -> List<BoardMatch> {
  claim succeeds == (db.builds.row(build_id) is not none)
  claim if succeeds {
    access.are_in_service(db, result.map(found => found.board.id))
  }

  claim if succeeds {
    every found in result {
      answer(db, found.board.id, build_id) == found.answer
        and db.boards.row(found.board.id)?.details == found.board.details
    }
  }

  claim if succeeds {
    every i in 1..result.size {
      answers.may_precede(result[i - 1].answer.effort(), result[i].answer.effort())
    }
  }

  build = access.build(db, user, build_id)
  matches = access.boards_in_service(db, user).map(((id, board)) => BoardMatch {
    board: boards.shown(db, id, board),
    answer: answers.work_out(db, board, build.details.needs),
  })

  // Sorting then loses no board, and repeats none.
  prove access.are_in_service(db, matches.map(found => found.board.id))
  matches.sorted_by(found => answers.sort_key(found.answer.effort()))
}

pub data BuildMatch { key build_id: Text, title: Text, effort: Effort? }

// Gives each current build, with those that need the least time first. A retired board has none.
export query builds_for(user: User, db: State, board_id: Text) -> List<BuildMatch> {
  claim succeeds == (db.boards.row(board_id) is not none)
  claim if succeeds and db.boards.row(board_id)?.is_retired == true { result.is_empty() }
  claim if succeeds and db.boards.row(board_id)?.is_retired == false {
    access.are_current(db, result.map(found => found.build_id))
  }

  claim if succeeds {
    every found in result {
      is_effort(db, board_id, found.build_id, found.effort)
        and db.builds.row(found.build_id)?.title() == found.title
    }
  }

  claim if succeeds {
    every i in 1..result.size { answers.may_precede(result[i - 1].effort, result[i].effort) }
  }

  board = access.board(db, user, board_id)
  if board.is_retired { return [] }
  matches = access.current_builds(db, user).map(((build_id, build)) => {
    effort = answers.work_out(db, board, build.details.needs).effort()
    BuildMatch { build_id, title: build.title(), effort }
  })

  // Sorting then loses no build, and repeats none.
  prove access.are_current(db, matches.map(found => found.build_id))
  prove matches.all_distinct(found => found.build_id)
  matches.sorted_by(found => answers.sort_key(found.effort))
}

// Gives the titles of the current builds that the board suits now, and wouldn't after this work. A
// retired board has none to lose.
export query builds_lost(user: User, db: State, board_id: Text, work: Work) -> List<Text> {
  claim succeeds == (db.boards.row(board_id) is not none)
  claim if succeeds and db.boards.row(board_id) is some(saved) { are_lost(db, result, saved, work) }

  lost_by(user, db, access.board(db, user, board_id), work)
}

pub fn lost_by(user: User, db: State, board: Board, work: Work) -> List<Text> {
  claim are_lost(db, result, board, work)

  if board.is_retired { return [] }
  reworked = work.done_on(board.mods)
  access.current_builds(db, user)
    .filter(((_, build)) => {
      fit.suits(board.mods, build.details.needs) and not fit.suits(reworked, build.details.needs)
    })
    .map(((_, build)) => build.title())
}

// No build that would be lost goes unmentioned, and there's no false alarm.
pub spec fn are_lost(db: State, titles: [Text], board: Board, work: Work) -> Bool {
  (every id: Text {
    if db.builds.row(id) is some(build) and is_lost(build, board, work) {
      titles.has(build.title())
    }
  })
    and (every title in titles {
      any (_, build) in db.builds.entries() {
        is_lost(build, board, work) and build.title() == title
      }
    })
}

// The board runs the build, and the work takes off something that it requires, or fits something
// that it forbids.
spec fn is_lost(build: Build, board: Board, work: Work) -> Bool {
  needs = build.details.needs
  not board.is_retired
    and not build.is_archived
    and fit.suits(board.mods, needs)
    and ((any mod in needs.required { work.removes(mod) and not work.apply.has(mod) })
      or (any mod in needs.forbidden { work.apply.has(mod) }))
}
