// Which boards suit which builds. Nothing here is saved, so an answer can't fall behind the
// records.
import fields
import server/backend { User }
import ../share/fit
import ../share/fit { Needs, Work }
import ./access
import ./boards { ShownBoard }
import ./labels { Step }
import ./records { Board, Build }
import ./state { State }

// What it would take for a board to suit a build. There are no steps if it does already.
pub data Plan { steps: List<Step>, minutes: Int }

pub Plan is fields.Fields

pub fn plan(db: State, board: Board, needs: Needs) -> Plan {
  claim result.steps.is_empty() == fit.suits(board.mods, needs)
  claim labels.are_steps_of(db, result.steps, fit.work_to_suit(board.mods, needs))
  claim result.minutes == result.steps.sum(step => Int(step.procedure.minutes))

  // Nobody is told to remove what the build needs, to fit what it can't tolerate, or to do two
  // things to one modification.
  claim every step in result.steps {
    not (if step.verb is :undo { needs.required } else { needs.forbidden }).has(step.mod.number)
  }

  claim every j in 0..result.steps.size {
    every i in 0..j { result.steps[i].mod.number != result.steps[j].mod.number }
  }

  steps = labels.steps(db, fit.work_to_suit(board.mods, needs))
  Plan { steps, minutes: steps.sum(step => Int(step.procedure.minutes)) }
}

// The one answer for a board and a build. Each screen's query claims to give this, so they agree.
pub spec fn answer(db: State, board_id: Text, build_id: Text) -> Plan? {
  plan(db, try db.boards.row(board_id), (try db.builds.row(build_id)).details.needs)
}

// The same, for a screen that shows only how much work there is.
pub spec fn is_effort(db: State, board_id: Text, build_id: Text, steps: Int, minutes: Int) -> Bool {
  answer(db, board_id, build_id) is some(needed)
    and steps == needed.steps.size
    and minutes == needed.minutes
}

pub data BoardMatch { board: ShownBoard, plan: Plan }

pub BoardMatch is fields.Fields

// Gives each board that's in service, with those that need the least time first.
export query boards_for(user: User, db: State, build_id: Text) -> List<BoardMatch> {
  claim succeeds == (db.builds.row(build_id) is not none)
  claim if succeeds {
    access.are_in_service(db, result.map(found => found.board.id))
  }

  claim if succeeds {
    every found in result {
      answer(db, found.board.id, build_id) == found.plan
        and db.boards.row(found.board.id)?.details == found.board.details
    }
  }

  claim if succeeds {
    every i in 1..result.size { result[i - 1].plan.minutes <= result[i].plan.minutes }
  }

  build = access.build(db, user, build_id)
  matches = access.boards_in_service(db, user).map(((id, board)) => BoardMatch {
    board: boards.shown(db, id, board),
    plan: plan(db, board, build.details.needs),
  })

  // Sorting then loses no board, and repeats none.
  prove access.are_in_service(db, matches.map(found => found.board.id))
  matches.sorted_by(found => found.plan.minutes)
}

pub data BuildMatch { key build_id: Text, title: Text, steps: Int, minutes: Int }

// Gives each current build, with those that need the least time first. A retired board has none.
export query builds_for(user: User, db: State, board_id: Text) -> List<BuildMatch> {
  claim succeeds == (db.boards.row(board_id) is not none)
  claim if succeeds and db.boards.row(board_id)?.is_retired == true { result.is_empty() }
  claim if succeeds and db.boards.row(board_id)?.is_retired == false {
    access.are_current(db, result.map(found => found.build_id))
  }

  claim if succeeds {
    every found in result {
      is_effort(db, board_id, found.build_id, found.steps, found.minutes)
        and db.builds.row(found.build_id)?.title() == found.title
    }
  }

  claim if succeeds {
    every i in 1..result.size { result[i - 1].minutes <= result[i].minutes }
  }

  board = access.board(db, user, board_id)
  if board.is_retired { return [] }
  matches = access.current_builds(db, user).map(((build_id, build)) => {
    needed = plan(db, board, build.details.needs)
    BuildMatch { build_id, title: build.title(), steps: needed.steps.size, minutes: needed.minutes }
  })

  // Sorting then loses no build, and repeats none.
  prove access.are_current(db, matches.map(found => found.build_id))
  prove matches.all_distinct(found => found.build_id)
  matches.sorted_by(found => found.minutes)
}

// Gives the titles of the current builds that the board suits now, and wouldn't after this work. A
// retired board has none to lose.
export query builds_lost(user: User, db: State, board_id: Text, work: Work) -> List<Text> {
  claim succeeds == (db.boards.row(board_id) is not none)
  claim if succeeds and db.boards.row(board_id) is some(saved) { are_lost(db, result, saved, work) }

  lost_by(user, db, access.board(db, user, board_id), work)
}

pub fn lost_by(user: User, db: State, board: Board, work: Work) -> List<Text> {
  claim are_lost(db, result, board, work)

  if board.is_retired { return [] }
  reworked = work.done_on(board.mods)
  access.current_builds(db, user)
    .filter(((_, build)) => {
      fit.suits(board.mods, build.details.needs) and not fit.suits(reworked, build.details.needs)
    })
    .map(((_, build)) => build.title())
}

// No build that would be lost goes unmentioned, and there's no false alarm.
pub spec fn are_lost(db: State, titles: [Text], board: Board, work: Work) -> Bool {
  (every id: Text {
    if db.builds.row(id) is some(build) and is_lost(build, board, work) {
      titles.has(build.title())
    }
  })
    and (every title in titles {
      any (_, build) in db.builds.entries() {
        is_lost(build, board, work) and build.title() == title
      }
    })
}

// The board runs the build, and the work takes off something that it requires, or fits something
// that it forbids.
spec fn is_lost(build: Build, board: Board, work: Work) -> Bool {
  needs = build.details.needs
  not board.is_retired
    and not build.is_archived
    and fit.suits(board.mods, needs)
    and ((any mod in needs.required { work.undo.has(mod) and not work.apply.has(mod) })
      or (any mod in needs.forbidden { work.apply.has(mod) }))
}
