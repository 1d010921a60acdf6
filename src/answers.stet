// What it would take for one board to suit one build.
import fields
import ../share/fit
import ../share/fit { Needs, Work }
import ./explain
import ./labels { Step }
import ./planning { Move }
import ./records { Board }
import ./state { State }

// There are no steps if the board suits already.
pub data Plan { steps: List<Step>, minutes: Int }

pub Plan is fields.Fields

pub type Answer = possible(Plan) | cant(why: Text)

// It's for a board in service, which is sound (`State.invariants`).
pub fn work_out(db: State, board: Board, needs: Needs) -> Answer {
  spec is_sound = db.relations.is_sound(board.mods)
  claim if is_sound {
    (result is :possible(plan) and plan.steps.is_empty()) == fit.suits(board.mods, needs)
  }

  claim if is_sound and result is :possible(plan) { is_right(db, board.mods, needs, plan) }

  // Nobody is told "Can't" if some work would do.
  claim if result is :cant(_) { is_hopeless(db, board.mods, needs) }

  // Nobody is told to undo what's permanent, to remove what the build needs, or to fit what it
  // can't tolerate.
  claim if is_sound and result is :possible(plan) {
    every step in plan.steps {
      if step.verb is :apply {
        not needs.forbidden.has(step.mod.number)
      } else {
        step.verb is :undo
          and not needs.required.has(step.mod.number)
          and not db.is_permanent(step.mod.number)
      }
    }
  }

  if db.relations.conflict_in(needs) is some(conflict) {
    return :cant(explain.unmet(db.relations, needs, conflict))
  }

  work = planning.work_to_suit(db.relations, board.mods, needs)
  reasons = planning.reasons(db.relations, needs, work)
  stuck = work.undo.filter(number => db.is_permanent(number))
  if not stuck.is_empty() { return :cant(explain.stuck(stuck, reasons)) }

  moves = planning.in_order(db.relations, work)
  steps = labels.steps(db, moves, reasons)
  prove moves_of(steps) == moves
  proof planning.moves_are_right(db.relations, board.mods, needs, work, moves)
  :possible(Plan { steps, minutes: steps.sum(step => minutes_of(step)) })
}

fn minutes_of(step: Step) -> Int {
  step.procedure?.minutes else panic("a plan only undoes what has a way to be undone")
}

// For a screen that shows only how much work there is.
pub data Effort { steps: Int, minutes: Int }

pub Effort is fields.Fields

// It's none for "Can't".
pub fn Answer.effort(self) -> Effort? {
  claim match self {
    :possible(plan) => result == Effort { steps: plan.steps.size, minutes: plan.minutes }
    :cant(_) => result is none
  }

  :possible(plan) = self else return none
  Effort { steps: plan.steps.size, minutes: plan.minutes }
}

pub fn sort_key(effort: Effort?) -> (Bool, Int) { (effort is none, effort?.minutes else 0) }

// The quickest comes first, and "Can't" comes last.
pub spec fn may_precede(earlier: Effort?, later: Effort?) -> Bool {
  if later is some(second) { earlier is some(first) and first.minutes <= second.minutes }
}

// ## What an answer has to be

// Any sound board that suits the build lacks something permanent that this one has.
pub spec fn is_hopeless(db: State, board: Set<Int>, needs: Needs) -> Bool {
  every goal: Set<Int> {
    if planning.is_goal(db.relations, needs, goal) {
      any mod in board { db.is_permanent(mod) and not goal.has(mod) }
    }
  }
}

// The steps are the right moves, as the catalog has them, and the time is the sum of theirs.
pub spec fn is_right(db: State, board: Set<Int>, needs: Needs, plan: Plan) -> Bool {
  work = planning.work_to_suit(db.relations, board, needs)
  planning.are_right(db.relations, board, needs, moves_of(plan.steps))
    and planning.are_moves_of(moves_of(plan.steps), work)
    and (every step in plan.steps {
      labels.is_as_defined(db, step) and is_explained(db, needs, work, step)
    })
    and plan.minutes == plan.steps.sum(step => Int(step.procedure?.minutes else 0))
}

spec fn moves_of(steps: [Step]) -> [Move] {
  steps.map(step => Move { verb: step.verb, number: step.mod.number })
}

// It has a true reason, unless the build itself asks for it.
spec fn is_explained(db: State, needs: Needs, work: Work, step: Step) -> Bool {
  (step.reason is none) == planning.is_asked_for(needs, work, step.mod.number)
    and if step.reason is some(why) { planning.is_true(db.relations, work, step.mod.number, why) }
}
