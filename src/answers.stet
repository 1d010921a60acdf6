// What it would take for one board to suit one build.
import fields
import ../share/fit
import ../share/fit { Needs }
import ./explain
import ./labels { Step }
import ./planning
import ./records { Board }
import ./state { State }

// There are no steps if the board suits already.
pub data Plan { steps: List<Step>, minutes: Int }

pub Plan is fields.Fields

pub type Answer = possible(Plan) | cant(why: Text)

pub fn work_out(db: State, board: Board, needs: Needs) -> Answer {
  if db.relations.conflict_in(needs) is some(conflict) {
    return :cant(explain.unmet(db.relations, needs, conflict))
  }

  work = planning.work_to_suit(db.relations, board.mods, needs)
  reasons = planning.reasons(db.relations, needs, work)
  stuck = work.undo.filter(number => db.is_permanent(number))
  if not stuck.is_empty() { return :cant(explain.stuck(stuck, reasons)) }

  steps = labels.steps(db, planning.in_order(db.relations, work), reasons)
  :possible(Plan { steps, minutes: steps.sum(step => minutes_of(step)) })
}

fn minutes_of(step: Step) -> Int {
  step.procedure?.minutes else panic("a plan only undoes what has a way to be undone")
}

// For a screen that shows only how much work there is.
pub data Effort { steps: Int, minutes: Int }

pub Effort is fields.Fields

// It's none for "Can't".
pub fn Answer.effort(self) -> Effort? {
  claim match self {
    :possible(plan) => result == Effort { steps: plan.steps.size, minutes: plan.minutes }
    :cant(_) => result is none
  }

  :possible(plan) = self else return none
  Effort { steps: plan.steps.size, minutes: plan.minutes }
}

pub fn sort_key(effort: Effort?) -> (Bool, Int) { (effort is none, effort?.minutes else 0) }

// The quickest comes first, and "Can't" comes last.
pub spec fn may_precede(earlier: Effort?, later: Effort?) -> Bool {
  if later is some(second) { earlier is some(first) and first.minutes <= second.minutes }
}
