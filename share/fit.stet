// Whether a board suits a build, and what it would take to make it. A modification is known by its
// number, and a board by the set of those that it has.
import fields

// What a build asks of a board.
pub data Needs { required: Set<Int> = Set(), forbidden: Set<Int> = Set() }
  where not required.has_any(forbidden), "A build can't both require and forbid a modification."

pub Needs is fields.Fields

pub fn Needs.mods(self) -> Set<Int> { @required.union(@forbidden) }

pub table Verb | to_do: Str | done: Str {
  undo         | "Undo"     | "Undid"
  apply        | "Apply"    | "Applied"
}

// Steps at the bench.
pub data Work { undo: Set<Int> = Set(), apply: Set<Int> = Set() }

pub fn suits(board: Set<Int>, needs: Needs) -> Bool {
  claim result
    == ((every mod in needs.required { board.has(mod) })
      and (every mod in needs.forbidden { not board.has(mod) }))

  board.has_all(needs.required) and not board.has_any(needs.forbidden)
}

pub fn work_to_suit(board: Set<Int>, needs: Needs) -> Work {
  Work { undo: needs.forbidden.intersection(board), apply: needs.required.difference(board) }
}

pub fn Work.is_empty(self) -> Bool { @undo.is_empty() and @apply.is_empty() }

pub fn Work.mods(self) -> Set<Int> {
  claim every mod: Int { result.has(mod) == (@undo.has(mod) or @apply.has(mod)) }

  @undo.union(@apply)
}

pub fn Work.includes(self, verb: Verb, mod: Int) -> Bool {
  claim result == ((verb is :undo and @undo.has(mod)) or (verb is :apply and @apply.has(mod)))

  match verb {
    :undo => @undo.has(mod)
    :apply => @apply.has(mod)
  }
}

pub fn Work.is_possible_on(self, board: Set<Int>) -> Bool {
  claim result
    == ((every mod in @undo { board.has(mod) }) and (every mod in @apply { not board.has(mod) }))

  board.has_all(@undo) and not board.has_any(@apply)
}

// Returns what the board has once this work is done.
pub fn Work.done_on(self, board: Set<Int>) -> Set<Int> {
  claim every mod: Int {
    result.has(mod) == (@apply.has(mod) or (board.has(mod) and not @undo.has(mod)))
  }

  board.difference(@undo).union(@apply)
}

// ## What's proved of the work

// The work can be done, and the board then suits the build. There's none only if it does already.
pub proof fn work_is_enough(board: Set<Int>, needs: Needs) {
  claim work_to_suit(board, needs).is_possible_on(board)
  claim suits(work_to_suit(board, needs).done_on(board), needs)
  claim work_to_suit(board, needs).is_empty() == suits(board, needs)
}

// Nobody solders for nothing: any other work that makes the board suit has all of these steps.
pub proof fn no_step_is_wasted(board: Set<Int>, needs: Needs, other: Work) {
  require suits(other.done_on(board), needs)
  claim other.undo.has_all(work_to_suit(board, needs).undo)
  claim other.apply.has_all(work_to_suit(board, needs).apply)
}

// Nobody loses or gains a modification that the build doesn't care about.
pub proof fn the_rest_is_left_alone(board: Set<Int>, needs: Needs, mod: Int) {
  require not needs.required.has(mod) and not needs.forbidden.has(mod)
  claim work_to_suit(board, needs).done_on(board).has(mod) == board.has(mod)
}
