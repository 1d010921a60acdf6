// Whether a board suits a build, and what work does to a board. A modification is known by its
// number, and a board by the set of those that it has.
import fields

// What a build asks of a board.
pub data Needs { required: Set<Int> = Set(), forbidden: Set<Int> = Set() }
  where not required.has_any(forbidden), "A build can't both require and forbid a modification."

pub Needs is fields.Fields

pub fn Needs.mods(self) -> Set<Int> { @required.union(@forbidden) }

pub table Verb | to_do: Str   | done: Str {
  undo         | "Undo"       | "Undid"
  apply        | "Apply"      | "Applied"
  strike_off   | "Strike off" | "Struck off"
}

// Steps at the bench. Striking off takes a permanent modification off the record, if it was logged
// by mistake.
pub data Work { undo: Set<Int> = Set(), apply: Set<Int> = Set(), strike_off: Set<Int> = Set() }

pub fn applying(mod: Int) -> Work {
  claim result.undo.is_empty() and result.strike_off.is_empty()
  claim every other: Int { result.apply.has(other) == (other == mod) }

  Work { apply: Set.of([mod]) }
}

pub fn suits(board: Set<Int>, needs: Needs) -> Bool {
  claim result
    == ((every mod in needs.required { board.has(mod) })
      and (every mod in needs.forbidden { not board.has(mod) }))

  board.has_all(needs.required) and not board.has_any(needs.forbidden)
}

pub fn Work.is_empty(self) -> Bool {
  @undo.is_empty() and @apply.is_empty() and @strike_off.is_empty()
}

pub spec fn Work.removes(self, mod: Int) -> Bool { @undo.has(mod) or @strike_off.has(mod) }

pub fn Work.mods(self) -> Set<Int> {
  claim every mod: Int { result.has(mod) == (@removes(mod) or @apply.has(mod)) }

  @undo.union(@apply).union(@strike_off)
}

pub fn Work.includes(self, verb: Verb, mod: Int) -> Bool {
  claim result
    == ((verb is :undo and @undo.has(mod))
      or (verb is :apply and @apply.has(mod))
      or (verb is :strike_off and @strike_off.has(mod)))

  match verb {
    :undo => @undo.has(mod)
    :apply => @apply.has(mod)
    :strike_off => @strike_off.has(mod)
  }
}

pub fn Work.is_possible_on(self, board: Set<Int>) -> Bool {
  claim result
    == ((every mod in @undo { board.has(mod) })
      and (every mod in @apply { not board.has(mod) })
      and (every mod in @strike_off { board.has(mod) and not @undo.has(mod) }))

  board.has_all(@undo)
    and not board.has_any(@apply)
    and board.has_all(@strike_off)
    and not @undo.has_any(@strike_off)
}

// Returns what the board has once this work is done.
pub fn Work.done_on(self, board: Set<Int>) -> Set<Int> {
  claim every mod: Int {
    result.has(mod) == (@apply.has(mod) or (board.has(mod) and not @removes(mod)))
  }

  board.difference(@undo).difference(@strike_off).union(@apply)
}
