// The least work that leaves a sound board both sound and suitable, and the order to do it in.
import fields
import ../share/chains
import ../share/fit
import ../share/fit { Needs, Verb, Work }
import ../share/relations { Relations }

pub fn work_to_suit(relations: Relations, board: Set<Int>, needs: Needs) -> Work {
  claim result.is_possible_on(board) and result.strike_off.is_empty()
  claim if relations.is_sound(board) and relations.could_meet(needs) {
    is_enough(relations, board, needs, result)
  }

  claim is_unavoidable(relations, needs, result)
  claim if relations.is_sound(board) { has_reasons(relations, needs, result) }

  needed = relations.with_bases(needs.required)
  in_the_way = needs.forbidden.union(relations.clashing_with(needed)).intersection(board)
  doomed = relations.with_tops(in_the_way)
  work = Work { undo: doomed.intersection(board), apply: needed.difference(board) }
  spec parts = Parts { needed, in_the_way, doomed }
  prove parts.make(relations, board, needs, work)
  proof nothing_is_wasted(relations, board, needs, parts, work)
  proof nothing_is_missed(relations, board, needs, parts, work)
  proof steps_have_reasons(relations, board, needs, parts, work)
  work
}

// The board ends up sound and suitable.
pub spec fn is_enough(relations: Relations, board: Set<Int>, needs: Needs, work: Work) -> Bool {
  (every mod in needs.required { leaves(board, work, mod) })
    and (every mod in needs.forbidden { not leaves(board, work, mod) })
    and leaves_sound(relations, board, work)
}

spec fn leaves_sound(relations: Relations, board: Set<Int>, work: Work) -> Bool {
  (every (top, base) in relations.built_on {
    leaves(board, work, base) or not leaves(board, work, top)
  })
    and (every (one, other) in relations.clashes {
      not (leaves(board, work, one) and leaves(board, work, other))
    })
}

pub spec fn leaves(board: Set<Int>, work: Work, mod: Int) -> Bool {
  work.apply.has(mod) or (board.has(mod) and not work.undo.has(mod))
}

pub spec fn is_goal(relations: Relations, needs: Needs, board: Set<Int>) -> Bool {
  relations.is_sound(board) and fit.suits(board, needs)
}

// Nobody solders for nothing: no sound board suits the build with any of this left undone.
pub spec fn is_unavoidable(relations: Relations, needs: Needs, work: Work) -> Bool {
  every goal: Set<Int> {
    if is_goal(relations, needs, goal) { goal.has_all(work.apply) and not goal.has_any(work.undo) }
  }
}

// ## Reasons

// Why there's a step that the build doesn't ask for. Each case has another step's modification.
pub type Reason = base_of(Int) | built_on(Int) | clashes_with(Int)

pub Reason is fields.Fields

// Gives one for each such step, by its modification's number.
pub fn reasons(relations: Relations, needs: Needs, work: Work) -> Map<Int, Reason> {
  claim every number, reason in result {
    is_true(relations, work, number, reason) and not is_asked_for(needs, work, number)
  }

  claim if has_reasons(relations, needs, work) {
    every number: Int {
      if work.undo.has(number) or work.apply.has(number) {
        result.has(number) or is_asked_for(needs, work, number)
      }
    }
  }

  (links, pairs) = (relations.built_on.keys(), relations.clashes.keys())
  possible = links.map(((top, base)) => (base, Reason.base_of(top)))
    + links.map(((top, base)) => (top, Reason.built_on(base)))
    + pairs.map(((one, other)) => (one, Reason.clashes_with(other)))
    + pairs.map(((one, other)) => (other, Reason.clashes_with(one)))

  prove every (top, base) in relations.built_on {
    possible.has((base, Reason.base_of(top))) and possible.has((top, Reason.built_on(base)))
  }

  prove every (one, other) in relations.clashes {
    possible.has((one, Reason.clashes_with(other)))
      and possible.has((other, Reason.clashes_with(one)))
  }

  var found = Map<Int, Reason>()
  for at, (number, reason) in possible {
    invariant every given, why in found {
      is_true(relations, work, given, why) and not is_asked_for(needs, work, given)
    }

    invariant every (given, why) in possible[..at] {
      found.has(given)
        or is_asked_for(needs, work, given)
        or not is_true(relations, work, given, why)
    }

    if is_true(relations, work, number, reason) and not is_asked_for(needs, work, number) {
      found[number] = reason
    }
  }

  prove every (top, base) in relations.built_on {
    if work.apply.has(top) and work.apply.has(base) {
      found.has(base) or needs.required.has(base) or is_asked_for(needs, work, base)
    }
  }

  prove every (top, base) in relations.built_on {
    if work.undo.has(top) and work.undo.has(base) {
      found.has(top) or is_asked_for(needs, work, top)
    }
  }

  prove every number in work.undo {
    every rival in work.apply {
      if relations.clash(number, rival) { found.has(number) or is_asked_for(needs, work, number) }
    }
  }

  found
}

pub fn is_asked_for(needs: Needs, work: Work, number: Int) -> Bool {
  (work.apply.has(number) and needs.required.has(number))
    or (work.undo.has(number) and needs.forbidden.has(number))
}

pub fn is_true(relations: Relations, work: Work, number: Int, reason: Reason) -> Bool {
  match reason {
    :base_of(top) =>
      work.apply.has(number) and work.apply.has(top) and relations.built_on.has((top, number))
    :built_on(base) =>
      work.undo.has(number) and work.undo.has(base) and relations.built_on.has((number, base))
    :clashes_with(rival) =>
      work.undo.has(number) and work.apply.has(rival) and relations.clash(number, rival)
  }
}

pub spec fn has_reasons(relations: Relations, needs: Needs, work: Work) -> Bool {
  (every number in work.apply {
    needs.required.has(number) or any top in work.apply { relations.built_on.has((top, number)) }
  })
    and (every number in work.undo {
      needs.forbidden.has(number)
        or (any base in work.undo { relations.built_on.has((number, base)) })
        or (any rival in work.apply { relations.clash(number, rival) })
    })
}

// ## The order

pub data Move { verb: Verb, number: Int }

// What's undone comes first, since two modifications may want the same pads.
pub fn in_order(relations: Relations, work: Work) -> List<Move> {
  claim are_moves_of(result, work) and is_in_order(relations, result)

  undone =
    chains.in_order(chains.flipped(relations.built_on), work.undo) else panic("there's no circle")
  applied = chains.in_order(relations.built_on, work.apply) else panic("there's no circle")
  undone.map(number => Move { verb: :undo, number })
    + applied.map(number => Move { verb: :apply, number })
}

// They're all of the work, and nothing else.
pub spec fn are_moves_of(moves: [Move], work: Work) -> Bool {
  every number: Int {
    moves.has(Move { verb: :undo, number }) == work.undo.has(number)
      and moves.has(Move { verb: :apply, number }) == work.apply.has(number)
      and not moves.has(Move { verb: :strike_off, number })
  }
}

// Each comes once, and after all that it has to. A lower number is only later if it had to wait.
pub spec fn is_in_order(relations: Relations, moves: [Move]) -> Bool {
  every j in 0..moves.size {
    every i in 0..j {
      moves[i] != moves[j]
        and not waits_for(relations, moves[i], moves[j])
        and (moves[i].number < moves[j].number
          or any k in i..moves.size { waits_for(relations, moves[j], moves[k]) })
    }
  }
}

spec fn waits_for(relations: Relations, later: Move, sooner: Move) -> Bool {
  match (sooner.verb, later.verb) {
    (:undo, :undo) => relations.built_on.has((sooner.number, later.number))
    (:apply, :apply) => relations.built_on.has((later.number, sooner.number))
    else => sooner.verb is :undo
  }
}

// ## What doing the moves does to a board

// Whether the board has a modification once the first `count` moves have been made.
pub spec fn has_after(board: Set<Int>, moves: [Move], count: Int, number: Int) -> Bool {
  is_made(moves, count, Move { verb: :apply, number })
    or (board.has(number) and not is_made(moves, count, Move { verb: :undo, number }))
}

spec fn is_made(moves: [Move], count: Int, move: Move) -> Bool {
  any i in 0..moves.size { i < count and moves[i] == move }
}

// Each move can be made in its turn, and whoever stops after any of them has a sound board.
pub spec fn are_safe(relations: Relations, board: Set<Int>, moves: [Move]) -> Bool {
  (every i in 0..moves.size {
    has_after(board, moves, i, moves[i].number) == (moves[i].verb is not :apply)
  })
    and (every count in 0..=moves.size {
      every (top, base) in relations.built_on {
        has_after(board, moves, count, base) or not has_after(board, moves, count, top)
      }
    })
    and (every count in 0..=moves.size {
      every (one, other) in relations.clashes {
        not (has_after(board, moves, count, one) and has_after(board, moves, count, other))
      }
    })
}

// They're safe and in order, and the board suits the build after the last. None can be left out,
// since every sound board that suits it is as that move would leave it.
pub spec fn are_right(relations: Relations, board: Set<Int>, needs: Needs, moves: [Move]) -> Bool {
  are_safe(relations, board, moves)
    and is_in_order(relations, moves)
    and (every mod in needs.required { has_after(board, moves, moves.size, mod) })
    and (every mod in needs.forbidden { not has_after(board, moves, moves.size, mod) })
    and every goal: Set<Int> {
      if is_goal(relations, needs, goal) {
        every move in moves { goal.has(move.number) == (move.verb is :apply) }
      }
    }
}

pub proof fn moves_are_right(
  relations: Relations,
  board: Set<Int>,
  needs: Needs,
  work: Work,
  moves: [Move],
) {
  require work.is_possible_on(board) and is_unavoidable(relations, needs, work)
  require are_moves_of(moves, work) and is_in_order(relations, moves)
  claim if relations.is_sound(board) and is_enough(relations, board, needs, work) {
    are_right(relations, board, needs, moves)
  } by {
    order_is_safe(relations, board, work, moves)
    prove every mod: Int {
      has_after(board, moves, moves.size, mod) == leaves(board, work, mod)
    }

    prove every move in moves {
      if move.verb is :apply { work.apply.has(move.number) } else { work.undo.has(move.number) }
    }
  }
}

proof fn order_is_safe(relations: Relations, board: Set<Int>, work: Work, moves: [Move]) {
  require relations.is_sound(board)
    and work.is_possible_on(board)
    and leaves_sound(relations, board, work)
  require are_moves_of(moves, work) and is_in_order(relations, moves)
  claim are_safe(relations, board, moves)
}

// ## The proof of `work_to_suit`

// The sets that it works out on the way.
spec data Parts { needed: Set<Int>, in_the_way: Set<Int>, doomed: Set<Int> }

spec fn Parts.make(self, relations: Relations, board: Set<Int>, needs: Needs, work: Work) -> Bool {
  relations.are_with_bases(needs.required, @needed)
    and relations.are_with_tops(@in_the_way, @doomed)
    and (every mod: Int {
      @in_the_way.has(mod)
        == (board.has(mod)
          and (needs.forbidden.has(mod) or any other in @needed { relations.clash(other, mod) }))
    })
    and (every mod: Int { work.undo.has(mod) == (@doomed.has(mod) and board.has(mod)) })
    and (every mod: Int {
      work.apply.has(mod) == (@needed.has(mod) and not board.has(mod))
    })
}

proof fn nothing_is_wasted(
  relations: Relations,
  board: Set<Int>,
  needs: Needs,
  parts: Parts,
  work: Work,
) {
  require parts.make(relations, board, needs, work)
  claim is_unavoidable(relations, needs, work)
  claim if relations.could_meet(needs) {
    is_goal(relations, needs, parts.needed) and not parts.needed.has_any(parts.doomed)
  }

  prove every goal: Set<Int> {
    if is_goal(relations, needs, goal) {
      goal.has_all(parts.needed) and not goal.has_any(parts.doomed)
    }
  } by {
    prove chains.is_closed(relations.built_on, goal) and goal.has_all(parts.needed)
    prove not goal.has_any(parts.in_the_way)
  }

  prove if relations.could_meet(needs) { is_goal(relations, needs, parts.needed) }
}

proof fn nothing_is_missed(
  relations: Relations,
  board: Set<Int>,
  needs: Needs,
  parts: Parts,
  work: Work,
) {
  require parts.make(relations, board, needs, work)
  claim if relations.is_sound(board)
      and is_goal(relations, needs, parts.needed)
      and not parts.needed.has_any(parts.doomed) {
    is_enough(relations, board, needs, work)
  } by {
    prove every mod: Int {
      leaves(board, work, mod)
        == (parts.needed.has(mod) or (board.has(mod) and not parts.doomed.has(mod)))
    }

    prove every (one, other) in relations.clashes {
      if parts.needed.has(one) and board.has(other) { parts.in_the_way.has(other) }
    }

    prove every (one, other) in relations.clashes {
      if parts.needed.has(other) and board.has(one) { parts.in_the_way.has(one) }
    }

    stays_sound(relations, board, parts, work)
  }
}

proof fn stays_sound(relations: Relations, board: Set<Int>, parts: Parts, work: Work) {
  require relations.is_sound(board) and relations.is_sound(parts.needed)
  require chains.has_no_way_in(relations.built_on, parts.doomed)
  require every mod: Int {
    leaves(board, work, mod)
      == (parts.needed.has(mod) or (board.has(mod) and not parts.doomed.has(mod)))
  }

  require every (one, other) in relations.clashes {
    (if parts.needed.has(one) and board.has(other) { parts.doomed.has(other) })
      and (if parts.needed.has(other) and board.has(one) { parts.doomed.has(one) })
  }

  claim leaves_sound(relations, board, work)
}

proof fn steps_have_reasons(
  relations: Relations,
  board: Set<Int>,
  needs: Needs,
  parts: Parts,
  work: Work,
) {
  require parts.make(relations, board, needs, work)
  claim if relations.is_sound(board) { has_reasons(relations, needs, work) } by {
    prove every (top, base) in relations.built_on {
      if parts.needed.has(top) and work.apply.has(base) { work.apply.has(top) }
    }

    prove every (top, base) in relations.built_on {
      if work.undo.has(top) and parts.doomed.has(base) { work.undo.has(base) }
    }

    prove every number in board {
      every rival in parts.needed {
        if relations.clash(rival, number) {
          work.apply.has(rival) and relations.clash(number, rival)
        }
      }
    }

    prove every number in work.apply {
      needs.required.has(number) or any top in work.apply { relations.built_on.has((top, number)) }
    } by {
      prove parts.needed.has(number)
      prove needs.required.has(number)
        or any top in parts.needed { relations.built_on.has((top, number)) }
    }

    prove every number in parts.in_the_way {
      needs.forbidden.has(number) or any rival in work.apply { relations.clash(number, rival) }
    }

    prove every number in work.undo {
      parts.in_the_way.has(number)
        or any base in work.undo { relations.built_on.has((number, base)) }
    } by {
      prove parts.doomed.has(number)
      prove parts.in_the_way.has(number)
        or any base in parts.doomed { relations.built_on.has((number, base)) }
    }
  }
}
