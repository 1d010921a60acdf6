// How modifications depend on each other, and which boards and builds that leaves possible. As in
// share/fit.stet, a modification is its number, and a board is the set of those that it has.
import json { Json }
import ./breaches { Breach }
import ./chains { Links }
import ./fit
import ./fit { Needs }

// A link in `built_on` leads from a modification to its base. A clash is kept once, for both sides.
pub data Relations { built_on: Links = Set(), clashes: Set<(Int, Int)> = Set() }

// A checklist is sent all of this, so that it can warn at a tick.
pub Relations is Json

pub fn Relations.clash(self, one: Int, other: Int) -> Bool {
  @clashes.has((one, other)) or @clashes.has((other, one))
}

pub fn Relations.bases_of(self, number: Int) -> Set<Int> {
  claim every other: Int { result.has(other) == @built_on.has((number, other)) }

  partners(@built_on, Set.of([number]))
}

pub fn Relations.built_on_top_of(self, number: Int) -> Set<Int> {
  claim every other: Int { result.has(other) == @built_on.has((other, number)) }

  partners(chains.flipped(@built_on), Set.of([number]))
}

pub fn Relations.rivals_of(self, number: Int) -> Set<Int> {
  claim every other: Int { result.has(other) == @clash(number, other) }

  alone = Set.of([number])
  prove alone.has(number) and every other in alone { other == number }
  @clashing_with(alone)
}

pub fn Relations.clashing_with(self, numbers: Set<Int>) -> Set<Int> {
  claim every other: Int {
    result.has(other) == any number in numbers { @clash(number, other) }
  }

  partners(@clashes, numbers).union(partners(chains.flipped(@clashes), numbers))
}

fn partners(links: Links, numbers: Set<Int>) -> Set<Int> {
  claim every other: Int {
    result.has(other) == any number in numbers { links.has((number, other)) }
  }

  var found = Set<Int>()
  for (from, to) in links {
    invariant every other: Int {
      found.has(other) == any number in numbers {
        links.has((number, other)) and not _rest.has((number, other))
      }
    }

    if numbers.has(from) { found.add(to) }
  }

  found
}

// Replaces one modification's bases and clashes, and leaves every other relation alone.
pub fn Relations.edited(self, number: Int, bases: Set<Int>, rivals: Set<Int>) -> Relations {
  claim every one: Int {
    every other: Int {
      result.built_on.has((one, other))
        == (if one == number { bases.has(other) } else { @built_on.has((one, other)) })
    }
  }

  claim every one: Int {
    every other: Int {
      result.clash(one, other)
        == (if one == number {
          rivals.has(other)
        } else if other == number {
          rivals.has(one)
        } else {
          @clash(one, other)
        })
    }
  }

  claim every one: Int {
    every other: Int {
      if result.relates(one, other) {
        @relates(one, other) or one == number or bases.has(one) or rivals.has(one)
      }
    }
  }

  var built_on = @built_on.filter(((top, _)) => top != number)
  var clashes = @clashes.filter(((one, other)) => one != number and other != number)
  built_on.extend(bases.map(base => (number, base)))
  clashes.extend(rivals.map(rival => (min(number, rival), max(number, rival))))
  Relations { built_on, clashes }
}

// Every modification that's in a relation.
pub fn Relations.mods(self) -> Set<Int> {
  claim every number: Int {
    result.has(number) == any other: Int { @relates(number, other) }
  }

  pairs = @built_on.keys() + @clashes.keys()
  Set.of(pairs.map(pair => pair.0) + pairs.map(pair => pair.1))
}

pub spec fn Relations.relates(self, one: Int, other: Int) -> Bool {
  @built_on.has((one, other)) or @built_on.has((other, one)) or @clash(one, other)
}

// ## Sound boards

pub fn Relations.is_sound(self, board: Set<Int>) -> Bool {
  // The rules, the mutations and the other claims all call this, so only this would notice a slip.
  claim result == every mod in board {
    every other: Int {
      (if @built_on.has((mod, other)) { board.has(other) })
        and (if @clash(mod, other) { not board.has(other) })
    }
  }

  @built_on.all(((top, base)) => board.has(base) or not board.has(top))
    and not @clashes.any(((one, other)) => board.has(one) and board.has(other))
}

pub fn Relations.broken_by(self, board: Set<Int>) -> List<Breach> {
  claim result.is_empty() == @is_sound(board)
  claim result.is_empty()
    == ((every (top, base) in @built_on { board.has(base) or not board.has(top) })
      and (every (one, other) in @clashes { not (board.has(one) and board.has(other)) }))

  // It names no modification that isn't in the way, and leaves out none that is.
  claim every breach in result {
    match breach {
      :missing_base(top, base) =>
        @built_on.has((top, base)) and board.has(top) and not board.has(base)
      :clash(one, other) => @clashes.has((one, other)) and board.has(one) and board.has(other)
    }
  }

  claim every (top, base) in @built_on {
    if board.has(top) and not board.has(base) { result.has(:missing_base(top, base)) }
  }

  claim every (one, other) in @clashes {
    if board.has(one) and board.has(other) { result.has(:clash(one, other)) }
  }

  unsupported = @built_on.filter(((top, base)) => board.has(top) and not board.has(base))
  clashing = @clashes.filter(((one, other)) => board.has(one) and board.has(other))
  missing = unsupported.keys().sorted().map(((top, base)) => Breach.missing_base(top, base))
  together = clashing.keys().sorted().map(((one, other)) => Breach.clash(one, other))
  prove every breach in missing {
    breach is :missing_base(top, base) and unsupported.has((top, base))
  }

  prove every breach in together { breach is :clash(one, other) and clashing.has((one, other)) }
  prove every (one, other) in clashing { together.has(:clash(one, other)) }
  missing + together
}

// `==` ignores the order of a set, and so does soundness.
pub proof fn Relations.equals_agree(self, other: Relations) {
  claim if other == self {
    every board: Set<Int> { @is_sound(board) == other.is_sound(board) }
  }
}

// Gives these modifications, and all that they're built on.
pub fn Relations.with_bases(self, numbers: Set<Int>) -> Set<Int> {
  claim @are_with_bases(numbers, result)

  chains.reach(@built_on, numbers)
}

pub spec fn Relations.are_with_bases(self, numbers: Set<Int>, found: Set<Int>) -> Bool {
  chains.is_closed(@built_on, found) and chains.is_found_fairly(@built_on, numbers, found)
}

// Gives these modifications, and all that's built on them.
pub fn Relations.with_tops(self, numbers: Set<Int>) -> Set<Int> {
  claim @are_with_tops(numbers, result)

  upward = chains.flipped(@built_on)
  prove every board: Set<Int> {
    if @is_sound(board) { chains.has_no_way_in(upward, board) }
  }

  chains.reach(upward, numbers)
}

pub spec fn Relations.are_with_tops(self, numbers: Set<Int>, found: Set<Int>) -> Bool {
  found.has_all(numbers)
    and chains.has_no_way_in(@built_on, found)
    and (every top in found {
      numbers.has(top) or any base in found { @built_on.has((top, base)) }
    })
    and (every board: Set<Int> {
      if @is_sound(board) and not board.has_any(numbers) { not board.has_any(found) }
    })
}

// Why no sound board could meet a build's needs. It can't do without the modifications named.
pub type Conflict = forbidden(Int) | clash(Int, Int)

pub fn Relations.conflict_in(self, needs: Needs) -> Conflict? {
  claim (result is none) == @could_meet(needs)
  claim if result is some(:forbidden(mod)) { needs.forbidden.has(mod) and @depends_on(needs, mod) }
  claim if result is some(:clash(one, other)) {
    @clash(one, other) and @depends_on(needs, one) and @depends_on(needs, other)
  }

  needed = @with_bases(needs.required)
  if needed.intersection(needs.forbidden).keys().min() is some(mod) { return :forbidden(mod) }
  inside = @clashes.filter(((one, other)) => needed.has(one) and needed.has(other))
  if inside.keys().min() is some((one, other)) { return :clash(one, other) }
  prove @is_sound(needed) and fit.suits(needed, needs)
  none
}

pub spec fn Relations.could_meet(self, needs: Needs) -> Bool {
  any board: Set<Int> { @is_sound(board) and fit.suits(board, needs) }
}

// A board can't have what's required, with all its bases, unless it has this.
pub spec fn Relations.depends_on(self, needs: Needs, mod: Int) -> Bool {
  every board: Set<Int> {
    if board.has_all(needs.required) and chains.is_closed(@built_on, board) { board.has(mod) }
  }
}

// ## Relations that can't be worked with

pub type Flaw = circle | impossible(mod: Int, Conflict)

pub fn Relations.flaw(self) -> Flaw? {
  claim (result is none) == @are_workable()

  related = @mods()
  if chains.in_order(@built_on, related) is none { return :circle }
  sorted = related.keys().sorted()
  for at, mod in sorted {
    invariant every i in 0..at { @could_have(sorted[i]) }

    if @conflict_in(Needs { required: Set.of([mod]) }) is some(conflict) {
      return :impossible(mod, conflict)
    }
  }

  none
}

// "Built on" has no circle, and each modification that's in a relation is on some sound board.
pub spec fn Relations.are_workable(self) -> Bool {
  not chains.has_circle(@built_on, @mods()) and every mod in @mods() { @could_have(mod) }
}

pub spec fn Relations.could_have(self, mod: Int) -> Bool {
  any board: Set<Int> { @is_sound(board) and board.has(mod) }
}
