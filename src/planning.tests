import ../share/relations { needs, sample }

fn lines(board: [Int], wanted: Needs) -> List<Text> {
  work = work_to_suit(sample(), Set.of(board), wanted)
  why = reasons(sample(), wanted, work)
  in_order(sample(), work).map(move => match why.get(move.number) {
    none => "{move.verb.name} {move.number}"
    some(:base_of(top)) => "{move.verb.name} {move.number} for {top}"
    some(:built_on(base)) => "{move.verb.name} {move.number} on {base}"
    some(:clashes_with(rival)) => "{move.verb.name} {move.number} against {rival}"
  })
}

test "the work follows chains both ways, and each step that isn't asked for says why" {
  expect lines([2, 7], needs([1, 3, 4])) == [
    "undo 7 on 2", "undo 2 against 4", "apply 1", "apply 4", "apply 6 for 5", "apply 5 for 3",
    "apply 3",
  ]
  expect lines([1, 3, 5, 6], needs([], [6, 1]))
    == ["undo 1", "undo 3 on 5", "undo 5 on 6", "undo 6"]
}

test "what isn't in the way is left alone" {
  expect lines([3, 5, 6, 4], needs([], [3])) == ["undo 3"]
  expect lines([2, 7], needs([2], [4])).is_empty()
}

test "with no relations, the work is just what the build asks for" {
  expect work_to_suit(Relations {}, Set.of([2, 4, 5]), needs([1, 2], [3, 4]))
    == Work { undo: Set.of([4]), apply: Set.of([1]) }
}

test "a build with no needs takes no work on any board" (relations: Relations, board: Set<Int>) {
  expect work_to_suit(relations, board, Needs {}).is_empty()
}
