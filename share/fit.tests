fn mods(numbers: [Int]) -> Set<Int> { Set.of(numbers) }

test "a board needs every required modification and no forbidden one" {
  needs = Needs { required: mods([1, 2]), forbidden: mods([3, 4]) }
  expect suits(mods([2, 1]), needs) and suits(mods([1, 2, 5]), needs)
  expect not suits(mods([1]), needs) and not suits(mods([1, 2, 4]), needs)
}

test "a build with no needs runs on any board" (board: Set<Int>) { expect suits(board, Needs {}) }

test "one piece of work can't both apply and undo a modification" {
  both = Work { undo: mods([1]), apply: mods([1]) }
  expect not both.is_possible_on(mods([])) and not both.is_possible_on(mods([1]))
}

test "only what a board has can be struck off, and not as well as being undone" {
  struck = Work { strike_off: mods([1]) }
  expect struck.is_possible_on(mods([1, 2])) and struck.done_on(mods([1, 2])) == mods([2])
  expect not struck.is_possible_on(mods([2]))
  expect not Work { ..struck, undo: mods([1]) }.is_possible_on(mods([1]))
}
