// M3 is built on M5, which is built on M6. M7 is built on M2, which clashes with M4.
pub fn sample() -> Relations {
  Relations { built_on: Set.of([(3, 5), (5, 6), (7, 2)]), clashes: Set.of([(2, 4)]) }
}

pub fn needs(required: [Int], forbidden: [Int] = []) -> Needs {
  Needs { required: Set.of(required), forbidden: Set.of(forbidden) }
}

fn with_edit(number: Int, bases: [Int], rivals: [Int]) -> Relations {
  sample().edited(number, Set.of(bases), Set.of(rivals))
}

test "a sound board has every base, and no two that clash" {
  boards: List<List<Int>> = [[], [2, 7], [3, 5, 6, 4], [7], [3, 5], [2, 4]]
  expect boards.map(board => sample().is_sound(Set.of(board)))
    == [true, true, true, false, false, false]
}

test "needs conflict through a chain of bases" {
  expect sample().conflict_in(needs([3], [6])) == some(:forbidden(6))
  expect sample().conflict_in(needs([4, 7])) == some(:clash(2, 4))
  expect sample().conflict_in(needs([6, 4], [3, 7])) is none
}

test "a clash is the same from either side" {
  expect with_edit(4, [], [2]) == sample() and with_edit(2, [], [4]) == sample()
  expect with_edit(2, [], []).clashing_with(Set.of([4])).is_empty()
  expect with_edit(7, [2], [5]).clashing_with(Set.of([5])) == Set.of([7])
}

test "a circle is a flaw, and so is a modification that no board could have" {
  expect sample().flaw() is none and with_edit(1, [2], []).flaw() is none
  expect with_edit(2, [7], [4]).flaw() == some(:circle)
    and with_edit(1, [1], []).flaw() == some(:circle)
  expect with_edit(4, [7], [2]).flaw() == some(:impossible(4, :clash(2, 4)))
  expect with_edit(6, [], [3]).flaw() == some(:impossible(3, :clash(3, 6)))
  expect with_edit(1, [], [1]).flaw() == some(:impossible(1, :clash(1, 1)))
}
