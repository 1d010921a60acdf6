fn links(pairs: [(Int, Int)]) -> Links { Set.of(pairs) }

test "links are followed one way, through forks and circles" {
  forked = links([(1, 2), (1, 3), (3, 4), (4, 3), (5, 1)])
  expect reach(forked, Set.of([1, 9])) == Set.of([1, 2, 3, 4, 9])
  expect reach(flipped(forked), Set.of([2])) == Set.of([1, 2, 5])
  expect reach(forked, Set()).is_empty()
}

test "the lowest number that could come next goes first, even if it has only just been freed" {
  expect in_order(links([(3, 5), (5, 6)]), Set.of([6, 5, 4, 3, 1])) == some([1, 4, 6, 5, 3])
  expect in_order(links([(1, 2), (1, 8)]), Set.of([3, 2, 1])) == some([2, 1, 3])
}

test "a circle has no order" {
  expect in_order(links([(1, 1)]), Set.of([1, 2])) is none
  expect in_order(links([(1, 2), (2, 3), (3, 1)]), Set.of([1, 2, 3, 4])) is none
}

test "a long chain is followed to its end" {
  numbers = List.filled_by(20_000, i => i)
  chain = Set.of(numbers[1..].map(number => (number - 1, number)))
  expect reach(chain, Set.of([0])) == Set.of(numbers)
  expect in_order(chain, Set.of(numbers)) == numbers.reversed()
}
