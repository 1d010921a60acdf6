// Following links between numbers, through chains of any length.

// Each link leads from its first number to its second.
pub type Links = Set<(Int, Int)>

pub fn flipped(links: Links) -> Links {
  claim every from: Int {
    every to: Int { result.has((from, to)) == links.has((to, from)) }
  }

  var turned = Set<(Int, Int)>()
  for (from, to) in links { turned.add((to, from)) }
  turned
}

// Gives the starts, and all that they lead to.
pub fn reach(links: Links, starts: Set<Int>) -> Set<Int> {
  claim is_closed(links, result) and is_found_fairly(links, starts, result)

  index = Index(links)
  var found = copy starts, unvisited = starts.keys()
  while unvisited.pop() is some(from) {
    invariant is_found_fairly(links, starts, found)
      and every number in unvisited { found.has(number) }
    invariant every (a, b) in links {
      if found.has(a) { found.has(b) or unvisited.has(a) }
    }

    targets = index.targets_of(from)
    for at, to in targets {
      invariant is_found_fairly(links, starts, found)
        and every number in unvisited { found.has(number) }
      invariant found.has(from) and every i in 0..at { found.has(targets[i]) }
      invariant every (a, b) in links {
        if found.has(a) and a != from { found.has(b) or unvisited.has(a) }
      }

      prove links.has((from, to))
      if found.add(to) { unvisited.push(to) }
    }
  }

  found
}

// No link leads out of these numbers.
pub spec fn is_closed(links: Links, numbers: Set<Int>) -> Bool {
  every (from, to) in links {
    if numbers.has(from) { numbers.has(to) }
  }
}

pub spec fn has_no_way_in(links: Links, numbers: Set<Int>) -> Bool {
  every (from, to) in links {
    if numbers.has(to) { numbers.has(from) }
  }
}

// The starts are found, and nothing else is unless a link leads to it, and it can't be left out.
pub spec fn is_found_fairly(links: Links, starts: Set<Int>, found: Set<Int>) -> Bool {
  found.has_all(starts)
    and (every to in found {
      starts.has(to) or any from in found { links.has((from, to)) }
    })
    and (every other: Set<Int> {
      if other.has_all(starts) and is_closed(links, other) { other.has_all(found) }
    })
    and (every other: Set<Int> {
      if not other.has_any(starts) and has_no_way_in(links, other) { not other.has_any(found) }
    })
}

// Puts each number after the others that it leads to. Of those that could come next, the lowest
// goes first. It's none if they go round in a circle.
pub fn in_order(links: Links, numbers: Set<Int>) -> List<Int>? {
  claim if result is some(listed) { is_in_order(links, numbers, listed) }
  claim (result is none) == has_circle(links, numbers)

  (ahead, behind) = (Index(links), Index(flipped(links)))
  var order = List<Int>(), left = copy numbers
  var ready = numbers.filter(number => not ahead.leads_into(number, numbers))
  while ready.keys().min() is some(next) {
    invariant is_begun(links, numbers, order, left) and keeps_circles(links, numbers, left)
    invariant every number: Int {
      ready.has(number) == (left.has(number) and not waits(links, number, left))
    }

    spec (earlier, was_left) = (order, left)
    order.push(next)
    left.swap_remove(next)
    proof goes_on(links, numbers, earlier, was_left, next, order, left)
    ready.swap_remove(next)
    freed = behind.targets_of(next)
    for at, waiting in freed {
      invariant every number in ready { left.has(number) and not waits(links, number, left) }
      invariant every number in left {
        ready.has(number)
          or waits(links, number, left)
          or (links.has((number, next)) and not freed[..at].has(number))
      }

      if left.has(waiting) and not ahead.leads_into(waiting, left) { ready.add(waiting) }
    }
  }

  prove every number in left { not ready.has(number) }
  prove is_endless(links, left)
  prove if not left.is_empty() { left.has(left.key_at(0)) }
  if left.is_empty() { order } else { none }
}

pub spec fn is_in_order(links: Links, numbers: Set<Int>, listed: [Int]) -> Bool {
  (every number: Int { listed.has(number) == numbers.has(number) }) and every j in 0..listed.size {
    (every i in 0..=j { not links.has((listed[i], listed[j])) }) and every i in 0..j {
      listed[i] != listed[j]
        and (listed[i] < listed[j] or leads_to_later(links, listed[j], listed, i))
    }
  }
}

// The number couldn't have come at this position, since it leads to one that hadn't come by then.
pub spec fn leads_to_later(links: Links, number: Int, listed: [Int], position: Int) -> Bool {
  any k in 0..listed.size { position <= k and links.has((number, listed[k])) }
}

// Among some of the numbers, each leads on to another of them, and so for ever.
pub spec fn has_circle(links: Links, numbers: Set<Int>) -> Bool {
  any knot: Set<Int> {
    (any number in knot { numbers.has(number) })
      and numbers.has_all(knot)
      and is_endless(links, knot)
  }
}

pub spec fn is_endless(links: Links, knot: Set<Int>) -> Bool {
  every from in knot {
    any to in knot { links.has((from, to)) }
  }
}

// Finds a number's links without going through everyone's.
type Index { targets: Map<Int, List<Int>> }

fn Index.new(links: Links) -> Index {
  claim every from: Int {
    every to: Int { result.targets_of(from).has(to) == links.has((from, to)) }
  }

  var targets = Map<Int, List<Int>>()
  for (from, to) in links {
    invariant every a: Int {
      every b: Int {
        (targets.get(a) is some(listed) and listed.has(b))
          == (links.has((a, b)) and not _rest.has((a, b)))
      }
    }

    targets.get_or_insert(from, []).push(to)
  }

  Index { targets }
}

fn Index.targets_of(self, from: Int) -> [Int] {
  if @targets.get(from) is some(listed) { listed } else { [] }
}

fn Index.leads_into(self, from: Int, numbers: Set<Int>) -> Bool {
  claim result == any to in numbers { @targets_of(from).has(to) }

  @targets_of(from).any(to => numbers.has(to))
}

// ## What the proof of `in_order` needs

spec fn waits(links: Links, number: Int, left: Set<Int>) -> Bool {
  any other in left { links.has((number, other)) }
}

// The order is right so far, and nothing that's left should have come sooner.
spec fn is_begun(links: Links, numbers: Set<Int>, order: [Int], left: Set<Int>) -> Bool {
  numbers.has_all(left)
    and (every number: Int {
      order.has(number) == (numbers.has(number) and not left.has(number))
    })
    and (every i in 0..order.size { not waits(links, order[i], left) })
    and (every j in 0..order.size {
      every i in 0..=j { not links.has((order[i], order[j])) }
    })
    and (every j in 0..order.size {
      every i in 0..j {
        order[i] != order[j] and (order[i] < order[j] or leads_to_later(links, order[j], order, i))
      }
    })
    and (every number in left {
      every i in 0..order.size {
        order[i] < number or waits(links, number, left) or leads_to_later(links, number, order, i)
      }
    })
}

spec fn keeps_circles(links: Links, numbers: Set<Int>, left: Set<Int>) -> Bool {
  every knot: Set<Int> {
    if numbers.has_all(knot) and is_endless(links, knot) { left.has_all(knot) }
  }
}

proof fn goes_on(
  links: Links,
  numbers: Set<Int>,
  earlier: [Int],
  was_left: Set<Int>,
  next: Int,
  order: [Int],
  left: Set<Int>,
) {
  require is_begun(links, numbers, earlier, was_left)
  require was_left.has(next) and not waits(links, next, was_left)
  require every number in was_left { next <= number or waits(links, number, was_left) }
  require order == earlier + [next]
  require every number: Int {
    left.has(number) == (was_left.has(number) and number != next)
  }

  claim is_begun(links, numbers, order, left)

  prove order[earlier.size] == next
  prove every k in 0..earlier.size { order[k] == earlier[k] }
  prove every number in was_left {
    every i in 0..order.size {
      if links.has((number, next)) { leads_to_later(links, number, order, i) }
    }
  }

  prove every number: Int {
    every i in 0..earlier.size {
      if leads_to_later(links, number, earlier, i) { leads_to_later(links, number, order, i) }
    }
  }

  prove every number in left {
    if waits(links, number, was_left) { waits(links, number, left) or links.has((number, next)) }
  }
}
