// Keeps the links that have no rival at either end. A guess could join two phones, while a link
// that's left out only leaves an outcome unknown.
pub fn one_to_one<A: Key + Plain, B: Key + Plain>(links: [(A, B)]) -> List<(A, B)> {
  claim result == links.filter(link => {
    links.count(other => other.0 == link.0) == 1 and links.count(other => other.1 == link.1) == 1
  })

  claim every link in result { links.has(link) }
  claim every link in result {
    every other in result { (link.0 == other.0) == (link.1 == other.1) }
  }

  var lefts = Map<A, Int>(), rights = Map<B, Int>()
  for at, link in links {
    invariant every left: A {
      (lefts.get(left) else 0) == links[..at].count(other => other.0 == left)
    }

    invariant every right: B {
      (rights.get(right) else 0) == links[..at].count(other => other.1 == right)
    }

    lefts.increment(link.0)
    rights.increment(link.1)
  }

  links.filter(link => lefts.get(link.0) == 1 and rights.get(link.1) == 1)
}

expect one_to_one([(1, 1), (1, 2), (2, 3), (3, 4), (4, 4)]) == [(2, 3)]
