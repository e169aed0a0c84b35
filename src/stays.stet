// Groups legs into stays. A stay is one connection's time in one cell, and has several legs if the
// cell changed the phone's number. A stay is known by its last leg.
import ./legs { LegId }

data Span { first: LegId, last: LegId }

pub type Stays {
  pub readonly changes: Map<LegId, LegId>,  // The leg with the new number, by the one with the old.
  spans: Map<LegId, Span>,                  // Only for the legs of stays that have several.
}
  claim are_whole(@spans, @changes)
  // Only changes that go round in a circle make no stay.
  claim every before, _ in @changes { @spans.has(before) or is_new(@changes, before) }

// Whether each stay goes from a number that replaced none to one that was never replaced, and takes
// in every change on the way.
spec fn are_whole(spans: Map<LegId, Span>, changes: Map<LegId, LegId>) -> Bool {
  (every before, after in changes { spans.get(before) == spans.get(after) })
    and every leg, span in spans {
      not is_new(changes, span.first)
        and not changes.has(span.last)
        and spans.get(span.first) == span
        and spans.get(span.last) == span
        and (leg == span.first or is_new(changes, leg))
        and (leg == span.last or changes.has(leg))
    }
}

pub spec fn is_new(changes: Map<LegId, LegId>, id: LegId) -> Bool {
  any _, after in changes { after == id }
}

pub fn Stays.new(take changes: Map<LegId, LegId>) -> Stays {
  proved require every a, x in changes {
    every b, y in changes { a == b or x != y }
  }

  claim result.changes == old changes

  new_legs = Set.of(changes.values())
  var spans = Map<LegId, Span>()
  for first, _ in changes {
    invariant every leg, _ in changes { is_new(changes, leg) or spans.has(leg) != _rest.has(leg) }

    if not new_legs.has(first) { add_stay(edit spans, changes, first) }
  }

  Stays { changes, spans }
}

fn add_stay(edit spans: Map<LegId, Span>, changes: Map<LegId, LegId>, first: LegId) {
  proved require every a, x in changes {
    every b, y in changes { a == b or x != y }
  }

  proved require are_whole(spans, changes) and not is_new(changes, first) and not spans.has(first)
  claim are_whole(spans, changes)
  claim every leg: LegId {
    is_new(changes, leg) or spans.has(leg) == (leg == first or (old spans).has(leg))
  }

  chain = follow(changes, first)
  span = Span { first, last: chain[chain.size - 1] }
  proof shares_a_span(spans, changes, chain)
  prove every leg in chain { not spans.has(leg) }
  prove every leg in chain { leg == first or is_new(changes, leg) }
  prove every leg in chain { leg == span.last or changes.has(leg) }
  prove every before, after in changes { chain.has(before) == chain.has(after) }
  for done, leg in chain {
    invariant every other: LegId {
      if chain[..done].has(other) {
        spans.get(other) == span
      } else {
        spans.get(other) == (old spans).get(other)
      }
    }

    spans[leg] = span
  }
}

spec fn is_chain(changes: Map<LegId, LegId>, chain: [LegId]) -> Bool {
  every i in 1..chain.size { changes.get(chain[i - 1]) == chain[i] }
}

proof fn shares_a_span(spans: Map<LegId, Span>, changes: Map<LegId, LegId>, chain: [LegId]) {
  require is_chain(changes, chain)
  require every before, after in changes { spans.get(before) == spans.get(after) }
  claim every leg in chain { spans.get(leg) == spans.get(chain[0]) }

  if chain.size > 1 { shares_a_span(spans, changes, chain[..chain.size - 1]) }
}

fn follow(changes: Map<LegId, LegId>, first: LegId) -> List<LegId> {
  claim result.size > 0 and result[0] == first and not changes.has(result[result.size - 1])
  claim is_chain(changes, result)

  var chain: List<LegId> = [first]
  while changes.get(chain[chain.size - 1]) is some(next) { chain.push(next) }
  chain
}

pub fn Stays.first(self, id: LegId) -> LegId {
  claim @last(result) == @last(id)
  claim every leg: LegId {
    if @last(leg) == id and not is_new(@changes, leg) { result == leg }
  }

  @spans.get(id)?.first else id
}

pub fn Stays.last(self, id: LegId) -> LegId {
  claim result == id or @changes.has(id)

  @spans.get(id)?.last else id
}

// The legs of the stay that ends in this one, from the first. If none does, it's just this one.
pub fn Stays.ending_in(self, id: LegId) -> List<LegId> {
  if @spans.get(id) is some(span) and span.last == id { follow(@changes, span.first) } else { [id] }
}
