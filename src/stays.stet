// Groups legs into stays. A stay is one connection's time in one cell, and has several legs if the
// cell changed the phone's number. A stay is known by its last leg.
import ./legs { LegId }

data Span { first: LegId, last: LegId }

pub type Stays {
  pub readonly changes: Map<LegId, LegId>,  // The leg with the new number, by the one with the old.
  spans: Map<LegId, Span>,                  // Only for the legs of stays that have several.
}
  // A stay goes from a number that replaced none to one that was never replaced.
  claim every leg, span in @spans {
    not is_new(@changes, span.first)
      and not @changes.has(span.last)
      and @spans.get(span.first) == span
      and @spans.get(span.last) == span
      and (leg == span.first or is_new(@changes, leg))
      and (leg == span.last or @changes.has(leg))
  }
  // It takes in every change on the way. Changes that only go round in a circle make no stay.
  claim every before, after in @changes {
    @spans.get(before) == @spans.get(after) and (@spans.has(before) or is_new(@changes, before))
  }

pub spec fn is_new(changes: Map<LegId, LegId>, id: LegId) -> Bool {
  any _, after in changes { after == id }
}

pub fn Stays.new(take changes: Map<LegId, LegId>) -> Stays {
  proved require every a, x in changes {
    every b, y in changes { a == b or x != y }
  }

  claim result.changes == old changes

  new_legs = Set.of(changes.values())
  var spans = Map<LegId, Span>()
  for first, _ in changes {
    if new_legs.has(first) { continue }
    chain = follow(changes, first)
    for leg in chain { spans[leg] = Span { first, last: chain[chain.size - 1] } }
  }

  Stays { changes, spans }
}

fn follow(changes: Map<LegId, LegId>, first: LegId) -> List<LegId> {
  var chain: List<LegId> = [first]
  while changes.get(chain[chain.size - 1]) is some(next) { chain.push(next) }
  chain
}

pub fn Stays.first(self, id: LegId) -> LegId { @spans.get(id)?.first else id }
pub fn Stays.last(self, id: LegId) -> LegId { @spans.get(id)?.last else id }

// The legs of the stay that ends in this one, from the first. If none does, it's just this one.
pub fn Stays.ending_in(self, id: LegId) -> List<LegId> {
  if @spans.get(id) is some(span) and span.last == id { follow(@changes, span.first) } else { [id] }
}
