// Links the logs' lines into legs, attempts, reconnections and stays, and indexes them.
part questions

import ./attempts { Attempt, Request }
import ./last_word
import ./legs { Leg, LegId, Legs }
import ./link_rules
import ./matching
import ./messages { Address, Cell, Message }
import ./reconnections { Reconnections }
import ./rules
import ./stays { Stays }
import ./windows { Windows }

pub type AttemptId = index of Evidence.attempts

pub type Evidence {
  pub readonly windows: Windows,
  pub readonly legs: Legs,
  pub readonly attempts: List<Attempt>,
  pub readonly reconnections: Reconnections,
  pub readonly stays: Stays,
  attempt_into: Map<LegId, AttemptId> = Map(),
  attempts_from: Map<LegId, List<AttemptId>> = Map(),  // By the stay's last leg.
  // Other cells' admits that have no request, by the last leg of each stay that they may mean.
  lone_admits: Map<LegId, List<Message>> = Map(),
}
  claim every attempt in @attempts { attempt.request?.leg != attempt.arrival }
  claim every attempt in @attempts {
    if attempt.arrival is some(leg) { attempts.is_arrival(@legs, leg) }
  }
  claim every id: LegId { @reconnections.accounts_for(@legs, id) }
  claim every dropped, next in @reconnections.next_leg {
    link_rules.may_continue(@legs, dropped, next, @windows.skew)
  }
  // A stay only goes on by a handover within its cell, from a number that was in use and that no
  // reconnection continues.
  claim every before, after in @stays.changes {
    is_renumbering(@legs, @reconnections, @attempts, before, after)
  }
  // The two indexes agree with the attempts.
  claim every leg, id in @attempt_into { Int(id) < @attempts.size and @attempts[id].arrival == leg }
  claim every id: AttemptId {
    if Int(id) < @attempts.size and @attempts[id].arrival is some(leg) {
      @attempt_into.get(leg) == id
    }
  }
  claim every index, attempt in @attempts { is_listed(@attempts_from, @stays, index, attempt) }
  claim every leg, ids in @attempts_from {
    every id in ids {
      Int(id) < @attempts.size
        and @attempts[id].request is some(request)
        and @stays.last(request.leg) == leg
    }
  }

spec fn is_renumbering(
  cut: Legs,
  linked: Reconnections,
  tried: [Attempt],
  before: LegId,
  after: LegId,
) -> Bool {
  Int(before) < cut.all.size
    and cut.all[before].messages.any(message => message.event.shows_phone())
    and not linked.next_leg.has(before)
    and any attempt in tried {
      attempt.arrival == after
        and attempt.request is some(request)
        and request.leg == before
        and request.target == request.messages[0].address.cell
    }
}

spec fn is_listed(
  attempts_from: Map<LegId, List<AttemptId>>,
  joined: Stays,
  index: Int,
  attempt: Attempt,
) -> Bool {
  request = attempt.request else return true
  attempts_from.get(joined.last(request.leg)) is some(ids) and any id in ids { Int(id) == index }
}

pub fn Evidence.new(take logged: List<Message>, windows: Windows) -> Evidence {
  claim result.windows == windows

  // Apart from repeats, each prepare, transfer and arrival in the logs is in exactly one attempt.
  claim legs.is_thinned(legs.messages_of(result.legs.all), old logged)
  claim every message: Message {
    result.attempts.sum(attempt => attempt.count_of(message))
      == attempts.times_sent(result.legs.all, message)
  }

  claim every id: LegId {
    result.attempts.count(attempt => attempt.arrival == id)
      == Int(attempts.is_arrival(result.legs, id))
  }

  cut = Legs(logged, windows.link)
  tried = attempts.find(cut, windows)
  linked = reconnections.link(cut, tried, windows)
  joined = Stays(number_changes(cut, tried, linked))
  lone_admits = lone_admits_by_source(cut, tried, joined, windows)

  // It starts with no attempts, since its claims don't allow any that aren't indexed.
  var evidence = Evidence {
    windows,
    legs: cut,
    attempts: [],
    reconnections: linked,
    stays: joined,
    lone_admits,
  }

  evidence.attempts = tried
  for id: AttemptId, attempt in evidence.attempts {
    if attempt.arrival is some(leg) { evidence.attempt_into[leg] = id }
    if attempt.request is some(request) {
      evidence.attempts_from.get_or_insert(evidence.stays.last(request.leg), []).push(id)
    }
  }

  evidence
}

// The handovers within one cell that the phone went through with, as the new leg by the old.
fn number_changes(cut: Legs, tried: [Attempt], linked: Reconnections) -> Map<LegId, LegId> {
  claim every before, after in result { is_renumbering(cut, linked, tried, before, after) }
  claim every a, x in result {
    every b, y in result { a == b or x != y }
  }

  changes = tried.filter_map(attempt => {
    (request, after) = (try attempt.request, try attempt.arrival)
    if not request.is_within_cell() { return none }

    has_moved = cut.all[after].first_seen() is not none or linked.next_leg.has(after)
    could_move =
      cut.all[request.leg].first_seen() is not none and not linked.next_leg.has(request.leg)
    if has_moved and could_move { (request.leg, after) } else { none }
  })

  Map.of_pairs(matching.one_to_one(changes))
}

fn lone_admits_by_source(
  cut: Legs,
  tried: [Attempt],
  joined: Stays,
  windows: Windows,
) -> Map<LegId, List<Message>> {
  var admits = Map<LegId, List<Message>>()
  for attempt in tried {
    if attempt.request is none and attempt.arrival is some(id) {
      first = cut.all[id].first()
      :admit(source) = first.event else continue
      if source.cell == first.address.cell { continue }
      slack = windows.slack(source.cell, first.address.cell)
      for holder in cut.holders_around(source, first.at, slack) {
        admits.get_or_insert(joined.last(holder), []).push(first)
      }
    }
  }

  admits
}
