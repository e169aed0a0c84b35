// The linked legs, and what they say about each attempt and each stay.
import ./attempts { Attempt, Request }
import ./legs { Leg, LegId, Legs }
import ./matching
import ./messages { Address, Cell, Message }
import ./reconnections { Reconnections }
import ./rules
import ./stays { Stays }
import ./windows { Windows }

pub type AttemptId = index of Evidence.attempts

pub type Evidence {
  pub readonly windows: Windows,
  pub readonly legs: Legs,
  pub readonly attempts: List<Attempt>,
  pub readonly reconnections: Reconnections,
  pub readonly stays: Stays,
  attempt_into: Map<LegId, AttemptId> = Map(),
  attempts_from: Map<LegId, List<AttemptId>> = Map(),  // By the stay's last leg.
  // Other cells' admits that have no request, by the last leg of each stay that they may mean.
  lone_admits: Map<LegId, List<Message>> = Map(),
}
  claim every attempt in @attempts { attempt.request?.leg != attempt.arrival }
  claim every attempt in @attempts {
    if attempt.arrival is some(leg) { attempts.is_arrival(@legs, leg) }
  }
  claim every id: LegId { @reconnections.accounts_for(@legs, id) }
  claim every dropped, next in @reconnections.next_leg {
    reconnections.may_continue(@legs, dropped, next, @windows.skew)
  }
  // A stay only goes on by a handover within its cell, from a number that was in use and that no
  // reconnection continues.
  claim every before, after in @stays.changes {
    is_renumbering(@legs, @reconnections, @attempts, before, after)
  }
  // The two indexes agree with the attempts.
  claim every leg, id in @attempt_into { Int(id) < @attempts.size and @attempts[id].arrival == leg }
  claim every id: AttemptId {
    if Int(id) < @attempts.size and @attempts[id].arrival is some(leg) {
      @attempt_into.get(leg) == id
    }
  }
  claim every index, attempt in @attempts { is_listed(@attempts_from, @stays, index, attempt) }
  claim every leg, ids in @attempts_from {
    every id in ids {
      Int(id) < @attempts.size
        and @attempts[id].request is some(request)
        and @stays.last(request.leg) == leg
    }
  }

spec fn is_renumbering(
  cut: Legs,
  linked: Reconnections,
  tried: [Attempt],
  before: LegId,
  after: LegId,
) -> Bool {
  Int(before) < cut.all.size
    and cut.all[before].messages.any(message => message.event.shows_phone())
    and not linked.next_leg.has(before)
    and any attempt in tried {
      attempt.arrival == after
        and attempt.request is some(request)
        and request.leg == before
        and request.target == request.messages[0].address.cell
    }
}

spec fn is_listed(
  attempts_from: Map<LegId, List<AttemptId>>,
  joined: Stays,
  index: Int,
  attempt: Attempt,
) -> Bool {
  request = attempt.request else return true
  attempts_from.get(joined.last(request.leg)) is some(ids) and any id in ids { Int(id) == index }
}

pub fn Evidence.new(take logged: List<Message>, windows: Windows) -> Evidence {
  claim result.windows == windows

  // Apart from repeats, each prepare, transfer and arrival in the logs is in exactly one attempt.
  claim legs.is_thinned(legs.messages_of(result.legs.all), old logged)
  claim every message: Message {
    result.attempts.sum(attempt => attempt.count_of(message))
      == attempts.times_sent(result.legs.all, message)
  }

  claim every id: LegId {
    result.attempts.count(attempt => attempt.arrival == id)
      == Int(attempts.is_arrival(result.legs, id))
  }

  cut = Legs(logged, windows.link)
  tried = attempts.find(cut, windows)
  linked = reconnections.link(cut, tried, windows)
  joined = Stays(number_changes(cut, tried, linked))
  lone_admits = lone_admits_by_source(cut, tried, joined, windows)

  // It starts with no attempts, since its claims don't allow any that aren't indexed.
  var evidence = Evidence {
    windows,
    legs: cut,
    attempts: [],
    reconnections: linked,
    stays: joined,
    lone_admits,
  }

  evidence.attempts = tried
  for id: AttemptId, attempt in evidence.attempts {
    if attempt.arrival is some(leg) { evidence.attempt_into[leg] = id }
    if attempt.request is some(request) {
      evidence.attempts_from.get_or_insert(evidence.stays.last(request.leg), []).push(id)
    }
  }

  evidence
}

// The handovers within one cell that the phone went through with, as the new leg by the old.
fn number_changes(cut: Legs, tried: [Attempt], linked: Reconnections) -> Map<LegId, LegId> {
  claim every before, after in result { is_renumbering(cut, linked, tried, before, after) }
  claim every a, x in result {
    every b, y in result { a == b or x != y }
  }

  changes = tried.filter_map(attempt => {
    (request, after) = (try attempt.request, try attempt.arrival)
    if not request.is_within_cell() { return none }

    has_moved = cut.all[after].first_seen() is not none or linked.next_leg.has(after)
    could_move =
      cut.all[request.leg].first_seen() is not none and not linked.next_leg.has(request.leg)
    if has_moved and could_move { (request.leg, after) } else { none }
  })

  Map.of_pairs(matching.one_to_one(changes))
}

fn lone_admits_by_source(
  cut: Legs,
  tried: [Attempt],
  joined: Stays,
  windows: Windows,
) -> Map<LegId, List<Message>> {
  var admits = Map<LegId, List<Message>>()
  for attempt in tried {
    if attempt.request is none and attempt.arrival is some(id) {
      first = cut.all[id].first()
      :admit(source) = first.event else continue
      if source.cell == first.address.cell { continue }
      slack = windows.slack(source.cell, first.address.cell)
      for holder in cut.holders_around(source, first.at, slack) {
        admits.get_or_insert(joined.last(holder), []).push(first)
      }
    }
  }

  admits
}

pub fn Evidence.leg(self, id: LegId) -> read Leg { @legs.all[id] }

// The attempts to move the phone during the stay that ends in this leg, even to a new number.
pub fn Evidence.departures(self, id: LegId) -> [AttemptId] { @attempts_from.get(id) else return [] }

// The lines that show the cell serving the phone during the stay that ends in this leg. A change of
// number that nothing came of is left out, as if it hadn't begun.
pub fn Evidence.sightings(self, id: LegId) -> List<Message> {
  var lines = @stays.ending_in(id)
    .flat_map(leg => @leg(leg).messages.filter(message => message.event.shows_phone()))
  while lines.last() is some(line) and line.offers_new_number() { _ = lines.pop() }
  lines
}

pub fn Evidence.is_heard_after(self, id: LegId, moment: Moment) -> Bool {
  legs.last_heard_in(@sightings(id)) is some(heard) and heard > moment
}

// The legs that were set aside as new numbers during the stay that ends in this leg.
pub fn Evidence.new_numbers(self, id: LegId) -> List<LegId> {
  claim every change in @attempts {
    if rules.is_within_cell(self, change)
        and rules.stay_left(self, change) == id
        and change.arrival is some(leg) {
      result.has(leg)
    }
  }

  @departures(id).filter_map(departure => {
    attempt = @attempts[departure]
    if @is_within_cell(attempt) { attempt.arrival } else { none }
  })
}

pub fn Evidence.source_address(self, attempt: Attempt) -> read Address? {
  claim result == rules.old_address(self, attempt)

  if attempt.request is some(request) { return request.first().address }
  :admit(source) = @leg(try attempt.arrival).first().event else return none
  source
}

pub fn Evidence.source(self, attempt: Attempt) -> Cell? {
  claim result == rules.old_cell(self, attempt)

  @source_address(attempt)?.cell
}

pub fn Evidence.target(self, attempt: Attempt) -> Cell {
  claim rules.new_cell(self, attempt) == result

  if attempt.request is some(request) { return request.target }
  @leg(attempt.arrival else panic("an attempt has at least one side")).address().cell
}

pub fn Evidence.is_within_cell(self, attempt: Attempt) -> Bool {
  claim result == rules.is_within_cell(self, attempt)

  @source(attempt) == @target(attempt)
}

pub fn Evidence.completion(self, attempt: Attempt) -> read Message? {
  claim result == rules.completion_of(self, attempt)

  @leg(try attempt.arrival).completion()
}

// Whether nothing says which phone had this leg.
pub fn Evidence.is_anonymous(self, id: LegId) -> Bool {
  not @leg(id).first().event.is_opening()
    and not (@attempt_into.get(id) is some(into) and @attempts[into].request is not none)
}

pub fn Evidence.reconnection(self, id: LegId) -> read Message? {
  @leg(try @reconnections.next_leg.get(id)).first()
}

// The line which shows that the phone had reached the target. Even if the target never saw it, the
// phone may have named the target as its last cell when it reconnected.
pub fn Evidence.reached(self, attempt: Attempt) -> read Message? {
  claim if attempt.arrival is some(there)
      and attempts.is_arrival(@legs, there)
      and @has_dropped(@stays.last(there)) {
    result is not none
  }

  id = try attempt.arrival
  @leg(id).first_seen() else @reconnection(id)
}

// Whether the phone left this leg by a handover, to another cell or to a new number.
pub fn Evidence.has_left(self, id: LegId) -> Bool {
  claim if @stays.last(id) != id { result } else if result { rules.was_handed_on(self, id) }

  if @stays.last(id) != id { return true }

  @departures(id).any(departure => {
    attempt = @attempts[departure]
    not @is_within_cell(attempt)
      and @reached(attempt) is some(line)
      and attempt.vacated_leg(@legs, line, @windows) is not none
  })
}

// Returns the handover that soon took the same phone back to this attempt's source, which makes a
// ping-pong.
pub fn Evidence.handover_back(self, attempt: Attempt) -> AttemptId? {
  claim (result is not none) == rules.was_handed_back(self, attempt)

  if @is_within_cell(attempt) { return none }

  arrived = try @completion(attempt)
  source = try @source(attempt)
  @departures(@stays.last(try attempt.arrival)).first_where(departure => {
    back = @attempts[departure]
    returned = @completion(back) else return false
    @target(back) == source and returned.at - arrived.at <= @windows.bounce
  })
}

// Whether a handover back to the source was soon begun, and may have taken this phone there.
pub fn Evidence.has_open_return(self, attempt: Attempt) -> Bool {
  (some(there), some(arrived)) = (attempt.arrival, @completion(attempt)?.at) else return false
  id = @stays.last(there)
  source = @source(attempt) else return false
  deadline = arrived + @windows.bounce

  // A transfer that wasn't logged may have been lost, unless the phone stayed or went elsewhere.
  may_have_gone = not @is_heard_after(id, deadline) and @departures(id).all(departure => {
    onward = @request(departure)
    onward.target == source or onward.is_within_cell() or @reached(@attempts[departure]) is none
  })

  was_requested = @departures(id).any(departure => {
    back = @request(departure)
    if back.target != source or @completion(@attempts[departure]) is not none { return false }

    sent = back.first_transfer()?.at
    is_open = back.ending() is none and (sent is not none or may_have_gone)
    (sent else back.first().at) <= deadline
      and (is_open or @reached(@attempts[departure]) is not none)
  })

  was_admitted = @lone_admits.get(id) is some(admits)
    and admits.any(admit => admit.address.cell == source and admit.at <= deadline)
  was_requested or (was_admitted and may_have_gone)
}

pub spec fn Evidence.has_dropped(self, id: LegId) -> Bool {
  if Int(id) >= @legs.all.size { return false }

  logged = @legs.all[id].messages
  was_used = logged[0].event is not :admit(_) or logged.any(message => message.event.shows_phone())
  @reconnections.next_leg.has(id) or (was_used and logged.any(message => message.event is :failure))
}

// Whether an admit with no request names the stay, or a new number that the phone may have taken.
pub fn Evidence.has_lone_admit(self, id: LegId) -> Bool {
  @lone_admits.has(id) or @new_numbers(id).any(number => @lone_admits.has(number))
}

pub fn Evidence.request(self, departure: AttemptId) -> read Request {
  @attempts[departure].request else panic("a departure comes from a request")
}

spec fn Evidence.began_stay(self, id: AttemptId, last: LegId) -> Bool {
  Int(id) < @attempts.size
    and rules.stay_entered(self, @attempts[id]) == last
    and not rules.is_within_cell(self, @attempts[id])
}

// The handover that began this leg's stay. If that only changed the number, the old one couldn't be
// linked, and nothing is known of how the stay began.
pub fn Evidence.handover_into(self, id: LegId) -> AttemptId? {
  claim if result is some(handover) { @began_stay(handover, @stays.last(id)) }
  claim every handover: AttemptId {
    if @began_stay(handover, id) { result == handover }
  }

  into = try @attempt_into.get(@stays.first(id))
  if @is_within_cell(@attempts[into]) { none } else { into }
}
