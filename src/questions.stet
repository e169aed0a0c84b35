// What the evidence says about an attempt, and then about a leg or a stay. Nothing is judged here.
part of evidence

pub fn Evidence.request(self, departure: AttemptId) -> read Request {
  @attempts[departure].request else panic("a departure comes from a request")
}

pub fn Evidence.source_address(self, attempt: Attempt) -> read Address? {
  claim result == rules.old_address(self, attempt)

  if attempt.request is some(request) { return request.first().address }
  :admit(source) = @leg(try attempt.arrival).first().event else return none
  source
}

pub fn Evidence.source(self, attempt: Attempt) -> Cell? {
  claim result == rules.old_cell(self, attempt)

  @source_address(attempt)?.cell
}

pub fn Evidence.target(self, attempt: Attempt) -> Cell {
  claim rules.new_cell(self, attempt) == result

  if attempt.request is some(request) { return request.target }
  @leg(attempt.arrival else panic("an attempt has at least one side")).address().cell
}

pub fn Evidence.is_within_cell(self, attempt: Attempt) -> Bool {
  claim result == rules.is_within_cell(self, attempt)

  @source(attempt) == @target(attempt)
}

pub fn Evidence.completion(self, attempt: Attempt) -> read Message? {
  claim result == rules.completion_of(self, attempt)

  @leg(try attempt.arrival).completion()
}

// The line which shows that the phone had reached the target. Even if the target never saw it, the
// phone may have named the target as its last cell when it reconnected.
pub fn Evidence.reached(self, attempt: Attempt) -> read Message? {
  claim if attempt.arrival is some(there)
      and attempts.is_arrival(@legs, there)
      and @has_dropped(@stays.last(there)) {
    result is not none
  }

  id = try attempt.arrival
  @leg(id).first_seen() else @reconnection(id)
}

// Returns the handover that soon took the same phone back to this attempt's source, which makes a
// ping-pong.
pub fn Evidence.handover_back(self, attempt: Attempt) -> AttemptId? {
  claim (result is not none) == rules.was_handed_back(self, attempt)

  if @is_within_cell(attempt) { return none }

  arrived = try @completion(attempt)
  source = try @source(attempt)
  @departures(@stays.last(try attempt.arrival)).first_where(departure => {
    back = @attempts[departure]
    returned = @completion(back) else return false
    @target(back) == source and returned.at - arrived.at <= @windows.bounce
  })
}

// Whether a handover back to the source was soon begun, and may have taken this phone there.
pub fn Evidence.has_open_return(self, attempt: Attempt) -> Bool {
  (some(there), some(arrived)) = (attempt.arrival, @completion(attempt)?.at) else return false
  id = @stays.last(there)
  source = @source(attempt) else return false
  deadline = arrived + @windows.bounce

  // A transfer that wasn't logged may have been lost, unless the phone stayed or went elsewhere.
  may_have_gone = not @is_heard_after(id, deadline) and @departures(id).all(departure => {
    onward = @request(departure)
    onward.target == source or onward.is_within_cell() or @reached(@attempts[departure]) is none
  })

  was_requested = @departures(id).any(departure => {
    back = @request(departure)
    if back.target != source or @completion(@attempts[departure]) is not none { return false }

    sent = back.first_transfer()?.at
    is_open = back.ending() is none and (sent is not none or may_have_gone)
    (sent else back.first().at) <= deadline
      and (is_open or @reached(@attempts[departure]) is not none)
  })

  was_admitted = @lone_admits.get(id) is some(admits)
    and admits.any(admit => admit.address.cell == source and admit.at <= deadline)
  was_requested or (was_admitted and may_have_gone)
}

pub fn Evidence.leg(self, id: LegId) -> read Leg { @legs.all[id] }

pub fn Evidence.reconnection(self, id: LegId) -> read Message? {
  @leg(try @reconnections.next_leg.get(id)).first()
}

// Whether a reconnection that couldn't be linked gave this number, from the line `from` to `until`.
pub fn Evidence.has_stray(self, number: Address, from: Message, until: Moment) -> Bool {
  @reconnections.strays.any_names(number, from, until, @windows)
}

// Whether nothing says which phone had this leg.
pub fn Evidence.is_anonymous(self, id: LegId) -> Bool {
  not @leg(id).first().event.is_opening()
    and not (@attempt_into.get(id) is some(into) and @attempts[into].request is not none)
}

pub spec fn Evidence.has_dropped(self, id: LegId) -> Bool {
  if Int(id) >= @legs.all.size { return false }

  logged = @legs.all[id].messages
  was_used = logged[0].event is not :admit(_) or logged.any(message => message.event.shows_phone())
  @reconnections.next_leg.has(id) or (was_used and logged.any(message => message.event is :failure))
}

// Whether the phone left this leg by a handover, to another cell or to a new number.
pub fn Evidence.has_left(self, id: LegId) -> Bool {
  claim if @stays.last(id) != id { result } else if result { rules.was_handed_on(self, id) }

  if @stays.last(id) != id { return true }

  @departures(id).any(departure => {
    attempt = @attempts[departure]
    not @is_within_cell(attempt)
      and @reached(attempt) is some(line)
      and attempt.vacated_leg(@legs, line, @windows) is not none
  })
}

// The handover that began this leg's stay. If that only changed the number, the old one couldn't be
// linked, and nothing is known of how the stay began.
pub fn Evidence.handover_into(self, id: LegId) -> AttemptId? {
  claim if result is some(handover) { @began_stay(handover, @stays.last(id)) }
  claim every handover: AttemptId {
    if @began_stay(handover, id) { result == handover }
  }

  into = try @attempt_into.get(@stays.first(id))
  if @is_within_cell(@attempts[into]) { none } else { into }
}

spec fn Evidence.began_stay(self, id: AttemptId, last: LegId) -> Bool {
  Int(id) < @attempts.size
    and rules.stay_entered(self, @attempts[id]) == last
    and not rules.is_within_cell(self, @attempts[id])
}

// The attempts to move the phone during the stay that ends in this leg, even to a new number.
pub fn Evidence.departures(self, id: LegId) -> [AttemptId] { @attempts_from.get(id) else return [] }

// The legs that were set aside as new numbers during the stay that ends in this leg.
pub fn Evidence.new_numbers(self, id: LegId) -> List<LegId> {
  claim every change in @attempts {
    if rules.is_within_cell(self, change)
        and rules.stay_left(self, change) == id
        and change.arrival is some(leg) {
      result.has(leg)
    }
  }

  @departures(id).filter_map(departure => {
    attempt = @attempts[departure]
    if @is_within_cell(attempt) { attempt.arrival } else { none }
  })
}

// Whether an admit with no request names the stay, or a new number that the phone may have taken.
pub fn Evidence.has_lone_admit(self, id: LegId) -> Bool {
  @lone_admits.has(id) or @new_numbers(id).any(number => @lone_admits.has(number))
}

// The lines that show the cell serving the phone during the stay that ends in this leg. A change of
// number that nothing came of is left out, as if it hadn't begun.
pub fn Evidence.sightings(self, id: LegId) -> List<Message> {
  var lines = @stays.ending_in(id)
    .flat_map(leg => @leg(leg).messages.filter(message => message.event.shows_phone()))
  while lines.last() is some(line) and line.offers_new_number() { _ = lines.pop() }
  lines
}

pub fn Evidence.is_heard_after(self, id: LegId, moment: Moment) -> Bool {
  last_word.last_heard_in(@sightings(id)) is some(heard) and heard > moment
}
