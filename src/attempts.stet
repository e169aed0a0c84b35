// Finds the handover attempts, by joining what the source logged with what the target logged.
import ./legs { Leg, LegId, Legs }
import ./matching
import ./messages { Cell, Event, Message }
import ./windows { Windows }

// The source's side of an attempt: its prepare, transfer, reject and cancel messages.
pub data Request { leg: LegId, target: Cell, messages: List<Message> } where messages.size > 0

pub fn Request.first(self) -> read Message { @messages[0] }

// Whether the cell asked itself, which only changes the phone's number.
pub fn Request.is_within_cell(self) -> Bool { @target == @first().address.cell }

// When the phone was told to move. The transfer may be repeated after the phone has gone.
pub fn Request.first_transfer(self) -> read Message? {
  @messages.first_where(message => message.event is :transfer(_))
}

pub fn Request.last_transfer(self) -> read Message? {
  @messages.last_where(message => message.event is :transfer(_))
}

// The message that rejected or canceled it.
pub fn Request.ending(self) -> read Message? {
  @messages.first_where(message => message.event is :reject(_) | :cancel(_))
}

// Whether an event about the same target belongs to this request, or else starts another.
fn Request.accepts(self, event: Event) -> Bool {
  match event {
    :transfer(_) => {
      last = @messages[@messages.size - 1].event
      last is :prepare(_) or last == event
    }
    // A reject and a cancel can cross, so a request may have one of each.
    :reject(_) | :cancel(_) => @messages.all(message => message.event != event)
    else => false
  }
}

// `arrival` is the target's leg. Either side may be missing from the logs.
pub data Attempt { request: Request?, arrival: LegId? }
  where request is not none or arrival is not none

// Returns the source's leg if this attempt is how the phone left it, given the line which shows
// that the phone had reached the target.
pub fn Attempt.vacated_leg(self, legs: Legs, reached: Message, windows: Windows) -> LegId? {
  id = try @request?.leg
  slack = windows.slack(legs.all[id].address().cell, reached.address.cell)
  if legs.all[id].last_heard is some(heard) and heard > reached.at + slack { none } else { id }
}

// Whether the leg began with a handover.
pub spec fn is_arrival(legs: Legs, id: LegId) -> Bool {
  Int(id) < legs.all.size and legs.all[id].messages[0].event is :admit(_) | :complete
}

// How many times the legs have this message, if it's one that a handover's source logs.
pub spec fn times_sent(all: [Leg], message: Message) -> Int {
  all.sum(leg => if is_from_source(message) { leg.messages.count_of(message) } else { 0 })
}

spec fn is_from_source(message: Message) -> Bool {
  message.event is :prepare(_) | :transfer(_) | :reject(_) | :cancel(_)
}

pub spec fn Request.has_one_start(self) -> Bool {
  every i in 1..@messages.size { @messages[i].event is not :prepare(_) }
}

pub spec fn Attempt.count_of(self, message: Message) -> Int {
  if @request is some(request) { request.messages.count_of(message) } else { 0 }
}

pub fn find(legs: Legs, windows: Windows) -> List<Attempt> {
  // Each prepare, transfer, reject and cancel is in exactly one attempt.
  claim every message: Message {
    result.sum(attempt => attempt.count_of(message)) == times_sent(legs.all, message)
  }

  // So is each leg that began with a handover, and no other leg is an attempt's arrival.
  claim every id: LegId {
    result.count(attempt => attempt.arrival == id) == Int(is_arrival(legs, id))
  }

  // Each prepare begins an attempt of its own.
  claim every attempt in result {
    if attempt.request is some(request) { request.has_one_start() }
  }

  // A leg isn't handed over to itself.
  claim every attempt in result { attempt.request?.leg != attempt.arrival }

  requests = all_requests(legs)
  arrivals = all_arrivals(legs)
  links = link_sides(legs, requests, arrivals, windows)

  var found = List<Attempt>()
  for index, request in take requests {
    invariant every id: LegId {
      found.count(attempt => attempt.arrival == id)
        == Int(any earlier in 0..index { links.get(earlier) == id })
    }

    found.push(Attempt { request, arrival: links.get(index) })
  }

  alone = unlinked(arrivals, links)
  for index, arrival in alone {
    invariant every id: LegId {
      found.count(attempt => attempt.arrival == id)
        == Int(links.values().has(id)) + alone[..index].count_of(id)
    }

    found.push(Attempt { request: none, arrival })
  }

  found
}

fn all_requests(legs: Legs) -> List<Request> {
  claim every message: Message {
    result.sum(request => request.messages.count_of(message)) == times_sent(legs.all, message)
  }

  claim every request in result { request.has_one_start() }

  var requests = List<Request>()
  for id: LegId, leg in legs.all { requests.append(requests_of(id, leg)) }
  requests
}

fn all_arrivals(legs: Legs) -> List<LegId> {
  claim every id: LegId { result.count_of(id) == Int(is_arrival(legs, id)) }

  var arrivals = List<LegId>()
  for id: LegId, leg in legs.all {
    if leg.first().event is :admit(_) | :complete { arrivals.push(id) }
  }

  arrivals
}

// Returns the arrival of each request that has one, by the request's position.
fn link_sides(
  legs: Legs,
  requests: [Request],
  arrivals: [LegId],
  windows: Windows,
) -> Map<Int, LegId> {
  proved require every id in arrivals { is_arrival(legs, id) }
  claim every index, id in result { can_link(legs, requests, index, id) }
  claim every index, id in result {
    every other, its in result { index == other or id != its }
  }

  var links = Map.of_pairs(matching.one_to_one(links_by_transfer(legs, requests, windows)))
  leftovers = unlinked(arrivals, links)
  by_admit = matching.one_to_one(links_by_admit(legs, requests, leftovers, windows))
  spec by_transfer = links
  prove every a, x in by_transfer {
    every b, y in by_transfer { a == b or x != y }
  }

  prove every link in by_admit { leftovers.has(link.1) }
  prove every link in by_admit {
    every _, id in by_transfer { id != link.1 }
  }

  for (index, id) in by_admit {
    invariant every key, value in links {
      by_transfer.get(key) == value or by_admit.has((key, value))
    }

    links[index] = id
  }

  links
}

spec fn can_link(legs: Legs, requests: [Request], index: Int, id: LegId) -> Bool {
  0 <= index < requests.size and is_arrival(legs, id) and requests[index].leg != id
}

fn unlinked(arrivals: [LegId], links: Map<Int, LegId>) -> List<LegId> {
  claim every id: LegId {
    result.count_of(id) == if links.values().has(id) { 0 } else { arrivals.count_of(id) }
  }

  linked = Set.of(links.values())
  arrivals.filter(id => not linked.has(id))
}

// A source may have requests open with several targets at once.
fn requests_of(id: LegId, leg: Leg) -> List<Request> {
  claim every message: Message {
    result.sum(request => request.messages.count_of(message))
      == if is_from_source(message) { leg.messages.count_of(message) } else { 0 }
  }

  claim every request in result { request.has_one_start() }

  var requests = List<Request>(), latest = Map<Cell, Int>()
  for message in leg.messages {
    target = match message.event {
      :prepare(cell) | :reject(cell) | :cancel(cell) => cell
      :transfer(address) => address.cell
      else => continue
    }

    if latest.get(target) is some(index) and requests[index].accepts(message.event) {
      requests[index].messages.push(message)
    } else {
      latest[target] = requests.size
      requests.push(Request { leg: id, target, messages: [message] })
    }
  }

  requests
}

// Pairs each request, by its position, with every leg that its transfer could mean.
fn links_by_transfer(legs: Legs, requests: [Request], windows: Windows) -> List<(Int, LegId)> {
  claim every link in result { can_link(legs, requests, link.0, link.1) }

  var links = List<(Int, LegId)>()
  for index, request in requests {
    transfer = request.first_transfer() else continue
    :transfer(target) = transfer.event else panic("it's a transfer")
    slack = windows.slack(transfer.address.cell, target.cell)
    earliest = transfer.at - slack
    latest = transfer.at + windows.link
    for id in legs.holders(target, earliest, latest) {
      first = legs.all[id].first()
      fits = match first.event {
        :admit(source) => {
          legs.holders_around(source, first.at, slack).has(request.leg)
            and legs.holders_around(target, transfer.at, slack).has(id)
            and not (legs.all[id].first_seen() is some(seen) and seen.at < earliest)
        }
        // With no admit to name the source, nobody else may have had the number in between.
        :complete => {
          earliest <= first.at <= latest and legs.holders(target, earliest, first.at) == [id]
        }
        else => false
      }

      if fits and id != request.leg { links.push((index, id)) }
    }
  }

  links
}

// Where no transfer was logged, pairs an admit with the nearest request of the leg that it names.
fn links_by_admit(
  legs: Legs,
  requests: [Request],
  arrivals: [LegId],
  windows: Windows,
) -> List<(Int, LegId)> {
  proved require every id in arrivals { is_arrival(legs, id) }
  claim every link in result { can_link(legs, requests, link.0, link.1) }
  claim every link in result { arrivals.has(link.1) }

  var waiting = Map<(LegId, Cell), List<Int>>()
  for index, request in requests {
    invariant every key, sent in waiting {
      every at in sent { 0 <= at < requests.size and requests[at].leg == key.0 }
    }

    if request.messages.any(message => message.event is :transfer(_) | :reject(_)) { continue }
    waiting.get_or_insert((request.leg, request.target), []).push(index)
  }

  var links = List<(Int, LegId)>()
  for id in arrivals {
    admit = legs.all[id].first()
    :admit(source) = admit.event else continue
    slack = windows.slack(source.cell, admit.address.cell)
    [holder] = legs.holders_around(source, admit.at, slack) else continue
    if holder == id { continue }
    sent = waiting.get((holder, admit.address.cell)) else continue
    start = sent.partition_point(index => requests[index].first().at < admit.at - windows.link)
    end = sent.partition_point(index => requests[index].first().at <= admit.at + slack)
    nearest =
      sent[start..end].min_by(index => (requests[index].first().at - admit.at).abs()) else continue
    links.push((nearest, id))
  }

  links
}
