// Finds the handover attempts, by joining what the source logged with what the target logged.
import ./legs { Leg, LegId, Legs }
import ./matching
import ./messages { Cell, Event, Message }
import ./windows { Windows }

// The source's side of an attempt: its prepare, transfer, reject and cancel messages.
pub data Request { leg: LegId, target: Cell, messages: List<Message> } where messages.size > 0

pub fn Request.first(self) -> read Message { @messages[0] }

pub fn Request.transfer(self) -> read Message? {
  @messages.last_where(message => message.event is :transfer(_))
}

// The message that rejected or canceled it.
pub fn Request.ending(self) -> read Message? {
  @messages.first_where(message => message.event is :reject(_) | :cancel(_))
}

// Whether an event about the same target belongs to this request, or else starts another.
fn Request.accepts(self, event: Event) -> Bool {
  match event {
    :transfer(_) => @ending() is none and not (@transfer() is some(sent) and sent.event != event)
    // A reject and a cancel can cross, so a request may have one of each.
    :reject(_) | :cancel(_) => @messages.all(message => message.event != event)
    else => false
  }
}

// `arrival` is the target's leg. Either side may be missing from the logs.
pub data Attempt { request: Request?, arrival: LegId? }
  where request is not none or arrival is not none

// Returns the source's leg if this attempt is how the phone left it, given when the phone was known
// to have reached the target.
pub fn Attempt.vacated_leg(self, legs: Legs, reached: Moment, skew: Duration) -> LegId? {
  id = try @request?.leg
  if legs.all[id].last_seen() is some(seen) and seen.at > reached + skew { none } else { id }
}

// Each request is in one attempt, and so is each leg that began with a handover.
pub fn find(legs: Legs, limits: Windows) -> List<Attempt> {
  var requests = List<Request>(), arrivals = List<LegId>()
  for id: LegId, leg in legs.all {
    requests.append(requests_of(id, leg))
    if leg.first().event is :admit(_) | :complete { arrivals.push(id) }
  }

  var links = Map.of_pairs(matching.one_to_one(links_by_transfer(legs, requests, limits)))
  leftovers = unlinked(arrivals, links)
  for (index, id) in matching.one_to_one(links_by_admit(legs, requests, leftovers, limits)) {
    links[index] = id
  }

  var found = List<Attempt>()
  for index, request in take requests { found.push(Attempt { request, arrival: links.get(index) }) }
  for id in unlinked(arrivals, links) { found.push(Attempt { request: none, arrival: id }) }
  found
}

fn unlinked(arrivals: [LegId], links: Map<Int, LegId>) -> List<LegId> {
  linked = Set.of(links.values())
  arrivals.filter(id => not linked.has(id))
}

// A source may have requests open with several targets at once.
fn requests_of(id: LegId, leg: Leg) -> List<Request> {
  var requests = List<Request>(), latest = Map<Cell, Int>()
  for message in leg.messages {
    target = match message.event {
      :prepare(cell) | :reject(cell) | :cancel(cell) => cell
      :transfer(address) => address.cell
      else => continue
    }

    if latest.get(target) is some(index) and requests[index].accepts(message.event) {
      requests[index].messages.push(message)
    } else {
      latest[target] = requests.size
      requests.push(Request { leg: id, target, messages: [message] })
    }
  }

  requests
}

// Pairs each request, by its position, with every leg that its transfer could mean.
fn links_by_transfer(legs: Legs, requests: [Request], limits: Windows) -> List<(Int, LegId)> {
  var links = List<(Int, LegId)>()
  for index, request in requests {
    // A transfer may be repeated after the phone has arrived, so this takes the first.
    transfer = request.messages.first_where(message => message.event is :transfer(_)) else continue
    :transfer(target) = transfer.event else panic("it's a transfer")
    earliest = transfer.at - limits.skew
    latest = transfer.at + limits.link
    for id in legs.holders(target, earliest, latest) {
      first = legs.all[id].first()
      fits = match first.event {
        :admit(source) => {
          legs.holders_around(source, first.at, limits.skew).has(request.leg)
            and legs.holders_around(target, transfer.at, limits.skew).has(id)
            and not (legs.all[id].first_seen() is some(seen) and seen.at < earliest)
        }
        // With no admit to name the source, nobody else may have had the number in between.
        :complete => {
          earliest <= first.at <= latest and legs.holders(target, earliest, first.at) == [id]
        }
        else => false
      }

      if fits and id != request.leg { links.push((index, id)) }
    }
  }

  links
}

// Where no transfer was logged, pairs an admit with the nearest request of the leg that it names.
fn links_by_admit(
  legs: Legs,
  requests: [Request],
  arrivals: [LegId],
  limits: Windows,
) -> List<(Int, LegId)> {
  var waiting = Map<(LegId, Cell), List<Int>>()
  for index, request in requests {
    if request.messages.any(message => message.event is :transfer(_) | :reject(_)) { continue }
    waiting.get_or_insert((request.leg, request.target), []).push(index)
  }

  var links = List<(Int, LegId)>()
  for id in arrivals {
    admit = legs.all[id].first()
    :admit(source) = admit.event else continue
    [holder] = legs.holders_around(source, admit.at, limits.skew) else continue
    if holder == id { continue }
    sent = waiting.get((holder, admit.address.cell)) else continue
    start = sent.partition_point(index => requests[index].first().at < admit.at - limits.link)
    end = sent.partition_point(index => requests[index].first().at <= admit.at + limits.skew)
    nearest =
      sent[start..end].min_by(index => (requests[index].first().at - admit.at).abs()) else continue
    links.push((nearest, id))
  }

  links
}
