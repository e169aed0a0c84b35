// Finds each drop in the evidence, gathers the facts that drops.stet judges it by, and picks the
// attempt that the verdict blames.
import ./attempts { Attempt, Request }
import ./drops { Arrival, Drop, Verdict }
import ./evidence { AttemptId, Evidence }
import ./last_word
import ./legs { LegId }
import ./messages { Cell, Message }
import ./outcomes { Outcome }
import ./rules
import ./timing { DropTime, Reading }

// A drop that has been judged.
pub data Incident {
  drop: Drop,
  outcome: Outcome,
  blamed: AttemptId?,
  under_way: Set<AttemptId>,  // The attempts to move the phone that hadn't ended yet.
  messages: List<Message>,    // The failure and the reconnection.
}

// By the leg that dropped.
pub type Incidents = Map<LegId, Incident>

pub fn judge_drops(facts: Evidence) -> Incidents {
  claim are_the_drops(result, facts)
  claim every id, incident in result { Incident.of(facts, id) == incident }

  var incidents = Incidents()
  for id: LegId, _ in facts.legs.all {
    if Incident.of(facts, id) is some(incident) { incidents[id] = incident }
  }

  incidents
}

// Returns the leg whose drop is blamed on this attempt.
pub fn blaming(facts: Evidence, incidents: Incidents, id: AttemptId) -> LegId? {
  attempt = facts.attempts[id]
  if attempt.arrival is some(there) {
    target = facts.stays.last(there)
    if incidents.get(target)?.blamed == id { return target }
  }

  source = facts.stays.last(try attempt.request?.leg)
  if incidents.get(source)?.blamed == id { source } else { none }
}

// Returns the drop that ended this leg, if one did.
pub fn Incident.of(facts: Evidence, id: LegId) -> Incident? {
  // Each failure of a leg that was used is a drop, and so is each reconnection that's linked.
  claim (result is not none) == facts.has_dropped(id)

  // A drop is only blamed on the handover into its cell, or on one out of it. It can't be one out
  // of it if the phone dropped in that one's target.
  claim if result?.blamed is some(blamed) { may_blame(facts, id, blamed) }

  // Its outcome is the verdict on its facts, unless the phone had already left.
  claim if result is some(incident) and not facts.has_left(id) {
    incident.outcome == drops.judge(incident.drop, facts.windows.early).outcome
  }

  // And it's blamed on the handover that the verdict says.
  claim if result is some(incident) and not facts.has_left(id) {
    match drops.judge(incident.drop, facts.windows.early).blame {
      :arrival =>
        incident.blamed is some(into) and rules.stay_entered(facts, facts.attempts[into]) == id
      :transfer =>
        incident.blamed is some(out) and is_request(facts, out, id, incident.drop.leaving_for)
      :neither => incident.blamed is none
        or (incident.outcome is :too_late
          and incident.blamed is some(out)
          and is_request(facts, out, id, incident.drop.reconnected_in))
    }
  }

  claim if result is some(incident) and facts.has_left(id) { incident.outcome is :unknown(_) }

  claim if result is some(incident) { fits_logs(facts, id, incident) }

  signs = signs_of_drop(facts, id)
  first_sign = try signs.min_by(message => message.at)
  sightings = facts.sightings(id)
  time = DropTime(facts.leg(id), first_sign, facts.reconnection(id), sightings, facts.windows)
  candidates = Candidates(facts, id, time.latest, sightings)
  drop = describe(facts, id, time, sightings, candidates)
  verdict = verdict_on(facts, id, drop)
  blamed = candidates.blamed(facts, drop, verdict)
  under_way = Set.of(under_way_at(facts, id, time.latest))
  Incident { drop, outcome: verdict.outcome, blamed, under_way, messages: signs }
}

// The leg's failure and its reconnection. There's neither unless it dropped.
fn signs_of_drop(facts: Evidence, id: LegId) -> List<Message> {
  leg = facts.leg(id)
  reconnection = facts.reconnection(id)

  // A target that gives up waiting for a phone had no connection to drop.
  was_never_used = leg.first().event is :admit(_) and leg.first_seen() is none
  if was_never_used and reconnection is none { return [] }

  var signs = List<Message>()
  if leg.failure() is some(failure) { signs.push(failure) }
  if reconnection is some(message) { signs.push(message) }
  signs
}

// The attempts that a drop could be blamed on.
data Candidates {
  into: AttemptId?,          // The handover that began the stay.
  leaving: List<AttemptId>,  // Those to other cells that hadn't ended, from the earliest.
  transferring: AttemptId?,  // The one of those whose transfer the phone was following.
}

fn Candidates.new(facts: Evidence, id: LegId, time: Reading, sightings: [Message]) -> Candidates {
  leaving = leaving_at(facts, id, time)
  followed = last_word.followed_transfer(sightings)
  transferring = leaving.last_where(departure => {
    facts.request(departure).last_transfer() is some(transfer) and followed == transfer
  })

  Candidates { into: facts.handover_into(id), leaving, transferring }
}

fn describe(
  facts: Evidence,
  id: LegId,
  time: DropTime,
  sightings: [Message],
  candidates: Candidates,
) -> Drop {
  Drop {
    cell: facts.leg(id).address().cell,
    time,
    reconnected_in: facts.reconnection(id)?.address.cell,
    arrival: candidates.into.map(handover => arrival_by(facts, facts.attempts[handover])),
    began_here: facts.leg(facts.stays.first(id)).first().event is :connect | :reconnect(_),
    first_seen: sightings.first()?.at,
    leaving_for: candidates.transferring.map(departure => facts.target(facts.attempts[departure])),
    may_be_leaving: facts.has_lone_admit(id) or not leaving_at(facts, id, time.earliest).is_empty(),
  }
}

fn verdict_on(facts: Evidence, id: LegId, drop: Drop) -> Verdict {
  if facts.has_left(id) {
    return Verdict { blame: :neither, outcome: :unknown(:already_left) }
  }

  drops.judge(drop, facts.windows.early)
}

fn Candidates.blamed(self, facts: Evidence, drop: Drop, verdict: Verdict) -> AttemptId? {
  match verdict.blame {
    :arrival => @into
    :transfer => @transferring
    // If the right cell was already being prepared, that attempt is the one that came too late.
    :neither if verdict.outcome is :too_late =>
      @leaving.last_where(departure => drop.reconnected_in == facts.request(departure).target)
    :neither => none
  }
}

// Those of them that were to another cell, from the earliest.
fn leaving_at(facts: Evidence, id: LegId, time: Reading) -> List<AttemptId> {
  claim every departure in result { may_blame(facts, id, departure) }
  claim every departure in result { rules.stay_left(facts, facts.attempts[departure]) == id }

  under_way_at(facts, id, time)
    .filter(departure => not facts.is_within_cell(facts.attempts[departure]))
    .sorted_by(departure => facts.request(departure).first().at)
}

// The stay's departures that hadn't ended at that time.
fn under_way_at(facts: Evidence, id: LegId, time: Reading) -> List<AttemptId> {
  claim every departure in result {
    Int(departure) < facts.attempts.size
      and rules.stay_left(facts, facts.attempts[departure]) == id
      and not (rules.stay_entered(facts, facts.attempts[departure]) is some(there)
        and facts.has_dropped(there))
  }

  facts.departures(id).filter(departure => {
    facts.reached(facts.attempts[departure]) is none
      and is_under_way(facts.request(departure), time, facts.windows.link)
  })
}

// A source cancels its request once it learns of the drop, so only an earlier cancel counts.
fn is_under_way(request: Request, time: Reading, link: Duration) -> Bool {
  if request.ending() is some(ending)
      and (ending.event is :reject(_) or not time.may_precede(ending)) {
    return false
  }

  time.at - (request.last_transfer()?.at else request.first().at) <= link
}

fn arrival_by(facts: Evidence, attempt: Attempt) -> Arrival {
  leg = facts.leg(attempt.arrival else panic("a stay's handover has an arrival"))
  Arrival { from: facts.source(attempt), at: facts.completion(attempt)?.at else leg.first().at }
}

// Whether these are all the drops, each with a verdict that fits the evidence.
pub spec fn are_the_drops(incidents: Incidents, facts: Evidence) -> Bool {
  (every id: LegId { incidents.has(id) == facts.has_dropped(id) })
    and every id, incident in incidents {
      fits_logs(facts, id, incident)
        and if incident.blamed is some(blamed) { may_blame(facts, id, blamed) }
    }
}

spec fn may_blame(facts: Evidence, dropped: LegId, id: AttemptId) -> Bool {
  if Int(id) >= facts.attempts.size { return false }

  attempt = facts.attempts[id]
  entered = rules.stay_entered(facts, attempt)
  has_dropped_there = entered is some(there) and facts.has_dropped(there)
  not rules.is_within_cell(facts, attempt)
    and (entered == dropped
      or (rules.stay_left(facts, attempt) == dropped and not has_dropped_there))
}

spec fn is_request(facts: Evidence, id: AttemptId, from: LegId, to: Cell?) -> Bool {
  facts.attempts.get(Int(id))?.request is some(request)
    and facts.stays.last(request.leg) == from
    and to == request.target
}

// What the leg's own messages settle about its drop.
spec fn fits_logs(facts: Evidence, dropped: LegId, incident: Incident) -> Bool {
  incident.drop.reconnected_in == rules.reconnection_of(facts, dropped)?.address.cell
    and (incident.drop.reconnected_in is not none or incident.outcome is :unknown(_))
    and incident.outcome is :too_early | :too_late | :wrong_cell | :same_cell | :unknown(_)
    and every id: AttemptId {
      if Int(id) < facts.attempts.size
          and rules.stay_entered(facts, facts.attempts[id]) == dropped {
        fits_arrival(facts, dropped, id, incident)
      }
    }
}

pub spec fn fits_arrival(
  facts: Evidence,
  dropped: LegId,
  id: AttemptId,
  incident: Incident,
) -> Bool {
  attempt = facts.attempts.get(Int(id)) else return true
  if rules.cell_after_quick_drop(facts, attempt) is none { return true }
  if rules.must_be_too_early(facts, attempt) {
    return incident.blamed == id and incident.outcome is :too_early
  }

  is_excused = rules.has_transfer(facts, dropped) and not rules.is_quick_return(facts, attempt)
  rules.completed_at(facts, attempt) is some(arrived)
    and rules.is_within(facts.windows.early, arrived, incident.drop.time.latest.at)
    and (incident.blamed == id or incident.outcome is :unknown(_) or is_excused)
}
