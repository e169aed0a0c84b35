// Assembles the episodes. An episode is a handover attempt with the drop that's blamed on it, if
// any, or else a drop that's blamed on no attempt.
import ./attempts { Attempt }
import ./evidence { AttemptId, Evidence }
import ./handovers
import ./incidents { Incident, Incidents, are_the_drops, blaming, judge_drops }
import ./legs { LegId }
import ./messages { Cell, Event, Message }
import ./outcomes { Outcome }
import ./rules
import ./strays { Stray }

// For a drop with no attempt, `from` is where the phone dropped and `to` is where it reconnected.
pub data Episode {
  attempt: AttemptId?,
  dropped: LegId?,  // The leg whose drop is counted here.
  from: Cell?,
  to: Cell?,
  reconnected_in: Cell?,
  outcome: Outcome,
  at: Moment,  // When the attempt began, or else when the phone dropped.
  timeline: List<Message>,
}

pub fn Episode.is_attempt(self) -> Bool { @attempt is not none }

pub spec fn Episode.reports(self, incident: Incident) -> Bool {
  @attempt == incident.blamed
    and @outcome == incident.outcome
    and @reconnected_in == incident.drop.reconnected_in
}

// Returns the episodes, from the earliest.
pub fn build(facts: Evidence) -> List<Episode> {
  // Each attempt is in exactly one episode, and so has exactly one outcome.
  claim every id: AttemptId {
    if Int(id) < facts.attempts.size { result.count(episode => episode.attempt == id) == 1 }
  }

  // Each drop is in exactly one episode, and so is never blamed on two attempts.
  claim every id: LegId {
    result.count(episode => episode.dropped == id) == Int(facts.has_dropped(id))
  }

  // That episode is the attempt that the drop is blamed on, and its outcome is the drop's verdict.
  claim every episode in result {
    if episode.dropped is some(id) {
      Incident.of(facts, id) is some(incident) and episode.reports(incident)
    }
  }

  // Missing evidence is never counted as a failure.
  claim every episode in result { rules.has_its_evidence(facts, episode) }

  // A quick return to the old cell is too early, and a handover never succeeds in spite of one.
  // A handover that's soon undone is a ping-pong, unless a drop is blamed on it.
  // One within a cell is never either, and takes no blame.
  // A transfer is never canceled in spite of an unlinked reconnection that names it.
  claim every episode in result { rules.fits_its_attempt(facts, episode) }

  incidents = judge_drops(facts)
  var built = of_attempts(facts, incidents)
  built.append(of_unblamed_drops(facts, incidents))
  built.append(of_strays(facts))
  built.sort_by(episode => episode.at)
  built
}

// Whether the episode says just what the verdict on its drop does, if it has a drop.
spec fn agrees_with(episode: Episode, incidents: Incidents) -> Bool {
  id = episode.dropped else return true
  incidents.get(id) is some(incident) and episode.reports(incident)
}

fn of_attempts(facts: Evidence, incidents: Incidents) -> List<Episode> {
  proved require are_the_drops(incidents, facts)
  claim every episode in result {
    rules.has_its_evidence(facts, episode) and rules.fits_its_attempt(facts, episode)
  }

  claim every id: AttemptId {
    result.count(episode => episode.attempt == id) == Int(Int(id) < facts.attempts.size)
  }

  claim every leg: LegId {
    result.count(episode => episode.dropped == leg) == Int(incidents.get(leg)?.blamed is not none)
  }

  claim every episode in result { agrees_with(episode, incidents) }

  var built = List<Episode>()
  for id: AttemptId, _ in facts.attempts {
    invariant every other: AttemptId {
      built.count(episode => episode.attempt == other) == Int(Int(other) < Int(id))
    }

    invariant every leg: LegId {
      built.count(episode => episode.dropped == leg)
        == Int(incidents.get(leg)?.blamed is some(blamed) and Int(blamed) < Int(id))
    }

    built.push(of_attempt(facts, incidents, id))
  }

  built
}

fn of_unblamed_drops(facts: Evidence, incidents: Incidents) -> List<Episode> {
  proved require are_the_drops(incidents, facts)
  claim every episode in result { rules.has_its_evidence(facts, episode) }
  claim every leg: LegId {
    result.count(episode => episode.dropped == leg)
      == Int(incidents.get(leg) is some(incident) and incident.blamed is none)
  }

  claim every episode in result { episode.attempt is none and agrees_with(episode, incidents) }

  var built = List<Episode>()
  for id, incident in incidents {
    if incident.blamed is none { built.push(of_drop(facts, id, incident)) }
  }

  built
}

fn of_strays(facts: Evidence) -> List<Episode> {
  claim every episode in result {
    episode.attempt is none and episode.dropped is none and episode.outcome is :unknown(_)
  }

  facts.reconnections.strays.all.map(stray => of_stray(facts, stray))
}

fn of_attempt(facts: Evidence, incidents: Incidents, id: AttemptId) -> Episode {
  proved require are_the_drops(incidents, facts)
  claim rules.has_its_evidence(facts, result)
  claim rules.fits_its_attempt(facts, result)
  claim result.attempt == id
  claim result.dropped == blaming(facts, incidents, id)
  claim if result.dropped is some(leg) {
    incidents.get(leg) is some(incident) and result.reports(incident)
  }

  attempt = facts.attempts[id]
  var timeline = steps_of(facts, incidents, attempt), reconnected_in: Cell? = none
  at = timeline.map(message => message.at).min() else panic("an attempt has a message")

  dropped = blaming(facts, incidents, id)
  outcome: Outcome = if dropped is some(leg) and incidents.get(leg) is some(incident) {
    reconnected_in = incident.drop.reconnected_in
    timeline.extend(incident.messages)
    incident.outcome
  } else if facts.handover_back(attempt) is some(back) {
    timeline.append(steps_of(facts, incidents, facts.attempts[back]))
    :ping_pong
  } else {
    handovers.judge(facts, incidents, id)
  }

  Episode {
    attempt: id,
    dropped,
    from: facts.source(attempt),
    to: facts.target(attempt),
    reconnected_in,
    outcome,
    at,
    timeline: in_order(timeline),
  }
}

// What the source and the target logged about the handover itself.
fn steps_of(facts: Evidence, incidents: Incidents, attempt: Attempt) -> List<Message> {
  var steps = List<Message>()
  if attempt.request is some(request) { steps.extend(request.messages) }
  if attempt.arrival is some(id) {
    leg = facts.leg(id)
    steps.append(leg.messages.filter(message => message.event is :admit(_) | :complete))

    // A failure that isn't a drop means that the target gave up waiting for the phone.
    if leg.failure() is some(failure) and not incidents.has(id) { steps.push(failure) }
  }

  steps
}

fn of_drop(facts: Evidence, id: LegId, incident: Incident) -> Episode {
  var timeline = incident.messages
  if facts.sightings(id).first() is some(seen) { timeline.push(seen) }
  Episode {
    attempt: none,
    dropped: id,
    from: incident.drop.cell,
    to: incident.drop.reconnected_in,
    reconnected_in: incident.drop.reconnected_in,
    outcome: incident.outcome,
    at: incident.drop.time.latest.at,
    timeline: in_order(timeline),
  }
}

fn of_stray(facts: Evidence, stray: Stray) -> Episode {
  message = facts.leg(stray.leg).first()
  Episode {
    attempt: none,
    dropped: none,
    from: stray.previous.cell,
    to: message.address.cell,
    reconnected_in: message.address.cell,
    outcome: :unknown(stray.gap),
    at: message.at,
    timeline: [message],
  }
}

// Messages with the same time are shown in the order in which a handover sends them.
table step(event: Event) -> Int {
  :connect                => 0
  :prepare(_)             => 1
  :admit(_) or :reject(_) => 2
  :transfer(_)            => 3
  :complete               => 4
  :failure                => 5
  :reconnect(_)           => 6
  :cancel(_) or :release  => 7
}

fn in_order(take timeline: List<Message>) -> List<Message> {
  timeline.sort_by(message => (message.at, step(message.event)))
  timeline
}
