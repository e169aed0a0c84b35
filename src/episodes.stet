// An episode is a handover attempt with the drop that's blamed on it, if any, or else a drop that's
// blamed on no attempt.
import ./attempts { Attempt, Request }
import ./evidence { AttemptId, Evidence }
import ./incidents { Incident, Incidents, are_the_drops, blaming, fits_arrival, judge_drops }
import ./legs { LegId }
import ./messages { Cell, Event, Message }
import ./outcomes { Gap, Outcome }
import ./rules
import ./strays { Stray }
import ./timing { FailureLine }

// For a drop with no attempt, `from` is where the phone dropped and `to` is where it reconnected.
pub data Episode {
  attempt: AttemptId?,
  dropped: LegId?,  // The leg whose drop is counted here.
  from: Cell?,
  to: Cell?,
  reconnected_in: Cell?,
  outcome: Outcome,
  at: Moment,  // When the attempt began, or else when the phone dropped.
  timeline: List<Message>,
}

pub fn Episode.is_attempt(self) -> Bool { @attempt is not none }

pub spec fn Episode.reports(self, incident: Incident) -> Bool {
  @attempt == incident.blamed
    and @outcome == incident.outcome
    and @reconnected_in == incident.drop.reconnected_in
}

// Returns the episodes, from the earliest.
pub fn build(facts: Evidence) -> List<Episode> {
  // Each attempt is in exactly one episode, and so has exactly one outcome.
  claim every id: AttemptId {
    if Int(id) < facts.attempts.size { result.count(episode => episode.attempt == id) == 1 }
  }

  // Each drop is in exactly one episode, and so is never blamed on two attempts.
  claim every id: LegId {
    result.count(episode => episode.dropped == id) == Int(facts.has_dropped(id))
  }

  // That episode is the attempt that the drop is blamed on, and its outcome is the drop's verdict.
  claim every episode in result {
    if episode.dropped is some(id) {
      Incident.of(facts, id) is some(incident) and episode.reports(incident)
    }
  }

  // Missing evidence is never counted as a failure.
  claim every episode in result { rules.has_its_evidence(facts, episode) }

  // A quick return to the old cell is too early, and a handover never succeeds in spite of one.
  // A handover that's soon undone is a ping-pong, unless a drop is blamed on it.
  // One within a cell is never either, and takes no blame.
  // A transfer is never canceled in spite of an unlinked reconnection that names it.
  claim every episode in result { rules.fits_its_attempt(facts, episode) }

  incidents = judge_drops(facts)
  var built = of_attempts(facts, incidents)
  built.append(of_unblamed_drops(facts, incidents))
  built.append(of_strays(facts))
  built.sort_by(episode => episode.at)
  built
}

// Whether the episode says just what the verdict on its drop does, if it has a drop.
spec fn agrees_with(episode: Episode, incidents: Incidents) -> Bool {
  id = episode.dropped else return true
  incidents.get(id) is some(incident) and episode.reports(incident)
}

fn of_attempts(facts: Evidence, incidents: Incidents) -> List<Episode> {
  proved require are_the_drops(incidents, facts)
  claim every episode in result {
    rules.has_its_evidence(facts, episode) and rules.fits_its_attempt(facts, episode)
  }

  claim every id: AttemptId {
    result.count(episode => episode.attempt == id) == Int(Int(id) < facts.attempts.size)
  }

  claim every leg: LegId {
    result.count(episode => episode.dropped == leg) == Int(incidents.get(leg)?.blamed is not none)
  }

  claim every episode in result { agrees_with(episode, incidents) }

  var built = List<Episode>()
  for id: AttemptId, _ in facts.attempts {
    invariant every other: AttemptId {
      built.count(episode => episode.attempt == other) == Int(Int(other) < Int(id))
    }

    invariant every leg: LegId {
      built.count(episode => episode.dropped == leg)
        == Int(incidents.get(leg)?.blamed is some(blamed) and Int(blamed) < Int(id))
    }

    built.push(of_attempt(facts, incidents, id))
  }

  built
}

fn of_unblamed_drops(facts: Evidence, incidents: Incidents) -> List<Episode> {
  proved require are_the_drops(incidents, facts)
  claim every episode in result { rules.has_its_evidence(facts, episode) }
  claim every leg: LegId {
    result.count(episode => episode.dropped == leg)
      == Int(incidents.get(leg) is some(incident) and incident.blamed is none)
  }

  claim every episode in result { episode.attempt is none and agrees_with(episode, incidents) }

  var built = List<Episode>()
  for id, incident in incidents {
    if incident.blamed is none { built.push(of_drop(facts, id, incident)) }
  }

  built
}

fn of_strays(facts: Evidence) -> List<Episode> {
  claim every episode in result {
    episode.attempt is none and episode.dropped is none and episode.outcome is :unknown(_)
  }

  facts.reconnections.strays.all.map(stray => of_stray(facts, stray))
}

fn of_attempt(facts: Evidence, incidents: Incidents, id: AttemptId) -> Episode {
  proved require are_the_drops(incidents, facts)
  claim rules.has_its_evidence(facts, result)
  claim rules.fits_its_attempt(facts, result)
  claim result.attempt == id
  claim result.dropped == blaming(facts, incidents, id)
  claim if result.dropped is some(leg) {
    incidents.get(leg) is some(incident) and result.reports(incident)
  }

  attempt = facts.attempts[id]
  var timeline = steps_of(facts, incidents, attempt), reconnected_in: Cell? = none
  at = timeline.map(message => message.at).min() else panic("an attempt has a message")

  dropped = blaming(facts, incidents, id)
  outcome: Outcome = if dropped is some(leg) and incidents.get(leg) is some(incident) {
    reconnected_in = incident.drop.reconnected_in
    timeline.extend(incident.messages)
    incident.outcome
  } else if facts.handover_back(attempt) is some(back) {
    timeline.append(steps_of(facts, incidents, facts.attempts[back]))
    :ping_pong
  } else {
    outcome_without_drop(facts, incidents, id)
  }

  Episode {
    attempt: id,
    dropped,
    from: facts.source(attempt),
    to: facts.target(attempt),
    reconnected_in,
    outcome,
    at,
    timeline: in_order(timeline),
  }
}

// What the source and the target logged about the handover itself.
fn steps_of(facts: Evidence, incidents: Incidents, attempt: Attempt) -> List<Message> {
  var steps = List<Message>()
  if attempt.request is some(request) { steps.extend(request.messages) }
  if attempt.arrival is some(id) {
    leg = facts.leg(id)
    steps.append(leg.messages.filter(message => message.event is :admit(_) | :complete))

    // A failure that isn't a drop means that the target gave up waiting for the phone.
    if leg.failure() is some(failure) and not incidents.has(id) { steps.push(failure) }
  }

  steps
}

fn outcome_without_drop(facts: Evidence, incidents: Incidents, id: AttemptId) -> Outcome {
  proved require are_the_drops(incidents, facts)
  claim result is :succeeded | :interrupted | :rejected | :canceled | :unknown(_)
  claim if result is :succeeded and blaming(facts, incidents, id) is none {
    rules.may_succeed(facts, facts.attempts[id])
  }

  claim if result is :canceled { rules.may_be_canceled(facts, facts.attempts[id]) }
  claim if rules.is_within_cell(facts, facts.attempts[id]) {
    (result is :succeeded) == (rules.completed_at(facts, facts.attempts[id]) is not none)
  }

  attempt = facts.attempts[id]
  if attempt.arrival is some(there) and facts.completion(attempt) is some(completion) {
    if facts.is_within_cell(attempt) { return :succeeded }

    last = facts.stays.last(there)
    if facts.source(attempt) is none { return :unknown(:no_source) }
    if doubt_about_stay(facts, incidents, last, completion.at) is some(gap) { return :unknown(gap) }
    if is_named_by_stray(facts, attempt) { return :unknown(:unclear_number) }
    if incidents.get(last)?.drop.reconnected_in is none and facts.has_open_return(attempt) {
      return :unknown(:unclear_return)
    }

    prove if incidents.get(last) is some(incident) { fits_arrival(facts, last, id, incident) }
    prove not rules.is_named_unexplained(facts, attempt)
    return :succeeded
  }

  if facts.reached(attempt) is not none { return :unknown(:no_completion) }

  request = attempt.request else return :unknown(:no_transfer)
  if incidents.get(facts.stays.last(request.leg)) is some(incident) and incident.under_way.has(id) {
    return :interrupted
  }

  if request.ending() is some(ending) {
    if ending.event is :reject(_) { return :rejected }
    if facts.is_within_cell(attempt) { return :canceled }

    gap = doubt_about_cancel(facts, incidents, request, ending) else return :canceled
    return :unknown(gap)
  }

  :unknown(if request.last_transfer() is none { :no_transfer } else { :no_completion })
}

// A source also cancels a transfer that has failed. Returns what keeps us from ruling that out.
fn doubt_about_cancel(
  facts: Evidence,
  incidents: Incidents,
  request: Request,
  cancel: Message,
) -> Gap? {
  sent = try request.first_transfer()
  if incidents.get(facts.stays.last(request.leg)) is some(incident)
      and incident.drop.time.failure.gap() is some(gap)
      and incident.drop.time.earliest.may_precede(cancel) {
    return gap
  }

  if is_named_elsewhere(facts, request.leg, sent, cancel.at) { :unclear_number } else { none }
}

// Whether a reconnection that isn't linked to this leg gave one of its transfer's numbers, or a new
// one that the phone was sent before the cancel.
fn is_named_elsewhere(facts: Evidence, id: LegId, sent: Message, canceled: Moment) -> Bool {
  until = canceled + facts.windows.link
  facts.reconnections.strays.any_names(sent.address, sent, until, facts.windows)
    or is_target_named(facts, sent, until)
    or facts.leg(id).between(sent.at, canceled).any(line => {
      line.offers_new_number() and is_target_named(facts, line, until)
    })
}

// Whether a phone that can't be identified gave the transfer's target number by `until`. That
// includes one that's linked to a leg with no line to say whose it was.
fn is_target_named(facts: Evidence, sent: Message, until: Moment) -> Bool {
  :transfer(target) = sent.event else return false
  slack = facts.windows.slack(sent.address.cell, target.cell)
  facts.reconnections.strays.any_names(target, sent, until, facts.windows)
    or facts.legs.holders_around(target, sent.at, slack).any(holder => {
      facts.is_anonymous(holder)
        and facts.reconnection(holder) is some(line)
        and not facts.windows.is_before(line, sent)
        and line.at <= until
    })
}

// Success takes evidence too. Returns what keeps us from ruling out a drop just after the handover.
// `id` is the last leg of the stay that it began.
fn doubt_about_stay(facts: Evidence, incidents: Incidents, id: LegId, arrived: Moment) -> Gap? {
  leg = facts.leg(id)
  safe_after = arrived + facts.windows.early

  // A reconnection outweighs any sign that the phone had stayed or moved on.
  if incidents.get(id) is some(incident) and incident.drop.time.latest.at <= safe_after {
    if incident.drop.reconnected_in is not none and incident.outcome is :unknown(gap) { return gap }
  }

  if facts.has_left(id) or facts.is_heard_after(id, safe_after) { return none }

  if incidents.get(id) is some(incident) and incident.drop.time.latest.at <= safe_after {
    // This drop is blamed on a newer transfer, which is only certain if it could be judged.
    :unknown(gap) = incident.outcome else return none
    return gap
  }

  numbers = [facts.stays.first(id)] + facts.new_numbers(id)
  for next in numbers.flat_map(number => facts.reconnections.suspected_of(number)) {
    reconnection = facts.leg(next).first()
    if reconnection.at <= safe_after { return :unclear_number }
    if reconnection.at <= safe_after + facts.windows.link
        and FailureLine.of(leg, reconnection, facts.windows).gap() is some(gap) {
      return gap
    }
  }

  if leg.has_ended() or facts.legs.is_logged_until(leg.address().cell, safe_after) { return none }
  :log_ends
}

// Whether a phone that couldn't be linked gave one of the handover's numbers just after it, or one
// that had been set aside for it since. That counts even if the cell went on serving the phone, as
// it may not have noticed the drop.
fn is_named_by_stray(facts: Evidence, attempt: Attempt) -> Bool {
  claim if rules.is_named_unexplained(facts, attempt) { result }

  (some(there), some(completion)) = (attempt.arrival, facts.completion(attempt)) else return false
  strays = facts.reconnections.strays
  until = completion.at + facts.windows.early
  (facts.source_address(attempt) is some(source)
      and strays.any_names(source, completion, until, facts.windows))
    or strays.any_names(completion.address, completion, until, facts.windows)
    or facts.new_numbers(facts.stays.last(there)).any(id => {
      opening = facts.leg(id).first()
      strays.any_names(opening.address, opening, until, facts.windows)
    })
}

fn of_drop(facts: Evidence, id: LegId, incident: Incident) -> Episode {
  var timeline = incident.messages
  if facts.sightings(id).first() is some(seen) { timeline.push(seen) }
  Episode {
    attempt: none,
    dropped: id,
    from: incident.drop.cell,
    to: incident.drop.reconnected_in,
    reconnected_in: incident.drop.reconnected_in,
    outcome: incident.outcome,
    at: incident.drop.time.latest.at,
    timeline: in_order(timeline),
  }
}

fn of_stray(facts: Evidence, stray: Stray) -> Episode {
  message = facts.leg(stray.leg).first()
  Episode {
    attempt: none,
    dropped: none,
    from: stray.previous.cell,
    to: message.address.cell,
    reconnected_in: message.address.cell,
    outcome: :unknown(stray.gap),
    at: message.at,
    timeline: [message],
  }
}

// Messages with the same time are shown in the order in which a handover sends them.
table step(event: Event) -> Int {
  :connect                => 0
  :prepare(_)             => 1
  :admit(_) or :reject(_) => 2
  :transfer(_)            => 3
  :complete               => 4
  :failure                => 5
  :reconnect(_)           => 6
  :cancel(_) or :release  => 7
}

fn in_order(take timeline: List<Message>) -> List<Message> {
  timeline.sort_by(message => (message.at, step(message.event)))
  timeline
}
