// Judges a handover attempt that has no drop blamed on it, and isn't a ping-pong. It takes evidence
// to say that one succeeded or was canceled, so most of this looks for reasons to doubt that.
import ./attempts { Attempt, Request }
import ./evidence { AttemptId, Evidence }
import ./incidents { Incidents, are_the_drops, blaming, fits_arrival }
import ./legs { LegId }
import ./messages { Message }
import ./outcomes { Gap, Outcome }
import ./rules
import ./timing { FailureLine }

pub fn judge(facts: Evidence, incidents: Incidents, id: AttemptId) -> Outcome {
  proved require are_the_drops(incidents, facts)
  claim result is :succeeded | :interrupted | :rejected | :canceled | :unknown(_)
  claim if result is :succeeded and blaming(facts, incidents, id) is none {
    rules.may_succeed(facts, facts.attempts[id])
  }

  claim if result is :canceled { rules.may_be_canceled(facts, facts.attempts[id]) }
  claim if rules.is_within_cell(facts, facts.attempts[id]) {
    (result is :succeeded) == (rules.completed_at(facts, facts.attempts[id]) is not none)
  }

  attempt = facts.attempts[id]
  if attempt.arrival is some(there) and facts.completion(attempt) is some(completion) {
    if facts.is_within_cell(attempt) { return :succeeded }

    last = facts.stays.last(there)
    if facts.source(attempt) is none { return :unknown(:no_source) }
    if doubt_about_stay(facts, incidents, last, completion.at) is some(gap) { return :unknown(gap) }
    if is_named_by_stray(facts, attempt) { return :unknown(:unclear_number) }
    if incidents.get(last)?.drop.reconnected_in is none and facts.has_open_return(attempt) {
      return :unknown(:unclear_return)
    }

    prove if incidents.get(last) is some(incident) { fits_arrival(facts, last, id, incident) }
    prove not rules.is_named_unexplained(facts, attempt)
    return :succeeded
  }

  if facts.reached(attempt) is not none { return :unknown(:no_completion) }

  request = attempt.request else return :unknown(:no_transfer)
  if incidents.get(facts.stays.last(request.leg)) is some(incident) and incident.under_way.has(id) {
    return :interrupted
  }

  if request.ending() is some(ending) {
    if ending.event is :reject(_) { return :rejected }
    if facts.is_within_cell(attempt) { return :canceled }

    gap = doubt_about_cancel(facts, incidents, request, ending) else return :canceled
    return :unknown(gap)
  }

  :unknown(if request.last_transfer() is none { :no_transfer } else { :no_completion })
}

// Success takes evidence too. Returns what keeps us from ruling out a drop just after the handover.
// `id` is the last leg of the stay that it began.
fn doubt_about_stay(facts: Evidence, incidents: Incidents, id: LegId, arrived: Moment) -> Gap? {
  leg = facts.leg(id)
  safe_after = arrived + facts.windows.early

  // A reconnection outweighs any sign that the phone had stayed or moved on.
  if incidents.get(id) is some(incident) and incident.drop.time.latest.at <= safe_after {
    if incident.drop.reconnected_in is not none and incident.outcome is :unknown(gap) { return gap }
  }

  if facts.has_left(id) or facts.is_heard_after(id, safe_after) { return none }

  if incidents.get(id) is some(incident) and incident.drop.time.latest.at <= safe_after {
    // This drop is blamed on a newer transfer, which is only certain if it could be judged.
    :unknown(gap) = incident.outcome else return none
    return gap
  }

  numbers = [facts.stays.first(id)] + facts.new_numbers(id)
  for next in numbers.flat_map(number => facts.reconnections.suspected_of(number)) {
    reconnection = facts.leg(next).first()
    if reconnection.at <= safe_after { return :unclear_number }
    if reconnection.at <= safe_after + facts.windows.link
        and FailureLine.of(leg, reconnection, facts.windows).gap() is some(gap) {
      return gap
    }
  }

  if leg.has_ended() or facts.legs.is_logged_until(leg.address().cell, safe_after) { return none }
  :log_ends
}

// Whether a phone that couldn't be linked gave one of the handover's numbers just after it, or one
// that had been set aside for it since. That counts even if the cell went on serving the phone, as
// it may not have noticed the drop.
fn is_named_by_stray(facts: Evidence, attempt: Attempt) -> Bool {
  claim if rules.is_named_unexplained(facts, attempt) { result }

  (some(there), some(completion)) = (attempt.arrival, facts.completion(attempt)) else return false
  strays = facts.reconnections.strays
  until = completion.at + facts.windows.early
  (facts.source_address(attempt) is some(source)
      and strays.any_names(source, completion, until, facts.windows))
    or strays.any_names(completion.address, completion, until, facts.windows)
    or facts.new_numbers(facts.stays.last(there)).any(id => {
      opening = facts.leg(id).first()
      strays.any_names(opening.address, opening, until, facts.windows)
    })
}

// A source also cancels a transfer that has failed. Returns what keeps us from ruling that out.
fn doubt_about_cancel(
  facts: Evidence,
  incidents: Incidents,
  request: Request,
  cancel: Message,
) -> Gap? {
  sent = try request.first_transfer()
  if incidents.get(facts.stays.last(request.leg)) is some(incident)
      and incident.drop.time.failure.gap() is some(gap)
      and incident.drop.time.earliest.may_precede(cancel) {
    return gap
  }

  if is_named_elsewhere(facts, request.leg, sent, cancel.at) { :unclear_number } else { none }
}

// Whether a reconnection that isn't linked to this leg gave one of its transfer's numbers, or a new
// one that the phone was sent before the cancel.
fn is_named_elsewhere(facts: Evidence, id: LegId, sent: Message, canceled: Moment) -> Bool {
  until = canceled + facts.windows.link
  facts.reconnections.strays.any_names(sent.address, sent, until, facts.windows)
    or is_target_named(facts, sent, until)
    or facts.leg(id).between(sent.at, canceled).any(line => {
      line.offers_new_number() and is_target_named(facts, line, until)
    })
}

// Whether a phone that can't be identified gave the transfer's target number by `until`. That
// includes one that's linked to a leg with no line to say whose it was.
fn is_target_named(facts: Evidence, sent: Message, until: Moment) -> Bool {
  :transfer(target) = sent.event else return false
  slack = facts.windows.slack(sent.address.cell, target.cell)
  facts.reconnections.strays.any_names(target, sent, until, facts.windows)
    or facts.legs.holders_around(target, sent.at, slack).any(holder => {
      facts.is_anonymous(holder)
        and facts.reconnection(holder) is some(line)
        and not facts.windows.is_before(line, sent)
        and line.at <= until
    })
}
