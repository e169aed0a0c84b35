// Judges a handover attempt that has no drop blamed on it, and isn't a ping-pong. It takes evidence
// to say that one succeeded or was canceled, so most of this looks for reasons to doubt that.
import ./attempts { Attempt, Request }
import ./evidence { AttemptId, Evidence }
import ./incidents { Incidents, are_the_drops, blaming, fits_arrival }
import ./legs { LegId }
import ./messages { Message }
import ./outcomes { Gap, Outcome }
import ./rules
import ./timing { FailureLine }

pub fn judge(facts: Evidence, incidents: Incidents, id: AttemptId) -> Outcome {
  proved require are_the_drops(incidents, facts)
  claim result is :succeeded | :interrupted | :rejected | :canceled | :unknown(_)
  claim if result is :succeeded and blaming(facts, incidents, id) is none {
    rules.may_succeed(facts, facts.attempts[id])
  }

  claim if result is :canceled { rules.may_be_canceled(facts, facts.attempts[id]) }
  claim if rules.is_within_cell(facts, facts.attempts[id]) {
    (result is :succeeded) == (rules.completed_at(facts, facts.attempts[id]) is not none)
  }

  attempt = facts.attempts[id]
  completion = facts.completion(attempt) else return judge_unfinished(facts, incidents, id)
  if facts.is_within_cell(attempt) { return :succeeded }

  stay = facts.stays.last(attempt.arrival else panic("a completion is part of an arrival"))
  if doubt_about_success(facts, incidents, attempt, stay, completion) is some(gap) {
    return :unknown(gap)
  }

  prove if incidents.get(stay) is some(incident) { fits_arrival(facts, stay, id, incident) }
  prove not rules.is_named_unexplained(facts, attempt)
  :succeeded
}

// Returns what keeps a completed handover between two cells from being a success. `stay` is the
// last leg of the stay that it began.
fn doubt_about_success(
  facts: Evidence,
  incidents: Incidents,
  attempt: Attempt,
  stay: LegId,
  completion: Message,
) -> Gap? {
  if facts.source(attempt) is none { return :no_source }
  if doubt_about_stay(facts, incidents, stay, completion.at) is some(gap) { return gap }
  if has_stray_after_completion(facts, attempt) { return :unclear_number }

  // A phone that reconnected from this stay hadn't been handed back.
  has_reconnected = incidents.get(stay)?.drop.reconnected_in is not none
  if not has_reconnected and facts.has_open_return(attempt) { :unclear_return } else { none }
}

// Returns what keeps us from ruling out a drop just after the phone arrived.
fn doubt_about_stay(facts: Evidence, incidents: Incidents, stay: LegId, arrived: Moment) -> Gap? {
  safe_after = arrived + facts.windows.early
  seems_fine = facts.has_left(stay) or facts.is_heard_after(stay, safe_after)
  if incidents.get(stay) is some(incident) and incident.drop.time.latest.at <= safe_after {
    // This drop isn't blamed on the handover, which is only certain if it could be judged.
    :unknown(gap) = incident.outcome else return none

    // A reconnection outweighs any sign that the phone had stayed or moved on.
    return if seems_fine and incident.drop.reconnected_in is none { none } else { gap }
  }

  if seems_fine { none } else { doubt_about_silence(facts, stay, safe_after) }
}

// Returns what could hide a drop by `safe_after`, when nothing shows the phone after that.
fn doubt_about_silence(facts: Evidence, stay: LegId, safe_after: Moment) -> Gap? {
  leg = facts.leg(stay)
  numbers = [facts.stays.first(stay)] + facts.new_numbers(stay)
  for next in numbers.flat_map(number => facts.reconnections.suspected_of(number)) {
    reconnection = facts.leg(next).first()
    if reconnection.at <= safe_after { return :unclear_number }
    if reconnection.at <= safe_after + facts.windows.link
        and FailureLine.of(leg, reconnection, facts.windows).gap() is some(gap) {
      return gap
    }
  }

  if leg.has_ended() or facts.legs.is_logged_until(leg.address().cell, safe_after) { return none }
  :log_ends
}

// Whether a phone that couldn't be linked gave one of the handover's numbers just after it, or one
// that had been set aside for it since. That counts even if the cell went on serving the phone, as
// it may not have noticed the drop.
fn has_stray_after_completion(facts: Evidence, attempt: Attempt) -> Bool {
  claim if rules.is_named_unexplained(facts, attempt) { result }

  (some(there), some(completion)) = (attempt.arrival, facts.completion(attempt)) else return false
  until = completion.at + facts.windows.early
  (facts.source_address(attempt) is some(source) and facts.has_stray(source, completion, until))
    or facts.has_stray(completion.address, completion, until)
    or facts.new_numbers(facts.stays.last(there)).any(id => {
      opening = facts.leg(id).first()
      facts.has_stray(opening.address, opening, until)
    })
}

// Judges an attempt with no completion.
fn judge_unfinished(facts: Evidence, incidents: Incidents, id: AttemptId) -> Outcome {
  attempt = facts.attempts[id]
  if facts.reached(attempt) is not none { return :unknown(:no_completion) }

  request = attempt.request else return :unknown(:no_transfer)
  if incidents.get(facts.stays.last(request.leg)) is some(incident) and incident.under_way.has(id) {
    return :interrupted
  }

  ending = request.ending() else return :unknown(
    if request.last_transfer() is none { :no_transfer } else { :no_completion }
  )

  if ending.event is :reject(_) { return :rejected }
  gap = doubt_about_cancel(facts, incidents, request, ending) else return :canceled
  :unknown(gap)
}

// A source also cancels a transfer that has failed. Returns what keeps us from ruling that out, if
// the request had a transfer to another cell.
fn doubt_about_cancel(
  facts: Evidence,
  incidents: Incidents,
  request: Request,
  cancel: Message,
) -> Gap? {
  if request.is_within_cell() { return none }
  sent = try request.first_transfer()

  // The phone is known to have dropped, and perhaps before the cancel.
  if incidents.get(facts.stays.last(request.leg))?.drop.time is some(time)
      and time.earliest.may_precede(cancel)
      and time.failure.gap() is some(gap) {
    return gap
  }

  // Or some phone came back under its number, the target's, or a new one that it had been sent.
  until = cancel.at + facts.windows.link
  may_have_dropped = facts.has_stray(sent.address, sent, until)
    or unidentified_phone_gave_target(facts, sent, until)
    or facts.leg(request.leg).between(sent.at, cancel.at).any(line => {
      line.offers_new_number() and unidentified_phone_gave_target(facts, line, until)
    })

  if may_have_dropped { :unclear_number } else { none }
}

// Whether a reconnection gave the transfer's target number by `until`, and is either a stray or
// linked to a leg with no line to say whose it was.
fn unidentified_phone_gave_target(facts: Evidence, sent: Message, until: Moment) -> Bool {
  :transfer(target) = sent.event else return false
  slack = facts.windows.slack(sent.address.cell, target.cell)
  facts.has_stray(target, sent, until)
    or facts.legs.holders_around(target, sent.at, slack).any(holder => {
      facts.is_anonymous(holder)
        and facts.reconnection(holder) is some(line)
        and not facts.windows.is_before(line, sent)
        and line.at <= until
    })
}
