// The terms that the claims about episodes use. They're written from the linked legs' own messages,
// and mustn't call the code that they check.
import ./attempts { Attempt }
import ./episodes { Episode }
import ./evidence { Evidence }
import ./legs { LegId }
import ./messages { Address, Cell, Message }
import ./windows

spec fn logged_in(facts: Evidence, id: LegId) -> [Message] {
  if Int(id) < facts.legs.all.size { facts.legs.all[id].messages } else { [] }
}

pub spec fn is_within(window: Duration, start: Moment, end: Moment) -> Bool {
  end.micros() - start.micros() <= window.micros()
}

pub spec fn old_address(facts: Evidence, attempt: Attempt) -> Address? {
  if attempt.request is some(request) { return request.messages[0].address }
  first = try logged_in(facts, try attempt.arrival).first()
  if first.event is :admit(source) { source } else { none }
}

pub spec fn old_cell(facts: Evidence, attempt: Attempt) -> Cell? {
  old_address(facts, attempt)?.cell
}

pub spec fn new_cell(facts: Evidence, attempt: Attempt) -> Cell? {
  if attempt.request is some(request) { return request.target }
  logged_in(facts, try attempt.arrival).first()?.address.cell
}

pub spec fn is_within_cell(facts: Evidence, attempt: Attempt) -> Bool {
  old_cell(facts, attempt) == new_cell(facts, attempt)
}

// The last leg of the stay that the handover was to end, and of the one that it was to begin.
pub spec fn stay_left(facts: Evidence, attempt: Attempt) -> LegId? {
  facts.stays.last(try attempt.request?.leg)
}

pub spec fn stay_entered(facts: Evidence, attempt: Attempt) -> LegId? {
  facts.stays.last(try attempt.arrival)
}

pub spec fn completion_of(facts: Evidence, attempt: Attempt) -> Message? {
  logged_in(facts, try attempt.arrival).first_where(message => message.event is :complete)
}

pub spec fn completed_at(facts: Evidence, attempt: Attempt) -> Moment? {
  completion_of(facts, attempt)?.at
}

// The reconnection that's linked to this leg.
pub spec fn reconnection_of(facts: Evidence, id: LegId) -> Message? {
  logged_in(facts, try facts.reconnections.next_leg.get(id)).first()
}

// Where the phone reconnected, if it dropped just after this handover brought it to a new cell,
// under whatever number it had by then.
pub spec fn cell_after_quick_drop(facts: Evidence, attempt: Attempt) -> Cell? {
  if is_within_cell(facts, attempt) { return none }

  there = try stay_entered(facts, attempt)
  arrived = try completed_at(facts, attempt)
  reconnection = try reconnection_of(facts, there)
  failure = logged_in(facts, there).first_where(message => message.event is :failure)
  is_quick = is_within(facts.windows.early, arrived, reconnection.at)
    or (failure is some(line) and is_within(facts.windows.early, arrived, line.at))
  if is_quick { reconnection.address.cell } else { none }
}

pub spec fn is_quick_return(facts: Evidence, attempt: Attempt) -> Bool {
  cell_after_quick_drop(facts, attempt) is some(cell) and old_cell(facts, attempt) == cell
}

// Whether the phone was told to move to another cell during the stay that ends in this leg.
pub spec fn has_transfer(facts: Evidence, id: LegId) -> Bool {
  any onward in facts.attempts {
    stay_left(facts, onward) == id
      and not is_within_cell(facts, onward)
      and onward.request is some(request)
      and request.messages.any(message => message.event is :transfer(_))
  }
}

// Whether the logs show the phone reaching another cell by a handover out of this stay.
pub spec fn was_handed_on(facts: Evidence, id: LegId) -> Bool {
  any onward in facts.attempts {
    stay_left(facts, onward) == id
      and not is_within_cell(facts, onward)
      and onward.arrival is some(next)
      and (facts.reconnections.next_leg.has(next)
        or logged_in(facts, next).any(message => message.event.shows_phone()))
  }
}

pub spec fn must_be_too_early(facts: Evidence, attempt: Attempt) -> Bool {
  is_quick_return(facts, attempt)
    and stay_entered(facts, attempt) is some(there)
    and not was_handed_on(facts, there)
}

// Whether a reconnection that's linked to no leg names this number, from the line `from` until
// `window` after `last`.
spec fn is_named(
  facts: Evidence,
  address: Address?,
  from: Message,
  last: Moment,
  window: Duration,
) -> Bool {
  any id: LegId {
    logged_in(facts, id).first() is some(line)
      and line.event is :reconnect(previous)
      and address == previous
      and not windows.is_surely_before(line, from, facts.windows.skew)
      and is_within(window, last, line.at)
      and every _, next in facts.reconnections.next_leg { next != id }
  }
}

// Whether one does that just after the handover, for either of its numbers or for one that the new
// cell had set aside for the phone since.
pub spec fn is_named_unexplained(facts: Evidence, attempt: Attempt) -> Bool {
  there = attempt.arrival else return false
  completion = completion_of(facts, attempt) else return false
  early = facts.windows.early
  is_named(facts, old_address(facts, attempt), completion, completion.at, early)
    or is_named(facts, logged_in(facts, there).first()?.address, completion, completion.at, early)
    or any change in facts.attempts {
      is_within_cell(facts, change)
        and stay_left(facts, change) == stay_entered(facts, attempt)
        and change.arrival is some(leg)
        and logged_in(facts, leg).first() is some(opening)
        and is_named(facts, opening.address, opening, completion.at, early)
    }
}

// A handover may only succeed if it completed, and no reconnection just after it tells against it.
// A quick drop is only excused by a newer transfer, and never if the phone went back.
pub spec fn may_succeed(facts: Evidence, attempt: Attempt) -> Bool {
  there = stay_entered(facts, attempt) else return false
  completed_at(facts, attempt) is not none
    and (is_within_cell(facts, attempt) or not is_named_unexplained(facts, attempt))
    and not is_quick_return(facts, attempt)
    and (cell_after_quick_drop(facts, attempt) is none or has_transfer(facts, there))
}

// An attempt may only be canceled if its source logged that. Nor may a transfer to another cell, if
// an unlinked reconnection names either of its numbers by `--link` after the cancel.
pub spec fn may_be_canceled(facts: Evidence, attempt: Attempt) -> Bool {
  request = attempt.request else return false
  ending =
    request.messages.first_where(line => line.event is :reject(_) | :cancel(_)) else return false
  if ending.event is not :cancel(_) { return false }

  sent = request.messages.first_where(line => line.event is :transfer(_)) else return true
  is_within_cell(facts, attempt)
    or (sent.event is :transfer(target)
      and not is_named(facts, sent.address, sent, ending.at, facts.windows.link)
      and not is_named(facts, target, sent, ending.at, facts.windows.link))
}

// Whether a handover out of the new cell soon took the phone back to the old one.
pub spec fn was_handed_back(facts: Evidence, attempt: Attempt) -> Bool {
  if is_within_cell(facts, attempt) { return false }

  arrived = completed_at(facts, attempt) else return false
  any back in facts.attempts {
    stay_left(facts, back) == stay_entered(facts, attempt)
      and new_cell(facts, back) == old_cell(facts, attempt)
      and completed_at(facts, back) is some(returned)
      and is_within(facts.windows.bounce, arrived, returned)
  }
}

// Whether the episode has no drop and no outcome that votes, and succeeded exactly if it completed.
spec fn only_changes_number(facts: Evidence, attempt: Attempt, episode: Episode) -> Bool {
  episode.dropped is none
    and episode.outcome is :succeeded | :interrupted | :rejected | :canceled | :unknown(_)
    and (episode.outcome is :succeeded) == (completed_at(facts, attempt) is not none)
}

// Whether a verdict on a drop rests on a reconnection that's linked to the leg that dropped.
pub spec fn has_its_evidence(facts: Evidence, episode: Episode) -> Bool {
  if episode.outcome is not :too_early | :too_late | :wrong_cell | :same_cell { return true }

  episode.dropped is some(id)
    and reconnection_of(facts, id) is some(reconnection)
    and episode.reconnected_in == reconnection.address.cell
}

// Whether an attempt's episode has its two cells, and an outcome that the rules above allow.
pub spec fn fits_its_attempt(facts: Evidence, episode: Episode) -> Bool {
  id = episode.attempt else return true
  attempt = facts.attempts.get(Int(id)) else return false
  episode.from == old_cell(facts, attempt)
    and episode.to == new_cell(facts, attempt)
    and (episode.outcome is :ping_pong)
      == (episode.dropped is none and was_handed_back(facts, attempt))
    and (episode.outcome is :too_early or not must_be_too_early(facts, attempt))
    and (episode.outcome is not :succeeded or may_succeed(facts, attempt))
    and (episode.outcome is not :canceled or may_be_canceled(facts, attempt))
    and (not is_within_cell(facts, attempt) or only_changes_number(facts, attempt, episode))
}
