// Asks which holder of a number one reconnection continues. reconnections.stet then weighs the
// answers against each other.
import ./last_word
import ./legs { Leg, LegId, Legs }
import ./link_rules { failed_near, had_ended_normally, is_fair, saw_phone }
import ./messages { Message }
import ./outcomes { Gap }
import ./strays { Stray }
import ./windows { Windows }

// A reconnection, and the holders of its number that it may continue.
pub data Inquiry {
  stray: Stray,  // What it's reported as, unless it's linked.
  suspects: List<(LegId, Standing)>,
  history: History,
}

// How many phones recently held the number, which decides how much evidence a link needs. It counts
// holders that aren't suspects too, since a phone that has left may still give its old number.
pub type History =
  | one_holder  // No other phone could give it, so it's linked even with no failure logged.
  | reused      // Another could, so even a sole suspect is only linked if its failure is logged.

// What the logs say about one recent holder of the number.
pub type Standing =
  | failed        // Its link failed at about that time.
  | silent        // It could have dropped without the cell logging it.
  | carried_on    // It kept the number until well after the reconnection.
  | failed_later  // It did that, and then its link failed.
  | explained     // An earlier reconnection shows where its phone went.
  | released      // It had already ended, with no sign of trouble.

// Returns none unless the leg began with a reconnection. A `vacant` leg is one that its phone is
// known to have left, or never to have come to.
pub fn inquire(legs: Legs, id: LegId, vacant: Set<LegId>, windows: Windows) -> Inquiry? {
  claim if result is some(inquiry) { inquiry.has_fair_choice(legs, windows) }

  first = legs.all[id].first()
  :reconnect(previous) = first.event else return none
  (at, cell) = (first.at, first.address.cell)
  slack = windows.slack(previous.cell, cell)
  holders = legs.holders(previous, at - windows.link, at + slack).filter(holder => holder != id)
  gap: Gap = if holders.is_empty() { :no_connection } else { :unclear_number }
  suspects = holders
    .filter(holder => not vacant.has(holder))
    .filter_map(holder => (holder, try standing(legs.all[holder], first, windows)))

  // A phone that was admitted and never came didn't hold the number.
  phones =
    holders.count(holder => not vacant.has(holder) or legs.all[holder].first_seen() is not none)
  history: History = if phones > 1 { :reused } else { :one_holder }
  prove every suspect in suspects { holders.has(suspect.0) and not vacant.has(suspect.0) }
  prove every suspect in suspects {
    if suspect.1 is :failed { failed_near(legs, suspect.0, at, windows.link) }
  }

  prove history is :reused or every suspect in suspects {
    every holder in holders { holder == suspect.0 or not saw_phone(legs, holder) }
  }

  Inquiry { stray: Stray { leg: id, cell, previous, at, gap }, suspects, history }
}

// Returns none if the log shows that the leg's phone can't be the one that reconnected.
pub fn standing(leg: Leg, reconnection: Message, windows: Windows) -> Standing? {
  claim if had_ended_normally(leg, reconnection, windows.skew) {
    result is none or result == :released
  }

  at = reconnection.at
  slack = windows.slack(leg.address().cell, reconnection.address.cell)
  if leg.last_heard is some(heard) and heard > at + slack { return none }
  if leg.failure() is some(failure) {
    if at - failure.at > windows.link { return none }
    is_near = failure.at - at <= windows.link

    // If all that's left of a leg is later, it may not even have begun by then.
    if leg.first().at > at + slack {
      return if is_near { :silent } else { none }
    }

    // A much later failure clears nobody, since the cell may have been slow to notice this drop.
    // And with no phone seen, the cell may only have given up waiting for one.
    if is_near {
      return if leg.first_seen() is none { :silent } else { :failed }
    }
  }

  // A source may release a phone that it has told to move, and never learn that it was lost.
  if last_word.unfinished_transfer(leg.messages) is some(sent) and at - sent.at <= windows.link {
    return :silent
  }

  if leg.is_released() and leg.last().at < at - slack { return :released }
  if leg.last().at - at <= windows.link { return :silent }
  if leg.failure() is none { :carried_on } else { :failed_later }
}

pub fn Inquiry.choice(self) -> LegId? {
  claim if result is some(chosen) { @allows(chosen) }

  choose(@suspects.map(suspect => suspect.1), @history).map(chosen => @suspects[chosen].0)
}

// Returns the position of the holder that reconnected, unless that would be a guess.
fn choose(holders: [Standing], history: History) -> Int? {
  // A connection that ended normally is never continued by a later reconnection.
  claim if result is some(chosen) {
    0 <= chosen < holders.size and holders[chosen] is not :released
  }

  // No holder is chosen over another that failed, or that fell silent at about that time.
  claim if result is some(chosen) {
    every i in 0..holders.size { i == chosen or holders[i] is not :failed | :silent }
  }

  // One that failed, and has no such rival, is always chosen.
  claim every failed in 0..holders.size {
    if holders[failed] is :failed
        and every i in 0..holders.size { i == failed or holders[i] is not :failed | :silent } {
      result == failed
    }
  }

  if history is :one_holder and holders.size == 1 {
    return if holders[0] is :released { none } else { 0 }
  }

  // A reused number goes to the one holder that failed, unless another could have dropped too.
  chosen = try holders.find(:failed)
  if holders.has(:silent) or holders[chosen + 1..].has(:failed) { none } else { chosen }
}

// Marks the suspects that are explained, but only in favor of one whose failure isn't.
pub fn Inquiry.set_aside(edit self, explained: Set<LegId>) {
  claim @narrows(old self)

  if not @suspects.any(((holder, stood)) => stood is :failed and not explained.has(holder)) {
    return
  }

  for edit suspect in @suspects {
    if explained.has(suspect.0) and suspect.1 is not :released { suspect.1 = :explained }
  }
}

pub fn Inquiry.suspect_legs(self) -> List<LegId> { @suspects.map(suspect => suspect.0) }

pub fn Inquiry.is_linked(self, next_leg: Map<LegId, LegId>) -> Bool {
  @choice() is some(chosen) and next_leg.get(chosen) == @stray.leg
}

// Whether the reconnection could be linked to this holder.
spec fn Inquiry.allows(self, holder: LegId) -> Bool {
  any suspect in @suspects {
    suspect.0 == holder
      and suspect.1 is not :released
      and (suspect.1 is :failed or @history is :one_holder)
  }
}

pub spec fn Inquiry.narrows(self, wider: Inquiry) -> Bool {
  @stray == wider.stray and every holder: LegId {
    if @allows(holder) { wider.allows(holder) }
  }
}

pub spec fn Inquiry.has_fair_choice(self, legs: Legs, windows: Windows) -> Bool {
  every holder: LegId {
    if @allows(holder) { is_fair(legs, holder, @stray.leg, windows) }
  }
}
