// Links each reconnection to the leg that dropped. The phone gives its old cell and number, but by
// then that number may have been released and given to another phone.
import ./attempts { Attempt }
import ./legs { Leg, LegId, Legs }
import ./matching
import ./outcomes { Gap }
import ./strays { Stray, Strays }
import ./windows { Windows }

pub data Reconnections {
  next_leg: Map<LegId, LegId>,  // By the leg that dropped.
  strays: Strays,
  // For each leg, the earliest reconnection that may be its phone's, whether or not it's linked.
  suspected: Map<LegId, Moment>,
}

// What a cell's log says about one recent holder of the number.
type Standing =
  | failed      // Its link failed at about that time.
  | silent      // It could have dropped without the cell logging it.
  | carried_on  // It kept the number until well after the reconnection.
  | released    // It had already ended, with no sign of trouble.

// Returns the position of the holder that reconnected, unless that would be a guess.
fn choose(holders: [Standing]) -> Int? {
  // A connection that ended normally is never continued by a later reconnection.
  claim if result is some(chosen) {
    0 <= chosen < holders.size and holders[chosen] is not :released
  }

  // No holder is chosen over another that could have dropped.
  claim if result is some(chosen) {
    every i in 0..holders.size { i == chosen or holders[i] is :carried_on | :released }
  }

  if holders.size == 1 {
    return if holders[0] is :released { none } else { 0 }
  }

  chosen = try holders.find(:failed)
  if holders.has(:silent) or holders[chosen + 1..].has(:failed) { none } else { chosen }
}

// Returns none if the log shows that the leg's phone can't be the one that reconnected `at`.
fn standing(leg: Leg, at: Moment, limits: Windows) -> Standing? {
  if leg.last_heard() is some(heard) and heard > at + limits.skew { return none }
  if leg.failure() is some(failure) {
    if at - failure.at > limits.link { return none }
    is_near = failure.at - at <= limits.link

    // If all that's left of a leg is later, it may not even have begun by then.
    if leg.first().at > at + limits.skew {
      return if is_near { :silent } else { none }
    }

    // A much later failure clears nobody, since the cell may have been slow to notice this drop.
    if is_near { return :failed }
  }

  // A source may release a phone that it has told to move, and never learn that it was lost.
  if leg.last_seen() is some(seen) and seen.event is :transfer(_) and at - seen.at <= limits.link {
    return :silent
  }

  if leg.is_released() and leg.last().at < at - limits.skew { return :released }
  if leg.last().at - at > limits.link { :carried_on } else { :silent }
}

// A reconnection, and the holders of its number that it may continue.
data Inquiry {
  stray: Stray,  // What it's reported as, unless it's linked.
  suspects: List<(LegId, Standing)>,
}

fn Inquiry.suspect_legs(self) -> List<LegId> { @suspects.map(suspect => suspect.0) }

fn Inquiry.choice(self) -> LegId? { @suspects[try choose(@suspects.map(suspect => suspect.1))].0 }

// Returns none unless the leg began with a reconnection.
fn inquire(legs: Legs, id: LegId, vacated: Set<LegId>, limits: Windows) -> Inquiry? {
  :reconnect(previous) = legs.all[id].first().event else return none
  at = legs.all[id].first().at
  holders =
    legs.holders(previous, at - limits.link, at + limits.skew).filter(holder => holder != id)
  gap: Gap = if holders.is_empty() { :no_connection } else { :unclear_number }
  suspects = holders
    .filter(holder => not vacated.has(holder))
    .filter_map(holder => (holder, try standing(legs.all[holder], at, limits)))
  Inquiry { stray: Stray { leg: id, previous, at, gap }, suspects }
}

// A holder that carried on may have dropped too, if its cell was very slow to notice. So one that
// failed is only preferred to it if no unlinked reconnection could account for that failure.
// `inquiries` are from the earliest, since each link that's undone can undo a later one.
fn undo_guesses(edit next_leg: Map<LegId, LegId>, inquiries: [Inquiry]) {
  linked = Set.of(next_leg.values())
  var contested = Set<LegId>()
  for inquiry in inquiries {
    if not linked.has(inquiry.stray.leg) { contested.extend(inquiry.suspect_legs()) }
  }

  for inquiry in inquiries {
    chosen = inquiry.choice() else continue
    if contested.has(chosen) and inquiry.suspects.any(suspect => suspect.1 is :carried_on) {
      _ = next_leg.swap_remove(chosen)
      contested.extend(inquiry.suspect_legs())
    }
  }
}

pub fn link(legs: Legs, tried: [Attempt], limits: Windows) -> Reconnections {
  vacated = Set.of(tried.filter_map(attempt => {
    seen = try legs.all[try attempt.arrival].first_seen()
    attempt.vacated_leg(legs, seen.at, limits.skew)
  }))

  var inquiries = List<Inquiry>()
  for id: LegId, _ in legs.all {
    if inquire(legs, id, vacated, limits) is some(inquiry) { inquiries.push(inquiry) }
  }

  links = inquiries.filter_map(inquiry => (try inquiry.choice(), inquiry.stray.leg))
  var next_leg = Map.of_pairs(matching.one_to_one(links))
  inquiries.sort_by(inquiry => inquiry.stray.at)
  undo_guesses(edit next_leg, inquiries)

  var unlinked = List<Stray>(), suspected = Map<LegId, Moment>()
  for inquiry in inquiries {
    if inquiry.choice() is some(chosen) and next_leg.get(chosen) == inquiry.stray.leg {
      _ = suspected.get_or_insert(chosen, inquiry.stray.at)
    } else {
      for (holder, _) in inquiry.suspects { _ = suspected.get_or_insert(holder, inquiry.stray.at) }
      unlinked.push(inquiry.stray)
    }
  }

  Reconnections { next_leg, strays: Strays(unlinked), suspected }
}
