// Links each reconnection to the leg that dropped. The phone gives its old cell and number, but by
// then that number may have been released and given to another phone.
import ./attempts { Attempt }
import ./last_word
import ./legs { Leg, LegId, Legs }
import ./matching
import ./messages { Address, Message }
import ./outcomes { Gap }
import ./strays { Stray, Strays }
import ./windows { Windows }

pub data Reconnections {
  next_leg: Map<LegId, LegId>,  // By the leg that dropped.
  strays: Strays,
  // For each leg, the legs that its phone may have reconnected in, whether or not they're linked.
  suspected: Map<LegId, List<LegId>>,
}

// From the earliest.
pub fn Reconnections.suspected_of(self, id: LegId) -> [LegId] { @suspected.get(id) else return [] }

// What the logs say about one recent holder of the number.
type Standing =
  | failed        // Its link failed at about that time.
  | silent        // It could have dropped without the cell logging it.
  | carried_on    // It kept the number until well after the reconnection.
  | failed_later  // It did that, and then its link failed.
  | explained     // An earlier reconnection shows where its phone went.
  | released      // It had already ended, with no sign of trouble.

// Returns the position of the holder that reconnected, unless that would be a guess.
fn choose(holders: [Standing], is_reused: Bool) -> Int? {
  // A connection that ended normally is never continued by a later reconnection.
  claim if result is some(chosen) {
    0 <= chosen < holders.size and holders[chosen] is not :released
  }

  // No holder is chosen over another that failed, or that fell silent at about that time.
  claim if result is some(chosen) {
    every i in 0..holders.size { i == chosen or holders[i] is not :failed | :silent }
  }

  // One that failed, and has no such rival, is always chosen.
  claim every failed in 0..holders.size {
    if holders[failed] is :failed
        and every i in 0..holders.size { i == failed or holders[i] is not :failed | :silent } {
      result == failed
    }
  }

  if holders.size == 1 and not is_reused {
    return if holders[0] is :released { none } else { 0 }
  }

  chosen = try holders.find(:failed)
  if holders.has(:silent) or holders[chosen + 1..].has(:failed) { none } else { chosen }
}

// Returns none if the log shows that the leg's phone can't be the one that reconnected.
fn standing(leg: Leg, reconnection: Message, windows: Windows) -> Standing? {
  claim if had_ended_normally(leg, reconnection, windows.skew) {
    result is none or result == :released
  }

  at = reconnection.at
  slack = windows.slack(leg.address().cell, reconnection.address.cell)
  if leg.last_heard is some(heard) and heard > at + slack { return none }
  if leg.failure() is some(failure) {
    if at - failure.at > windows.link { return none }
    is_near = failure.at - at <= windows.link

    // If all that's left of a leg is later, it may not even have begun by then.
    if leg.first().at > at + slack {
      return if is_near { :silent } else { none }
    }

    // A much later failure clears nobody, since the cell may have been slow to notice this drop.
    // And with no phone seen, the cell may only have given up waiting for one.
    if is_near {
      return if leg.first_seen() is none { :silent } else { :failed }
    }
  }

  // A source may release a phone that it has told to move, and never learn that it was lost.
  if last_word.unfinished_transfer(leg.messages) is some(sent) and at - sent.at <= windows.link {
    return :silent
  }

  if leg.is_released() and leg.last().at < at - slack { return :released }
  if leg.last().at - at <= windows.link { return :silent }
  if leg.failure() is none { :carried_on } else { :failed_later }
}

// A reconnection, and the holders of its number that it may continue.
data Inquiry {
  stray: Stray,  // What it's reported as, unless it's linked.
  suspects: List<(LegId, Standing)>,
  is_reused: Bool,  // The number had several recent holders, even if some aren't suspects.
}

fn Inquiry.choice(self) -> LegId? {
  claim if result is some(chosen) { @allows(chosen) }

  choose(@suspects.map(suspect => suspect.1), @is_reused).map(chosen => @suspects[chosen].0)
}

fn Inquiry.suspect_legs(self) -> List<LegId> { @suspects.map(suspect => suspect.0) }

fn Inquiry.is_linked(self, next_leg: Map<LegId, LegId>) -> Bool {
  @choice() is some(chosen) and next_leg.get(chosen) == @stray.leg
}

// Whether the reconnection could be linked to this holder.
spec fn Inquiry.allows(self, holder: LegId) -> Bool {
  any suspect in @suspects {
    suspect.0 == holder and suspect.1 is not :released and (suspect.1 is :failed or not @is_reused)
  }
}

spec fn Inquiry.narrows(self, wider: Inquiry) -> Bool {
  @stray == wider.stray and every holder: LegId {
    if @allows(holder) { wider.allows(holder) }
  }
}

spec fn Inquiry.has_fair_choice(self, legs: Legs, windows: Windows) -> Bool {
  every holder: LegId {
    if @allows(holder) { is_fair(legs, holder, @stray.leg, windows) }
  }
}

// Returns none unless the leg began with a reconnection.
fn inquire(legs: Legs, id: LegId, vacant: Set<LegId>, windows: Windows) -> Inquiry? {
  claim if result is some(inquiry) { inquiry.has_fair_choice(legs, windows) }

  first = legs.all[id].first()
  :reconnect(previous) = first.event else return none
  (at, cell) = (first.at, first.address.cell)
  slack = windows.slack(previous.cell, cell)
  holders = legs.holders(previous, at - windows.link, at + slack).filter(holder => holder != id)
  gap: Gap = if holders.is_empty() { :no_connection } else { :unclear_number }
  suspects = holders
    .filter(holder => not vacant.has(holder))
    .filter_map(holder => (holder, try standing(legs.all[holder], first, windows)))

  // A phone that has left may still give its old number, but one that never came didn't hold it.
  is_reused =
    holders.count(holder => not vacant.has(holder) or legs.all[holder].first_seen() is not none) > 1
  prove every suspect in suspects { holders.has(suspect.0) and not vacant.has(suspect.0) }
  prove every suspect in suspects {
    if suspect.1 is :failed { failed_near(legs, suspect.0, at, windows.link) }
  }

  prove is_reused or every suspect in suspects {
    every holder in holders { holder == suspect.0 or not saw_phone(legs, holder) }
  }

  Inquiry { stray: Stray { leg: id, cell, previous, at, gap }, suspects, is_reused }
}

// A holder that carried on may have dropped too, if its cell was very slow to notice, and one that
// seems explained may not be, if lines were lost. So one that failed is only preferred to those if
// no unlinked reconnection could account for its failure, and if any later failure has a
// reconnection of its own. `inquiries` are from the earliest, since each link that's undone can
// undo its neighbor.
fn undo_guesses(edit next_leg: Map<LegId, LegId>, inquiries: [Inquiry]) {
  claim every dropped, next in next_leg { (old next_leg).get(dropped) == next }

  linked = Set.of(next_leg.values())
  var contested = Set<LegId>()
  for inquiry in inquiries {
    if not linked.has(inquiry.stray.leg) { contested.extend(inquiry.suspect_legs()) }
  }

  for inquiry in inquiries {
    chosen = inquiry.choice() else continue
    if contested.has(chosen)
        and inquiry.suspects.any(suspect => suspect.1 is :carried_on | :failed_later | :explained) {
      _ = next_leg.swap_remove(chosen)
      contested.extend(inquiry.suspect_legs())
    }
  }

  for inquiry in reverse inquiries {
    chosen = inquiry.choice() else continue
    has_rival = inquiry.suspects.any(((holder, stood)) => {
      stood is :failed_later and not next_leg.has(holder)
    })

    if has_rival { _ = next_leg.swap_remove(chosen) }
  }
}

// A phone that drops while its cell is changing its number may give the new one. If the cell never
// saw it there, it's the connection under the old number that dropped.
fn undo_unfinished_changes(
  edit next_leg: Map<LegId, LegId>,
  legs: Legs,
  tried: [Attempt],
  windows: Windows,
) {
  proved require every dropped, next in next_leg { is_fair(legs, dropped, next, windows) }
  claim every dropped, next in next_leg { is_fair(legs, dropped, next, windows) }
  claim every _, next in old next_leg {
    any _, kept in next_leg { kept == next }
  }

  for attempt in tried {
    (some(request), some(unused)) = (attempt.request, attempt.arrival) else continue
    next = next_leg.get(unused) else continue
    if next == request.leg or next_leg.has(request.leg) { continue }

    if dropped_during_change(
      legs.all[request.leg],
      legs.all[unused],
      legs.all[next].first(),
      windows,
    ) {
      _ = next_leg.swap_remove(unused)
      next_leg[request.leg] = next
    }
  }
}

fn dropped_during_change(before: Leg, after: Leg, reconnection: Message, windows: Windows) -> Bool {
  claim if result {
    was_given(before, after.messages[0].address)
      and not had_ended_normally(before, reconnection, windows.skew)
  }

  if after.address().cell != before.address().cell or after.first_seen() is not none {
    return false
  }

  // This comes first, since it's quick to rule out a long leg that was heard later.
  stood = standing(before, reconnection, windows) else return false

  // A failure under the new number alone means that it's the completion that's missing.
  stood is not :released
    and (after.failure() is none or before.failure() is not none)
    and before.messages.any(message => message.event == :transfer(after.address()))
}

// Whether the leg had this number, or its own cell told it to change to it.
spec fn was_given(leg: Leg, address: Address) -> Bool {
  own = leg.messages[0].address
  address == own
    or (address.cell == own.cell
      and any message in leg.messages { message.event is :transfer(target) and target == address })
}

// Whether the leg was released before the reconnection, with no failure or unfinished transfer.
spec fn had_ended_normally(leg: Leg, reconnection: Message, skew: Duration) -> Bool {
  last = leg.messages[leg.messages.size - 1]
  last.event is :release
    and windows.is_surely_before(last, reconnection, skew)
    and every message in leg.messages { message.event is not :failure }
    and every i in 0..leg.messages.size {
      if leg.messages[i].event is :transfer(target) {
        any j in i..leg.messages.size {
          leg.messages[j].event is :cancel(cell) | :reject(cell) and cell == target.cell
        }
      }
    }
}

// Whether `next` begins with a reconnection that names a leg which could still have dropped.
pub spec fn may_continue(legs: Legs, dropped: LegId, next: LegId, skew: Duration) -> Bool {
  if dropped == next or Int(dropped) >= legs.all.size or Int(next) >= legs.all.size { return false }

  reconnection = legs.all[next].messages[0]
  reconnection.event is :reconnect(previous)
    and was_given(legs.all[dropped], previous)
    and not had_ended_normally(legs.all[dropped], reconnection, skew)
}

spec fn saw_phone(legs: Legs, id: LegId) -> Bool {
  legs.all.get(Int(id)) is some(leg) and leg.messages.any(message => message.event.shows_phone())
}

// Whether the leg had a phone, and logged a failure within `window` of that time.
spec fn failed_near(legs: Legs, id: LegId, at: Moment, window: Duration) -> Bool {
  saw_phone(legs, id) and any line in legs.all[id].messages {
    line.event is :failure and at - line.at <= window and line.at - at <= window
  }
}

// Whether the leg that `next` continues failed at about that time, or else no other phone had
// recently held the number.
spec fn is_no_guess(legs: Legs, dropped: LegId, next: LegId, windows: Windows) -> Bool {
  line = legs.all.get(Int(next))?.messages[0] else return false
  :reconnect(previous) = line.event else return false
  until = line.at + windows.slack(previous.cell, line.address.cell)
  failed_near(legs, dropped, line.at, windows.link)
    or every holder in legs.holders(previous, line.at - windows.link, until) {
      holder == dropped or holder == next or not saw_phone(legs, holder)
    }
}

spec fn is_fair(legs: Legs, dropped: LegId, next: LegId, windows: Windows) -> Bool {
  may_continue(legs, dropped, next, windows.skew) and is_no_guess(legs, dropped, next, windows)
}

// Whether a reconnection that begins this leg is either linked or a stray.
pub spec fn Reconnections.accounts_for(self, legs: Legs, id: LegId) -> Bool {
  first = legs.all.get(Int(id))?.messages[0] else return true
  :reconnect(previous) = first.event else return true
  (any _, next in @next_leg { next == id }) or any stray in @strays.all {
    stray.leg == id
      and stray.cell == first.address.cell
      and stray.previous == previous
      and stray.at == first.at
  }
}

pub fn link(legs: Legs, tried: [Attempt], windows: Windows) -> Reconnections {
  // A reconnection never continues a connection that had ended normally, or one that was never
  // given the number that it names.
  claim every dropped, next in result.next_leg { may_continue(legs, dropped, next, windows.skew) }

  // If two phones recently held a number, a reconnection never joins one with no failure logged.
  claim every dropped, next in result.next_leg { is_no_guess(legs, dropped, next, windows) }

  // No reconnection is overlooked.
  claim every id: LegId { result.accounts_for(legs, id) }

  var inquiries = all_inquiries(legs, tried, windows)
  inquiries.sort_by(inquiry => inquiry.stray.at)
  set_aside_explained(edit inquiries, legs, tried)
  var next_leg = settle(inquiries)
  unlinked =
    inquiries.filter_map(inquiry => if inquiry.is_linked(next_leg) { none } else { inquiry.stray })
  suspected = suspicions(inquiries, next_leg)
  undo_unfinished_changes(edit next_leg, legs, tried, windows)
  Reconnections { next_leg, strays: Strays(unlinked), suspected }
}

fn all_inquiries(legs: Legs, tried: [Attempt], windows: Windows) -> List<Inquiry> {
  claim every inquiry in result { inquiry.has_fair_choice(legs, windows) }
  claim every id: LegId {
    if legs.all.get(Int(id))?.messages[0] is some(first) and first.event is :reconnect(previous) {
      any inquiry in result {
        inquiry.stray.leg == id
          and inquiry.stray.cell == first.address.cell
          and inquiry.stray.previous == previous
          and inquiry.stray.at == first.at
      }
    }
  }

  vacant = Set.of(tried.filter_map(attempt => vacant_side(attempt, legs, windows)))
  var inquiries = List<Inquiry>()
  for id: LegId, _ in legs.all {
    if inquire(legs, id, vacant, windows) is some(inquiry) { inquiries.push(inquiry) }
  }

  inquiries
}

// Returns the source's leg if the phone is known to have moved, or the target's if it's known to
// have stayed.
fn vacant_side(attempt: Attempt, legs: Legs, windows: Windows) -> LegId? {
  target = try attempt.arrival
  if legs.all[target].first_seen() is some(seen) { return attempt.vacated_leg(legs, seen, windows) }

  request = try attempt.request
  called_off = try request.ending()
  heard = try legs.all[request.leg].last_heard
  if heard > called_off.at { target } else { none }
}

// A reconnection that can only mean one holder explains it, and the numbers that were set aside for
// its phone and never used. Those don't rival a holder whose failure is still unexplained.
// `inquiries` are from the earliest.
fn set_aside_explained(edit inquiries: List<Inquiry>, legs: Legs, tried: [Attempt]) {
  claim inquiries.size == old inquiries.size
  claim every i in 0..inquiries.size { inquiries[i].narrows((old inquiries)[i]) }

  unused = unused_targets(legs, tried)
  var explained = Set<LegId>()
  for edit inquiry in inquiries {
    inquiry.set_aside(explained)
    chosen = inquiry.choice() else continue
    if inquiry.suspects.count(suspect => suspect.1 is not :explained | :released) == 1 {
      explained.add(chosen)
      if unused.get(chosen) is some(targets) { explained.extend(targets) }
    }
  }
}

fn Inquiry.set_aside(edit self, explained: Set<LegId>) {
  claim @narrows(old self)

  if not @suspects.any(((holder, stood)) => stood is :failed and not explained.has(holder)) {
    return
  }

  for edit suspect in @suspects {
    if explained.has(suspect.0) and suspect.1 is not :released { suspect.1 = :explained }
  }
}

// By each source's leg, the legs that were admitted for its phone and never saw it.
fn unused_targets(legs: Legs, tried: [Attempt]) -> Map<LegId, List<LegId>> {
  var unused = Map<LegId, List<LegId>>()
  for attempt in tried {
    (some(source), some(target)) = (attempt.request?.leg, attempt.arrival) else continue
    if legs.all[target].first_seen() is none { unused.get_or_insert(source, []).push(target) }
  }

  unused
}

// Returns the next leg of each one that dropped. `inquiries` are from the earliest.
fn settle(inquiries: [Inquiry]) -> Map<LegId, LegId> {
  claim every dropped, next in result {
    any inquiry in inquiries { inquiry.choice() == dropped and inquiry.stray.leg == next }
  }

  links = inquiries.filter_map(inquiry => (try inquiry.choice(), inquiry.stray.leg))
  var next_leg = Map.of_pairs(matching.one_to_one(links))
  undo_guesses(edit next_leg, inquiries)
  next_leg
}

// `inquiries` are from the earliest.
fn suspicions(inquiries: [Inquiry], next_leg: Map<LegId, LegId>) -> Map<LegId, List<LegId>> {
  var suspected = Map<LegId, List<LegId>>()
  for inquiry in inquiries {
    linked = if inquiry.is_linked(next_leg) { inquiry.choice() } else { none }
    for (holder, _) in inquiry.suspects {
      if linked is none or holder == linked {
        suspected.get_or_insert(holder, []).push(inquiry.stray.leg)
      }
    }
  }

  suspected
}
