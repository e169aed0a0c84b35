// Links each reconnection to the leg that dropped. The phone gives its old cell and number, but by
// then that number may have been released and given to another phone.
import ./attempts { Attempt }
import ./inquiries { Inquiry, inquire, standing }
import ./legs { Leg, LegId, Legs }
import ./link_rules { had_ended_normally, is_fair, is_no_guess, may_continue, was_given }
import ./matching
import ./messages { Message }
import ./strays { Stray, Strays }
import ./windows { Windows }

pub data Reconnections {
  next_leg: Map<LegId, LegId>,  // By the leg that dropped.
  strays: Strays,
  // For each leg, the legs that its phone may have reconnected in, whether or not they're linked.
  suspected: Map<LegId, List<LegId>>,
}

// From the earliest.
pub fn Reconnections.suspected_of(self, id: LegId) -> [LegId] { @suspected.get(id) else return [] }

pub fn link(legs: Legs, tried: [Attempt], windows: Windows) -> Reconnections {
  // A reconnection never continues a connection that had ended normally, or one that was never
  // given the number that it names.
  claim every dropped, next in result.next_leg { may_continue(legs, dropped, next, windows.skew) }

  // If two phones recently held a number, a reconnection never joins one with no failure logged.
  claim every dropped, next in result.next_leg { is_no_guess(legs, dropped, next, windows) }

  // No reconnection is overlooked.
  claim every id: LegId { result.accounts_for(legs, id) }

  // Find each reconnection's suspects, and clear those that an earlier one explains.
  var inquiries = all_inquiries(legs, tried, windows)
  inquiries.sort_by(inquiry => inquiry.stray.at)
  set_aside_explained(edit inquiries, legs, tried)

  // Link each to its choice, unless the others put that in doubt. The rest are strays.
  var next_leg = settle(inquiries)
  undo_guesses(edit next_leg, inquiries)
  unlinked =
    inquiries.filter_map(inquiry => if inquiry.is_linked(next_leg) { none } else { inquiry.stray })
  suspected = suspicions(inquiries, next_leg)

  // This has to come last. It moves a link to a leg that never had the number that the phone gave,
  // so the inquiry would no longer find its link, and would count the drop again as a stray.
  // Suspicions stay with the number that was given.
  undo_unfinished_changes(edit next_leg, legs, tried, windows)
  Reconnections { next_leg, strays: Strays(unlinked), suspected }
}

fn all_inquiries(legs: Legs, tried: [Attempt], windows: Windows) -> List<Inquiry> {
  claim every inquiry in result { inquiry.has_fair_choice(legs, windows) }
  claim every id: LegId {
    if legs.all.get(Int(id))?.messages[0] is some(first) and first.event is :reconnect(previous) {
      any inquiry in result {
        inquiry.stray.leg == id
          and inquiry.stray.cell == first.address.cell
          and inquiry.stray.previous == previous
          and inquiry.stray.at == first.at
      }
    }
  }

  vacant = Set.of(tried.filter_map(attempt => vacant_side(attempt, legs, windows)))
  var inquiries = List<Inquiry>()
  for id: LegId, _ in legs.all {
    if inquire(legs, id, vacant, windows) is some(inquiry) { inquiries.push(inquiry) }
  }

  inquiries
}

// Returns the source's leg if the phone is known to have moved, or the target's if it's known to
// have stayed.
fn vacant_side(attempt: Attempt, legs: Legs, windows: Windows) -> LegId? {
  target = try attempt.arrival
  if legs.all[target].first_seen() is some(seen) { return attempt.vacated_leg(legs, seen, windows) }

  request = try attempt.request
  called_off = try request.ending()
  heard = try legs.all[request.leg].last_heard
  if heard > called_off.at { target } else { none }
}

// A reconnection that can only mean one holder explains it, and the numbers that were set aside for
// its phone and never used. Those don't rival a holder whose failure is still unexplained.
// `inquiries` are from the earliest.
fn set_aside_explained(edit inquiries: List<Inquiry>, legs: Legs, tried: [Attempt]) {
  claim inquiries.size == old inquiries.size
  claim every i in 0..inquiries.size { inquiries[i].narrows((old inquiries)[i]) }

  unused = unused_targets(legs, tried)
  var explained = Set<LegId>()
  for edit inquiry in inquiries {
    inquiry.set_aside(explained)
    chosen = inquiry.choice() else continue
    if inquiry.suspects.count(suspect => suspect.1 is not :explained | :released) == 1 {
      explained.add(chosen)
      if unused.get(chosen) is some(targets) { explained.extend(targets) }
    }
  }
}

// By each source's leg, the legs that were admitted for its phone and never saw it.
fn unused_targets(legs: Legs, tried: [Attempt]) -> Map<LegId, List<LegId>> {
  var unused = Map<LegId, List<LegId>>()
  for attempt in tried {
    (some(source), some(target)) = (attempt.request?.leg, attempt.arrival) else continue
    if legs.all[target].first_seen() is none { unused.get_or_insert(source, []).push(target) }
  }

  unused
}

// Returns the next leg of each holder that exactly one inquiry chose.
fn settle(inquiries: [Inquiry]) -> Map<LegId, LegId> {
  claim every dropped, next in result {
    any inquiry in inquiries { inquiry.choice() == dropped and inquiry.stray.leg == next }
  }

  links = inquiries.filter_map(inquiry => (try inquiry.choice(), inquiry.stray.leg))
  Map.of_pairs(matching.one_to_one(links))
}

// A holder that carried on may have dropped too, if its cell was very slow to notice, and one that
// seems explained may not be, if lines were lost. So one that failed is only preferred to those if
// no unlinked reconnection could account for its failure, and if any later failure has a
// reconnection of its own. `inquiries` are from the earliest, since each link that's undone can
// undo its neighbor.
fn undo_guesses(edit next_leg: Map<LegId, LegId>, inquiries: [Inquiry]) {
  claim every dropped, next in next_leg { (old next_leg).get(dropped) == next }

  linked = Set.of(next_leg.values())
  var contested = Set<LegId>()
  for inquiry in inquiries {
    if not linked.has(inquiry.stray.leg) { contested.extend(inquiry.suspect_legs()) }
  }

  for inquiry in inquiries {
    chosen = inquiry.choice() else continue
    if contested.has(chosen)
        and inquiry.suspects.any(suspect => suspect.1 is :carried_on | :failed_later | :explained) {
      _ = next_leg.swap_remove(chosen)
      contested.extend(inquiry.suspect_legs())
    }
  }

  for inquiry in reverse inquiries {
    chosen = inquiry.choice() else continue
    has_rival = inquiry.suspects.any(((holder, stood)) => {
      stood is :failed_later and not next_leg.has(holder)
    })

    if has_rival { _ = next_leg.swap_remove(chosen) }
  }
}

// `inquiries` are from the earliest.
fn suspicions(inquiries: [Inquiry], next_leg: Map<LegId, LegId>) -> Map<LegId, List<LegId>> {
  var suspected = Map<LegId, List<LegId>>()
  for inquiry in inquiries {
    linked = if inquiry.is_linked(next_leg) { inquiry.choice() } else { none }
    for (holder, _) in inquiry.suspects {
      if linked is none or holder == linked {
        suspected.get_or_insert(holder, []).push(inquiry.stray.leg)
      }
    }
  }

  suspected
}

// A phone that drops while its cell is changing its number may give the new one. If the cell never
// saw it there, it's the connection under the old number that dropped.
fn undo_unfinished_changes(
  edit next_leg: Map<LegId, LegId>,
  legs: Legs,
  tried: [Attempt],
  windows: Windows,
) {
  proved require every dropped, next in next_leg { is_fair(legs, dropped, next, windows) }
  claim every dropped, next in next_leg { is_fair(legs, dropped, next, windows) }
  claim every _, next in old next_leg {
    any _, kept in next_leg { kept == next }
  }

  for attempt in tried {
    (some(request), some(unused)) = (attempt.request, attempt.arrival) else continue
    next = next_leg.get(unused) else continue
    if next == request.leg or next_leg.has(request.leg) { continue }

    if dropped_during_change(
      legs.all[request.leg],
      legs.all[unused],
      legs.all[next].first(),
      windows,
    ) {
      _ = next_leg.swap_remove(unused)
      next_leg[request.leg] = next
    }
  }
}

fn dropped_during_change(before: Leg, after: Leg, reconnection: Message, windows: Windows) -> Bool {
  claim if result {
    was_given(before, after.messages[0].address)
      and not had_ended_normally(before, reconnection, windows.skew)
  }

  if after.address().cell != before.address().cell or after.first_seen() is not none {
    return false
  }

  // This comes first, since it's quick to rule out a long leg that was heard later.
  stood = standing(before, reconnection, windows) else return false

  // A failure under the new number alone means that it's the completion that's missing.
  stood is not :released
    and (after.failure() is none or before.failure() is not none)
    and before.messages.any(message => message.event == :transfer(after.address()))
}

// Whether a reconnection that begins this leg is either linked or a stray.
pub spec fn Reconnections.accounts_for(self, legs: Legs, id: LegId) -> Bool {
  first = legs.all.get(Int(id))?.messages[0] else return true
  :reconnect(previous) = first.event else return true
  (any _, next in @next_leg { next == id }) or any stray in @strays.all {
    stray.leg == id
      and stray.cell == first.address.cell
      and stray.previous == previous
      and stray.at == first.at
  }
}
