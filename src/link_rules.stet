// The terms that the claims about reconnections use. They mustn't call the code that they check.
import ./legs { Leg, LegId, Legs }
import ./messages { Address, Message }
import ./windows { Windows }

pub spec fn is_fair(legs: Legs, dropped: LegId, next: LegId, windows: Windows) -> Bool {
  may_continue(legs, dropped, next, windows.skew) and is_no_guess(legs, dropped, next, windows)
}

// Whether `next` begins with a reconnection that names a leg which could still have dropped.
pub spec fn may_continue(legs: Legs, dropped: LegId, next: LegId, skew: Duration) -> Bool {
  if dropped == next or Int(dropped) >= legs.all.size or Int(next) >= legs.all.size { return false }

  reconnection = legs.all[next].messages[0]
  reconnection.event is :reconnect(previous)
    and was_given(legs.all[dropped], previous)
    and not had_ended_normally(legs.all[dropped], reconnection, skew)
}

// Whether the leg had this number, or its own cell told it to change to it.
pub spec fn was_given(leg: Leg, address: Address) -> Bool {
  own = leg.messages[0].address
  address == own
    or (address.cell == own.cell
      and any message in leg.messages { message.event is :transfer(target) and target == address })
}

// Whether the leg was released before the reconnection, with no failure or unfinished transfer.
pub spec fn had_ended_normally(leg: Leg, reconnection: Message, skew: Duration) -> Bool {
  last = leg.messages[leg.messages.size - 1]
  last.event is :release
    and windows.is_surely_before(last, reconnection, skew)
    and every message in leg.messages { message.event is not :failure }
    and every i in 0..leg.messages.size {
      if leg.messages[i].event is :transfer(target) {
        any j in i..leg.messages.size {
          leg.messages[j].event is :cancel(cell) | :reject(cell) and cell == target.cell
        }
      }
    }
}

// Whether the leg that `next` continues failed at about that time, or else no other phone had
// recently held the number.
pub spec fn is_no_guess(legs: Legs, dropped: LegId, next: LegId, windows: Windows) -> Bool {
  line = legs.all.get(Int(next))?.messages[0] else return false
  :reconnect(previous) = line.event else return false
  until = line.at + windows.slack(previous.cell, line.address.cell)
  failed_near(legs, dropped, line.at, windows.link)
    or every holder in legs.holders(previous, line.at - windows.link, until) {
      holder == dropped or holder == next or not saw_phone(legs, holder)
    }
}

// Whether the leg had a phone, and logged a failure within `window` of that time.
pub spec fn failed_near(legs: Legs, id: LegId, at: Moment, window: Duration) -> Bool {
  saw_phone(legs, id) and any line in legs.all[id].messages {
    line.event is :failure and at - line.at <= window and line.at - at <= window
  }
}

pub spec fn saw_phone(legs: Legs, id: LegId) -> Bool {
  legs.all.get(Int(id)) is some(leg) and leg.messages.any(message => message.event.shows_phone())
}
