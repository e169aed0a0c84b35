// Finds the transfer that's a cell's last word to a phone. A newer transfer to another cell always
// ends it, and preparing some other cell never does. What else ends it depends on the question:
//
//                         preparing its    a cancel or   a transfer to a new
//                         target again     a reject      number in this cell
//   repeatable_transfer   ends it          doesn't       ends it
//   unfinished_transfer   doesn't          ends it       ends it
//   followed_transfer     doesn't          doesn't       only if the phone took the number
//
// Each takes one connection's lines, from the earliest.
import ./messages { Address, Event, Message }

// Whether this passes between the cell and the phone. A prepare is only said to the target.
fn is_word(event: Event) -> Bool { event.shows_phone() and event is not :prepare(_) }

// The last word, if that's a transfer and no event since `ends` a transfer to its target.
fn last_transfer(lines: [Message], ends: fn(Event, Address) -> Bool) -> read Message? {
  index = try lines.find_last_where(line => is_word(line.event))
  :transfer(target) = lines[index].event else return none
  if lines[index..].any(line => ends(line.event, target)) { none } else { lines[index] }
}

// The transfer that the cell would only be repeating, if it sent it now.
pub fn repeatable_transfer(lines: [Message]) -> read Message? { last_transfer(lines, ends_repeats) }

// Whether a transfer to `target` is news after this event. Preparing the target begins another
// attempt, with a transfer of its own.
fn ends_repeats(event: Event, target: Address) -> Bool {
  match event {
    :prepare(cell) => cell == target.cell
    :transfer(other) => other != target
    else => is_word(event)
  }
}

// The transfer that the cell may think the phone has obeyed, so that a release isn't a hang-up.
pub fn unfinished_transfer(lines: [Message]) -> read Message? { last_transfer(lines, calls_off) }

fn calls_off(event: Event, target: Address) -> Bool {
  event is :cancel(cell) | :reject(cell) and cell == target.cell
}

// The transfer that a phone was following when it dropped, from the sightings of its whole stay. A
// change of number is never blamed for a drop, so it's passed over. It's for the caller to rule out
// a reject, or a cancel that came before the drop.
pub fn followed_transfer(sightings: [Message]) -> read Message? {
  line = try sightings.last_where(seen => is_word(seen.event) and not seen.offers_new_number())
  if line.event is :transfer(_) and sightings.last()?.address == line.address { line } else { none }
}

// The last time that the phone is known to have been there. A cell may go on repeating a transfer
// to a phone that has dropped, so only the first of those counts.
pub fn last_heard_in(lines: [Message]) -> Moment? {
  seen = try lines.last_where(line => line.event.shows_phone())
  :transfer(target) = seen.event else return seen.at

  start = lines.find_last_where(line => ends_repeats(line.event, target)) else 0
  sent = try lines[start..].first_where(line => line.event == seen.event)
  prepared = lines[start..].last_where(line => line.event is :prepare(_)) else return sent.at
  max(sent.at, prepared.at)
}
