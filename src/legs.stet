// Cuts the logs into legs. A leg is one connection's use of one temporary number in one cell.
// Everything after this links legs, and never bare numbers.
import ./last_word
import ./messages { Address, Cell, Event, Message }

pub type Leg { pub readonly messages: List<Message>, pub readonly last_heard: Moment? }
  where messages.size > 0
  claim every message in @messages { message.address == @messages[0].address }
  claim (@last_heard is not none) == @messages.any(message => message.event.shows_phone())
  // Nothing that's logged after a release belongs to the connection that was released.
  claim every i in 1..@messages.size { @messages[i - 1].event is not :release }
  // Nor does a leg go on when its number is given out again, even if the release wasn't logged.
  claim every i in 1..@messages.size {
    @messages[i].event is not :connect | :admit(_) | :reconnect(_)
  }
  // A phone arrives in a leg only once, at its start.
  claim every i in 1..@messages.size {
    if @messages[i].event is :complete { i == 1 and @messages[0].event is :admit(_) }
  }

pub fn Leg.first(self) -> read Message { @messages[0] }
pub fn Leg.last(self) -> read Message { @messages[@messages.size - 1] }
pub fn Leg.address(self) -> read Address { @messages[0].address }
pub fn Leg.is_released(self) -> Bool { @last().event is :release }

pub fn Leg.failure(self) -> read Message? {
  @messages.first_where(message => message.event is :failure)
}

pub fn Leg.completion(self) -> read Message? {
  @messages.first_where(message => message.event is :complete)
}

pub fn Leg.between(self, from: Moment, until: Moment) -> [Message] {
  later = @messages[@messages.partition_point(message => message.at < from)..]
  later[..later.partition_point(message => message.at <= until)]
}

// The first message that shows the cell serving the phone.
pub fn Leg.first_seen(self) -> read Message? {
  if @last_heard is none { return none }
  @messages.first_where(message => message.event.shows_phone())
}

pub fn Leg.has_ended(self) -> Bool { @is_released() or @failure() is not none }

// `ordered` has each address's messages together, from the earliest.
fn cut(ordered: [Message], link: Duration) -> List<Leg> {
  // Each message is in exactly one leg.
  claim result.flat_map(leg => leg.messages) == ordered

  var legs = List<Leg>(), start = 0
  while start < ordered.size {
    leg = first_leg(ordered[start..], link)
    start += leg.messages.size
    legs.push(leg)
  }

  legs
}

fn first_leg(ordered: [Message], link: Duration) -> Leg {
  require ordered.size > 0
  claim result.messages.size <= ordered.size and result.messages == ordered[..result.messages.size]

  // A connection that failed keeps each cancel, reject and further failure, until it's released.
  claim if result.messages.any(message => message.event is :failure)
      and not result.is_released()
      and ordered.get(result.messages.size) is some(next)
      and next.address == ordered[0].address {
    next.event is not :cancel(_) | :reject(_) | :failure
  }

  var end = 1, phase = Phase.served
  while end < ordered.size and ordered[end].address == ordered[0].address {
    phase = phase.after(ordered[end - 1].event)
    if ordered[end].at - ordered[end - 1].at > link { phase = phase.after_silence() }
    if not continues(phase, ordered[..end], ordered[end].event) { break }
    end += 1
  }

  Leg { messages: copy ordered[..end], last_heard: last_word.last_heard_in(ordered[..end]) }
}

// How far a connection has got. A silence is a gap between its lines of more than the link window.
type Phase =
  | awaited    // The number was set aside for a phone, which comes soon or never.
  | abandoned  // The same, after a silence.
  | served
  | just_failed  // A link that has failed stays failed, but the cell may repeat its transfer.
  | long_failed  // The same, after a silence, when the cell can only be winding it up.
  | released

fn Phase.after(self, event: Event) -> Phase {
  if event is :release { return :released }
  if self is :just_failed | :long_failed { return self }

  match event {
    :admit(_) => :awaited
    :failure => :just_failed
    else => :served
  }
}

fn Phase.after_silence(self) -> Phase {
  match self {
    :awaited => :abandoned
    :just_failed => :long_failed
    else => self
  }
}

// Whether `next` can belong to the same connection as the lines before it.
fn continues(phase: Phase, before: [Message], next: Event) -> Bool {
  if phase is :released { return false }

  match next {
    :connect | :admit(_) | :reconnect(_) => false
    :complete => phase is :awaited
    :transfer(_) if phase is :just_failed => last_word.repeatable_transfer(before)?.event == next
    :prepare(_) | :transfer(_) => phase is :awaited | :served
    :cancel(_) | :reject(_) | :failure => phase is not :abandoned
    :release => true
  }
}

// This is short, since the same line after a longer time may be from the number's next holder, if
// the lines between them were lost.
const repeat_window = 1s

// Whether `next` only says again what the end of `kept` has just said.
fn is_repeat(kept: [Message], next: Message, link: Duration) -> Bool {
  claim if result and every other in kept { other.address == next.address } {
    any first in kept { stands_for(first, next) }
  }

  earlier = match next.event {
    // The cell may already be preparing to move the phone on.
    :complete =>
      kept.last_where(message => message.event is not :prepare(_) | :reject(_) | :cancel(_))
    // After a failure, the phone may be getting its own number back once more.
    :reconnect(_) => kept.last_where(
      message => message.event is not :prepare(_) | :transfer(_) | :reject(_) | :cancel(_)
    )
    // The phone may have come since. The admit names it, so it isn't the number's next holder.
    :admit(_) => kept.last_where(message => message.event.is_opening() or message.event is :release)
    :reject(_) | :cancel(_) | :release => kept.last()
    // The first two always begin something new, and a leg may have the others more than once.
    :connect | :prepare(_) | :transfer(_) | :failure => return false
  }

  first = earlier else return false
  first.event == next.event and 0s <= next.at - first.at <= min(repeat_window, link)
}

// Whether `message` is `first`, or a repeat of it.
pub spec fn stands_for(first: Message, message: Message) -> Bool {
  delay = message.at.micros() - first.at.micros()
  is_exact = message.event is :connect | :prepare(_) | :transfer(_) | :failure
  first.address == message.address
    and first.event == message.event
    and 0 <= delay <= if is_exact { 0 } else { 1_000_000 }
}

// Whether only repeats were left out, and no line was put in twice.
pub spec fn is_thinned(kept: [Message], logged: [Message]) -> Bool {
  (every message in logged {
    any first in kept { stands_for(first, message) }
  }) and every message: Message { kept.count_of(message) <= logged.count_of(message) }
}

// Leaves out a line that's logged twice in a row, or that's in two files which overlap. `ordered`
// is one address's messages, from the earliest.
fn without_repeats(ordered: [Message], link: Duration) -> List<Message> {
  proved require every message in ordered { message.address == ordered[0].address }
  claim is_thinned(result, ordered)

  var kept = List<Message>()
  instants = ordered.chunks_by(message => message.at)
  for done, instant in instants {
    invariant every first in kept { first.address == ordered[0].address }

    spec before = instants[..done].flat_map(run => run)
    var first_file = Map<Event, Int>()
    for index, message in instant {
      invariant is_thinned(kept, before + instant[..index])
      invariant every event, _ in first_file {
        any earlier in instant[..index] { earlier.event == event }
      }

      is_overlap =
        first_file.get_or_insert(message.event, message.origin.file) != message.origin.file
      is_echo = index > 0 and instant[index - 1].event == message.event

      prove every other in instant[..index] {
        any first in kept { stands_for(first, other) }
      }

      if not (is_overlap or is_echo or is_repeat(kept, message, link)) { kept.push(message) }
    }
  }

  kept
}

pub type LegId = index of Legs.all

// When a leg may have held its number. Where an opening or an ending wasn't logged, this reaches as
// far as the number's neighboring leg, and is none if there's no such leg.
data Tenure { leg: LegId, from: Moment?, until: Moment? }

pub type Legs {
  pub readonly all: List<Leg> = [],
  tenures: Map<Address, List<Tenure>> = Map(),
  log_ends: Map<Cell, Moment> = Map(),
}
  claim every address, held in @tenures {
    every tenure in held { has_address(@all, tenure.leg, address) }
  }

pub spec fn has_address(legs: [Leg], id: LegId, address: Address) -> Bool {
  Int(id) < legs.size and legs[Int(id)].messages[0].address == address
}

pub spec fn messages_of(legs: [Leg]) -> [Message] { legs.flat_map(leg => leg.messages) }

// Messages with the same address and time keep the order that they're given in.
pub fn Legs.new(take logged: List<Message>, link: Duration) -> Legs {
  claim is_thinned(messages_of(result.all), old logged)

  logged.sort_by(message => (message.address.cell[..], message.address.number, message.at))
  var legs = Legs {}
  histories = logged.chunks_by(message => message.address)
  for done, history in histories {
    invariant is_thinned(messages_of(legs.all), histories[..done].flat_map(run => run))

    legs.add_history(without_repeats(history, link), link)
  }

  legs
}

fn Legs.add_history(edit self, history: [Message], link: Duration) {
  claim messages_of(@all) == messages_of(old @all) + history

  for leg in take cut(history, link) { @add(leg) }
}

fn Legs.add(edit self, take leg: Leg) {
  claim @all == old @all + [old leg]

  start = leg.first().at
  end = leg.last().at
  edit log_end = @log_ends.get_or_insert(leg.address().cell, end)
  log_end = max(log_end, end)

  edit tenures = @tenures.get_or_insert(leg.address(), [])
  var from: Moment? = if leg.first().event.is_opening() { start } else { none }
  if edit tenures.last() is some(previous) {
    if previous.until is none { previous.until = start }
    if from is none { from = @all[previous.leg].last().at }
  }

  until: Moment? = if leg.has_ended() { end } else { none }
  @all.push(leg)
  tenures.push(Tenure { leg: LegId.at(@all, @all.size - 1), from, until })
}

// Returns the legs that may have held the address at some time from `from` to `until`.
pub fn Legs.holders(self, address: Address, from: Moment, until: Moment) -> List<LegId> {
  claim every id in result { has_address(@all, id, address) }

  tenures = @tenures.get(address) else return []
  later = tenures[tenures.partition_point(tenure => tenure.until is some(end) and end < from)..]
  count = later.partition_point(tenure => not (tenure.from is some(start) and start > until))
  later[..count].map(tenure => tenure.leg)
}

// Whether the cell's log goes on until this moment, so that its silence means something.
pub fn Legs.is_logged_until(self, cell: Str, moment: Moment) -> Bool {
  @log_ends.get(cell) is some(end) and end >= moment
}

// Returns the legs that may have held the address within `slack` of `at`.
pub fn Legs.holders_around(self, address: Address, at: Moment, slack: Duration) -> List<LegId> {
  @holders(address, at - slack, at + slack)
}
