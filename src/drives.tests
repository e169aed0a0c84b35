// Simulates test phones that drive among three cells. It decides what happens to each phone first,
// and then writes the logs, so it knows the right answers without using the program's rules.
import random
import ./advice { Route, Votes }
import ./messages { Address, Event, Message, Origin }
import ./outcomes { Outcome }

const names: List<Text> = ["A", "B", "C"]
const clock_errors_ms = [0, 25, -20]

// One phone's use of one number. `phone` is the truth that the logs don't give.
data Visit { phone: Int, cell: Int, start: Int, end: Int = 0, number: Int = 0 }

type Verb =
  | connect
  | prepare
  | admit
  | reject
  | cancel
  | transfer
  | complete
  | failure
  | reconnect
  | release

// `peer` is a visit for an admit, a transfer or a reconnect, and otherwise a cell.
data Entry { at: Int, visit: Int, verb: Verb, peer: Int }

type Plot = stay | bounce | refuse | call_off | drop_first | drop_during | drop_after

// Drops that are harder to judge. Only a rough drive has them.
type Twist =
  | unnoticed_first  // In these four, the failure is logged after the reconnection.
  | unnoticed_during
  | unnoticed_after
  | slow_return      // It drops just after a handover, but the logs can't show that.
  | prepared         // It drops before the transfer.
  | prepared_onward  // The same, just after another handover.
  | sent_onward      // It drops during a transfer that comes just after another handover.
  | renumbered       // It drops while its cell is changing its number.
  | renumbered_soon  // The same, just after a handover.

pub type Drive {
  rng: random.Rng,
  is_rough: Bool,  // It has twists, and its cells change the phones' numbers.
  notice_ms: Int,  // How long after a reconnection a cell may log the failure.
  now: Int = 0,
  phone: Int = 0,
  visits: List<Visit> = [],
  entries: List<Entry> = [],
  pub truth: List<Text> = [],  // A line such as "3 A>B too_early" for each episode of each phone.
  pub shown: List<Text> = [],  // The same, as far as whole logs can show it.
  pub votes: Map<Route, Votes> = Map(),  // What the truth asks for.
  // Where the prepare, the admit and the transfer of each `sent_onward` begin in the logs.
  pub onward_transfers: List<Int> = [],
}

// Some tests keep a seed that once failed, so a drive that isn't rough has to stay as it is.
pub fn Drive.new(seed: u64, is_rough: Bool = false, notice_ms: Int = 20_000) -> Drive {
  var drive = Drive { rng: random.new(seed), is_rough, notice_ms }
  for phone in 0..5 {
    drive.phone = phone
    drive.now = drive.rng.below(5000)
    var here = drive.open(drive.rng.below(3), :connect, 0)
    for _ in 0..5 {
      // It settles for longer than any window.
      here = drive.linger(here, 5100 + drive.rng.below(4000))
      here = if is_rough and drive.rng.below(2) == 0 {
        drive.twist(Twist.all[drive.rng.below(Twist.all.size)], here)
      } else {
        drive.play(Plot.all[drive.rng.below(Plot.all.size)], here)
      }
    }

    drive.log(here, :release)
  }

  drive
}

// Returns the visit in which the phone ends up.
fn Drive.play(edit self, plot: Plot, here: Int) -> Int {
  source = @visits[here].cell
  target = (source + 1 + @rng.below(2)) % 3
  third = 3 - source - target
  match plot {
    :stay => {
      @record(source, target, :succeeded)
      @hand_over(here, target)
    }
    :bounce => {
      @record(source, target, :ping_pong)
      @record(target, source, :succeeded)
      there = @hand_over(here, target)
      @hand_over(@linger(there, @rng.below(4800)), source)
    }
    :refuse => {
      @record(source, target, :rejected)
      @log(here, :prepare, target)
      @log(here, :reject, target)
      here
    }
    :call_off => {
      @record(source, target, :canceled)
      there = @prepare(here, target)
      @log(here, :cancel, target)
      @log(there, :release)
      here
    }
    :drop_first => {
      (cell, outcome) = [(source, Outcome.same_cell), (target, Outcome.too_late)][@rng.below(2)]
      @record(source, cell, outcome)

      // After so short a stay, the failure has to give the time. `unnoticed_first` has the others.
      @lose(here, cell, min_wait_ms: 100)
    }
    :drop_during => {
      choice = @rng.below(3)
      @record(source, target, [Outcome.too_early, :too_late, :wrong_cell][choice])
      there = @prepare(here, target)
      @log(here, :transfer, there)
      next = @lose(here, [source, target, third][choice])
      @log(there, :release)
      next
    }
    :drop_after => {
      choice = @rng.below(3)
      @record(source, target, [Outcome.too_early, :same_cell, :wrong_cell][choice])
      there = @hand_over(here, target)
      @lose(@linger(there, @rng.below(2800)), [source, target, third][choice])
    }
  }
}

// Returns the visit in which the phone ends up.
fn Drive.twist(edit self, twist: Twist, here: Int) -> Int {
  source = @visits[here].cell
  target = (source + 1 + @rng.below(2)) % 3
  third = 3 - source - target
  choice = @rng.below(3)
  cell = [source, target, third][choice]  // Where the phone reconnects.
  match twist {
    :unnoticed_first => {
      @record(source, cell, [Outcome.same_cell, :too_late, :too_late][choice])
      @now += 8000  // No reconnection is so slow that the last handover could be to blame.
      @lose_unnoticed(here, cell, 9000)
    }
    :unnoticed_during => {
      @record(source, target, [Outcome.too_early, :too_late, :wrong_cell][choice])
      there = @prepare(here, target)
      @log(here, :transfer, there)
      @now += @rng.below(9000)
      next = @lose_unnoticed(here, cell, @notice_ms)
      @log(there, :release)
      next
    }
    :unnoticed_after => {
      @record(source, target, [Outcome.too_early, :same_cell, :wrong_cell][choice])
      there = @hand_over(here, target)
      @lose_unnoticed(@linger(there, @rng.below(2800)), cell, @notice_ms)
    }
    :slow_return => {
      unknown = Outcome.unknown(:late_failure)
      @record(source, target, [Outcome.too_early, :same_cell, :wrong_cell][choice], unknown)
      @shown.push(@line(target, cell, [unknown, :same_cell, unknown][choice]))
      there = @linger(@hand_over(here, target), 2800)
      @now += 300 + @rng.below(9000)
      @lose_unnoticed(there, cell, @notice_ms)
    }
    :prepared => {
      if cell != target { @record(source, target, :interrupted) }
      @record(source, cell, [Outcome.same_cell, :too_late, :too_late][choice])
      @lose_leaving(here, target, cell, is_sent: false)
    }
    :prepared_onward => {
      onward = [source, third][@rng.below(2)]
      @record(target, onward, :interrupted)
      if cell == third {
        @record(source, target, :wrong_cell, Outcome.unknown(:unclear_onward))
      } else {
        @record(source, target, [Outcome.too_early, :same_cell][choice])
      }

      there = @hand_over(here, target)
      @lose_leaving(@linger(there, @rng.below(2800)), onward, cell, is_sent: false)
    }
    :sent_onward => {
      onward = [source, third][@rng.below(2)]
      in_third: Outcome = if onward == third { :too_late } else { :wrong_cell }
      @record(source, target, [Outcome.too_early, :succeeded, :succeeded][choice])
      @record(target, onward, [Outcome.interrupted, :too_early, in_third][choice])
      there = @linger(@hand_over(here, target), @rng.below(2800))
      @onward_transfers.push(@entries.size)
      @lose_leaving(there, onward, cell, is_sent: true)
    }
    :renumbered => {
      @record(source, source, :interrupted)
      @record(source, cell, [Outcome.same_cell, :too_late, :too_late][choice])
      @now += 8000  // As for `unnoticed_first`.
      @lose_leaving(here, source, cell, is_sent: @rng.below(2) == 0)
    }
    :renumbered_soon => {
      @record(source, target, [Outcome.too_early, :same_cell, :wrong_cell][choice])
      @record(target, target, :interrupted)
      there = @linger(@hand_over(here, target), @rng.below(2800))
      @lose_leaving(there, target, cell, is_sent: @rng.below(2) == 0)
    }
  }
}

// The phone stays in its cell for this long, and ends up in the visit that's returned.
fn Drive.linger(edit self, here: Int, duration_ms: Int) -> Int {
  until = @now + duration_ms
  cell = @visits[here].cell
  var visit = here
  while @is_rough and until - @now > 150 and @rng.below(3) == 0 {
    @now += @rng.below(until - @now - 150)  // A handover takes less than 150 ms.
    @record(cell, cell, :succeeded)
    visit = @hand_over(visit, cell)
  }

  @now = until
  visit
}

// The phone drops while a handover to `target` is prepared, or after it's been sent there.
fn Drive.lose_leaving(
  edit self,
  here: Int,
  target: Int,
  reconnected_in: Int,
  is_sent: Bool,
) -> Int {
  there = @prepare(here, target)
  if is_sent { @log(here, :transfer, there) }
  next = match @rng.below(3) {
    0 => @lose(here, reconnected_in)
    1 => @lose(here, reconnected_in, canceled: target)
    else => @lose_unnoticed(here, reconnected_in, 9000)
  }

  @log(there, :release)
  next
}

fn Drive.prepare(edit self, here: Int, target: Int) -> Int {
  @log(here, :prepare, target)
  @open(target, :admit, here)
}

fn Drive.hand_over(edit self, here: Int, target: Int) -> Int {
  there = @prepare(here, target)
  @log(here, :transfer, there)
  @log(there, :complete)
  @log(here, :release)
  there
}

// The cell may call off a handover to `canceled` once it sees the failure.
fn Drive.lose(
  edit self,
  here: Int,
  reconnected_in: Int,
  canceled: Int? = none,
  min_wait_ms: Int = 0,
) -> Int {
  @log(here, :failure)
  if canceled is some(target) { @log(here, :cancel, target) }
  @log(here, :release)
  @now += max(@rng.below(3000), min_wait_ms)
  @open(reconnected_in, :reconnect, here)
}

// The phone reconnects now, and drives on while its old cell takes up to `delay_ms` to notice.
fn Drive.lose_unnoticed(edit self, here: Int, reconnected_in: Int, delay_ms: Int) -> Int {
  next = @open(reconnected_in, :reconnect, here)
  reconnected = @now

  // Often the reconnection is how the cell learns of it, so the failure may even seem to be first.
  @now += max(@rng.below(delay_ms + 3000) - 3000, 0)
  @log(here, :failure)
  @log(here, :release)
  @now = reconnected
  next
}

fn Drive.open(edit self, cell: Int, verb: Verb, peer: Int) -> Int {
  visit = @visits.size
  @visits.push(Visit { phone: @phone, cell, start: @now })
  @log(visit, verb, peer)
  visit
}

fn Drive.log(edit self, visit: Int, verb: Verb, peer: Int = 0) {
  @now += @rng.below(30)
  @visits[visit].end = @now
  @entries.push(Entry { at: @now, visit, verb, peer })
}

fn Drive.record(edit self, from: Int, to: Int, outcome: Outcome, shown_as: Outcome? = none) {
  @truth.push(@line(from, to, outcome))
  @shown.push(@line(from, to, shown_as else outcome))
  if outcome is :too_early | :ping_pong | :wrong_cell {
    edit cast = @votes.get_or_insert(Route { from: names[from], to: names[to] }, Votes {})
    cast.later += 1
    if outcome is :ping_pong { cast.ping_pongs += 1 }
  }

  if outcome is :too_late | :wrong_cell {
    best = if outcome is :too_late { to } else { 3 - from - to }
    @votes.get_or_insert(Route { from: names[from], to: names[best] }, Votes {}).earlier += 1
  }
}

fn Drive.line(self, from: Int, to: Int, outcome: Outcome) -> Text {
  "{@phone} {names[from]}>{names[to]} {outcome}"
}

// Each cell gives out its lowest number that has been free for more than `rest_ms`. A message's
// line number is its phone.
pub fn Drive.logs(edit self, rest_ms: Int) -> List<Message> {
  var busy_until = Map<(Int, Int), Int>()
  for index in List.filled_by(@visits.size, i => i).sorted_by(i => @visits[i].start) {
    edit visit = @visits[index]
    while busy_until.get((visit.cell, visit.number)) is some(until) and until >= visit.start {
      visit.number += 1
    }

    busy_until[(visit.cell, visit.number)] = visit.end + rest_ms
  }

  @entries.map(entry => Message {
    at: Moment.from_ms(entry.at + clock_errors_ms[@visits[entry.visit].cell]),
    address: @address(entry.visit),
    event: @event(entry),
    origin: Origin { file: 0, line: @visits[entry.visit].phone },
  })
}

fn Drive.address(self, visit: Int) -> Address {
  Address { cell: names[@visits[visit].cell], number: @visits[visit].number }
}

fn Drive.event(self, entry: Entry) -> Event {
  match entry.verb {
    :connect => :connect
    :prepare => :prepare(names[entry.peer])
    :admit => :admit(@address(entry.peer))
    :reject => :reject(names[entry.peer])
    :cancel => :cancel(names[entry.peer])
    :transfer => :transfer(@address(entry.peer))
    :complete => :complete
    :failure => :failure
    :reconnect => :reconnect(@address(entry.peer))
    :release => :release
  }
}
