import ./messages { Message }

pub type Window = Duration where it >= 0s, "can't be negative"

// The lengths of time that linking and judging depend on.
pub data Windows {
  early: Window,   // A drop at most this long after a handover is "just after" it.
  bounce: Window,  // A handover back at most this long after a handover is a ping-pong.
  link: Window,    // Two steps of one handover, or of one recovery, are at most this far apart.
  skew: Window,    // Two cells' clocks differ by at most this much.
}

pub const defaults = Windows { early: 3s, bounce: 5s, link: 10s, skew: 50ms }

// A cell may log things that happen together in either order.
const slack_within_cell = 50ms

// How far out of order a line of one cell and a line of another, or of the same, may be.
pub fn Windows.slack(self, cell: Str, other: Str) -> Duration {
  if cell == other { min(@skew, slack_within_cell) } else { @skew }
}

// Whether `first` leads `second` by more than the slack.
pub fn Windows.is_before(self, first: Message, second: Message) -> Bool {
  first.at < second.at - @slack(first.address.cell, second.address.cell)
}

// Whether one line came before another, whatever their cells' clocks do.
pub spec fn is_surely_before(first: Message, second: Message, skew: Duration) -> Bool {
  lead = second.at.micros() - first.at.micros()
  lead > skew.micros() or (first.address.cell == second.address.cell and lead > 50_000)
}
