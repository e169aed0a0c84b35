// Works out when a phone dropped. A cell may log the failure late or never, so that can be a span
// of time.
import ./last_word
import ./legs { Leg }
import ./messages { Message }
import ./outcomes { Gap }
import ./windows { Windows }

// When the cell logged the failure, compared with the phone's reconnection.
pub type FailureLine =
  | leading     // Clearly before it, or there's no reconnection. Only this gives the drop's time.
  | near        // Too late for that, as the reconnection may be how the cell learned of the drop.
  | long_after  // More than the link window after it, which is too late to be evidence about it.
  | missing

pub fn FailureLine.of(leg: Leg, reconnection: Message, windows: Windows) -> FailureLine {
  failure = leg.failure() else return :missing
  if windows.is_before(failure, reconnection) { return :leading }
  if failure.at - reconnection.at <= windows.link { :near } else { :long_after }
}

// Why the drop's time isn't known, if it isn't.
pub fn FailureLine.gap(self) -> Gap? {
  match self {
    :leading => none
    :near | :long_after => :late_failure
    :missing => :no_failure
  }
}

// A time by some cell's clock, and how far out of order it may be with the dropped leg's lines.
pub data Reading { at: Moment, slack: Duration }

fn Reading.of(line: Message, leg: Leg, windows: Windows) -> Reading {
  Reading { at: line.at, slack: windows.slack(leg.address().cell, line.address.cell) }
}

// Whether this may have come before a line that the dropped leg's cell logged.
pub fn Reading.may_precede(self, line: Message) -> Bool { @at - @slack <= line.at }

// The phone dropped at some time from `earliest` to `latest`.
pub data DropTime { earliest: Reading, latest: Reading, failure: FailureLine }
  where failure is not :leading or earliest == latest

// `first_sign` is the earlier of the leg's failure and its reconnection, and `sightings` are the
// lines that show the cell serving the phone.
pub fn DropTime.new(
  leg: Leg,
  first_sign: Message,
  reconnection: read Message?,
  sightings: [Message],
  windows: Windows,
) -> DropTime {
  claim result.latest.at == first_sign.at

  latest = Reading.of(first_sign, leg, windows)
  exact = DropTime { earliest: latest, latest, failure: :leading }
  line = reconnection else return exact
  failure = FailureLine.of(leg, line, windows)
  if failure is :leading { return exact }

  // A phone reconnects within the link window, and it hadn't dropped while it was still heard.
  var earliest = Reading { ..Reading.of(line, leg, windows), at: line.at - windows.link }
  if last_word.last_heard_in(sightings) is some(heard) and heard >= earliest.at {
    earliest = Reading { at: heard, slack: windows.slack(leg.address().cell, leg.address().cell) }
  }

  DropTime { earliest: if earliest.at < latest.at { earliest } else { latest }, latest, failure }
}
