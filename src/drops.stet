// Judges a dropped connection by its timing and by where the phone reconnected.
import ./messages { Cell }
import ./outcomes { Gap, Outcome }
import ./timing { DropTime }

// The handover that brought the phone to a cell. If its completion wasn't logged, `at` is when the
// phone was admitted, which is the earliest that it can have come.
pub data Arrival { from: Cell?, at: Moment }

// What the logs say about a drop.
pub data Drop {
  cell: Cell,
  time: DropTime,
  reconnected_in: Cell?,
  arrival: Arrival?,
  began_here: Bool,      // The phone connected or reconnected in this cell.
  first_seen: Moment?,   // When the cell is first known to have served the phone.
  leaving_for: Cell?,    // The target of a transfer that was under way.
  may_be_leaving: Bool,  // A handover was open, so a lost line could hide such a transfer.
}

// Which handover a drop counts against: the one into the cell, the one out of it, or neither.
pub type Blame = arrival | transfer | neither

pub data Verdict { blame: Blame, outcome: Outcome }

spec fn is_just_after_handover(drop: Drop, early: Duration) -> Bool {
  drop.arrival is some(arrival)
    and drop.time.latest.at.micros() - arrival.at.micros() <= early.micros()
}

spec fn returned_to_old_cell(drop: Drop) -> Bool {
  drop.arrival is some(arrival) and arrival.from is not none and drop.reconnected_in == arrival.from
}

spec fn went_elsewhere(drop: Drop) -> Bool {
  drop.reconnected_in is some(cell) and cell != drop.cell
}

// The phone's old cell is known, and it didn't go back there.
spec fn avoided_old_cell(drop: Drop) -> Bool {
  drop.arrival is some(arrival) and arrival.from is not none and drop.reconnected_in != arrival.from
}

// No handover can have come just before the drop, even one that wasn't logged.
spec fn had_settled(drop: Drop, early: Duration) -> Bool {
  drop.began_here
    or (drop.first_seen is some(seen)
      and drop.time.earliest.at.micros() - seen.micros() > early.micros())
}

pub fn judge(drop: Drop, early: Duration) -> Verdict {
  // A drop just after a handover, followed by a return to the old cell, counts as too early, and
  // nothing else makes a completed handover too early.
  claim (result == Verdict { blame: :arrival, outcome: :too_early })
    == (is_just_after_handover(drop, early) and returned_to_old_cell(drop))

  // Nothing is judged without knowing where the phone reconnected.
  claim if drop.reconnected_in is none { result.outcome is :unknown(_) }

  // A handover isn't blamed for a drop long after it, or if it never began.
  claim if result.blame is :arrival { is_just_after_handover(drop, early) }
  claim if result.blame is :transfer { drop.leaving_for is not none }
  claim if result.blame is :neither { result.outcome is :too_late | :same_cell | :unknown(_) }

  // A phone that came back to the same cell never counts as moved too late.
  claim if result.outcome is :too_late { drop.reconnected_in != drop.cell }

  // A cell is never called wrong when the phone reconnected at either end of that handover.
  claim if result.outcome is :wrong_cell {
    went_elsewhere(drop)
      and if result.blame is :arrival {
        avoided_old_cell(drop)
      } else {
        drop.reconnected_in != drop.leaving_for
      }
  }

  // Nothing is too late or a wrong cell while it could have been a quick return to the old cell.
  claim if result.outcome is :too_late | :wrong_cell {
    had_settled(drop, early) or avoided_old_cell(drop)
  }

  if drop.arrival is some(arrival) and drop.time.latest.at - arrival.at <= early {
    outcome = after_handover(drop, arrival)

    // A newer transfer takes the blame, unless the phone went back to where it had just come from.
    if outcome is :too_early or drop.leaving_for is none {
      return Verdict { blame: :arrival, outcome }
    }
  }

  if drop.leaving_for is some(target) {
    return Verdict { blame: :transfer, outcome: during_handover(drop, target, early) }
  }

  Verdict { blame: :neither, outcome: without_handover(drop, early) }
}

// Unless it's a quick return, a drop during a transfer is blamed on that transfer. It's too early
// if the phone stayed, too late if it chose the target, and a wrong cell if it chose a third.
pub proof fn verdict_during_a_transfer(drop: Drop, early: Duration) {
  require drop.leaving_for is not none
  require not (is_just_after_handover(drop, early) and returned_to_old_cell(drop))

  spec verdict = judge(drop, early)
  spec is_clear = went_elsewhere(drop) and (had_settled(drop, early) or avoided_old_cell(drop))
  claim verdict.blame is :transfer
  claim (verdict.outcome is :too_early) == (drop.reconnected_in == drop.cell)
  claim (verdict.outcome is :too_late) == (is_clear and drop.reconnected_in == drop.leaving_for)
  claim (verdict.outcome is :wrong_cell) == (is_clear and drop.reconnected_in != drop.leaving_for)
  claim verdict.outcome is :too_early | :too_late | :wrong_cell | :unknown(_)
}

// With no transfer, a drop just after a handover is blamed on it. It's a wrong cell if the phone
// chose a third cell, and no other handover was open.
pub proof fn verdict_just_after_a_handover(drop: Drop, early: Duration) {
  require drop.leaving_for is none and is_just_after_handover(drop, early)

  spec verdict = judge(drop, early)
  claim verdict.blame is :arrival
  claim (verdict.outcome is :wrong_cell)
    == (avoided_old_cell(drop) and went_elsewhere(drop) and not drop.may_be_leaving)
  claim (verdict.outcome is :same_cell)
    == (avoided_old_cell(drop) and drop.reconnected_in == drop.cell)
  claim verdict.outcome is :too_early | :wrong_cell | :same_cell | :unknown(_)
}

// Any other drop is too late if the phone had settled, and chose another cell after a failure.
pub proof fn verdict_with_no_handover(drop: Drop, early: Duration) {
  require drop.leaving_for is none and not is_just_after_handover(drop, early)

  spec verdict = judge(drop, early)
  claim verdict.blame is :neither
  claim (verdict.outcome is :too_late)
    == (had_settled(drop, early) and went_elsewhere(drop) and drop.time.failure is :leading | :near)
  claim (verdict.outcome is :same_cell) == (drop.reconnected_in == drop.cell)
  claim verdict.outcome is :too_late | :same_cell | :unknown(_)
}

fn after_handover(drop: Drop, arrival: Arrival) -> Outcome {
  cell = drop.reconnected_in else return :unknown(:no_reconnection)
  source = arrival.from else return :unknown(:no_source)
  if cell == source { return :too_early }
  if cell == drop.cell { return :same_cell }
  if drop.may_be_leaving { :unknown(:unclear_onward) } else { :wrong_cell }
}

fn during_handover(drop: Drop, target: Cell, early: Duration) -> Outcome {
  cell = drop.reconnected_in else return :unknown(:no_reconnection)
  if cell == drop.cell { return :too_early }

  // If the phone had only just come from that cell, the earlier handover would be to blame.
  may_have_returned = not (drop.arrival?.from is some(source) and source != cell)
  if may_have_returned and doubt_about_settling(drop, early) is some(gap) { return :unknown(gap) }
  if cell == target { :too_late } else { :wrong_cell }
}

fn without_handover(drop: Drop, early: Duration) -> Outcome {
  cell = drop.reconnected_in else return :unknown(:no_reconnection)
  if cell == drop.cell { return :same_cell }

  // With no handover to explain a drop, it takes a failure to show that there was one.
  failure = drop.time.failure
  if failure is :missing | :long_after and failure.gap() is some(gap) { return :unknown(gap) }

  gap = doubt_about_settling(drop, early) else return :too_late
  :unknown(gap)
}

// Returns what keeps us from ruling out a handover just before the drop.
fn doubt_about_settling(drop: Drop, early: Duration) -> Gap? {
  if drop.began_here { return none }
  seen = drop.first_seen else return :no_history
  if drop.time.earliest.at - seen > early { return none }
  if drop.time.latest.at - seen <= early { return :no_history }
  drop.time.failure.gap()
}
