// The phone came from A to B, and dropped after this long.
fn drop_after(
  stay: Duration,
  reconnected_in: Cell?,
  failure: timing.FailureLine = :leading,
) -> Drop {
  dropped = timing.Reading { at: Moment.epoch() + stay, slack: 0s }
  Drop {
    cell: "B",
    time: DropTime { earliest: dropped, latest: dropped, failure },
    reconnected_in,
    arrival: Arrival { from: "A", at: Moment.epoch() },
    began_here: false,
    first_seen: Moment.epoch(),
    leaving_for: none,
    may_be_leaving: false,
  }
}

fn verdict(drop: Drop) -> (Blame, Outcome) {
  judged = judge(drop, 3s)
  (judged.blame, judged.outcome)
}

test "a drop just after a handover is judged by where the phone reconnects" {
  stay = each(0s, 3s)
  expect verdict(drop_after(stay, "A")) == (:arrival, :too_early)
  expect verdict(drop_after(stay, "B")) == (:arrival, :same_cell)
  expect verdict(drop_after(stay, "C")) == (:arrival, :wrong_cell)
  expect verdict(drop_after(stay, none)) == (:arrival, :unknown(:no_reconnection))
}

test "a later drop is too late, even if the phone returns to the old cell" {
  expect verdict(drop_after(3s + 1us, each("A", "C"))) == (:neither, :too_late)
  expect verdict(drop_after(3s + 1us, "B")) == (:neither, :same_cell)
}

test "a drop during a transfer is blamed on that transfer" {
  (cell, outcome) =
    each(("B", Outcome.too_early), ("C", Outcome.too_late), ("D", Outcome.wrong_cell))
  expect verdict(Drop { ..drop_after(each(1s, 1m), cell), leaving_for: "C" })
    == (:transfer, outcome)
}

test "a quick return to the old cell is too early, whatever transfer had begun since" {
  expect verdict(Drop { ..drop_after(1s, "A"), leaving_for: each("A", "C") })
    == (:arrival, :too_early)
}

test "too late needs the time of the failure, and evidence that no handover came just before" {
  expect verdict(drop_after(4s, "A", failure: :missing)) == (:neither, :unknown(:no_failure))

  unexplained = Drop { ..drop_after(3s, "A"), arrival: none }
  expect verdict(unexplained) == (:neither, :unknown(:no_history))
  expect verdict(Drop { ..unexplained, began_here: true }) == (:neither, :too_late)
}

test "too early can't be told from wrong cell without the source" {
  arrival = Arrival { from: none, at: Moment.epoch() }
  expect verdict(Drop { ..drop_after(1s, "A"), arrival }) == (:arrival, :unknown(:no_source))
}
