// A phone drops during its transfer from A/1 to B/2. What happened is decided first, and then
// logged in many ways, none of which may excuse the transfer.
import random
import ./analysis { episodes_of }
import ./outcomes { Outcome }
import ./stories { transferred }

const sent = 920  // As in `transferred`.

data Mishap { dropped: Int, returned: Int, cell: Text, truth: Outcome }

// Any wait within the link window, with short ones as likely as long ones.
fn delay(edit rng: random.Rng) -> Int {
  longest = [100, 1000, 10_000][rng.below(3)]
  1 + rng.below(longest)
}

fn Mishap.new(edit rng: random.Rng) -> Mishap {
  dropped = sent + delay(edit rng)
  choice = rng.below(3)
  Mishap {
    dropped,
    returned: dropped + delay(edit rng),
    cell: ["A", "B", "C"][choice],
    truth: [Outcome.too_early, :too_late, :wrong_cell][choice],
  }
}

fn Mishap.reconnection(self) -> Text { "{@returned} {@cell}/5 reconnect A/1" }

// The transfer's outcome, if these lines follow it.
fn outcome(lines: Str) -> Outcome { episodes_of("{transferred}; {lines}")[0].outcome }

test "a failed transfer gets its verdict or is unknown, if its failure is logged late or never" (
  seed: u64,
) {
  var rng = random.new(seed)
  mishap = Mishap(edit rng)
  canceled = mishap.dropped + delay(edit rng)
  text = "{canceled} A/1 cancel B; {mishap.reconnection()}"
  late = "{text}; {mishap.returned + delay(edit rng)} A/1 failure"

  // Only the reconnection can show that the transfer was still under way.
  if mishap.returned <= min(canceled + 50, sent + 10_000) {
    expect outcome(text) == mishap.truth and outcome(late) == mishap.truth
  } else {
    expect outcome(text) == :unknown(:no_failure)
    expect outcome(late) == :unknown(:late_failure)
  }
}

test "a failed transfer gets its verdict, whatever its cell prepared before the drop" (seed: u64) {
  var rng = random.new(seed)
  mishap = Mishap(edit rng)
  var text = mishap.reconnection()
  for _ in 0..1 + rng.below(3) {
    (at, cell) = (sent + rng.below(mishap.dropped - sent), ["A", "C", "D"][rng.below(3)])
    text.add("; {at} A/1 prepare {cell}")
    if rng.below(2) == 0 {
      text.add("; {at} A/1 {["reject", "cancel"][rng.below(2)]} {cell}")
    }
  }

  // The cell may repeat the transfer, and let the number go. Only a slow return needs the failure.
  repeated = mishap.dropped + delay(edit rng)
  if rng.below(2) == 0 { text.add("; {repeated} A/1 transfer B/2") }
  if rng.below(2) == 0 { text.add("; {repeated + 1} A/1 release") }
  if rng.below(2) == 0 or mishap.returned > sent + 10_000 {
    text.add("; {mishap.dropped} A/1 failure")
  }

  expect outcome(text) == mishap.truth
}

test "a failed transfer is never canceled, whichever number its phone gives" (seed: u64) {
  var rng = random.new(seed)
  mishap = Mishap(edit rng)
  canceled = mishap.dropped + delay(edit rng)
  named = ["A/1", "B/2", "A/3"][rng.below(3)]
  var text = "0 A/1 connect; {sent} A/1 transfer B/2; {canceled} A/1 cancel B"
  text.add("; {mishap.returned} {mishap.cell}/5 reconnect {named}")
  if named == "A/3" { text.add("; {mishap.dropped} A/1 transfer A/3") }
  for line in [
    "-900 {named} connect; -100 {named} release",
    "{sent} B/2 admit A/1",
    "{mishap.dropped} A/3 admit A/1",
    "{canceled + delay(edit rng)} A/1 release",
    "{canceled + delay(edit rng)} {named} release",
    "{mishap.returned + delay(edit rng)} {named} failure",
  ] {
    if rng.below(2) == 0 { text.add("; {line}") }
  }

  // A phone that gives the target's number may be taken to have got there.
  found = episodes_of(text)[0].outcome
  expect found == mishap.truth
    or found is :unknown(_)
    or (found is :same_cell and named == "B/2" and mishap.cell == "B")
}
