import ./advice { Votes }
import ./rates { default_floor }

fn sample(later: Size, succeeded: Size, unknown: Size = 0, unrouted: Size = 0) -> Sample {
  Sample { tally: Tally { votes: Votes { later }, succeeded, unknown }, unrouted }
}

test "a clear fall is better, and a clear rise is worse" {
  expect judge(sample(4, 6), sample(0, 10), default_floor) == :better
  expect judge(sample(0, 10), sample(4, 6), default_floor) == :worse
  expect judge(sample(3, 7), sample(0, 10), default_floor) == :unclear
}

test "each period needs ten cases of its own" {
  expect judge(sample(9, 0), sample(0, 100), default_floor) == :too_few
  expect judge(sample(100, 0), sample(0, 9, unrouted: 1), default_floor) == :too_few
  expect judge(sample(100, 0), sample(0, 9, unknown: 1), default_floor) == :better
}

test "a change that's certain but below the floor isn't clear" {
  (before, after) = (sample(19_000, 981_000), sample(0, 1_000_000))
  expect judge(before, after, default_floor) == :unclear
  expect judge(before, after, Percent { tenths: 19 }) == :better
}

test "phones that stop coming back don't make a route better" {
  expect judge(sample(4, 6), sample(0, 10, unrouted: 1), default_floor) == :unclear
  expect judge(sample(4, 6), sample(0, 10, unknown: 1), default_floor) == :unclear
}

// What the sample might have been if nothing were unknown.
fn possible_truths(seen: Sample) -> List<Sample> {
  List.filled_by(seen.unknown() + 1, wrong => {
    sample(seen.tally.votes.later + wrong, seen.tally.succeeded + seen.unknown() - wrong)
  })
}

test "a route is better or worse exactly if it would be, however its unknown cases went" {
  (unknown, unrouted) = (each(0..3), each(0..3))
  for wrong_before in 0..=12 {
    for wrong_after in 0..=20 {
      before = sample(wrong_before, 12 - wrong_before, unknown, unrouted: 1)
      after = sample(wrong_after, 20 - wrong_after, unknown: 1, unrouted: unrouted)
      possible = possible_truths(before).flat_map(first => {
        possible_truths(after).map(second => judge(first, second, default_floor))
      })

      trend = judge(before, after, default_floor)
      expect (trend is :better) == possible.all(other => other is :better)
      expect (trend is :worse) == possible.all(other => other is :worse)
    }
  }
}
