// Says whether a route did better or worse after the thresholds were changed.
import ./advice { Tally }
import ./rates { Percent, Rate }

const min_cases = 10

pub table Trend | title: Str {
  too_few       | "too few"
  better        | "better"
  worse         | "worse"
  unclear       | "no clear change"
}

// A route's cases in one period.
pub data Sample {
  tally: Tally,
  unrouted: Size = 0,  // Unknown episodes from its source with no target, which may be its own.
}

pub fn Sample.unknown(self) -> Size { @tally.unknown + @unrouted }

// The rate if every unknown case went well.
fn Sample.at_best(self) -> Rate {
  known = @tally.rate()
  Rate { ..known, cases: known.cases + @unrouted }
}

// The rate if every one went wrong.
fn Sample.at_worst(self) -> Rate {
  best = @at_best()
  Rate { ..best, wrong: best.wrong + @unknown() }
}

pub fn judge(before: Sample, after: Sample, floor: Percent) -> Trend {
  if min(before.tally.rate().cases, after.tally.rate().cases) < min_cases { return :too_few }
  if before.at_best().is_clearly_above(after.at_worst(), floor) { return :better }
  if after.at_best().is_clearly_above(before.at_worst(), floor) { :worse } else { :unclear }
}
