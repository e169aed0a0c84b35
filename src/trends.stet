// Says whether a route did better or worse after the thresholds were changed.
import ./advice { Route, Tally }
import ./episodes { Episode }
import ./messages { Cell }
import ./periods { Periods }
import ./rates { Percent, Rate }

const min_cases = 10

pub table Trend | title: Str {
  too_few       | "too few"
  better        | "better"
  worse         | "worse"
  unclear       | "no clear change"
}

// A route's cases in one period.
pub data Sample {
  tally: Tally,
  unrouted: Size = 0,  // Unknown episodes from its source with no target, which may be its own.
}

pub fn Sample.unknown(self) -> Size { @tally.unknown + @unrouted }

// The rate if every unknown case went well.
fn Sample.at_best(self) -> Rate {
  known = @tally.rate()
  Rate { ..known, cases: known.cases + @unrouted }
}

// The rate if every one went wrong.
fn Sample.at_worst(self) -> Rate {
  best = @at_best()
  Rate { ..best, wrong: best.wrong + @unknown() }
}

spec fn Sample.votes(self) -> Int { @tally.votes.later + @tally.votes.earlier }
spec fn Sample.own_cases(self) -> Int { @votes() + @tally.succeeded + @tally.unknown }
spec fn Sample.all_cases(self) -> Int { @own_cases() + @unrouted }
spec fn Sample.most_wrong(self) -> Int { @all_cases() - @tally.succeeded }

// Whether `high` is clearly above `low`, if so many of each went wrong.
spec fn is_above(
  high: Sample,
  high_wrong: Int,
  low: Sample,
  low_wrong: Int,
  floor: Percent,
) -> Bool {
  rates.clearly_above(high_wrong, high.all_cases(), low_wrong, low.all_cases(), floor.tenths)
}

// Whether it is, whichever of their unknown cases went wrong.
spec fn is_always_above(high: Sample, low: Sample, floor: Percent) -> Bool {
  every high_wrong in high.votes()..=high.most_wrong() {
    every low_wrong in low.votes()..=low.most_wrong() {
      is_above(high, high_wrong, low, low_wrong, floor)
    }
  }
}

spec fn is_above_at_closest(high: Sample, low: Sample, floor: Percent) -> Bool {
  is_above(high, high.votes(), low, low.most_wrong(), floor)
}

proof fn closest_decides(high: Sample, low: Sample, floor: Percent) {
  claim if is_above_at_closest(high, low, floor) { is_always_above(high, low, floor) }

  if not is_above_at_closest(high, low, floor) { return }
  prove every more in high.votes()..=high.most_wrong() {
    every fewer in low.votes()..=low.most_wrong() { is_above(high, more, low, fewer, floor) }
  } by {
    rates.stays_above(
      high.votes(),
      more,
      high.all_cases(),
      low.most_wrong(),
      fewer,
      low.all_cases(),
      floor.tenths,
    )
  }
}

pub fn judge(before: Sample, after: Sample, floor: Percent) -> Trend {
  spec has_enough = before.own_cases() >= 10 and after.own_cases() >= 10
  claim (result is :too_few) == not has_enough
  claim (result is :better) == (has_enough and is_above_at_closest(before, after, floor))
  claim (result is :worse) == (has_enough and is_above_at_closest(after, before, floor))

  // No verdict rests on a guess about an unknown case. In each direction, the guess that brings
  // the two rates closest decides for all the others.
  claim if result is :better { is_always_above(before, after, floor) } by {
    closest_decides(before, after, floor)
  }

  claim if result is :worse { is_always_above(after, before, floor) } by {
    // It's the same argument, with the periods exchanged.
    closest_decides(after, before, floor)
  }

  if min(before.tally.rate().cases, after.tally.rate().cases) < min_cases { return :too_few }
  if before.at_best().is_clearly_above(after.at_worst(), floor) { return :better }
  if after.at_best().is_clearly_above(before.at_worst(), floor) { :worse } else { :unclear }
}

spec fn Sample.counts(self, judged: [Episode], route: Route) -> Bool {
  @tally.counts(judged, route)
    and @unrouted == judged.count(episode => is_unrouted(episode, route.from))
}

spec fn is_unrouted(episode: Episode, source: Cell) -> Bool {
  episode.from == source and episode.to is none and episode.outcome is :unknown(_)
}

// All of one period's cases.
data Counts { tallies: Map<Route, Tally>, unrouted: Map<Cell, Size> }

fn count_period(judged: [Episode]) -> Counts {
  claim every route: Route { result.sample(route).counts(judged, route) }

  var unrouted = Map<Cell, Size>()
  for episode in judged {
    if episode.outcome is :unknown(_) and episode.to is none and episode.from is some(from) {
      unrouted.get_or_insert(from, 0) += 1
    }
  }

  Counts { tallies: advice.count_cases(judged), unrouted }
}

fn Counts.sample(self, route: Route) -> Sample {
  Sample { tally: @tallies.get(route) else Tally {}, unrouted: @unrouted.get(route.from) else 0 }
}

pub data Comparison { route: Route, before: Sample, after: Sample, trend: Trend }

// Compares each route that has an episode or a vote in either period.
pub fn compare(split: Periods, floor: Percent) -> List<Comparison> {
  claim every row in result {
    row.before.counts(split.before, row.route) and row.after.counts(split.after, row.route)
  }

  claim every row in result { row.trend == judge(row.before, row.after, floor) }

  (earlier, later) = (count_period(split.before), count_period(split.after))
  routes = Set.of(earlier.tallies.keys() + later.tallies.keys()).keys()
  routes.map(route => {
    (before, after) = (earlier.sample(route), later.sample(route))
    Comparison { route, before, after, trend: judge(before, after, floor) }
  })
}
