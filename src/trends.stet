// Says whether a route did better or worse after the thresholds were changed.
import ./advice { Route, Tally }
import ./episodes { Episode }
import ./messages { Cell }
import ./periods { Periods }
import ./rates { Percent, Rate }

const min_cases = 10

pub table Trend | title: Str {
  too_few       | "too few"
  better        | "better"
  worse         | "worse"
  unclear       | "no clear change"
}

// A route's cases in one period.
pub data Sample {
  tally: Tally,
  unrouted: Size = 0,  // Unknown episodes from its source with no target, which may be its own.
}

pub fn Sample.unknown(self) -> Size { @tally.unknown + @unrouted }

// The rate if every unknown case went well.
fn Sample.at_best(self) -> Rate {
  known = @tally.rate()
  Rate { ..known, cases: known.cases + @unrouted }
}

// The rate if every one went wrong.
fn Sample.at_worst(self) -> Rate {
  best = @at_best()
  Rate { ..best, wrong: best.wrong + @unknown() }
}

pub fn judge(before: Sample, after: Sample, floor: Percent) -> Trend {
  if min(before.tally.rate().cases, after.tally.rate().cases) < min_cases { return :too_few }
  if before.at_best().is_clearly_above(after.at_worst(), floor) { return :better }
  if after.at_best().is_clearly_above(before.at_worst(), floor) { :worse } else { :unclear }
}

// All of one period's cases.
data Counts { tallies: Map<Route, Tally>, unrouted: Map<Cell, Size> }

fn count_period(judged: [Episode]) -> Counts {
  var unrouted = Map<Cell, Size>()
  for episode in judged {
    if episode.outcome is :unknown(_) and episode.to is none and episode.from is some(from) {
      unrouted.get_or_insert(from, 0) += 1
    }
  }

  Counts { tallies: advice.count_cases(judged), unrouted }
}

fn Counts.sample(self, route: Route) -> Sample {
  Sample { tally: @tallies.get(route) else Tally {}, unrouted: @unrouted.get(route.from) else 0 }
}

pub data Comparison { route: Route, before: Sample, after: Sample, trend: Trend }

// Compares each route that has an episode or a vote in either period.
pub fn compare(split: Periods, floor: Percent) -> List<Comparison> {
  (earlier, later) = (count_period(split.before), count_period(split.after))
  routes = Set.of(earlier.tallies.keys() + later.tallies.keys()).keys()
  routes.map(route => {
    (before, after) = (earlier.sample(route), later.sample(route))
    Comparison { route, before, after, trend: judge(before, after, floor) }
  })
}
