// Says which way to move each switching threshold. A route's threshold is how much better the
// target has to be before the source hands a phone over, so raising it makes handovers later.
import ./episodes { Episode }
import ./messages { Cell }
import ./rates { Percent, Rate }

pub data Route { from: Cell, to: Cell }

// How many episodes speak for each direction, and how many of those for later are ping-pongs.
pub data Votes { later: Size = 0, earlier: Size = 0, ping_pongs: Size = 0 }
  where ping_pongs <= later

// A route's cases. Other episodes, such as a rejected attempt, say nothing about its threshold.
pub data Tally { votes: Votes = Votes {}, succeeded: Size = 0, unknown: Size = 0 }

pub fn Tally.rate(self) -> Rate {
  wrong = @votes.later + @votes.earlier
  Rate { wrong, cases: wrong + @succeeded + @unknown }
}

pub type Advice =
  | raise
  | lower
  | lower_despite_ping_pongs
  | mixed
  | too_little_evidence
  | rare
  | too_much_unknown
  | keep

// The route on which this episode's phone should have been moved later, or not at all.
fn too_eager(episode: Episode) -> Route? {
  if episode.outcome is not :too_early | :ping_pong | :wrong_cell { return none }
  Route { from: try episode.from, to: try episode.to }
}

// The route on which it should have been moved sooner.
fn too_slow(episode: Episode) -> Route? {
  if episode.outcome is not :too_late | :wrong_cell { return none }
  Route { from: try episode.from, to: try episode.reconnected_in }
}

spec fn asks_for_later(episode: Episode, route: Route) -> Bool {
  episode.outcome is :too_early | :ping_pong | :wrong_cell
    and episode.from == route.from
    and episode.to == route.to
}

spec fn asks_for_earlier(episode: Episode, route: Route) -> Bool {
  episode.outcome is :too_late | :wrong_cell
    and episode.from == route.from
    and episode.reconnected_in == route.to
}

spec fn is_ping_pong_on(episode: Episode, route: Route) -> Bool {
  episode.outcome is :ping_pong and episode.from == route.from and episode.to == route.to
}

pub fn count_votes(judged: [Episode]) -> Map<Route, Votes> {
  // Only episodes that were judged to have gone wrong have a vote, so an unknown one has none.
  claim every route: Route {
    (result.get(route)?.later else 0) == judged.count(episode => asks_for_later(episode, route))
  }

  claim every route: Route {
    (result.get(route)?.earlier else 0) == judged.count(episode => asks_for_earlier(episode, route))
  }

  claim every route: Route {
    (result.get(route)?.ping_pongs else 0)
      == judged.count(episode => is_ping_pong_on(episode, route))
  }

  var votes = Map<Route, Votes>()
  for episode in judged {
    if too_eager(episode) is some(route) {
      edit cast = votes.get_or_insert(route, Votes {})
      cast.later += 1
      if episode.outcome is :ping_pong { cast.ping_pongs += 1 }
    }

    if too_slow(episode) is some(route) { votes.get_or_insert(route, Votes {}).earlier += 1 }
  }

  votes
}

// An episode is on no route if one of its ends is unknown, or both are the same cell.
fn route_of(episode: Episode) -> Route? {
  if episode.from == episode.to { return none }
  Route { from: try episode.from, to: try episode.to }
}

spec fn is_on(episode: Episode, route: Route) -> Bool {
  route.from != route.to and episode.from == route.from and episode.to == route.to
}

// Whether these are exactly the route's cases among the episodes.
pub spec fn Tally.counts(self, judged: [Episode], route: Route) -> Bool {
  @votes.later == judged.count(episode => asks_for_later(episode, route))
    and @votes.earlier == judged.count(episode => asks_for_earlier(episode, route))
    and @votes.ping_pongs == judged.count(episode => is_ping_pong_on(episode, route))
    and @counts_others(judged, route)
}

// The same, of just the cases that aren't votes.
spec fn Tally.counts_others(self, judged: [Episode], route: Route) -> Bool {
  @succeeded == judged.count(episode => is_on(episode, route) and episode.outcome is :succeeded)
    and @unknown
      == judged.count(episode => is_on(episode, route) and episode.outcome is :unknown(_))
}

// Has each route with an episode or a vote, even if it has no cases.
pub fn count_cases(judged: [Episode]) -> Map<Route, Tally> {
  claim every route: Route { (result.get(route) else Tally {}).counts(judged, route) }

  voted = count_votes(judged)
  var tallies = Map<Route, Tally>()
  for route, votes in voted { tallies[route] = Tally { votes } }

  for index, episode in judged {
    invariant every other: Route {
      (tallies.get(other)?.votes else Votes {}) == (voted.get(other) else Votes {})
    }

    invariant every other: Route {
      (tallies.get(other) else Tally {}).counts_others(judged[..index], other)
    }

    route = route_of(episode) else continue
    edit tally = tallies.get_or_insert(route, Tally {})
    if episode.outcome is :succeeded { tally.succeeded += 1 }
    if episode.outcome is :unknown(_) { tally.unknown += 1 }
  }

  tallies
}

// Whether so many votes reach both `min_votes`, and `min_rate` of the route's cases.
spec fn is_enough(count: Int, tally: Tally, min_votes: Int, min_rate: Percent) -> Bool {
  cases = tally.votes.later + tally.votes.earlier + tally.succeeded + tally.unknown
  count >= max(min_votes, 1) and 1000 * count >= min_rate.tenths * cases
}

pub fn advise(tally: Tally, min_votes: Int, min_rate: Percent) -> Advice {
  spec later = tally.votes.later
  spec earlier = tally.votes.earlier
  spec points_both_ways = is_enough(max(later, earlier), tally, min_votes, min_rate)
    and later < 2 * earlier
    and earlier < 2 * later

  // A direction needs enough votes of its own, and at least twice as many as the other direction.
  claim (result is :raise)
    == (is_enough(later, tally, min_votes, min_rate) and later >= 2 * earlier)
  claim (result is :lower)
    == (is_enough(earlier, tally, min_votes, min_rate) and earlier >= 2 * later)
  claim (result is :rare | :too_much_unknown)
    == (max(later, earlier) >= max(min_votes, 1)
      and not is_enough(max(later, earlier), tally, min_votes, min_rate))

  // A route is only said to rarely go wrong if that's so without its unknown cases too.
  spec known = Tally { ..tally, unknown: 0 }
  claim if result is :rare {
    not is_enough(max(later, earlier), known, min_votes, min_rate)
  }

  claim if result is :too_much_unknown {
    is_enough(max(later, earlier), known, min_votes, min_rate)
  }

  claim (result is :too_little_evidence) == (0 < max(later, earlier) < min_votes)

  // Ping-pongs are set aside only if the evidence points both ways, and most isn't for later.
  claim (result is :mixed | :lower_despite_ping_pongs) == points_both_ways
  claim (result is :lower_despite_ping_pongs)
    == (points_both_ways
      and is_enough(earlier, tally, min_votes, min_rate)
      and earlier >= 2 * (later - tally.votes.ping_pongs)
      and earlier >= later)
  claim if tally.votes.ping_pongs == 0 { result is not :lower_despite_ping_pongs }

  // The advice never goes against most of the evidence.
  claim if result is :raise { later > earlier and later >= min_votes }
  claim if result is :lower { earlier > later and earlier >= min_votes }
  claim if result is :lower_despite_ping_pongs { 2 * later <= tally.rate().wrong }

  votes = tally.votes
  most = max(votes.later, votes.earlier)
  if most == 0 { return :keep }
  if most < min_votes { return :too_little_evidence }

  share = Rate { ..tally.rate(), wrong: most }
  if not share.reaches(min_rate) {
    known_share = Rate { wrong: most, cases: share.cases - tally.unknown }
    return if known_share.reaches(min_rate) { :too_much_unknown } else { :rare }
  }

  if most < 2 * min(votes.later, votes.earlier) { return without_ping_pongs(votes) }
  if votes.later > votes.earlier { :raise } else { :lower }
}

// Looks again at votes that point both ways, since a ping-pong loses nobody's call.
fn without_ping_pongs(votes: Votes) -> Advice {
  // They're still evidence, and the advice never goes against most of that.
  if votes.later > votes.earlier { return :mixed }

  dropped = votes.later - votes.ping_pongs
  if votes.earlier >= 2 * dropped { :lower_despite_ping_pongs } else { :mixed }
}
