import ./analysis { episodes_of }
import ./stories { handed_over, scenes }

fn votes_in(text: Str) -> Text {
  count_votes(episodes_of(text))
    .map((route, votes) => "{route.from}>{route.to} +{votes.later} -{votes.earlier}")
    .join("; ")
}

test "too early asks for a later handover, and too late for an earlier one" {
  expect votes_in("{handed_over}; 1500 B/2 failure; 1600 A/3 reconnect B/2") == "A>B +1 -0"
  expect votes_in("{handed_over}; 8000 B/2 failure; 8100 A/3 reconnect B/2") == "B>A +0 -1"
}

test "a wrong cell counts against its route, and for the route to the right cell" {
  expect votes_in("{handed_over}; 1500 B/2 failure; 1600 C/3 reconnect B/2")
    == "A>B +1 -0; A>C +0 -1"
}

test "a ping-pong is also counted apart from the other votes for later" {
  text = scenes(0h, [
    (3, :ping_pong, "A", "B"),
    (1, :too_early, "A", "B"),
    (1, :wrong_cell("C"), "A", "B"),
    (2, :too_late, "A", "B"),
  ])
  expect count_votes(episodes_of(text)) == Map.of_pairs([
    (Route { from: "A", to: "B" }, Votes { later: 5, earlier: 2, ping_pongs: 3 }),
    (Route { from: "A", to: "C" }, Votes { earlier: 1 }),
  ])
}

test "missing evidence and same-cell drops have no vote" {
  expect votes_in("{handed_over}; 1500 B/2 failure; {each("", "1600 B/3 reconnect B/2")}") == ""
  expect votes_in("100 B/2 reconnect A/1") == ""
}

test "a direction needs enough votes, and twice as many as the other" {
  expect advise(Tally { votes: Votes {} }, 1, rates.default_floor) == :keep
  expect advise(Tally { votes: Votes { later: 2 } }, 3, rates.default_floor) == :too_little_evidence
  expect advise(Tally { votes: Votes { later: 1, earlier: 1 } }, 1, rates.default_floor) == :mixed
  expect advise(Tally { votes: Votes { later: 3, earlier: 2 } }, 1, rates.default_floor) == :mixed
  expect advise(Tally { votes: Votes { later: 4, earlier: 2 } }, 4, rates.default_floor) == :raise
  expect advise(Tally { votes: Votes { later: 2, earlier: 4 } }, 1, rates.default_floor) == :lower
}

fn tally_of(later: Size, earlier: Size, cases: Size) -> Tally {
  Tally { votes: Votes { later, earlier }, succeeded: cases - later - earlier }
}

test "a healthy route is left alone, unless the floor is lowered" {
  expect advise(tally_of(9, 0, 967), 1, rates.default_floor) == :rare
  expect advise(tally_of(9, 0, 967), 1, Percent { tenths: 9 }) == :raise
  expect advise(tally_of(0, 1, 5_000_000), 1, Percent { tenths: 0 }) == :lower
}

test "the floor is exact, and applies to a direction's own votes" {
  expect advise(tally_of(200, 0, 10_000), 1, rates.default_floor) == :raise
  expect advise(tally_of(200, 0, 10_001), 1, rates.default_floor) == :rare
  expect advise(tally_of(1, 2, 101), 1, rates.default_floor) == :rare
  expect advise(tally_of(0, 3, 3), 1, Percent { tenths: 1000 }) == :lower
}

test "too little evidence comes before the floor, and the floor before mixed evidence" {
  expect advise(tally_of(0, 0, 100), 1, rates.default_floor) == :keep
  expect advise(tally_of(1, 1, 100), 2, rates.default_floor) == :too_little_evidence
  expect advise(tally_of(1, 1, 100), 1, rates.default_floor) == :rare
  expect advise(tally_of(2, 2, 100), 1, rates.default_floor) == :mixed
}

// The advice for a route whose votes for later are so many drops and ping-pongs.
fn advice_on(earlier: Size, dropped: Size, ping_pongs: Size) -> Advice {
  votes = Votes { later: dropped + ping_pongs, earlier, ping_pongs }
  advise(Tally { votes }, 1, rates.default_floor)
}

test "votes for earlier outweigh ping-pongs, if they're twice the other votes for later" {
  expect advice_on(earlier: 89, dropped: 1, ping_pongs: 47) == :lower_despite_ping_pongs
  expect advice_on(earlier: 4, dropped: 2, ping_pongs: 1) == :lower_despite_ping_pongs
  expect advice_on(earlier: 5, dropped: 3, ping_pongs: 1) == :mixed
  expect advice_on(earlier: 3, dropped: 2, ping_pongs: 0) == :mixed
}

test "votes for earlier outweigh ping-pongs in a tie, but never against most of the votes" {
  expect advice_on(earlier: 2, dropped: 0, ping_pongs: 2) == :lower_despite_ping_pongs
  expect advice_on(earlier: 2, dropped: 1, ping_pongs: 1) == :lower_despite_ping_pongs
  expect advice_on(earlier: 2, dropped: 0, ping_pongs: 3) == :mixed
  expect advice_on(earlier: 2, dropped: 1, ping_pongs: 2) == :mixed
}

test "ping-pongs change no other advice, and no rate" {
  (later, earlier, succeeded) = (each(0..=6), each(0..=6), each(0, 5))
  (min_votes, min_rate) = (each(1, 4), Percent { tenths: each(0, 500) })
  plain = Tally { votes: Votes { later, earlier }, succeeded }
  usual = advise(plain, min_votes, min_rate)
  for ping_pongs in 0..=later {
    bouncing = Tally { votes: Votes { later, earlier, ping_pongs }, succeeded }
    expect bouncing.rate() == plain.rate()
    if usual is not :mixed { expect advise(bouncing, min_votes, min_rate) == usual }
  }
}
