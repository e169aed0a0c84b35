import ./evidence { Evidence }
import ./stories { handed_over, story }
import ./windows

fn votes_in(text: Str) -> Text {
  count_votes(episodes.build(Evidence(story(text), windows.defaults)))
    .map((route, votes) => "{route.from}>{route.to} +{votes.later} -{votes.earlier}")
    .join("; ")
}

test "too early asks for a later handover, and too late for an earlier one" {
  expect votes_in("{handed_over}; 1500 B/2 failure; 1600 A/3 reconnect B/2") == "A>B +1 -0"
  expect votes_in("{handed_over}; 8000 B/2 failure; 8100 A/3 reconnect B/2") == "B>A +0 -1"
}

test "a wrong cell counts against its route, and for the route to the right cell" {
  expect votes_in("{handed_over}; 1500 B/2 failure; 1600 C/3 reconnect B/2")
    == "A>B +1 -0; A>C +0 -1"
}

test "missing evidence and same-cell drops have no vote" {
  expect votes_in("{handed_over}; 1500 B/2 failure; {each("", "1600 B/3 reconnect B/2")}") == ""
  expect votes_in("100 B/2 reconnect A/1") == ""
}

test "a direction needs enough votes, and twice as many as the other" {
  expect advise(Votes {}, 1) == :keep
  expect advise(Votes { later: 2 }, 3) == :too_few
  expect advise(Votes { later: 1, earlier: 1 }, 1) == :mixed
  expect advise(Votes { later: 3, earlier: 2 }, 1) == :mixed
  expect advise(Votes { later: 4, earlier: 2 }, 4) == :raise
  expect advise(Votes { later: 2, earlier: 4 }, 1) == :lower
}
