// Failures that are logged late or never, and clocks that differ.
import ./analysis { episodes_of, judged }
import ./outcomes { Outcome }
import ./stories { handed_over, prepared_onward, transferred }

test "a quick return is too early, however long the cell takes to log the failure" {
  noticed = each(1801, 11800, 11801, 16000, 9000000)
  expect judged("""
    {handed_over}; 1800 A/3 reconnect B/2; {noticed} B/2 failure; {noticed} B/2 release
    """)
    == "A>B too_early"
}

test "a failure that's logged long after the reconnection isn't evidence of too late" {
  moved = "0 A/1 connect; 20000 B/2 reconnect A/1"
  expect judged("{moved}; 30000 A/1 failure") == "A>B too_late"
  expect judged("{moved}; 30001 A/1 failure") == "A>B unknown(late_failure)"
}

test "a failure that's logged after a slow reconnection doesn't say when the phone dropped" {
  expect judged("{handed_over}; 6000 A/3 reconnect B/2; 5949 B/2 failure")
    == "A>B succeeded; B>A too_late"
  expect judged("{handed_over}; 6000 A/3 reconnect B/2; {each(5950, 6050, 6051)} B/2 failure")
    == "A>B unknown(late_failure); B>A unknown(late_failure)"

  // But the drop was within the link window of the reconnection, and after the phone was last seen.
  noticed = "{handed_over}; 15000 B/2 failure"
  expect judged("{noticed}; 14000 A/3 reconnect B/2")
    == "A>B unknown(late_failure); B>A unknown(late_failure)"
  expect judged("{noticed}; 14001 A/3 reconnect B/2") == "A>B succeeded; B>A too_late"
  expect judged("{noticed}; 4001 B/2 prepare A; 6000 A/3 reconnect B/2")
    == "A>B succeeded; B>A too_late"
}

test "a failure that gives no time still shows that the phone had dropped by then" {
  expect judged("{handed_over}; 4000 B/2 failure; 4040 A/3 reconnect B/2") == "A>B too_early"
  expect judged("{transferred}; 10920 A/1 failure; 10960 C/3 reconnect A/1") == "A>B wrong_cell"
  expect judged("{handed_over}; 13990 B/2 failure; 14000 A/3 reconnect B/2")
    == "A>B unknown(late_failure); B>A unknown(late_failure)"
  expect judged("{handed_over}; 13990 B/2 failure; 14001 A/3 reconnect B/2")
    == "A>B succeeded; B>A too_late"
}

test "a failure gives the time if it leads its own cell's reconnection by more than 50 ms" {
  dropped = "{handed_over}; 6000 B/2 failure"
  expect judged("{dropped}; 6050 B/3 reconnect B/2", 2s)
    == "A>B unknown(late_failure); B>B same_cell"
  expect judged("{dropped}; 6051 B/3 reconnect B/2", 2s) == "A>B succeeded; B>B same_cell"
}

test "a drop with no time may have come before a cancel that's the link window and the slack earlier" {
  (cell, slack) = each(("A", 50), ("C", 2000))
  (late_by, outcome) = each((0, Outcome.unknown(:no_failure)), (1, Outcome.canceled))
  text = "{transferred}; 2000 A/1 cancel B; {12_000 + slack + late_by} {cell}/3 reconnect A/1"
  expect episodes_of(text, 2s)[0].outcome == outcome
}

test "a cell's own lines may be out of order by 50 ms, or by the skew if that's less" {
  (skew, slack) = each((2s, 50), (50ms, 50), (20ms, 20), (0s, 0))
  canceled = "{transferred}; 2000 A/1 cancel B; 5000 C/3 reconnect A/1"
  expect judged("{canceled}; {2000 + slack} A/1 failure", skew) == "A>B wrong_cell"
  expect judged("{canceled}; {2001 + slack} A/1 failure", skew) == "A>B canceled; A>C too_late"
}

test "another cell's reconnection may be out by the whole skew" {
  canceled = "{transferred}; 2000 A/1 cancel B"
  expect judged("{canceled}; 4000 C/3 reconnect A/1", 2s) == "A>B wrong_cell"
  expect judged("{canceled}; 4001 C/3 reconnect A/1", 2s)
    == "A>B unknown(no_failure); A>C unknown(no_failure)"
  expect judged("{canceled}; 2051 A/3 reconnect A/1", 2s)
    == "A>B unknown(no_failure); A>A same_cell"

  released = "0 A/1 connect; 1000 A/1 release"
  expect judged("{released}; 3000 C/3 reconnect A/1", 2s) == "A>C unknown(no_failure)"
  expect judged("{released}; 3001 C/3 reconnect A/1", 2s) == "A>C unknown(unclear_number)"
}

test "a wide skew doesn't reopen a preparation that had ended before the phone was last heard" {
  ended = "{prepared_onward}; 1120 B/2 cancel C; 1200 B/2 prepare D; 1210 B/2 reject D"
  expect judged("{ended}; 3900 C/4 reconnect B/2", 2s)
    == "A>B wrong_cell; B>C canceled; B>D rejected"
}

test "an unlinked reconnection before the completion counts by its own cell's slack" {
  stays = "{handed_over}; 9000 B/2 prepare C"
  (line, outcome) = each(
    ("949 B/3", Outcome.succeeded),
    ("950 B/3", Outcome.unknown(:unclear_number)),
    ("-1001 C/3", Outcome.succeeded),
    ("-1000 C/3", Outcome.unknown(:unclear_number)),
  )
  found = episodes_of("{stays}; 100 B/4 reconnect B/2; {line} reconnect B/2", 2s)
  expect found.first_where(episode => episode.is_attempt())?.outcome == outcome
}
