import ./analysis { episodes_of, judged }
import ./stories { handed_over, transferred }

test "a handover succeeds if the phone stays, hangs up or moves on" {
  expect judged("{handed_over}; {each("4000 B/7 connect", "1100 B/2 release")}") == "A>B succeeded"
  expect judged("{handed_over}; 1100 B/2 transfer C/3; 1200 C/3 complete; 1300 C/3 release")
    == "A>B succeeded; B>C succeeded"
}

test "a drop just after a handover is that attempt's outcome, and a later one is its own episode" {
  dropped = "{handed_over}; 1500 B/2 failure"
  expect judged("{dropped}; 1600 A/3 reconnect B/2") == "A>B too_early"
  expect judged("{dropped}; 1600 C/3 reconnect B/2") == "A>B wrong_cell"
  expect judged("{dropped}; 1600 B/3 reconnect B/2") == "A>B same_cell"
  expect judged("{handed_over}; 8000 B/2 failure; 8100 A/3 reconnect B/2")
    == "A>B succeeded; B>A too_late"
}

test "a failed transfer doesn't spoil the handover before it" {
  onward = "{handed_over}; 1100 B/2 transfer C/3; 1200 B/2 failure"
  expect judged("{onward}; 1300 C/4 reconnect B/2") == "A>B succeeded; B>C too_late"
  expect judged(onward) == "A>B unknown(no_reconnection); B>C unknown(no_reconnection)"
}

test "an attempt may be rejected, canceled or interrupted" {
  prepared = "0 A/1 connect; 10 A/1 prepare B"
  expect judged("{prepared}; 20 A/1 reject B") == "A>B rejected"
  expect judged("{prepared}; 20 A/1 cancel B") == "A>B canceled"
  expect judged("{prepared}; 20 A/1 failure; 21 A/1 cancel B; 300 C/2 reconnect A/1")
    == "A>B interrupted; A>C too_late"
}

test "a completion outweighs a cancel that crossed it" {
  expect judged("{handed_over}; 990 A/1 cancel B; 9000 B/2 release") == "A>B succeeded"
}

test "missing evidence is unknown, and says what's missing" {
  expect judged("0 A/1 prepare B") == "A>B unknown(no_transfer)"
  expect judged(transferred) == "A>B unknown(no_completion)"
  expect judged("{handed_over}; 3999 B/7 connect") == "A>B unknown(log_ends)"
  expect judged("{handed_over}; 1500 B/2 failure") == "A>B unknown(no_reconnection)"
  expect judged("0 B/2 complete; 9000 B/2 release") == "?>B unknown(no_source)"
  expect judged("0 A/1 failure") == "A>? unknown(no_reconnection)"
  expect judged("0 A/1 failure; 100 B/2 reconnect A/1") == "A>B unknown(no_history)"
  expect judged("100 B/2 reconnect A/1") == "A>B unknown(no_connection)"
  expect judged("{handed_over}; 6000 A/3 reconnect B/2; 6010 B/2 release")
    == "A>B unknown(no_failure); B>A unknown(no_failure)"
}

test "the next holder's drop isn't blamed on the last holder's handover" {
  expect judged("""
    {handed_over}; 1100 B/2 release
    1200 B/2 connect; 1300 B/2 failure; 1400 A/3 reconnect B/2
    """)
    == "A>B succeeded; B>A too_late"
  expect judged("{handed_over}; 1100 B/2 release; 1400 A/3 reconnect B/2")
    == "A>B unknown(unclear_number); B>A unknown(unclear_number)"
}

test "drops on both sides of a handover aren't both blamed on it" {
  both = """
    {transferred}; 1000 B/2 complete; 1100 A/1 transfer B/2; 1200 A/1 failure
    1500 B/2 failure; 1600 A/3 reconnect B/2
    """
  expect judged(both) == "A>B too_early; A>? unknown(already_left)"
  expect judged("{both}; 1060 A/1 prepare C; 1070 A/1 reject C")
    == "A>B too_early; A>C rejected; A>? unknown(no_reconnection)"
}

test "a timeline has both cells' messages, in order" {
  [episode] = episodes_of("{handed_over}; 1500 B/2 failure; 1600 A/3 reconnect B/2")
    else panic("there's one episode")
  expect episode.timeline.map(message => message.at.ms()) == [900, 910, 920, 1000, 1500, 1600]
}

// A handover that completes at this time.
fn hop(at: Int, from: Str, to: Str) -> Text {
  "{at - 30} {to} admit {from}; {at - 20} {from} transfer {to}; {at} {to} complete"
    + "; {at + 10} {from} release"
}

test "a handover that's soon undone is a ping-pong" {
  expect judged("{handed_over}; {hop(6000, "B/2", "A/1")}; 9000 A/1 release")
    == "A>B ping_pong; B>A succeeded"
  expect judged("{handed_over}; {hop(6001, "B/2", "A/1")}; 9000 A/1 release")
    == "A>B succeeded; B>A succeeded"
}

test "in a run of bounces, each handover but the last is a ping-pong" {
  expect judged("""
    {handed_over}; {hop(2000, "B/2", "A/1")}; {hop(3000, "A/1", "B/2")}; 9000 B/2 release
    """)
    == "A>B ping_pong; B>A ping_pong; A>B succeeded"
}

test "another phone that goes the other way isn't a bounce, even with the same number" {
  expect judged("""
    {handed_over}; 1100 B/2 release; 1200 B/2 connect; {hop(2000, "B/2", "A/1")}; 9000 A/1 release
    """)
    == "A>B succeeded; B>A succeeded"
}

test "a ping-pong's timeline shows the way back" {
  episode = episodes_of("{handed_over}; {hop(2000, "B/2", "A/1")}")[0]
  expect episode.timeline.map(message => message.at.ms()) == [900, 910, 920, 1000, 1970, 1980, 2000]
}

test "a quick transfer back that may have worked leaves the handover unknown" {
  told_back = "{handed_over}; 2000 B/2 transfer A/1; 9000 B/2 release"
  expect judged(told_back) == "A>B unknown(unclear_return); B>A unknown(no_completion)"
  expect judged("{told_back}; 2100 B/2 cancel A") == "A>B succeeded; B>A canceled"
}

test "a quick prepare or admit back leaves a handover unknown, unless the phone stayed or moved on" {
  line = each("B/2 prepare A", "A/5 admit B/2")
  (rest, outcome) = each(
    ("6000 {line}", Outcome.unknown(:unclear_return)),
    ("6001 {line}", Outcome.succeeded),
    ("2000 {line.replace("A", "C")}", Outcome.succeeded),
    ("2000 {line}; 6001 B/2 prepare C", Outcome.succeeded),
    ("2000 {line}; 2100 B/2 transfer C/1; 2200 C/1 complete", Outcome.succeeded),
  )
  expect episodes_of("{handed_over}; {rest}; 9000 B/2 release")[0].outcome == outcome
}

test "a quick return is too early, however long the cell takes to log the failure" {
  noticed = each(1801, 11800, 11801, 16000, 9000000)
  expect judged("""
    {handed_over}; 1800 A/3 reconnect B/2; {noticed} B/2 failure; {noticed} B/2 release
    """)
    == "A>B too_early"
}

test "a failure that's logged long after the reconnection isn't evidence of too late" {
  moved = "0 A/1 connect; 20000 B/2 reconnect A/1"
  expect judged("{moved}; 30000 A/1 failure") == "A>B too_late"
  expect judged("{moved}; 30001 A/1 failure") == "A>B unknown(late_failure)"
}

test "a reconnection that can't be linked still keeps the handover from succeeding" {
  returned = "{handed_over}; 1800 A/3 reconnect B/2; 9000 B/2 release"
  expect judged("{returned}; 2000 B/2 prepare C; 2010 B/2 reject C")
    == "A>B unknown(unclear_number); B>A unknown(unclear_number); B>C rejected"
  expect judged("{returned}; 1100 B/2 transfer C/3; 1200 C/3 complete; 9000 C/3 release")
    == "A>B unknown(unclear_number); B>C unknown(unclear_number); B>A unknown(unclear_number)"
}

test "an unlinked reconnection only counts against a handover if it names its number just after it" {
  (line, outcome) = each(
    ("949 A/3 reconnect B/2", Outcome.succeeded),
    ("950 A/3 reconnect B/2", Outcome.unknown(:unclear_number)),
    ("4000 A/3 reconnect B/2", Outcome.unknown(:unclear_number)),
    ("4001 A/3 reconnect B/2", Outcome.succeeded),
    ("1800 A/3 reconnect B/3", Outcome.succeeded),
    ("1800 A/3 reconnect C/2", Outcome.succeeded),
  )
  others = "8000 A/2 reconnect B/2; 100 C/1 reconnect B/2"
  found = episodes_of("{handed_over}; {others}; {line}; 9000 B/2 prepare C")
  expect found.first_where(episode => episode.to == "B")?.outcome == outcome
}

test "a handover is unknown if its source's number is given just after it, in any cell" {
  start = each(
    handed_over[..],
    "910 B/2 admit A/1; 1000 B/2 complete",
    "920 A/1 transfer B/2; 1000 B/2 complete",
  )
  cell = each("A", "B", "C")
  (at, named, outcome) = each(
    (949, "A/1", Outcome.succeeded),
    (950, "A/1", Outcome.unknown(:unclear_number)),
    (4000, "A/1", Outcome.unknown(:unclear_number)),
    (4001, "A/1", Outcome.succeeded),
    (1800, "A/2", Outcome.succeeded),
    (1800, "C/1", Outcome.succeeded),
  )
  [handover, drop] = episodes_of("{start}; {at} {cell}/3 reconnect {named}; 9000 B/2 release")
    else panic("there are two episodes")
  expect handover.outcome == outcome and drop.outcome is :unknown(_)
}

test "a reconnection that's linked to the source number's next holder doesn't count" {
  next_holder = "1100 A/1 connect; 1200 A/1 failure; 1800 A/3 reconnect A/1"
  expect judged("{handed_over}; {next_holder}; 9000 B/2 release") == "A>B succeeded; A>A same_cell"
}

test "a completion that's logged twice is one handover" {
  returned = "{handed_over}; 1540 B/2 failure; 1740 A/3 reconnect B/2"
  expect judged("{returned}; 1005 B/2 complete") == "A>B too_early"
  expect judged("{returned}; 1002 B/2 prepare C; 1003 B/2 reject C; 1005 B/2 complete")
    == "A>B too_early; B>C rejected"
}

test "a failure that's logged after a slow reconnection doesn't say when the phone dropped" {
  expect judged("{handed_over}; 6000 A/3 reconnect B/2; 5949 B/2 failure")
    == "A>B succeeded; B>A too_late"
  expect judged("{handed_over}; 6000 A/3 reconnect B/2; {each(5950, 6050, 6051)} B/2 failure")
    == "A>B unknown(late_failure); B>A unknown(late_failure)"

  // But the drop was within the link window of the reconnection, and after the phone was last seen.
  noticed = "{handed_over}; 15000 B/2 failure"
  expect judged("{noticed}; 14000 A/3 reconnect B/2")
    == "A>B unknown(late_failure); B>A unknown(late_failure)"
  expect judged("{noticed}; 14001 A/3 reconnect B/2") == "A>B succeeded; B>A too_late"
  expect judged("{noticed}; 4001 B/2 prepare A; 6000 A/3 reconnect B/2")
    == "A>B succeeded; B>A too_late"
}

// The phone has come from A, and B has C ready to take it.
const prepared_onward: Text = "{handed_over}; 1100 B/2 prepare C; 1110 C/3 admit B/2"

test "a lost transfer doesn't move the blame to the handover before it" {
  dropped = "1200 B/2 failure; 1300 C/4 reconnect B/2"
  expect judged("{prepared_onward}; 1120 B/2 transfer C/3; {dropped}")
    == "A>B succeeded; B>C too_late"
  expect judged("{prepared_onward}; {dropped}") == "A>B unknown(unclear_onward); B>C interrupted"
  expect judged("{handed_over}; 1100 B/2 prepare C; {dropped}")
    == "A>B unknown(unclear_onward); B>C interrupted"
  expect judged("{handed_over}; 1110 C/3 admit B/2; {dropped}")
    == "A>B unknown(unclear_onward); B>C unknown(no_transfer)"
}

test "a preparation that had ended leaves no doubt, and nor does a return to the old cell" {
  dropped = "1200 B/2 failure; 1300 C/4 reconnect B/2"
  expect judged("{prepared_onward}; 1120 B/2 cancel C; {dropped}") == "A>B wrong_cell; B>C canceled"
  expect judged("{handed_over}; 1100 B/2 prepare C; 1110 B/2 reject C; {dropped}")
    == "A>B wrong_cell; B>C rejected"
  expect judged("{prepared_onward}; 1200 B/2 failure; 1300 A/4 reconnect B/2")
    == "A>B too_early; B>C interrupted"
}

test "a lost failure doesn't move the blame between a handover and the next transfer" {
  sent = "{prepared_onward}; 1120 B/2 transfer C/3"
  expect judged("{sent}; 1210 B/2 cancel C; 2000 C/4 reconnect B/2")
    == "A>B unknown(unclear_onward); B>C unknown(no_failure)"
  expect judged("{sent}; 5000 A/4 reconnect B/2")
    == "A>B unknown(no_failure); B>C unknown(no_failure)"
}

test "a lost arrival doesn't move the blame to the next transfer" {
  dropped = "920 A/1 transfer B/2; 1120 B/2 transfer C/3; 1200 B/2 failure"
  expect judged("{dropped}; 1300 A/4 reconnect B/2")
    == "A>B unknown(no_completion); B>C unknown(no_history)"
  expect judged("{dropped}; 1300 B/4 reconnect B/2") == "A>B unknown(no_completion); B>C too_early"
}

test "a quick return isn't a success, even if another line says that the phone had moved on" {
  expect judged("""
    {prepared_onward}; 1120 B/2 transfer C/3; 1500 A/4 reconnect B/2; 1600 C/4 reconnect C/3
    """)
    == "A>B unknown(already_left); B>C same_cell; B>A unknown(already_left)"
}

test "a failure under a number that no phone used doesn't take another phone's reconnection" {
  gave_up = """
    -900 C/1 prepare B; -890 B/2 admit C/1; -500 C/1 cancel B; -400 B/2 failure; -390 B/2 release
    """
  expect judged("{gave_up}; {handed_over}; 1600 A/3 reconnect B/2; 12000 B/2 release")
    == "C>B canceled; A>B unknown(unclear_number); B>A unknown(unclear_number)"
  expect judged("{handed_over}; 1500 B/2 release; 1500 B/2 failure; 1600 A/3 reconnect B/2")
    == "A>B unknown(unclear_number); B>? unknown(no_reconnection); B>A unknown(unclear_number)"
}

test "a phone that never came back doesn't take the next holder's reconnection" {
  vanished = "-20000 B/2 connect; -1000 B/2 failure; -990 B/2 release"
  expect judged("{vanished}; {handed_over}; 1500 A/3 reconnect B/2; 12000 B/2 failure")
    == "B>? unknown(no_reconnection); A>B unknown(unclear_number); B>A unknown(unclear_number)"
      + "; B>? unknown(no_reconnection)"
}

test "a quick return is too early, even if the last try had the same number" {
  again = "{hop(5000, "A/1", "B/2")}; 5500 B/2 failure; 5600 A/1 reconnect B/2"
  returned = "{handed_over}; 1500 B/2 failure; 1510 B/2 release; 1600 A/1 reconnect B/2"
  expect judged("{returned}; {again}") == "A>B too_early; A>B too_early"

  gave_up = "{transferred}; 1900 B/2 failure; 1910 B/2 release"
  expect judged("{gave_up}; 1500 A/1 failure; 1600 A/1 reconnect A/1; {again}")
    == "A>B too_early; A>B too_early"
  expect judged("{gave_up}; 1500 A/1 cancel B; 4900 A/1 prepare B; {again}")
    == "A>B canceled; A>B too_early"
}

test "a repeated transfer doesn't show that the phone was still there" {
  moved_on = "-910 C/1 admit B/2; -900 B/2 transfer C/1; -800 C/1 complete; -700 B/2 transfer C/1"
  expect judged("{moved_on}; -600 B/2 release; 0 C/1 release; 1600 B/3 reconnect B/2")
    == "B>C unknown(unclear_number); B>B unknown(unclear_number)"
  expect judged("{handed_over}; 5900 B/2 transfer A/1; 6100 B/2 transfer A/1; 9000 B/2 release")
    == "A>B unknown(unclear_return); B>A unknown(no_completion)"
}

test "a bounce that only the old cell logged isn't a success" {
  back = "5000 A/5 admit B/2; 5060 A/5 complete; 9000 A/5 release"
  expect judged("{handed_over}; 4100 B/9 connect; {back}")
    == "A>B unknown(unclear_return); B>A succeeded"
}

test "an admit that's repeated after the phone has come is one handover" {
  dropped = "{handed_over}; 1100 B/2 admit A/1; 1500 B/2 failure; 9000 B/7 connect"
  expect judged(dropped) == "A>B unknown(no_reconnection)"
  expect judged("{dropped}; 1600 A/3 reconnect B/2") == "A>B too_early"
}

test "a cell's own lines may be out of order by 50 ms, or by the skew if that's less" {
  (skew, slack) = each((2s, 50), (50ms, 50), (20ms, 20), (0s, 0))
  canceled = "{transferred}; 2000 A/1 cancel B; 5000 C/3 reconnect A/1"
  expect judged("{canceled}; {2000 + slack} A/1 failure", skew) == "A>B wrong_cell"
  expect judged("{canceled}; {2001 + slack} A/1 failure", skew) == "A>B canceled; A>C too_late"
}

test "another cell's reconnection may be out by the whole skew" {
  canceled = "{transferred}; 2000 A/1 cancel B"
  expect judged("{canceled}; 4000 C/3 reconnect A/1", 2s) == "A>B wrong_cell"
  expect judged("{canceled}; 4001 C/3 reconnect A/1", 2s)
    == "A>B unknown(no_failure); A>C unknown(no_failure)"
  expect judged("{canceled}; 2051 A/3 reconnect A/1", 2s)
    == "A>B unknown(no_failure); A>A same_cell"

  released = "0 A/1 connect; 1000 A/1 release"
  expect judged("{released}; 3000 C/3 reconnect A/1", 2s) == "A>C unknown(no_failure)"
  expect judged("{released}; 3001 C/3 reconnect A/1", 2s) == "A>C unknown(unclear_number)"
}

test "a wide skew doesn't reopen a preparation that had ended before the phone was last heard" {
  ended = "{prepared_onward}; 1120 B/2 cancel C; 1200 B/2 prepare D; 1210 B/2 reject D"
  expect judged("{ended}; 3900 C/4 reconnect B/2", 2s)
    == "A>B wrong_cell; B>C canceled; B>D rejected"
}

test "an unlinked reconnection before the completion counts by its own cell's slack" {
  stays = "{handed_over}; 9000 B/2 prepare C"
  (line, outcome) = each(
    ("949 B/3", Outcome.succeeded),
    ("950 B/3", Outcome.unknown(:unclear_number)),
    ("-1001 C/3", Outcome.succeeded),
    ("-1000 C/3", Outcome.unknown(:unclear_number)),
  )
  found = episodes_of("{stays}; 100 B/4 reconnect B/2; {line} reconnect B/2", 2s)
  expect found.first_where(episode => episode.is_attempt())?.outcome == outcome
}

test "a failure that gives no time still shows that the phone had dropped by then" {
  expect judged("{handed_over}; 4000 B/2 failure; 4040 A/3 reconnect B/2") == "A>B too_early"
  expect judged("{transferred}; 10920 A/1 failure; 10960 C/3 reconnect A/1") == "A>B wrong_cell"
  expect judged("{handed_over}; 13990 B/2 failure; 14000 A/3 reconnect B/2")
    == "A>B unknown(late_failure); B>A unknown(late_failure)"
  expect judged("{handed_over}; 13990 B/2 failure; 14001 A/3 reconnect B/2")
    == "A>B succeeded; B>A too_late"
}

test "a failure gives the time if it leads its own cell's reconnection by more than 50 ms" {
  dropped = "{handed_over}; 6000 B/2 failure"
  expect judged("{dropped}; 6050 B/3 reconnect B/2", 2s)
    == "A>B unknown(late_failure); B>B same_cell"
  expect judged("{dropped}; 6051 B/3 reconnect B/2", 2s) == "A>B succeeded; B>B same_cell"
}

test "a drop with no time may have come before a cancel that's the link window and the slack earlier" {
  (cell, slack) = each(("A", 50), ("C", 2000))
  (late_by, outcome) = each((0, Outcome.unknown(:no_failure)), (1, Outcome.canceled))
  text = "{transferred}; 2000 A/1 cancel B; {12_000 + slack + late_by} {cell}/3 reconnect A/1"
  expect episodes_of(text, 2s)[0].outcome == outcome
}

test "an untimed drop leaves a preparation or a change of number canceled, and a transfer rejected" {
  (lines, outcome) = each(
    ("900 A/1 prepare B; 1000 A/1 cancel B", "A>B canceled"),
    ("900 A/1 transfer A/2; 1000 A/1 cancel A", "A>A canceled"),
    ("900 A/1 transfer B/2; 1000 A/1 reject B", "A>B rejected"),
  )
  expect judged("0 A/1 connect; {lines}; 2000 A/3 reconnect A/1") == "{outcome}; A>A same_cell"
}

test "preparing the same cell again doesn't end a transfer" {
  dropped = "{transferred}; 1000 A/1 prepare B; 1500 A/1 failure; 1600 A/3 reconnect A/1"
  expect judged(dropped) == "A>B too_early; A>B interrupted"
  expect judged("{dropped}; 1010 A/1 reject B") == "A>B too_early; A>B rejected"
}

test "an unlinked reconnection only counts against a canceled transfer once that's been sent" {
  (line, outcome) = each(
    ("869 C/3 reconnect A/1", Outcome.canceled),
    ("870 C/3 reconnect A/1", Outcome.unknown(:unclear_number)),
    ("869 C/3 reconnect B/2", Outcome.canceled),
    ("870 C/3 reconnect B/2", Outcome.unknown(:unclear_number)),
    ("1500 C/3 reconnect A/2", Outcome.canceled),
    ("1500 C/3 reconnect B/1", Outcome.canceled),
  )
  found = episodes_of("{transferred}; 2000 A/1 cancel B; 3000 A/1 prepare D; {line}")
  expect found.first_where(episode => episode.to == "B")?.outcome == outcome
}

test "a canceled transfer whose admit was lost is unknown if a phone gives the target's number" {
  canceled = "900 A/1 transfer B/2; 2000 A/1 cancel B; 20000 B/2 release"
  expect judged("{canceled}; 12000 A/3 reconnect B/2")
    == "A>B unknown(unclear_number); B>A unknown(no_failure)"
  expect judged("{canceled}; 12001 A/3 reconnect B/2") == "A>B canceled; B>A unknown(no_failure)"
}
