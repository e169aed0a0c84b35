import ./analysis { episodes_of, judged }
import ./stories { handed_over, transferred }

test "a drop just after a handover is that attempt's outcome, and a later one is its own episode" {
  dropped = "{handed_over}; 1500 B/2 failure"
  expect judged("{dropped}; 1600 A/3 reconnect B/2") == "A>B too_early"
  expect judged("{dropped}; 1600 C/3 reconnect B/2") == "A>B wrong_cell"
  expect judged("{dropped}; 1600 B/3 reconnect B/2") == "A>B same_cell"
  expect judged("{handed_over}; 8000 B/2 failure; 8100 A/3 reconnect B/2")
    == "A>B succeeded; B>A too_late"
}

test "missing evidence is unknown, and says what's missing" {
  expect judged("0 A/1 prepare B") == "A>B unknown(no_transfer)"
  expect judged(transferred) == "A>B unknown(no_completion)"
  expect judged("{handed_over}; 3999 B/7 connect") == "A>B unknown(log_ends)"
  expect judged("{handed_over}; 1500 B/2 failure") == "A>B unknown(no_reconnection)"
  expect judged("0 B/2 complete; 9000 B/2 release") == "?>B unknown(no_source)"
  expect judged("0 A/1 failure") == "A>? unknown(no_reconnection)"
  expect judged("0 A/1 failure; 100 B/2 reconnect A/1") == "A>B unknown(no_history)"
  expect judged("100 B/2 reconnect A/1") == "A>B unknown(no_connection)"
  expect judged("{handed_over}; 6000 A/3 reconnect B/2; 6010 B/2 release")
    == "A>B unknown(no_failure); B>A unknown(no_failure)"
}

test "a timeline has both cells' messages, in order" {
  [episode] = episodes_of("{handed_over}; 1500 B/2 failure; 1600 A/3 reconnect B/2")
    else panic("there's one episode")
  expect episode.timeline.map(message => message.at.ms()) == [900, 910, 920, 1000, 1500, 1600]
}

// A handover that completes at this time.
fn hop(at: Int, from: Str, to: Str) -> Text {
  "{at - 30} {to} admit {from}; {at - 20} {from} transfer {to}; {at} {to} complete"
    + "; {at + 10} {from} release"
}

test "a handover that's soon undone is a ping-pong" {
  expect judged("{handed_over}; {hop(6000, "B/2", "A/1")}; 9000 A/1 release")
    == "A>B ping_pong; B>A succeeded"
  expect judged("{handed_over}; {hop(6001, "B/2", "A/1")}; 9000 A/1 release")
    == "A>B succeeded; B>A succeeded"
}

test "in a run of bounces, each handover but the last is a ping-pong" {
  expect judged("""
    {handed_over}; {hop(2000, "B/2", "A/1")}; {hop(3000, "A/1", "B/2")}; 9000 B/2 release
    """)
    == "A>B ping_pong; B>A ping_pong; A>B succeeded"
}

test "another phone that goes the other way isn't a bounce, even with the same number" {
  expect judged("""
    {handed_over}; 1100 B/2 release; 1200 B/2 connect; {hop(2000, "B/2", "A/1")}; 9000 A/1 release
    """)
    == "A>B succeeded; B>A succeeded"
}

test "a ping-pong's timeline shows the way back" {
  episode = episodes_of("{handed_over}; {hop(2000, "B/2", "A/1")}")[0]
  expect episode.timeline.map(message => message.at.ms()) == [900, 910, 920, 1000, 1970, 1980, 2000]
}

test "the next holder's drop isn't blamed on the last holder's handover" {
  expect judged("""
    {handed_over}; 1100 B/2 release
    1200 B/2 connect; 1300 B/2 failure; 1400 A/3 reconnect B/2
    """)
    == "A>B succeeded; B>A too_late"
  expect judged("{handed_over}; 1100 B/2 release; 1400 A/3 reconnect B/2")
    == "A>B unknown(unclear_number); B>A unknown(unclear_number)"
}

test "a failure under a number that no phone used doesn't take another phone's reconnection" {
  gave_up = """
    -900 C/1 prepare B; -890 B/2 admit C/1; -500 C/1 cancel B; -400 B/2 failure; -390 B/2 release
    """
  expect judged("{gave_up}; {handed_over}; 1600 A/3 reconnect B/2; 12000 B/2 release")
    == "C>B canceled; A>B unknown(unclear_number); B>A unknown(unclear_number)"
  expect judged("{handed_over}; 1500 B/2 release; 1500 B/2 failure; 1600 A/3 reconnect B/2")
    == "A>B unknown(unclear_number); B>? unknown(no_reconnection); B>A unknown(unclear_number)"
}

test "a phone that never came back doesn't take the next holder's reconnection" {
  vanished = "-20000 B/2 connect; -1000 B/2 failure; -990 B/2 release"
  expect judged("{vanished}; {handed_over}; 1500 A/3 reconnect B/2; 12000 B/2 failure")
    == "B>? unknown(no_reconnection); A>B unknown(unclear_number); B>A unknown(unclear_number)"
      + "; B>? unknown(no_reconnection)"
}

test "a quick return is too early, even if the last try had the same number" {
  again = "{hop(5000, "A/1", "B/2")}; 5500 B/2 failure; 5600 A/1 reconnect B/2"
  returned = "{handed_over}; 1500 B/2 failure; 1510 B/2 release; 1600 A/1 reconnect B/2"
  expect judged("{returned}; {again}") == "A>B too_early; A>B too_early"

  gave_up = "{transferred}; 1900 B/2 failure; 1910 B/2 release"
  expect judged("{gave_up}; 1500 A/1 failure; 1600 A/1 reconnect A/1; {again}")
    == "A>B too_early; A>B too_early"
  expect judged("{gave_up}; 1500 A/1 cancel B; 4900 A/1 prepare B; {again}")
    == "A>B canceled; A>B too_early"
}

test "a completion that's logged twice is one handover" {
  returned = "{handed_over}; 1540 B/2 failure; 1740 A/3 reconnect B/2"
  expect judged("{returned}; 1005 B/2 complete") == "A>B too_early"
  expect judged("{returned}; 1002 B/2 prepare C; 1003 B/2 reject C; 1005 B/2 complete")
    == "A>B too_early; B>C rejected"
}

test "an admit that's repeated after the phone has come is one handover" {
  dropped = "{handed_over}; 1100 B/2 admit A/1; 1500 B/2 failure; 9000 B/7 connect"
  expect judged(dropped) == "A>B unknown(no_reconnection)"
  expect judged("{dropped}; 1600 A/3 reconnect B/2") == "A>B too_early"
}

test "a repeated transfer doesn't show that the phone was still there" {
  moved_on = "-910 C/1 admit B/2; -900 B/2 transfer C/1; -800 C/1 complete; -700 B/2 transfer C/1"
  expect judged("{moved_on}; -600 B/2 release; 0 C/1 release; 1600 B/3 reconnect B/2")
    == "B>C unknown(unclear_number); B>B unknown(unclear_number)"
  expect judged("{handed_over}; 5900 B/2 transfer A/1; 6100 B/2 transfer A/1; 9000 B/2 release")
    == "A>B unknown(unclear_return); B>A unknown(no_completion)"
}
