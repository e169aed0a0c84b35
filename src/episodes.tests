import ./analysis { episodes_of, judged }
import ./stories { handed_over, prepared_onward, transferred }

test "a drop just after a handover is that attempt's outcome, and a later one is its own episode" {
  dropped = "{handed_over}; 1500 B/2 failure"
  expect judged("{dropped}; 1600 A/3 reconnect B/2") == "A>B too_early"
  expect judged("{dropped}; 1600 C/3 reconnect B/2") == "A>B wrong_cell"
  expect judged("{dropped}; 1600 B/3 reconnect B/2") == "A>B same_cell"
  expect judged("{handed_over}; 8000 B/2 failure; 8100 A/3 reconnect B/2")
    == "A>B succeeded; B>A too_late"
}

test "a failed transfer doesn't spoil the handover before it" {
  onward = "{handed_over}; 1100 B/2 transfer C/3; 1200 B/2 failure"
  expect judged("{onward}; 1300 C/4 reconnect B/2") == "A>B succeeded; B>C too_late"
  expect judged(onward) == "A>B unknown(no_reconnection); B>C unknown(no_reconnection)"
}

test "missing evidence is unknown, and says what's missing" {
  expect judged("0 A/1 prepare B") == "A>B unknown(no_transfer)"
  expect judged(transferred) == "A>B unknown(no_completion)"
  expect judged("{handed_over}; 3999 B/7 connect") == "A>B unknown(log_ends)"
  expect judged("{handed_over}; 1500 B/2 failure") == "A>B unknown(no_reconnection)"
  expect judged("0 B/2 complete; 9000 B/2 release") == "?>B unknown(no_source)"
  expect judged("0 A/1 failure") == "A>? unknown(no_reconnection)"
  expect judged("0 A/1 failure; 100 B/2 reconnect A/1") == "A>B unknown(no_history)"
  expect judged("100 B/2 reconnect A/1") == "A>B unknown(no_connection)"
  expect judged("{handed_over}; 6000 A/3 reconnect B/2; 6010 B/2 release")
    == "A>B unknown(no_failure); B>A unknown(no_failure)"
}

test "the next holder's drop isn't blamed on the last holder's handover" {
  expect judged("""
    {handed_over}; 1100 B/2 release
    1200 B/2 connect; 1300 B/2 failure; 1400 A/3 reconnect B/2
    """)
    == "A>B succeeded; B>A too_late"
  expect judged("{handed_over}; 1100 B/2 release; 1400 A/3 reconnect B/2")
    == "A>B unknown(unclear_number); B>A unknown(unclear_number)"
}

test "drops on both sides of a handover aren't both blamed on it" {
  both = """
    {transferred}; 1000 B/2 complete; 1100 A/1 transfer B/2; 1200 A/1 failure
    1500 B/2 failure; 1600 A/3 reconnect B/2
    """
  expect judged(both) == "A>B too_early; A>? unknown(already_left)"
  expect judged("{both}; 1060 A/1 prepare C; 1070 A/1 reject C")
    == "A>B too_early; A>C rejected; A>? unknown(no_reconnection)"
}

test "a timeline has both cells' messages, in order" {
  [episode] = episodes_of("{handed_over}; 1500 B/2 failure; 1600 A/3 reconnect B/2")
    else panic("there's one episode")
  expect episode.timeline.map(message => message.at.ms()) == [900, 910, 920, 1000, 1500, 1600]
}

// A handover that completes at this time.
fn hop(at: Int, from: Str, to: Str) -> Text {
  "{at - 30} {to} admit {from}; {at - 20} {from} transfer {to}; {at} {to} complete"
    + "; {at + 10} {from} release"
}

test "a handover that's soon undone is a ping-pong" {
  expect judged("{handed_over}; {hop(6000, "B/2", "A/1")}; 9000 A/1 release")
    == "A>B ping_pong; B>A succeeded"
  expect judged("{handed_over}; {hop(6001, "B/2", "A/1")}; 9000 A/1 release")
    == "A>B succeeded; B>A succeeded"
}

test "in a run of bounces, each handover but the last is a ping-pong" {
  expect judged("""
    {handed_over}; {hop(2000, "B/2", "A/1")}; {hop(3000, "A/1", "B/2")}; 9000 B/2 release
    """)
    == "A>B ping_pong; B>A ping_pong; A>B succeeded"
}

test "another phone that goes the other way isn't a bounce, even with the same number" {
  expect judged("""
    {handed_over}; 1100 B/2 release; 1200 B/2 connect; {hop(2000, "B/2", "A/1")}; 9000 A/1 release
    """)
    == "A>B succeeded; B>A succeeded"
}

test "a ping-pong's timeline shows the way back" {
  episode = episodes_of("{handed_over}; {hop(2000, "B/2", "A/1")}")[0]
  expect episode.timeline.map(message => message.at.ms()) == [900, 910, 920, 1000, 1970, 1980, 2000]
}

test "a completion that's logged twice is one handover" {
  returned = "{handed_over}; 1540 B/2 failure; 1740 A/3 reconnect B/2"
  expect judged("{returned}; 1005 B/2 complete") == "A>B too_early"
  expect judged("{returned}; 1002 B/2 prepare C; 1003 B/2 reject C; 1005 B/2 complete")
    == "A>B too_early; B>C rejected"
}

test "a lost transfer doesn't move the blame to the handover before it" {
  dropped = "1200 B/2 failure; 1300 C/4 reconnect B/2"
  expect judged("{prepared_onward}; 1120 B/2 transfer C/3; {dropped}")
    == "A>B succeeded; B>C too_late"
  expect judged("{prepared_onward}; {dropped}") == "A>B unknown(unclear_onward); B>C interrupted"
  expect judged("{handed_over}; 1100 B/2 prepare C; {dropped}")
    == "A>B unknown(unclear_onward); B>C interrupted"
  expect judged("{handed_over}; 1110 C/3 admit B/2; {dropped}")
    == "A>B unknown(unclear_onward); B>C unknown(no_transfer)"
}

test "a preparation that had ended leaves no doubt, and nor does a return to the old cell" {
  dropped = "1200 B/2 failure; 1300 C/4 reconnect B/2"
  expect judged("{prepared_onward}; 1120 B/2 cancel C; {dropped}") == "A>B wrong_cell; B>C canceled"
  expect judged("{handed_over}; 1100 B/2 prepare C; 1110 B/2 reject C; {dropped}")
    == "A>B wrong_cell; B>C rejected"
  expect judged("{prepared_onward}; 1200 B/2 failure; 1300 A/4 reconnect B/2")
    == "A>B too_early; B>C interrupted"
}

test "a lost failure doesn't move the blame between a handover and the next transfer" {
  sent = "{prepared_onward}; 1120 B/2 transfer C/3"
  expect judged("{sent}; 1210 B/2 cancel C; 2000 C/4 reconnect B/2")
    == "A>B unknown(unclear_onward); B>C unknown(no_failure)"
  expect judged("{sent}; 5000 A/4 reconnect B/2")
    == "A>B unknown(no_failure); B>C unknown(no_failure)"
}

test "a lost arrival doesn't move the blame to the next transfer" {
  dropped = "920 A/1 transfer B/2; 1120 B/2 transfer C/3; 1200 B/2 failure"
  expect judged("{dropped}; 1300 A/4 reconnect B/2")
    == "A>B unknown(no_completion); B>C unknown(no_history)"
  expect judged("{dropped}; 1300 B/4 reconnect B/2") == "A>B unknown(no_completion); B>C too_early"
}

test "a failure under a number that no phone used doesn't take another phone's reconnection" {
  gave_up = """
    -900 C/1 prepare B; -890 B/2 admit C/1; -500 C/1 cancel B; -400 B/2 failure; -390 B/2 release
    """
  expect judged("{gave_up}; {handed_over}; 1600 A/3 reconnect B/2; 12000 B/2 release")
    == "C>B canceled; A>B unknown(unclear_number); B>A unknown(unclear_number)"
  expect judged("{handed_over}; 1500 B/2 release; 1500 B/2 failure; 1600 A/3 reconnect B/2")
    == "A>B unknown(unclear_number); B>? unknown(no_reconnection); B>A unknown(unclear_number)"
}

test "a phone that never came back doesn't take the next holder's reconnection" {
  vanished = "-20000 B/2 connect; -1000 B/2 failure; -990 B/2 release"
  expect judged("{vanished}; {handed_over}; 1500 A/3 reconnect B/2; 12000 B/2 failure")
    == "B>? unknown(no_reconnection); A>B unknown(unclear_number); B>A unknown(unclear_number)"
      + "; B>? unknown(no_reconnection)"
}

test "a quick return is too early, even if the last try had the same number" {
  again = "{hop(5000, "A/1", "B/2")}; 5500 B/2 failure; 5600 A/1 reconnect B/2"
  returned = "{handed_over}; 1500 B/2 failure; 1510 B/2 release; 1600 A/1 reconnect B/2"
  expect judged("{returned}; {again}") == "A>B too_early; A>B too_early"

  gave_up = "{transferred}; 1900 B/2 failure; 1910 B/2 release"
  expect judged("{gave_up}; 1500 A/1 failure; 1600 A/1 reconnect A/1; {again}")
    == "A>B too_early; A>B too_early"
  expect judged("{gave_up}; 1500 A/1 cancel B; 4900 A/1 prepare B; {again}")
    == "A>B canceled; A>B too_early"
}

test "a repeated transfer doesn't show that the phone was still there" {
  moved_on = "-910 C/1 admit B/2; -900 B/2 transfer C/1; -800 C/1 complete; -700 B/2 transfer C/1"
  expect judged("{moved_on}; -600 B/2 release; 0 C/1 release; 1600 B/3 reconnect B/2")
    == "B>C unknown(unclear_number); B>B unknown(unclear_number)"
  expect judged("{handed_over}; 5900 B/2 transfer A/1; 6100 B/2 transfer A/1; 9000 B/2 release")
    == "A>B unknown(unclear_return); B>A unknown(no_completion)"
}

test "an admit that's repeated after the phone has come is one handover" {
  dropped = "{handed_over}; 1100 B/2 admit A/1; 1500 B/2 failure; 9000 B/7 connect"
  expect judged(dropped) == "A>B unknown(no_reconnection)"
  expect judged("{dropped}; 1600 A/3 reconnect B/2") == "A>B too_early"
}

test "preparing the same cell again doesn't end a transfer" {
  dropped = "{transferred}; 1000 A/1 prepare B; 1500 A/1 failure; 1600 A/3 reconnect A/1"
  expect judged(dropped) == "A>B too_early; A>B interrupted"
  expect judged("{dropped}; 1010 A/1 reject B") == "A>B too_early; A>B rejected"
}
