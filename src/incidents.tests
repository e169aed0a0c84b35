import ./analysis { judged }
import ./stories { handed_over, prepared_onward, story, transferred }
import ./windows

// Each drop, as its cell, its outcome and the target of the attempt that it's blamed on.
fn incidents(text: Str) -> Text {
  facts = Evidence(story(text), windows.defaults)
  var lines = List<Text>()
  for id: LegId, _ in facts.legs.all {
    incident = Incident.of(facts, id) else continue
    blamed = incident.blamed.map(attempt => facts.target(facts.attempts[attempt])) else "nobody"
    lines.push("{incident.drop.cell} {incident.outcome} blames {blamed}")
  }

  lines.join("; ")
}

test "a quick return is blamed on the handover, however much of the drop was logged" {
  failure = each("1500 B/2 failure", "9000 B/2 failure", "")
  start = each(handed_over[..], transferred, "910 B/2 admit A/1; 1000 B/2 complete")
  expect incidents("{start}; {failure}; 2000 A/3 reconnect B/2") == "B too_early blames B"
}

test "the time of the failure counts, and not that of a slow reconnection" {
  expect incidents("{handed_over}; 4000 B/2 failure; 9000 A/3 reconnect B/2")
    == "B too_early blames B"
  expect incidents("{handed_over}; 4001 B/2 failure; 9000 A/3 reconnect B/2")
    == "B too_late blames nobody"
}

test "a failed transfer is one drop, even if the target logs a failure and the source cancels" {
  expect incidents("{transferred}; 1500 A/3 reconnect A/1; 1510 A/1 cancel B; 1900 B/2 failure")
    == "A too_early blames B"
}

test "a transfer that was called off, or is long past, isn't blamed" {
  expect incidents("{transferred}; 950 A/1 cancel B; 2000 A/1 failure; 2100 C/3 reconnect A/1")
    == "A too_late blames nobody"
  expect incidents("{transferred}; 20000 A/1 failure; 20100 C/3 reconnect A/1")
    == "A too_late blames nobody"
}

test "a preparation is too late only if the phone reconnected in its target" {
  dropped = "0 A/1 connect; 900 A/1 prepare B; 1000 A/1 failure"
  expect incidents("{dropped}; 1100 B/3 reconnect A/1") == "A too_late blames B"
  expect incidents("{dropped}; 1100 C/3 reconnect A/1") == "A too_late blames nobody"
}

test "a failure that the source logs after the phone has left isn't blamed on the handover" {
  expect incidents("{transferred}; 1000 B/2 complete; 1500 A/1 failure")
    == "A unknown(already_left) blames nobody"
}

test "a failed transfer doesn't spoil the handover before it" {
  onward = "{handed_over}; 1100 B/2 transfer C/3; 1200 B/2 failure"
  expect judged("{onward}; 1300 C/4 reconnect B/2") == "A>B succeeded; B>C too_late"
  expect judged(onward) == "A>B unknown(no_reconnection); B>C unknown(no_reconnection)"
}

test "drops on both sides of a handover aren't both blamed on it" {
  both = """
    {transferred}; 1000 B/2 complete; 1100 A/1 transfer B/2; 1200 A/1 failure
    1500 B/2 failure; 1600 A/3 reconnect B/2
    """
  expect judged(both) == "A>B too_early; A>? unknown(already_left)"
  expect judged("{both}; 1060 A/1 prepare C; 1070 A/1 reject C")
    == "A>B too_early; A>C rejected; A>? unknown(no_reconnection)"
}

test "preparing the same cell again doesn't end a transfer" {
  dropped = "{transferred}; 1000 A/1 prepare B; 1500 A/1 failure; 1600 A/3 reconnect A/1"
  expect judged(dropped) == "A>B too_early; A>B interrupted"
  expect judged("{dropped}; 1010 A/1 reject B") == "A>B too_early; A>B rejected"
}

test "a preparation that had ended leaves no doubt, and nor does a return to the old cell" {
  dropped = "1200 B/2 failure; 1300 C/4 reconnect B/2"
  expect judged("{prepared_onward}; 1120 B/2 cancel C; {dropped}") == "A>B wrong_cell; B>C canceled"
  expect judged("{handed_over}; 1100 B/2 prepare C; 1110 B/2 reject C; {dropped}")
    == "A>B wrong_cell; B>C rejected"
  expect judged("{prepared_onward}; 1200 B/2 failure; 1300 A/4 reconnect B/2")
    == "A>B too_early; B>C interrupted"
}

test "a lost transfer doesn't move the blame to the handover before it" {
  dropped = "1200 B/2 failure; 1300 C/4 reconnect B/2"
  expect judged("{prepared_onward}; 1120 B/2 transfer C/3; {dropped}")
    == "A>B succeeded; B>C too_late"
  expect judged("{prepared_onward}; {dropped}") == "A>B unknown(unclear_onward); B>C interrupted"
  expect judged("{handed_over}; 1100 B/2 prepare C; {dropped}")
    == "A>B unknown(unclear_onward); B>C interrupted"
  expect judged("{handed_over}; 1110 C/3 admit B/2; {dropped}")
    == "A>B unknown(unclear_onward); B>C unknown(no_transfer)"
}

test "a lost failure doesn't move the blame between a handover and the next transfer" {
  sent = "{prepared_onward}; 1120 B/2 transfer C/3"
  expect judged("{sent}; 1210 B/2 cancel C; 2000 C/4 reconnect B/2")
    == "A>B unknown(unclear_onward); B>C unknown(no_failure)"
  expect judged("{sent}; 5000 A/4 reconnect B/2")
    == "A>B unknown(no_failure); B>C unknown(no_failure)"
}

test "a lost arrival doesn't move the blame to the next transfer" {
  dropped = "920 A/1 transfer B/2; 1120 B/2 transfer C/3; 1200 B/2 failure"
  expect judged("{dropped}; 1300 A/4 reconnect B/2")
    == "A>B unknown(no_completion); B>C unknown(no_history)"
  expect judged("{dropped}; 1300 B/4 reconnect B/2") == "A>B unknown(no_completion); B>C too_early"
}
