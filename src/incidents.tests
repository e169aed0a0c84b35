import ./stories { handed_over, story, transferred }
import ./windows

// Each drop, as its cell, its outcome and the target of the attempt that it's blamed on.
fn incidents(text: Str) -> Text {
  facts = Evidence(story(text), windows.defaults)
  var lines = List<Text>()
  for id: LegId, _ in facts.legs.all {
    incident = Incident.of(facts, id) else continue
    blamed = incident.blamed.map(attempt => facts.target(facts.attempts[attempt])) else "nobody"
    lines.push("{incident.drop.cell} {incident.outcome} blames {blamed}")
  }

  lines.join("; ")
}

test "a quick return is blamed on the handover, however much of the drop was logged" {
  failure = each("1500 B/2 failure", "9000 B/2 failure", "")
  start = each(handed_over[..], transferred, "910 B/2 admit A/1; 1000 B/2 complete")
  expect incidents("{start}; {failure}; 2000 A/3 reconnect B/2") == "B too_early blames B"
}

test "the time of the failure counts, and not that of a slow reconnection" {
  expect incidents("{handed_over}; 4000 B/2 failure; 9000 A/3 reconnect B/2")
    == "B too_early blames B"
  expect incidents("{handed_over}; 4001 B/2 failure; 9000 A/3 reconnect B/2")
    == "B too_late blames nobody"
}

test "a failed transfer is one drop, even if the target logs a failure and the source cancels" {
  expect incidents("{transferred}; 1500 A/3 reconnect A/1; 1510 A/1 cancel B; 1900 B/2 failure")
    == "A too_early blames B"
}

test "a transfer that was called off, or is long past, isn't blamed" {
  expect incidents("{transferred}; 950 A/1 cancel B; 2000 A/1 failure; 2100 C/3 reconnect A/1")
    == "A too_late blames nobody"
  expect incidents("{transferred}; 20000 A/1 failure; 20100 C/3 reconnect A/1")
    == "A too_late blames nobody"
}

test "a preparation is too late only if the phone reconnected in its target" {
  dropped = "0 A/1 connect; 900 A/1 prepare B; 1000 A/1 failure"
  expect incidents("{dropped}; 1100 B/3 reconnect A/1") == "A too_late blames B"
  expect incidents("{dropped}; 1100 C/3 reconnect A/1") == "A too_late blames nobody"
}

test "a failure that the source logs after the phone has left isn't blamed on the handover" {
  expect incidents("{transferred}; 1000 B/2 complete; 1500 A/1 failure")
    == "A unknown(already_left) blames nobody"
}
