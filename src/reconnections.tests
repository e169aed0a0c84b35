import ./stories { story }

// A phone reconnects at 5000 and gives A/1. Returns when the leg that it's linked to began, or else
// why it isn't linked.
fn linked_to(text: Str) -> Text {
  all_legs = Legs(story("{text}; 5000 C/9 reconnect A/1"), windows.defaults.link)
  found = link(all_legs, attempts.find(all_legs, windows.defaults), windows.defaults)
  starts = found.next_leg.keys().map(id => "{all_legs.all[id].first().at.ms()}")
  (starts + found.strays.all.map(stray => "{stray.gap.name}")).join(" ")
}

test "the number's only holder is linked, whenever its cell notices the failure" {
  noticed = each("4000 A/1 failure; 4001 A/1 release", "6000 A/1 failure", "5020 A/1 release", "")
  expect linked_to("7 A/1 connect; {noticed}") == "7"
}

test "a phone that was released on its way to another cell is linked" {
  expect linked_to("7 A/1 connect; 4000 A/1 transfer B/2; 4500 A/1 release") == "7"
}

test "a connection that ended normally, moved on or failed long ago isn't linked" {
  expect linked_to("7 A/1 connect; 4000 A/1 release") == "unclear_number"
  expect linked_to("7 A/1 transfer B/2; 50 B/2 complete") == "unclear_number"
  expect linked_to("-5000 A/1 failure") == "-5000"
  expect linked_to("-5001 A/1 failure") == "no_connection"
}

test "the holder that failed is linked, and not the one before or after it" {
  expect linked_to("7 A/1 connect; 8 A/1 release; 9 A/1 connect; 4000 A/1 failure") == "9"

  later = each("6000 A/1 prepare B", "60000 A/1 release")
  expect linked_to("7 A/1 connect; 8 A/1 failure; 9 A/1 release; 10 A/1 connect; {later}") == "7"
}

test "a holder that failed isn't linked if the next one fails too, with no reconnection of its own" {
  both = "7 A/1 connect; 8 A/1 failure; 9 A/1 release; 10 A/1 connect; 60000 A/1 failure"
  expect linked_to(both) == "unclear_number"
  expect linked_to("{both}; 60100 B/1 reconnect A/1") == "7 10"
}

test "neither of two holders that could have dropped is linked" {
  (first, second) = each(("8 A/1 failure", "11 A/1 failure"), ("8 A/1 failure", ""), ("", ""))
  expect linked_to("7 A/1 connect; {first}; 9 A/1 release; 10 A/1 connect; {second}")
    == "unclear_number"
}

test "a later failure isn't linked across a release" {
  expect linked_to("7 A/1 connect; 4000 A/1 release; 9000 A/1 failure") == "unclear_number"
}

test "two reconnections can't both continue one leg" {
  expect linked_to("7 A/1 connect; 8 A/1 failure; 4000 B/3 reconnect A/1")
    == "unclear_number unclear_number"
}

test "a phone may be given its old number again" {
  expect linked_to("-9000 A/1 connect; -8000 A/1 failure; -7000 A/1 reconnect A/1; 8 A/1 failure")
    == "-9000 -7000"
}

test "a transfer that's repeated after the reconnection doesn't clear the holder" {
  expect linked_to("7 A/1 connect; 4000 A/1 transfer B/2; 6000 A/1 transfer B/2") == "7"
  news = each("6000 A/1 transfer B/3", "5900 A/1 prepare B; 6000 A/1 transfer B/2")
  expect linked_to("7 A/1 connect; 4000 A/1 transfer B/2; {news}") == "unclear_number"
}

test "a failure that may be a stray's doesn't outweigh a later holder that was quiet" {
  expect linked_to("""
    -9000 A/1 failure; -8000 A/1 connect; 0 A/1 failure; 100 B/3 reconnect A/1
    1000 A/1 connect; 60000 A/1 failure
    """)
    == "unclear_number unclear_number"
}

test "a link that's undone as a guess undoes the next guess too" {
  expect linked_to("""
    -29000 A/1 failure; -28000 A/1 connect; -20000 A/1 failure; -19900 B/3 reconnect A/1
    -19000 A/1 connect; -15000 B/4 reconnect A/1; 0 A/1 failure
    1000 A/1 connect; 60000 A/1 failure
    """)
    == "unclear_number unclear_number unclear_number"
}

test "a connection that was released after its transfer was called off isn't linked" {
  ended =
    "7 A/1 connect; 2000 A/1 transfer B/2; 2100 A/1 {each("cancel", "reject")} B; 2200 A/1 release"
  expect linked_to(ended) == "unclear_number"
  expect linked_to("{ended}; 3000 A/1 connect; 4000 A/1 failure") == "3000"
  expect linked_to(ended.replace("B/2", "D/2")) == "7"
}

test "a failure that's left over undoes each guess before it" {
  expect linked_to("""
    -20000 A/1 connect; -19000 A/1 failure
    -18000 A/1 connect; -17000 B/3 reconnect A/1; -1000 A/1 failure
    0 A/1 connect; 60000 A/1 failure
    """)
    == "unclear_number unclear_number"
}

test "a holder that has reconnected gives way only to one that failed, with none left over" {
  reused = "7 A/1 connect; 100 A/1 failure; 200 B/3 reconnect A/1; 1000 A/1 connect"
  expect linked_to("{reused}; 2000 A/1 failure") == "7 1000"
  expect linked_to(reused) == "7 unclear_number"
  expect linked_to("{reused}; 2000 A/1 release") == "unclear_number unclear_number"
  expect linked_to("{reused}; 2000 A/1 failure; 2100 B/4 reconnect A/1")
    == "7 unclear_number unclear_number"
}

test "a holder with no failure isn't linked, however the other one is cleared" {
  expect linked_to(
    each(
      "7 A/1 transfer B/2; 50 B/2 complete; 60 A/1 release; 100 A/1 connect",
      "7 A/1 transfer A/2; 50 A/2 complete; 60 A/1 release; 100 A/1 connect",
      "-6000 A/1 failure; 60 A/1 release; 100 A/1 connect",
      "7 A/1 transfer B/2; 60 A/1 release; 100 A/1 connect; 6000 A/1 prepare B",
    )
  ) == "unclear_number"
}

test "a phone that was handed over is a recent holder until the link window after its release" {
  moved = "-6000 A/1 transfer B/2; -5950 B/2 complete; 100 A/1 connect"
  expect linked_to("{moved}; -5001 A/1 release") == "100"
  expect linked_to("{moved}; -5000 A/1 release") == "unclear_number"
  expect linked_to("{moved}; -5000 A/1 release; 15000 A/1 failure") == "100"
  expect linked_to("{moved}; -5000 A/1 release; 15001 A/1 failure") == "unclear_number"
}
