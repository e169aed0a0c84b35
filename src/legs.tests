import ./stories { story }

// Each leg, as the times of its messages.
fn times(logged: [Message]) -> Text {
  "{Legs(logged, 10s).all.map(leg => leg.messages.map(message => message.at.ms()))}"
}

test "a number that's used after its release starts a new leg" {
  next = each("connect", "admit B/1", "reconnect B/1", "prepare B", "failure", "cancel B")
  expect times(story("1 A/1 connect; 2 A/1 release; 2 A/1 {next}")) == "[[1, 2], [2]]"
}

test "reuse is noticed even if the release wasn't logged" {
  next = each("connect", "admit B/1", "reconnect B/1", "complete")
  expect times(story("1 A/1 connect; 2 A/1 {next}")) == "[[1], [2]]"
  expect times(story("1 A/1 failure; 2 A/1 cancel B; 3 A/1 prepare B")) == "[[1, 2], [3]]"
}

test "what's logged long after an admit is another connection's, unless it's a release" {
  (first, next) =
    each(("admit B/1", "complete"), ("admit B/1", "prepare B"), ("admit B/1", "failure"))
  expect times(story("0 A/1 {first}; 10000 A/1 {next}")) == "[[0, 10000]]"
  expect times(story("0 A/1 {first}; 10001 A/1 {next}")) == "[[0], [10001]]"
  expect times(story("0 A/1 {first}; 10001 A/1 release")) == "[[0, 10001]]"
}

test "a failed connection is wound up however late, but isn't served again" {
  late = "0 A/1 transfer B/1; 1 A/1 failure; 90000 A/1 {each("cancel B", "reject B", "failure")}"
  expect times(story("{late}; 180000 A/1 release")) == "[[0, 1, 90000, 180000]]"
  next = each("transfer B/1", "prepare B", "connect")
  expect times(story("{late}; 90001 A/1 {next}")) == "[[0, 1, 90000], [90001]]"
}

test "cells have their own numbers, and a log needn't be sorted" {
  expect times(story("4 B/1 release; 3 A/1 failure; 5 A/2 failure; 2 B/1 connect; 1 A/1 connect"))
    == "[[1, 3], [5], [2, 4]]"
}

test "a repeated line and an overlapping file add nothing" {
  expect times(story("1 A/1 connect; 1 A/1 connect; 2 A/1 release")) == "[[1, 2]]"

  first = story("1 A/1 connect; 1 A/1 release; 1 A/1 connect; 2 A/1 release")
  var second = copy first
  for edit message in second { message.origin.file = 1 }
  expect times(first + second) == "[[1, 1], [1, 2]]"
}

test "a line that's logged again within a second, and within the link window, counts once" {
  line = "A/1 {each("admit B/1", "complete", "reconnect B/1", "reject B", "cancel B", "release")}"
  expect times(story("0 {line}; 5 {line}; 1000 {line}")) == "[[0]]"
  expect times(story("0 {line}; 900 {line}; 1001 {line}")) == times(story("0 {line}; 1001 {line}"))
  expect times(story("0 {line}; 1001 {line}")).contains("1001")
  expect Legs(story("0 {line}; 201 {line}"), 200ms).all.sum(leg => leg.messages.size) == 2
}

test "a transfer may be repeated after a failure, and a reconnect after a transfer" {
  failed = "1 A/1 transfer B/1; 2 A/1 failure"
  expect times(story("{failed}; 3 A/1 transfer B/1")) == "[[1, 2, 3]]"
  expect times(story("{failed}; 3 A/1 transfer B/2")) == "[[1, 2], [3]]"
  expect times(story("1 A/1 reconnect C/1; 2 A/1 transfer B/1; 3 A/1 reconnect C/1")) == "[[1, 2]]"
}

test "a line isn't a repeat if the connection may have ended in between, or it has another peer" {
  ending = each("release", "failure", "transfer B/1")
  expect times(story("1 A/1 complete; 2 A/1 {ending}; 3 A/1 complete")) == "[[1, 2], [3]]"
  expect times(story("1 A/1 release; 2 A/1 prepare B; 3 A/1 release")) == "[[1], [2, 3]]"
  expect times(story("1 A/1 admit B/1; 2 A/1 admit B/2")) == "[[1], [2]]"
  expect times(story("1 A/1 reject B; 2 A/1 prepare B; 3 A/1 prepare B; 4 A/1 reject B"))
    == "[[1, 2, 3, 4]]"
}

test "a number's holders are found by time, and a gap in the log leaves both neighbors" {
  legs = Legs(story("10 A/1 connect; 20 A/1 release; 30 A/1 connect; 50 A/1 complete"), 10s)
  (from, until, expected) = each(
    (0, 9, "[]"),
    (10, 10, "[0]"),
    (21, 29, "[]"),
    (20, 30, "[0, 1, 2]"),
    (40, 40, "[1, 2]"),
    (51, 99, "[2]"),
  )
  found =
    legs.holders(Address { cell: "A", number: 1 }, Moment.from_ms(from), Moment.from_ms(until))
  expect "{found.map(id => Int(id))}" == expected
}

test "a cell's log lasts until its last message under any number" {
  legs = Legs(story("30 A/1 connect; 10 A/2 connect; 99 B/1 connect"), 10s)
  expect legs.is_logged_until("A", Moment.from_ms(30))
  expect not legs.is_logged_until(each("A", "C"), Moment.from_ms(31))
}
