import ./analysis { episodes_of, judged }
import ./stories { handed_over, prepared_onward, transferred }

test "a handover succeeds if the phone stays, hangs up or moves on" {
  expect judged("{handed_over}; {each("4000 B/7 connect", "1100 B/2 release")}") == "A>B succeeded"
  expect judged("{handed_over}; 1100 B/2 transfer C/3; 1200 C/3 complete; 1300 C/3 release")
    == "A>B succeeded; B>C succeeded"
}

test "a completion outweighs a cancel that crossed it" {
  expect judged("{handed_over}; 990 A/1 cancel B; 9000 B/2 release") == "A>B succeeded"
}

test "a quick return isn't a success, even if another line says that the phone had moved on" {
  expect judged("""
    {prepared_onward}; 1120 B/2 transfer C/3; 1500 A/4 reconnect B/2; 1600 C/4 reconnect C/3
    """)
    == "A>B unknown(already_left); B>C same_cell; B>A unknown(already_left)"
}

test "a reconnection that can't be linked still keeps the handover from succeeding" {
  returned = "{handed_over}; 1800 A/3 reconnect B/2; 9000 B/2 release"
  expect judged("{returned}; 2000 B/2 prepare C; 2010 B/2 reject C")
    == "A>B unknown(unclear_number); B>A unknown(unclear_number); B>C rejected"
  expect judged("{returned}; 1100 B/2 transfer C/3; 1200 C/3 complete; 9000 C/3 release")
    == "A>B unknown(unclear_number); B>C unknown(unclear_number); B>A unknown(unclear_number)"
}

test "an unlinked reconnection only counts against a handover if it names its number just after it" {
  (line, outcome) = each(
    ("949 A/3 reconnect B/2", Outcome.succeeded),
    ("950 A/3 reconnect B/2", Outcome.unknown(:unclear_number)),
    ("4000 A/3 reconnect B/2", Outcome.unknown(:unclear_number)),
    ("4001 A/3 reconnect B/2", Outcome.succeeded),
    ("1800 A/3 reconnect B/3", Outcome.succeeded),
    ("1800 A/3 reconnect C/2", Outcome.succeeded),
  )
  others = "8000 A/2 reconnect B/2; 100 C/1 reconnect B/2"
  found = episodes_of("{handed_over}; {others}; {line}; 9000 B/2 prepare C")
  expect found.first_where(episode => episode.to == "B")?.outcome == outcome
}

test "a handover is unknown if its source's number is given just after it, in any cell" {
  start = each(
    handed_over[..],
    "910 B/2 admit A/1; 1000 B/2 complete",
    "920 A/1 transfer B/2; 1000 B/2 complete",
  )
  cell = each("A", "B", "C")
  (at, named, outcome) = each(
    (949, "A/1", Outcome.succeeded),
    (950, "A/1", Outcome.unknown(:unclear_number)),
    (4000, "A/1", Outcome.unknown(:unclear_number)),
    (4001, "A/1", Outcome.succeeded),
    (1800, "A/2", Outcome.succeeded),
    (1800, "C/1", Outcome.succeeded),
  )
  [handover, drop] = episodes_of("{start}; {at} {cell}/3 reconnect {named}; 9000 B/2 release")
    else panic("there are two episodes")
  expect handover.outcome == outcome and drop.outcome is :unknown(_)
}

test "a reconnection that's linked to the source number's next holder doesn't count" {
  next_holder = "1100 A/1 connect; 1200 A/1 failure; 1800 A/3 reconnect A/1"
  expect judged("{handed_over}; {next_holder}; 9000 B/2 release") == "A>B succeeded; A>A same_cell"
}

test "a quick transfer back that may have worked leaves the handover unknown" {
  told_back = "{handed_over}; 2000 B/2 transfer A/1; 9000 B/2 release"
  expect judged(told_back) == "A>B unknown(unclear_return); B>A unknown(no_completion)"
  expect judged("{told_back}; 2100 B/2 cancel A") == "A>B succeeded; B>A canceled"
}

test "a quick prepare or admit back leaves a handover unknown, unless the phone stayed or moved on" {
  line = each("B/2 prepare A", "A/5 admit B/2")
  (rest, outcome) = each(
    ("6000 {line}", Outcome.unknown(:unclear_return)),
    ("6001 {line}", Outcome.succeeded),
    ("2000 {line.replace("A", "C")}", Outcome.succeeded),
    ("2000 {line}; 6001 B/2 prepare C", Outcome.succeeded),
    ("2000 {line}; 2100 B/2 transfer C/1; 2200 C/1 complete", Outcome.succeeded),
  )
  expect episodes_of("{handed_over}; {rest}; 9000 B/2 release")[0].outcome == outcome
}

test "a bounce that only the old cell logged isn't a success" {
  back = "5000 A/5 admit B/2; 5060 A/5 complete; 9000 A/5 release"
  expect judged("{handed_over}; 4100 B/9 connect; {back}")
    == "A>B unknown(unclear_return); B>A succeeded"
}

test "an attempt may be rejected, canceled or interrupted" {
  prepared = "0 A/1 connect; 10 A/1 prepare B"
  expect judged("{prepared}; 20 A/1 reject B") == "A>B rejected"
  expect judged("{prepared}; 20 A/1 cancel B") == "A>B canceled"
  expect judged("{prepared}; 20 A/1 failure; 21 A/1 cancel B; 300 C/2 reconnect A/1")
    == "A>B interrupted; A>C too_late"
}

test "an untimed drop leaves a preparation or a change of number canceled, and a transfer rejected" {
  (lines, outcome) = each(
    ("900 A/1 prepare B; 1000 A/1 cancel B", "A>B canceled"),
    ("900 A/1 transfer A/2; 1000 A/1 cancel A", "A>A canceled"),
    ("900 A/1 transfer B/2; 1000 A/1 reject B", "A>B rejected"),
  )
  expect judged("0 A/1 connect; {lines}; 2000 A/3 reconnect A/1") == "{outcome}; A>A same_cell"
}

test "an unlinked reconnection only counts against a canceled transfer once that's been sent" {
  (line, outcome) = each(
    ("869 C/3 reconnect A/1", Outcome.canceled),
    ("870 C/3 reconnect A/1", Outcome.unknown(:unclear_number)),
    ("869 C/3 reconnect B/2", Outcome.canceled),
    ("870 C/3 reconnect B/2", Outcome.unknown(:unclear_number)),
    ("1500 C/3 reconnect A/2", Outcome.canceled),
    ("1500 C/3 reconnect B/1", Outcome.canceled),
  )
  found = episodes_of("{transferred}; 2000 A/1 cancel B; 3000 A/1 prepare D; {line}")
  expect found.first_where(episode => episode.to == "B")?.outcome == outcome
}

test "a canceled transfer whose admit was lost is unknown if a phone gives the target's number" {
  canceled = "900 A/1 transfer B/2; 2000 A/1 cancel B; 20000 B/2 release"
  expect judged("{canceled}; 12000 A/3 reconnect B/2")
    == "A>B unknown(unclear_number); B>A unknown(no_failure)"
  expect judged("{canceled}; 12001 A/3 reconnect B/2") == "A>B canceled; B>A unknown(no_failure)"
}
