// What the command prints with --changed.
import time
import server/scenarios { CommandResult, run_command }
import ../advice { Route }
import ../drives { Drive }
import ../main { run_story, with_tool, write_logs }
import ../stories { scenes }

const changed_at_ten = "--examples 0 --changed 1970-01-01T10:00:00Z"

// A handover begins before 10 s and fails after it, and another phone drops at exactly 10 s.
const across_change = """
  9500 A/2 prepare B; 9510 B/3 admit A/2; 9520 A/2 transfer B/3; 9560 B/3 complete
  10400 B/3 failure; 10700 A/3 reconnect B/3
  5000 A/4 connect; 10000 A/4 failure; 10300 B/4 reconnect A/4
  """

test "an episode's period goes by the time at which it's listed" with scenarios {
  expected = """
    time,kind,from,to,outcome,missing,reconnected_in,lines,period
    1970-01-01T00:00:09.500Z,attempt,A,B,too_early,,A,log.csv:2 log.csv:3 log.csv:4 log.csv:5 log.csv:6 log.csv:7,before
    1970-01-01T00:00:10.000Z,drop,A,B,too_late,,B,log.csv:8 log.csv:9 log.csv:10,after

    """
  with_tool(() => {
    expect run_story(across_change, "--episodes --changed 1970-01-01T00:00:10Z")
      == CommandResult { stdout: expected }
  })
}

test "counts, advice and examples come only from after the change" with scenarios {
  earlier = scenes(9h, [(3, :too_early, "A", "B"), (1, :too_late, "A", "B")])
  later = scenes(10h, [(1, :too_late, "A", "B")])
  with_tool(() => {
    printed = run_story(later + earlier, "--changed 1970-01-01T11:00:00+01:00").stdout
    expect printed.starts_with("Changed at 1970-01-01T10:00:00.000Z\n\n")
    expect printed.ends_with("\n\nSince the change: {run_story(later, "").stdout}")
  })
}

test "only the episodes after the change say whether drops outweigh ping-pongs" with scenarios {
  earlier = scenes(9h, [(2, :ping_pong, "A", "B"), (2, :too_early, "C", "D")])
  later = scenes(10h, [
    (3, :too_late, "A", "B"),
    (2, :too_early, "A", "B"),
    (3, :too_late, "C", "D"),
    (2, :ping_pong, "C", "D"),
  ])
  expected = """
    Changed at 1970-01-01T10:00:00.000Z

    route         before         after  unknown before  unknown after  result
    A -> B  2/2 (100.0%)  5/5 (100.0%)               0              0  too few
    B -> A    0/2 (0.0%)             -               0              0  too few
    C -> D  2/2 (100.0%)  5/5 (100.0%)               0              0  too few
    D -> C             -    0/2 (0.0%)               0              0  too few

    Since the change: 6 handover attempts, and 6 drops with no attempt

    route   attempts  for later  for earlier  unknown    gone wrong  threshold
    A -> B         2          2            3        0  5/5 (100.0%)  keep (the evidence points both ways)
    C -> D         2          2            3        0  5/5 (100.0%)  lower (hand over earlier, despite ping-pongs)
    D -> C         2          0            0        0    0/2 (0.0%)  keep

    == A and B ==

                           A -> B
    attempts                    2
      too early                 2
    drops with no attempt       3
      too late                  3

    Threshold for A -> B: keep (the evidence points both ways)

    == C and D ==

                           C -> D  D -> C
    attempts                    2       2
      succeeded                 0       2
      ping-pong                 2       0
    drops with no attempt       3       0
      too late                  3       0

    Threshold for C -> D: lower (hand over earlier, despite ping-pongs)
    Threshold for D -> C: keep

    """
  with_tool(() => {
    expect run_story(earlier + later, changed_at_ten) == CommandResult { stdout: expected }
  })
}

test "worse routes come first, then better ones, then the rest" with scenarios {
  earlier = scenes(9h, [
    (4, :too_early, "A", "B"),
    (6, :succeeded, "A", "B"),
    (10, :succeeded, "B", "C"),
    (9, :too_late, "A", "C"),
  ])
  later = scenes(10h, [
    (10, :succeeded, "A", "B"),
    (4, :too_late, "B", "C"),
    (6, :succeeded, "B", "C"),
    (1, :succeeded, "A", "C"),
  ])
  expected = """
    Changed at 1970-01-01T10:00:00.000Z

    route         before         after  unknown before  unknown after  result
    B -> C   0/10 (0.0%)  4/10 (40.0%)               0              0  worse
    A -> B  4/10 (40.0%)   0/10 (0.0%)               0              0  better
    A -> C  9/9 (100.0%)    0/1 (0.0%)               0              0  too few

    Since the change: 17 handover attempts, and 4 drops with no attempt

    route   attempts  for later  for earlier  unknown    gone wrong  threshold
    B -> C         6          0            4        0  4/10 (40.0%)  lower (hand over earlier)
    A -> B        10          0            0        0   0/10 (0.0%)  keep
    A -> C         1          0            0        0    0/1 (0.0%)  keep

    == A and B ==

                 A -> B
    attempts         10
      succeeded      10

    Threshold for A -> B: keep

    == A and C ==

                 A -> C
    attempts          1
      succeeded       1

    Threshold for A -> C: keep

    == B and C ==

                           B -> C
    attempts                    6
      succeeded                 6
    drops with no attempt       4
      too late                  4

    Threshold for B -> C: lower (hand over earlier)

    """
  with_tool(() => {
    expect run_story(earlier + later, changed_at_ten) == CommandResult { stdout: expected }

    strict = run_story(earlier + later, "{changed_at_ten} --min-rate 40.1").stdout
    expect strict.count("no clear change") == 2
    expect strict.lines()[3..6].map(line => line[..6]).join(", ") == "A -> B, A -> C, B -> C"
  })
}

test "a route that's only seen before the change is still compared" with scenarios {
  expected = """
    Changed at 1970-01-01T11:00:00.000Z

    route         before  after  unknown before  unknown after  result
    A -> B  2/2 (100.0%)      -               0              0  too few

    Since the change: 0 handover attempts, and 0 drops with no attempt

    """
  with_tool(() => {
    expect run_story(across_change, "--changed 1970-01-01T12:00:00+01:00")
      == CommandResult { stdout: expected }
  })
}

test "a phone that never came back keeps a route from being called better" with scenarios {
  earlier =
    scenes(9h, [(4, :too_early, "A", "B"), (5, :succeeded, "A", "B"), (1, :unfinished, "A", "B")])
  later = scenes(10h, [(10, :succeeded, "A", "B"), (1, :never_back, "A", "?")])
  expected = """
    Changed at 1970-01-01T10:00:00.000Z

    route         before        after  unknown before  unknown after  result
    A -> B  4/10 (40.0%)  0/10 (0.0%)               1              1  no clear change

    Since the change: 10 handover attempts, and 1 drop with no attempt

    route   attempts  for later  for earlier  unknown   gone wrong  threshold
    A -> B        10          0            0        0  0/10 (0.0%)  keep

    == A and B ==

                 A -> B
    attempts         10
      succeeded      10

    Threshold for A -> B: keep

    == A alone ==

                           A -> ?
    drops with no attempt       1
      unknown                   1

    1 unknown for A -> ?: the link failed, and no reconnection is known to be this phone's

    """
  with_tool(() => {
    expect run_story(earlier + later, changed_at_ten) == CommandResult { stdout: expected }
  })
}

// Ten handovers that succeed, and ten that fail and are canceled. The source logs each failure so
// long after its prepare, and the phone is back after 1000 ms.
fn half_failing(start: Duration, noticed_ms: Int) -> Text {
  var text = scenes(start, [(10, :succeeded, "A", "B")])
  for round in 0..10 {
    at = start.ms() + 50_000 * round
    text.add("""
      {at} A/1 prepare B; {at + 10} B/2 admit A/1; {at + 20} A/1 transfer B/2
      {at + 600} A/1 cancel B; {at + 700} B/2 release; {at + 1000} A/5 reconnect A/1
      {at + noticed_ms} A/1 failure; {at + 1100} A/1 release;
      """)
  }

  text
}

test "a route isn't better because its failures are logged later" with scenarios {
  expected = """
    Changed at 1970-01-01T10:00:00.000Z

    route          before        after  unknown before  unknown after  result
    A -> B  10/20 (50.0%)  0/20 (0.0%)               0             10  no clear change

    Since the change: 20 handover attempts, and 10 drops with no attempt

    route   attempts  for later  for earlier  unknown   gone wrong  threshold
    A -> B        20          0            0       10  0/20 (0.0%)  keep

    == A and B ==

                 A -> B
    attempts         20
      succeeded      10
      unknown        10

    Threshold for A -> B: keep
    10 unknown for A -> B: the failure was logged too late to say when the phone dropped

    == A alone ==

                           A -> A
    drops with no attempt      10
      same-cell drop           10

    """
  with_tool(() => {
    printed = run_story(half_failing(9h, 500) + half_failing(10h, 1010), changed_at_ten).stdout
    expect printed == expected
  })
}

// For each route in the first table that's printed, adds up the votes and the cases of its rates.
fn totals_in(printed: Str) -> Map<Route, (Int, Int)> {
  var totals = Map<Route, (Int, Int)>()
  for line in printed.lines()[2..] {
    words = line.words().list()
    if words.is_empty() { break }
    [from, "->", to, ..] = words else continue
    edit total = totals.get_or_insert(Route { from, to }, (0, 0))
    for word in words {
      [votes, cases] = word.split('/').filter_map(part => part.to_int()) else continue
      total = (total.0 + votes, total.1 + cases)
    }
  }

  totals
}

test "--changed alters no outcome, and each case counts in one period" (seed: u64, cut: u16)
    with scenarios {
  var drive = Drive(seed, is_rough: true)
  logged = drive.logs(rest_ms: 10_100)
  changed = time.format(logged[Int(cut) % logged.size].at)
  with_tool(() => {
    write_logs(logged)
    whole = run_command("A B C --episodes").stdout
    expected = whole.lines()[1..].map(row => {
      "{row},{if row.cut(',').0 < changed { "before" } else { "after" }}"
    })

    listed = run_command("A B C --episodes --changed {changed}").stdout
    expect listed.lines()[1..].join("\n") == expected.join("\n")

    compared = run_command("A B C --changed {changed}").stdout
    totals = totals_in(run_command("A B C").stdout)
    expect not totals.is_empty() and totals_in(compared) == totals
    expect run_command("C A B --changed {changed}").stdout == compared
  })
}
