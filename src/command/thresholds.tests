// The rates and the advice that the command prints.
import server/scenarios { CommandResult, run_command }
import ../advice { Route, Votes }
import ../drives { Drive }
import ../main { run_story, with_tool, write_logs }
import ../stories { scenes }

fn mixed_traffic() -> Text {
  scenes(9h, [
    (12, :succeeded, "A", "B"),
    (1, :wrong_cell("C"), "A", "B"),
    (3, :unfinished, "A", "B"),
    (1, :rejected, "A", "B"),
    (1, :too_late, "A", "C"),
    (1, :succeeded, "A", "C"),
    (1, :rejected, "B", "A"),
    (1, :succeeded, "A", "A"),
    (1, :never_back, "A", "?"),
  ])
}

const mixed_report = """
  20 handover attempts, and 2 drops with no attempt

  route   attempts  for later  for earlier  unknown   gone wrong  threshold
  A -> C         1          0            2        0  2/3 (66.7%)  lower (hand over earlier)
  A -> B        17          1            0        3  1/16 (6.3%)  raise (hand over later)
  B -> A         1          0            0        0            -  keep

  == A and B ==

                A -> B  B -> A
  attempts          17       1
    succeeded       12       0
    wrong cell       1       0
    rejected         1       1
    unknown          3       0

  Threshold for A -> B: raise (hand over later)
  3 unknown for A -> B: no transfer, reject or cancel was logged
  Threshold for B -> A: keep

  == A and C ==

                         A -> C
  attempts                    1
    succeeded                 1
  drops with no attempt       1
    too late                  1

  Threshold for A -> C: lower (hand over earlier)
  1 phone was sent from A to a wrong cell, and reconnected in C

  == A alone ==

                         A -> ?  A -> A
  attempts                    0       1
    succeeded                 0       1
  drops with no attempt       1       0
    unknown                   1       0

  1 unknown for A -> ?: the link failed, and no reconnection is known to be this phone's

  """

test "a route's rate is its votes over its votes, successes and unknowns" with scenarios {
  with_tool(() => {
    expect run_story(mixed_traffic(), "--examples 0") == CommandResult { stdout: mixed_report }
  })
}

test "--min-rate is compared with the exact rate, and not the printed one" with scenarios {
  expected = mixed_report.replace("raise (hand over later)", "keep (too much is unknown)")
  with_tool(() => {
    expect run_story(mixed_traffic(), "--examples 0 --min-rate 6.3")
      == CommandResult { stdout: expected }
  })
}

test "by default, a direction's own votes have to be 2% of the cases" with scenarios {
  text = scenes(9h, [
    (1, :too_early, "A", "B"),
    (49, :unfinished, "A", "B"),
    (1, :too_early, "B", "A"),
    (1, :too_late, "B", "A"),
    (49, :unfinished, "B", "A"),
  ])
  expected = """
    100 handover attempts, and 1 drop with no attempt

    route   attempts  for later  for earlier  unknown   gone wrong  threshold
    B -> A        50          1            1       49  2/51 (3.9%)  keep (too much is unknown)
    A -> B        50          1            0       49  1/50 (2.0%)  raise (hand over later)

    == A and B ==

                           A -> B  B -> A
    attempts                   50      50
      too early                 1       1
      unknown                  49      49
    drops with no attempt       0       1
      too late                  0       1

    Threshold for A -> B: raise (hand over later)
    49 unknown for A -> B: no transfer, reject or cancel was logged
    Threshold for B -> A: keep (too much is unknown)
    49 unknown for B -> A: no transfer, reject or cancel was logged

    """
  with_tool(() => {
    expect run_story(text, "--examples 0") == CommandResult { stdout: expected }
  })
}

test "unknown cases don't make a route look as if it rarely goes wrong" with scenarios {
  (later, earlier, succeeded, unknown, advised) = each(
    (1, 0, 9, 1, "1/11 (9.1%)  keep (too much is unknown)"),
    (0, 1, 0, 10, "1/11 (9.1%)  keep (too much is unknown)"),
    (0, 1, 10, 12, "1/23 (4.3%)  keep (rarely goes wrong)"),
    (1, 1, 9, 2, "2/13 (15.4%)  keep (rarely goes wrong)"),
    (0, 0, 0, 3, "0/3 (0.0%)  keep"),
  )
  text = scenes(9h, [
    (later, :too_early, "A", "B"),
    (earlier, :too_late, "A", "B"),
    (succeeded, :succeeded, "A", "B"),
    (unknown, :unfinished, "A", "B"),
  ])
  with_tool(() => {
    expect run_story(text, "--min-rate 10").stdout.lines()[3].ends_with(advised)
  })
}

const despite = "lower (hand over earlier, despite ping-pongs)"

test "drops outweigh ping-pongs if they reach --min-votes, and --min-rate of all the cases"
    with scenarios {
  text =
    scenes(9h, [(3, :too_late, "A", "B"), (2, :ping_pong, "A", "B"), (1, :succeeded, "A", "B")])
  expected = """
    5 handover attempts, and 3 drops with no attempt

    route   attempts  for later  for earlier  unknown   gone wrong  threshold
    A -> B         3          2            3        0  5/6 (83.3%)  lower (hand over earlier, despite ping-pongs)
    B -> A         2          0            0        0   0/2 (0.0%)  keep

    == A and B ==

                           A -> B  B -> A
    attempts                    3       2
      succeeded                 1       2
      ping-pong                 2       0
    drops with no attempt       3       0
      too late                  3       0

    Threshold for A -> B: lower (hand over earlier, despite ping-pongs)
    Threshold for B -> A: keep

    """
  with_tool(() => {
    for (options, advised) in [
      ("", despite),
      ("--min-votes 3 --min-rate 50", despite),
      ("--min-rate 50.1", "keep (rarely goes wrong)"),
      ("--min-votes 4", "keep (too little evidence)"),
    ] {
      expect run_story(text, "--examples 0 {options}")
        == CommandResult { stdout: expected.replace(despite, advised) }
    }
  })
}

test "too-early drops aren't set aside" with scenarios {
  text = scenes(9h, [
    (4, :too_late, "A", "B"),
    (1, :ping_pong, "A", "B"),
    (2, :too_early, "A", "B"),
    (5, :too_late, "C", "D"),
    (1, :ping_pong, "C", "D"),
    (3, :too_early, "C", "D"),
  ])
  expected = """
    9 handover attempts, and 9 drops with no attempt

    route   attempts  for later  for earlier  unknown    gone wrong  threshold
    C -> D         4          4            5        0  9/9 (100.0%)  keep (the evidence points both ways)
    A -> B         3          3            4        0  7/7 (100.0%)  lower (hand over earlier, despite ping-pongs)
    B -> A         1          0            0        0    0/1 (0.0%)  keep
    D -> C         1          0            0        0    0/1 (0.0%)  keep

    == A and B ==

                           A -> B  B -> A
    attempts                    3       1
      succeeded                 0       1
      ping-pong                 1       0
      too early                 2       0
    drops with no attempt       4       0
      too late                  4       0

    Threshold for A -> B: lower (hand over earlier, despite ping-pongs)
    Threshold for B -> A: keep

    == C and D ==

                           C -> D  D -> C
    attempts                    4       1
      succeeded                 0       1
      ping-pong                 1       0
      too early                 3       0
    drops with no attempt       5       0
      too late                  5       0

    Threshold for C -> D: keep (the evidence points both ways)
    Threshold for D -> C: keep

    """
  with_tool(() => {
    expect run_story(text, "--examples 0") == CommandResult { stdout: expected }
  })
}

test "wrong cells still vote both ways when ping-pongs are set aside" with scenarios {
  text = scenes(9h, [
    (2, :ping_pong, "A", "B"),
    (3, :wrong_cell("B"), "A", "C"),
    (3, :too_late, "D", "E"),
    (1, :ping_pong, "D", "E"),
    (1, :too_early, "D", "E"),
    (1, :wrong_cell("F"), "D", "E"),
  ])
  expected = """
    11 handover attempts, and 3 drops with no attempt

    route   attempts  for later  for earlier  unknown    gone wrong  threshold
    D -> E         3          3            3        0  6/6 (100.0%)  keep (the evidence points both ways)
    A -> B         2          2            3        0  5/5 (100.0%)  lower (hand over earlier, despite ping-pongs)
    A -> C         3          3            0        0  3/3 (100.0%)  raise (hand over later)
    D -> F         0          0            1        0  1/1 (100.0%)  lower (hand over earlier)
    B -> A         2          0            0        0    0/2 (0.0%)  keep
    E -> D         1          0            0        0    0/1 (0.0%)  keep

    == A and B ==

                 A -> B  B -> A
    attempts          2       2
      succeeded       0       2
      ping-pong       2       0

    Threshold for A -> B: lower (hand over earlier, despite ping-pongs)
    3 phones were sent from A to a wrong cell, and reconnected in B
    Threshold for B -> A: keep

    == A and C ==

                  A -> C
    attempts           3
      wrong cell       3

    Threshold for A -> C: raise (hand over later)

    == D and E ==

                           D -> E  E -> D
    attempts                    3       1
      succeeded                 0       1
      ping-pong                 1       0
      too early                 1       0
      wrong cell                1       0
    drops with no attempt       3       0
      too late                  3       0

    Threshold for D -> E: keep (the evidence points both ways)
    Threshold for E -> D: keep

    == D and F ==

    Threshold for D -> F: lower (hand over earlier)
    1 phone was sent from D to a wrong cell, and reconnected in F

    """
  with_tool(() => {
    expect run_story(text, "--examples 0") == CommandResult { stdout: expected }
  })
}

test "a route with a clear direction keeps its ping-pongs" with scenarios {
  text = scenes(9h, [
    (2, :too_late, "A", "B"),
    (1, :ping_pong, "A", "B"),
    (1, :too_late, "C", "D"),
    (2, :ping_pong, "C", "D"),
  ])
  expected = """
    6 handover attempts, and 3 drops with no attempt

    route   attempts  for later  for earlier  unknown    gone wrong  threshold
    A -> B         1          1            2        0  3/3 (100.0%)  lower (hand over earlier)
    C -> D         2          2            1        0  3/3 (100.0%)  raise (hand over later)
    B -> A         1          0            0        0    0/1 (0.0%)  keep
    D -> C         2          0            0        0    0/2 (0.0%)  keep

    == A and B ==

                           A -> B  B -> A
    attempts                    1       1
      succeeded                 0       1
      ping-pong                 1       0
    drops with no attempt       2       0
      too late                  2       0

    Threshold for A -> B: lower (hand over earlier)
    Threshold for B -> A: keep

    == C and D ==

                           C -> D  D -> C
    attempts                    2       2
      succeeded                 0       2
      ping-pong                 2       0
    drops with no attempt       1       0
      too late                  1       0

    Threshold for C -> D: raise (hand over later)
    Threshold for D -> C: keep

    """
  with_tool(() => {
    expect run_story(text, "--examples 0") == CommandResult { stdout: expected }
  })
}

test "ping-pongs aren't set aside against most of the evidence" with scenarios {
  text = scenes(9h, [
    (2, :too_late, "A", "B"),
    (3, :ping_pong, "A", "B"),
    (2, :too_late, "C", "D"),
    (2, :ping_pong, "C", "D"),
  ])
  with_tool(() => {
    printed = run_story(text, "").stdout
    expect printed.contains("Threshold for A -> B: keep (the evidence points both ways)\n")
    expect printed.contains("Threshold for C -> D: {despite}\n")
  })
}

fn direction(votes: Votes) -> Str {
  if votes.later > 0 and votes.later >= 2 * votes.earlier { return "raise" }
  if votes.earlier == 0 or votes.later > votes.earlier { return "keep" }
  if votes.earlier >= 2 * (votes.later - votes.ping_pongs) { "lower" } else { "keep" }
}

test "a drive's true votes and their advice are printed, in any order of the logs" (seed: u64)
    with scenarios {
  var drive = Drive(seed)
  logged = drive.logs(rest_ms: 10_100)
  with_tool(() => {
    write_logs(logged)
    printed = run_command("A B C").stdout
    expect run_command("C A B").stdout == printed and run_command("B A C").stdout == printed

    var voted = Map<Route, Votes>()
    for line in printed.lines() {
      words = line.words().list()
      if line.starts_with("==") { break }  // The overview has ended.
      [from, "->", to, _, later, earlier, _, rate, ..] = words else continue
      advised = words[if rate == "-" { 8 } else { 9 }]
      route = Route { from, to }
      votes = drive.votes.get(route) else Votes {}
      expect "{later} {earlier} {advised}" == "{votes.later} {votes.earlier} {direction(votes)}"
      expect printed.contains("Threshold for {from} -> {to}: {direction(votes)}")
      if drive.votes.has(route) { voted[route] = votes }
    }

    expect voted == drive.votes
  })
}
