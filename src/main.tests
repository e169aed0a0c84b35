// These tests run the real main on a simulated machine, and check what it reads and how it exits.
// Those in command/ use the same helpers, and have a file for each subject.
import time
import server/scenarios { CommandResult, run_command, start_command, write_file }
import ./advice { Route, Votes }
import ./drives { Drive }
import ./stories { handed_over, scenes, transferred }

const log_a = """
  time,cell,number,event,peer_cell,peer_number
  2027-01-07T09:00:00.000Z,A,17,connect,,
  2027-01-07T09:00:10.000Z,A,17,prepare,B,
  2027-01-07T09:00:10.020Z,A,17,transfer,B,40
  2027-01-07T09:00:10.080Z,A,17,release,,
  2027-01-07T09:00:11.200Z,A,18,reconnect,B,40
  """

const log_b = """
  time,cell,number,event,peer_cell,peer_number
  2027-01-07T09:00:10.010Z,B,40,admit,A,17
  2027-01-07T09:00:10.060Z,B,40,complete,,
  2027-01-07T09:00:10.900Z,B,40,failure,,
  """

// The machine starts with a.csv and b.csv, which have one handover that's too early.
pub fn with_tool(scene: fn()) {
  scenarios.run(main, autostart: false, files: [("a.csv", log_a), ("b.csv", log_b)], scene)
}

// Runs the command on a story, as log.csv.
pub fn run_story(text: Str, options: Str) -> CommandResult {
  write_file("log.csv", stories.as_csv(text))
  run_command("log.csv {options}")
}

// Writes a drive's logs to the files A, B and C.
pub fn write_logs(logged: [Message]) {
  for cell in ["A", "B", "C"] { write_file(cell, log_of(cell, logged)) }
}

fn log_of(cell: Str, logged: [Message]) -> Text {
  var log = "time,cell,number,event,peer_cell,peer_number\n"
  for message in logged {
    if message.address.cell != cell { continue }
    event: Text = match message.event {
      :prepare(peer) => "prepare,{peer},"
      :reject(peer) => "reject,{peer},"
      :cancel(peer) => "cancel,{peer},"
      :admit(peer) => "admit,{peer.cell},{peer.number}"
      :transfer(peer) => "transfer,{peer.cell},{peer.number}"
      :reconnect(peer) => "reconnect,{peer.cell},{peer.number}"
      :connect | :complete | :failure | :release => "{message.event},,"
    }

    log.add("{time.format(message.at)},{cell},{message.address.number},{event}\n")
  }

  log
}

test "a quick return is reported as too early, with its timeline" with scenarios {
  expected = """
    1 handover attempt, and 0 drops with no attempt

    route   attempts  for later  for earlier  unknown    gone wrong  threshold
    A -> B         1          1            0        0  1/1 (100.0%)  raise (hand over later)

    == A and B ==

                 A -> B
    attempts          1
      too early       1

    Threshold for A -> B: raise (hand over later)

    Example of too early, A -> B, at 2027-01-07T09:00:10.000Z
      +0.000s  A/17  prepare B            a.csv:3
      +0.010s  B/40  admit from A/17      b.csv:2
      +0.020s  A/17  transfer to B/40     a.csv:4
      +0.060s  B/40  complete             b.csv:3
      +0.900s  B/40  failure              b.csv:4
      +1.200s  A/18  reconnect from B/40  a.csv:6

    """
  with_tool(() => {
    expect run_command("a.csv b.csv") == CommandResult { stdout: expected }
  })
}

test "--episodes lists each episode with its lines" with scenarios {
  expected = """
    time,kind,from,to,outcome,missing,reconnected_in,lines
    2027-01-07T09:00:10.000Z,attempt,A,B,unknown,no_completion,,a.csv:3 a.csv:4
    2027-01-07T09:00:11.200Z,drop,B,A,unknown,no_connection,A,a.csv:6

    """
  with_tool(() => {
    expect run_command("--episodes a.csv") == CommandResult { stdout: expected }
  })
}

test "logs come from files and standard input" with scenarios {
  with_tool(() => {
    from_files = run_command("a.csv b.csv")
    expect from_files.exit_code == 0 and from_files.stdout.contains("too early")
    expect run_command("a.csv -", input: log_b).stdout == from_files.stdout.replace("b.csv", "-")
  })
}

test "the logs may be named in any order, or twice" with scenarios {
  with_tool(() => {
    expect run_command("b.csv a.csv b.csv") == run_command("a.csv b.csv")
  })
}

test "the options change the verdict" with scenarios {
  with_tool(() => {
    expect run_command("a.csv b.csv --early 500ms").stdout.contains("B -> A: lower")
    expect run_command("a.csv b.csv --link 200ms").stdout.contains("1 unknown for A -> B")
    expect run_command("a.csv b.csv --min-votes 2").stdout.contains("too little evidence")
    expect run_command("a.csv --early=-1s").exit_code == 2
    expect run_command("a.csv --min-votes 0").exit_code == 2

    late_clock = log_b.replace("10.010Z", "10.030Z")
    expect run_command("a.csv -", input: late_clock).stdout.starts_with("1 handover attempt,")
    expect run_command("a.csv - --skew 0s", input: late_clock).stdout.starts_with("2 handover")

    back = log_b.replace("failure,,", "transfer,A,5\n2027-01-07T09:00:11.000Z,A,5,complete,,")
    expect run_command("a.csv -", input: back).stdout.contains("ping-pong")
    expect not run_command("a.csv - --bounce 900ms", input: back).stdout.contains("ping-pong")
  })
}

test "a bad line or a missing file stops the run before it prints anything" with scenarios {
  with_tool(() => {
    expect run_command("a.csv -", input: log_b.replace("failure", "oops")) == CommandResult {
      exit_code: 1,
      stderr: "handovers: -:4: event \"oops\" isn't a known event\n",
    }

    expect run_command("a.csv x")
      == CommandResult { exit_code: 2, stderr: "handovers: \"x\": no such file or folder\n" }
    expect run_command("").exit_code == 2
  })
}

test "a reader that goes away ends the tool with 141" with scenarios {
  with_tool(() => {
    process = start_command("a.csv")
    process.close_output()
    expect process.wait_for_exit(1m) == 141
  })
}

fn direction(votes: Votes) -> Str {
  if votes.later > 0 and votes.later >= 2 * votes.earlier { return "raise" }
  if votes.earlier == 0 or votes.later > votes.earlier { return "keep" }
  if votes.earlier >= 2 * (votes.later - votes.ping_pongs) { "lower" } else { "keep" }
}

test "a drive's true votes and their advice are printed, in any order of the logs" (seed: u64)
    with scenarios {
  var drive = Drive(seed)
  logged = drive.logs(rest_ms: 10_100)
  with_tool(() => {
    write_logs(logged)
    printed = run_command("A B C").stdout
    expect run_command("C A B").stdout == printed and run_command("B A C").stdout == printed

    var voted = Map<Route, Votes>()
    for line in printed.lines() {
      words = line.words().list()
      if line.starts_with("==") { break }  // The overview has ended.
      [from, "->", to, _, later, earlier, _, rate, ..] = words else continue
      advised = words[if rate == "-" { 8 } else { 9 }]
      route = Route { from, to }
      votes = drive.votes.get(route) else Votes {}
      expect "{later} {earlier} {advised}" == "{votes.later} {votes.earlier} {direction(votes)}"
      expect printed.contains("Threshold for {from} -> {to}: {direction(votes)}")
      if drive.votes.has(route) { voted[route] = votes }
    }

    expect voted == drive.votes
  })
}

// Checks what --episodes lists for a story. Each row begins with its time in seconds, and has its
// lines as bare numbers.
fn expect_rows(text: Str, rows: [Str], options: Str = "") {
  var expected = "time,kind,from,to,outcome,missing,reconnected_in,lines\n"
  for row in rows {
    (verdict, some(lines)) = row.cut_last(',') else panic("a row ends with its lines")
    expected.add("1970-01-01T00:00:{verdict.replace(" ", "Z,")},")
    expected.add("{lines.words().map(line => "log.csv:{line}").join(" ")}\n")
  }

  expect run_story(text, "--episodes {options}") == CommandResult { stdout: expected }
}

test "a wide --skew doesn't blame a drop on a transfer that its cell had canceled" with scenarios {
  with_tool(
    () => expect_rows(
      "{transferred}; 1400 A/1 cancel B; 1410 B/2 release; 2900 A/1 failure; 3200 A/3 reconnect A/1",
      ["00.900 attempt,A,B,canceled,,,3 4 5 6", "02.900 drop,A,A,same_cell,,A,2 8 9"],
      "--skew 2s",
    )
  )
}

test "a wide --skew doesn't join a reconnection to a connection that its cell had released"
    with scenarios {
  with_tool(
    () => expect_rows(
      "0 A/1 connect; 11000 A/1 release; 12000 A/3 reconnect A/1",
      ["12.000 drop,A,A,unknown,unclear_number,A,4"],
      "--skew 2s",
    )
  )
}

test "a failure that the cell learned from the reconnection has no vote" with scenarios {
  with_tool(
    () => expect_rows("{handed_over}; 5000 A/3 reconnect B/2; 5010 B/2 failure; 5100 B/2 release", [
      "00.900 attempt,A,B,unknown,late_failure,,3 4 5 6",
      "05.000 drop,B,A,unknown,late_failure,A,6 8 9",
    ])
  )
}

test "a failure has to lead the reconnection by more than the skew to time a drop" with scenarios {
  text = """
    {handed_over}; 4950 B/2 failure; 5000 A/3 reconnect B/2; 5100 B/2 release
    11000 A/4 connect; 21000 A/4 prepare B; 21010 B/5 admit A/4; 21020 A/4 transfer B/5
    21060 B/5 complete; 21070 A/4 release
    24949 B/5 failure; 25000 A/6 reconnect B/5; 25100 B/5 release
    31000 A/7 connect; 41000 A/7 prepare B; 41010 B/8 admit A/7; 41020 A/7 transfer B/8
    41060 B/8 complete; 41070 A/7 release
    43000 A/9 reconnect B/8; 43010 B/8 failure; 43100 B/8 release
    """
  with_tool(() => expect_rows(text, [
    "00.900 attempt,A,B,unknown,late_failure,,3 4 5 6",
    "04.950 drop,B,A,unknown,late_failure,A,6 8 9",
    "21.000 attempt,A,B,succeeded,,,12 13 14 15",
    "24.949 drop,B,A,too_late,,A,15 17 18",
    "41.000 attempt,A,B,too_early,,A,21 22 23 24 26 27",
  ]))
}

test "a handover doesn't succeed if a phone comes back under its old number" with scenarios {
  with_tool(() => expect_rows("{handed_over}; 1800 A/3 reconnect A/1; 1900 B/2 release", [
    "00.900 attempt,A,B,unknown,unclear_number,,3 4 5 6",
    "01.800 drop,A,A,unknown,unclear_number,A,8",
  ]))
}

// Lines 2 to 12, in which the phone comes to B, which changes its number to 3.
const renumbered: Text = """
  {handed_over}; 1500 B/2 prepare B; 1510 B/3 admit B/2; 1520 B/2 transfer B/3
  1560 B/3 complete; 1570 B/2 release
  """

test "a quick return is too early, though the cell had changed the number" with scenarios {
  with_tool(() => expect_rows("{renumbered}; 2000 B/3 failure; 2300 A/4 reconnect B/3", [
    "00.900 attempt,A,B,too_early,,A,3 4 5 6 13 14",
    "01.500 attempt,B,B,succeeded,,,8 9 10 11",
  ]))
}

test "a bounce is a ping-pong, however often the number had changed" with scenarios {
  text = """
    {renumbered}; 2000 B/3 prepare B; 2010 B/4 admit B/3; 2020 B/3 transfer B/4
    2060 B/4 complete; 2070 B/3 release
    3000 B/4 prepare A; 3010 A/5 admit B/4; 3020 B/4 transfer A/5
    3060 A/5 complete; 3070 B/4 release; 21000 A/5 release
    """
  with_tool(() => expect_rows(text, [
    "00.900 attempt,A,B,ping_pong,,,3 4 5 6 18 19 20 21",
    "01.500 attempt,B,B,succeeded,,,8 9 10 11",
    "02.000 attempt,B,B,succeeded,,,13 14 15 16",
    "03.000 attempt,B,A,succeeded,,,18 19 20 21",
  ]))
}

test "a drop during a change of number is judged as if that hadn't begun" with scenarios {
  text = """
    0 A/1 connect; 10000 A/1 prepare A; 10010 A/2 admit A/1; 10020 A/1 transfer A/2
    11000 A/1 failure; 11300 B/4 reconnect A/1
    """
  with_tool(() => expect_rows(text, [
    "10.000 attempt,A,A,interrupted,,,3 4 5",
    "11.000 drop,A,B,too_late,,B,2 6 7",
  ]))
}

// Lines 2 to 7, in which the transfer is canceled.
const called_off: Text = "{transferred}; 1500 A/1 cancel B; 1600 B/2 release"

test "a canceled transfer is unknown if the phone may have dropped first" with scenarios {
  (rest, gap, drop) = each(
    ("1900 A/5 reconnect A/1", "no_failure", "01.900 drop,A,A,same_cell,,A,2 8"),
    ("11400 A/5 reconnect A/1", "no_failure", "11.400 drop,A,A,same_cell,,A,2 8"),
    (
      "1900 A/5 reconnect A/1; 1910 A/1 failure",
      "late_failure",
      "01.900 drop,A,A,same_cell,,A,2 8 9",
    ),
    (
      "1900 C/5 reconnect A/1; 1910 A/1 failure",
      "late_failure",
      "01.900 drop,A,C,too_late,,C,2 8 9",
    ),
  )
  rows: List<Str> = ["00.900 attempt,A,B,unknown,{gap},,3 4 5 6", drop]
  with_tool(() => expect_rows("{called_off}; {rest}", rows))
}

test "a canceled transfer has a verdict if the logs show whether the drop came first"
    with scenarios {
  canceled: Str = "00.900 attempt,A,B,canceled,,,3 4 5 6"
  with_tool(() => {
    expect_rows("{called_off}; 1400 A/1 failure; 1900 A/5 reconnect A/1", [
      "00.900 attempt,A,B,too_early,,A,3 4 5 8 6 9",
    ])
    expect_rows("{called_off}; 1700 A/1 failure; 1900 A/5 reconnect A/1", [
      canceled,
      "01.700 drop,A,A,same_cell,,A,2 8 9",
    ])
    expect_rows("{called_off}; 11900 A/5 reconnect A/1", [
      canceled,
      "11.900 drop,A,A,same_cell,,A,2 8",
    ])
    expect_rows("{called_off}; 2900 A/1 prepare C; 2910 A/1 reject C; 3900 A/5 reconnect A/1", [
      canceled,
      "02.900 attempt,A,C,rejected,,,8 9",
      "03.900 drop,A,A,same_cell,,A,2 10",
    ])
  })
}

// Lines 2 to 12, in which A admits another phone under the first one's number, and the first
// reconnects giving that number.
const reused: Text = """
  {handed_over}; 0 C/7 connect; 1300 C/7 prepare A; 1310 A/1 admit C/7
  1800 D/5 reconnect A/1; 1900 B/2 release
  """

// Lines 2 to 16, in which that other phone comes, and hangs up much later.
const taken_over: Text =
  "{reused}; 1320 C/7 transfer A/1; 1360 A/1 complete; 1400 C/7 release; 81000 A/1 release"

test "a phone that gives its source's number isn't joined to that number's next holder"
    with scenarios {
  (text, other) = each(
    ("{taken_over}", "01.300 attempt,C,A,unknown,unclear_number,,9 10 13 14"),
    ("{reused}; 2000 C/7 cancel A; 2100 A/1 release", "01.300 attempt,C,A,canceled,,,9 10 13"),
  )
  with_tool(() => expect_rows(text, [
    "00.900 attempt,A,B,unknown,unclear_number,,3 4 5 6",
    other,
    "01.800 drop,A,D,unknown,unclear_number,D,11",
  ]))
}

test "a number's next holder is joined if its own failure is logged" with scenarios {
  with_tool(() => expect_rows("{taken_over}; 1600 A/1 failure", [
    "00.900 attempt,A,B,succeeded,,,3 4 5 6",
    "01.300 attempt,C,A,wrong_cell,,D,9 10 13 14 17 11",
  ]))
}

test "preparing another cell doesn't excuse a failed transfer, though a newer transfer does"
    with scenarios {
  dropped = "{transferred}; 930 A/1 prepare C; 1400 A/1 failure; 2000 A/1 release"
  returned = "{dropped}; 1900 A/5 reconnect A/1"
  with_tool(() => {
    expect_rows(returned, [
      "00.900 attempt,A,B,too_early,,A,3 4 5 7 9",
      "00.930 attempt,A,C,interrupted,,,6",
    ])
    expect_rows("{dropped}; 1900 C/5 reconnect A/1", [
      "00.900 attempt,A,B,wrong_cell,,C,3 4 5 7 9",
      "00.930 attempt,A,C,interrupted,,,6",
    ])
    expect_rows("{returned}; 940 A/1 reject C", [
      "00.900 attempt,A,B,too_early,,A,3 4 5 7 9",
      "00.930 attempt,A,C,rejected,,,6 10",
    ])
    expect_rows("{returned}; 940 C/3 admit A/1; 950 A/1 transfer C/3", [
      "00.900 attempt,A,B,interrupted,,,3 4 5",
      "00.930 attempt,A,C,too_early,,A,6 10 11 7 9",
    ])
  })
}

test "a canceled transfer is unknown if an unlinked reconnection names either number"
    with scenarios {
  (text, drop) = each(
    (
      "{transferred}; 2000 A/1 cancel B; 2100 B/2 release; 1900 A/5 reconnect A/1; 400 A/1 release; 500 A/1 connect",
      "01.900 drop,A,A",
    ),
    ("{called_off}; 1900 A/5 reconnect B/2", "01.900 drop,B,A"),
    ("{called_off}; 11500 A/5 reconnect A/1; 2900 A/1 release", "11.500 drop,A,A"),
  )
  with_tool(() => expect_rows(text, [
    "00.900 attempt,A,B,unknown,unclear_number,,3 4 5 6",
    "{drop},unknown,unclear_number,A,8",
  ]))
}

test "an unlinked reconnection more than --link after a cancel leaves it canceled" with scenarios {
  with_tool(() => expect_rows("{called_off}; 11501 A/5 reconnect A/1; 2900 A/1 release", [
    "00.900 attempt,A,B,canceled,,,3 4 5 6",
    "11.501 drop,A,A,unknown,unclear_number,A,8",
  ]))
}

test "a slow cancel or a second failure doesn't hide a drop's verdict" with scenarios {
  returned = "{handed_over}; 2000 B/2 failure; 2500 A/3 reconnect B/2"
  too_early: Str = "00.900 attempt,A,B,too_early,,A,3 4 5 6 8 9"
  with_tool(() => {
    expect_rows("{returned}; 1900 B/2 prepare C; 12100 B/2 cancel C; 12110 B/2 release", [
      too_early,
      "01.900 attempt,B,C,interrupted,,,10 11",
    ])
    expect_rows("{returned}; 12200 B/2 failure", [too_early])
    expect_rows("{transferred}; 1400 A/1 failure; 1900 B/3 reconnect A/1; 30900 A/1 cancel B", [
      "00.900 attempt,A,B,too_late,,B,3 4 5 6 7 8",
    ])
  })
}

fn mixed_traffic() -> Text {
  scenes(9h, [
    (12, :succeeded, "A", "B"),
    (1, :wrong_cell("C"), "A", "B"),
    (3, :unfinished, "A", "B"),
    (1, :rejected, "A", "B"),
    (1, :too_late, "A", "C"),
    (1, :succeeded, "A", "C"),
    (1, :rejected, "B", "A"),
    (1, :succeeded, "A", "A"),
    (1, :never_back, "A", "?"),
  ])
}

const mixed_report = """
  20 handover attempts, and 2 drops with no attempt

  route   attempts  for later  for earlier  unknown   gone wrong  threshold
  A -> C         1          0            2        0  2/3 (66.7%)  lower (hand over earlier)
  A -> B        17          1            0        3  1/16 (6.3%)  raise (hand over later)
  B -> A         1          0            0        0            -  keep

  == A and B ==

                A -> B  B -> A
  attempts          17       1
    succeeded       12       0
    wrong cell       1       0
    rejected         1       1
    unknown          3       0

  Threshold for A -> B: raise (hand over later)
  3 unknown for A -> B: no transfer, reject or cancel was logged
  Threshold for B -> A: keep

  == A and C ==

                         A -> C
  attempts                    1
    succeeded                 1
  drops with no attempt       1
    too late                  1

  Threshold for A -> C: lower (hand over earlier)
  1 phone was sent from A to a wrong cell, and reconnected in C

  == A alone ==

                         A -> ?  A -> A
  attempts                    0       1
    succeeded                 0       1
  drops with no attempt       1       0
    unknown                   1       0

  1 unknown for A -> ?: the link failed, and no reconnection is known to be this phone's

  """

test "a route's rate is its votes over its votes, successes and unknowns" with scenarios {
  with_tool(() => {
    expect run_story(mixed_traffic(), "--examples 0") == CommandResult { stdout: mixed_report }
  })
}

test "--min-rate is compared with the exact rate, and not the printed one" with scenarios {
  expected = mixed_report.replace("raise (hand over later)", "keep (too much is unknown)")
  with_tool(() => {
    expect run_story(mixed_traffic(), "--examples 0 --min-rate 6.3")
      == CommandResult { stdout: expected }
  })
}

test "by default, a direction's own votes have to be 2% of the cases" with scenarios {
  text = scenes(9h, [
    (1, :too_early, "A", "B"),
    (49, :unfinished, "A", "B"),
    (1, :too_early, "B", "A"),
    (1, :too_late, "B", "A"),
    (49, :unfinished, "B", "A"),
  ])
  expected = """
    100 handover attempts, and 1 drop with no attempt

    route   attempts  for later  for earlier  unknown   gone wrong  threshold
    B -> A        50          1            1       49  2/51 (3.9%)  keep (too much is unknown)
    A -> B        50          1            0       49  1/50 (2.0%)  raise (hand over later)

    == A and B ==

                           A -> B  B -> A
    attempts                   50      50
      too early                 1       1
      unknown                  49      49
    drops with no attempt       0       1
      too late                  0       1

    Threshold for A -> B: raise (hand over later)
    49 unknown for A -> B: no transfer, reject or cancel was logged
    Threshold for B -> A: keep (too much is unknown)
    49 unknown for B -> A: no transfer, reject or cancel was logged

    """
  with_tool(() => {
    expect run_story(text, "--examples 0") == CommandResult { stdout: expected }
  })
}

test "unknown cases don't make a route look as if it rarely goes wrong" with scenarios {
  (later, earlier, succeeded, unknown, advised) = each(
    (1, 0, 9, 1, "1/11 (9.1%)  keep (too much is unknown)"),
    (0, 1, 0, 10, "1/11 (9.1%)  keep (too much is unknown)"),
    (0, 1, 10, 12, "1/23 (4.3%)  keep (rarely goes wrong)"),
    (1, 1, 9, 2, "2/13 (15.4%)  keep (rarely goes wrong)"),
    (0, 0, 0, 3, "0/3 (0.0%)  keep"),
  )
  text = scenes(9h, [
    (later, :too_early, "A", "B"),
    (earlier, :too_late, "A", "B"),
    (succeeded, :succeeded, "A", "B"),
    (unknown, :unfinished, "A", "B"),
  ])
  with_tool(() => {
    expect run_story(text, "--min-rate 10").stdout.lines()[3].ends_with(advised)
  })
}

fn expect_refused(option: Str, value: Str) {
  refused = run_command("a.csv {option} {value}")
  expect refused.exit_code == 2 and refused.stdout == ""
  expect refused.stderr.lines()[0].contains(option)
}

test "--min-rate takes 0 to 100, with at most one decimal" with scenarios {
  with_tool(() => {
    for value in ["0", "0.1", "100", "100.0"] {
      expect run_command("a.csv --min-rate {value}").exit_code == 0
    }

    for value in ["2.55", "2.50", "100.1", "-0.1", "2%", "nan", "99999999999999999999", ""] {
      expect_refused("--min-rate", value)
    }
  })
}

test "--changed takes a whole RFC 3339 time" with scenarios {
  with_tool(() => {
    for value in ["noon", "2027-01-07", "2027-01-07T10:00:00", "2027-02-30T10:00:00Z", "10", ""] {
      expect_refused("--changed", value)
    }
  })
}

const despite = "lower (hand over earlier, despite ping-pongs)"

test "drops outweigh ping-pongs if they reach --min-votes, and --min-rate of all the cases"
    with scenarios {
  text =
    scenes(9h, [(3, :too_late, "A", "B"), (2, :ping_pong, "A", "B"), (1, :succeeded, "A", "B")])
  expected = """
    5 handover attempts, and 3 drops with no attempt

    route   attempts  for later  for earlier  unknown   gone wrong  threshold
    A -> B         3          2            3        0  5/6 (83.3%)  lower (hand over earlier, despite ping-pongs)
    B -> A         2          0            0        0   0/2 (0.0%)  keep

    == A and B ==

                           A -> B  B -> A
    attempts                    3       2
      succeeded                 1       2
      ping-pong                 2       0
    drops with no attempt       3       0
      too late                  3       0

    Threshold for A -> B: lower (hand over earlier, despite ping-pongs)
    Threshold for B -> A: keep

    """
  with_tool(() => {
    for (options, advised) in [
      ("", despite),
      ("--min-votes 3 --min-rate 50", despite),
      ("--min-rate 50.1", "keep (rarely goes wrong)"),
      ("--min-votes 4", "keep (too little evidence)"),
    ] {
      expect run_story(text, "--examples 0 {options}")
        == CommandResult { stdout: expected.replace(despite, advised) }
    }
  })
}

test "too-early drops aren't set aside" with scenarios {
  text = scenes(9h, [
    (4, :too_late, "A", "B"),
    (1, :ping_pong, "A", "B"),
    (2, :too_early, "A", "B"),
    (5, :too_late, "C", "D"),
    (1, :ping_pong, "C", "D"),
    (3, :too_early, "C", "D"),
  ])
  expected = """
    9 handover attempts, and 9 drops with no attempt

    route   attempts  for later  for earlier  unknown    gone wrong  threshold
    C -> D         4          4            5        0  9/9 (100.0%)  keep (the evidence points both ways)
    A -> B         3          3            4        0  7/7 (100.0%)  lower (hand over earlier, despite ping-pongs)
    B -> A         1          0            0        0    0/1 (0.0%)  keep
    D -> C         1          0            0        0    0/1 (0.0%)  keep

    == A and B ==

                           A -> B  B -> A
    attempts                    3       1
      succeeded                 0       1
      ping-pong                 1       0
      too early                 2       0
    drops with no attempt       4       0
      too late                  4       0

    Threshold for A -> B: lower (hand over earlier, despite ping-pongs)
    Threshold for B -> A: keep

    == C and D ==

                           C -> D  D -> C
    attempts                    4       1
      succeeded                 0       1
      ping-pong                 1       0
      too early                 3       0
    drops with no attempt       5       0
      too late                  5       0

    Threshold for C -> D: keep (the evidence points both ways)
    Threshold for D -> C: keep

    """
  with_tool(() => {
    expect run_story(text, "--examples 0") == CommandResult { stdout: expected }
  })
}

test "wrong cells still vote both ways when ping-pongs are set aside" with scenarios {
  text = scenes(9h, [
    (2, :ping_pong, "A", "B"),
    (3, :wrong_cell("B"), "A", "C"),
    (3, :too_late, "D", "E"),
    (1, :ping_pong, "D", "E"),
    (1, :too_early, "D", "E"),
    (1, :wrong_cell("F"), "D", "E"),
  ])
  expected = """
    11 handover attempts, and 3 drops with no attempt

    route   attempts  for later  for earlier  unknown    gone wrong  threshold
    D -> E         3          3            3        0  6/6 (100.0%)  keep (the evidence points both ways)
    A -> B         2          2            3        0  5/5 (100.0%)  lower (hand over earlier, despite ping-pongs)
    A -> C         3          3            0        0  3/3 (100.0%)  raise (hand over later)
    D -> F         0          0            1        0  1/1 (100.0%)  lower (hand over earlier)
    B -> A         2          0            0        0    0/2 (0.0%)  keep
    E -> D         1          0            0        0    0/1 (0.0%)  keep

    == A and B ==

                 A -> B  B -> A
    attempts          2       2
      succeeded       0       2
      ping-pong       2       0

    Threshold for A -> B: lower (hand over earlier, despite ping-pongs)
    3 phones were sent from A to a wrong cell, and reconnected in B
    Threshold for B -> A: keep

    == A and C ==

                  A -> C
    attempts           3
      wrong cell       3

    Threshold for A -> C: raise (hand over later)

    == D and E ==

                           D -> E  E -> D
    attempts                    3       1
      succeeded                 0       1
      ping-pong                 1       0
      too early                 1       0
      wrong cell                1       0
    drops with no attempt       3       0
      too late                  3       0

    Threshold for D -> E: keep (the evidence points both ways)
    Threshold for E -> D: keep

    == D and F ==

    Threshold for D -> F: lower (hand over earlier)
    1 phone was sent from D to a wrong cell, and reconnected in F

    """
  with_tool(() => {
    expect run_story(text, "--examples 0") == CommandResult { stdout: expected }
  })
}

test "a route with a clear direction keeps its ping-pongs" with scenarios {
  text = scenes(9h, [
    (2, :too_late, "A", "B"),
    (1, :ping_pong, "A", "B"),
    (1, :too_late, "C", "D"),
    (2, :ping_pong, "C", "D"),
  ])
  expected = """
    6 handover attempts, and 3 drops with no attempt

    route   attempts  for later  for earlier  unknown    gone wrong  threshold
    A -> B         1          1            2        0  3/3 (100.0%)  lower (hand over earlier)
    C -> D         2          2            1        0  3/3 (100.0%)  raise (hand over later)
    B -> A         1          0            0        0    0/1 (0.0%)  keep
    D -> C         2          0            0        0    0/2 (0.0%)  keep

    == A and B ==

                           A -> B  B -> A
    attempts                    1       1
      succeeded                 0       1
      ping-pong                 1       0
    drops with no attempt       2       0
      too late                  2       0

    Threshold for A -> B: lower (hand over earlier)
    Threshold for B -> A: keep

    == C and D ==

                           C -> D  D -> C
    attempts                    2       2
      succeeded                 0       2
      ping-pong                 2       0
    drops with no attempt       1       0
      too late                  1       0

    Threshold for C -> D: raise (hand over later)
    Threshold for D -> C: keep

    """
  with_tool(() => {
    expect run_story(text, "--examples 0") == CommandResult { stdout: expected }
  })
}

test "ping-pongs aren't set aside against most of the evidence" with scenarios {
  text = scenes(9h, [
    (2, :too_late, "A", "B"),
    (3, :ping_pong, "A", "B"),
    (2, :too_late, "C", "D"),
    (2, :ping_pong, "C", "D"),
  ])
  with_tool(() => {
    printed = run_story(text, "").stdout
    expect printed.contains("Threshold for A -> B: keep (the evidence points both ways)\n")
    expect printed.contains("Threshold for C -> D: {despite}\n")
  })
}
