// These tests run the real main on a simulated machine, and check what it reads and how it exits.
// Those in command/ use the same helpers, and have a file for each subject.
import time
import server/scenarios { CommandResult, run_command, start_command, write_file }
import ./stories

const log_a = """
  time,cell,number,event,peer_cell,peer_number
  2027-01-07T09:00:00.000Z,A,17,connect,,
  2027-01-07T09:00:10.000Z,A,17,prepare,B,
  2027-01-07T09:00:10.020Z,A,17,transfer,B,40
  2027-01-07T09:00:10.080Z,A,17,release,,
  2027-01-07T09:00:11.200Z,A,18,reconnect,B,40
  """

pub const log_b = """
  time,cell,number,event,peer_cell,peer_number
  2027-01-07T09:00:10.010Z,B,40,admit,A,17
  2027-01-07T09:00:10.060Z,B,40,complete,,
  2027-01-07T09:00:10.900Z,B,40,failure,,
  """

// The machine starts with a.csv and b.csv, which have one handover that's too early.
pub fn with_tool(scene: fn()) {
  scenarios.run(main, autostart: false, files: [("a.csv", log_a), ("b.csv", log_b)], scene)
}

// Runs the command on a story, as log.csv.
pub fn run_story(text: Str, options: Str) -> CommandResult {
  write_file("log.csv", stories.as_csv(text))
  run_command("log.csv {options}")
}

// Writes a drive's logs to the files A, B and C.
pub fn write_logs(logged: [Message]) {
  for cell in ["A", "B", "C"] { write_file(cell, log_of(cell, logged)) }
}

fn log_of(cell: Str, logged: [Message]) -> Text {
  var log = "time,cell,number,event,peer_cell,peer_number\n"
  for message in logged {
    if message.address.cell != cell { continue }
    event: Text = match message.event {
      :prepare(peer) => "prepare,{peer},"
      :reject(peer) => "reject,{peer},"
      :cancel(peer) => "cancel,{peer},"
      :admit(peer) => "admit,{peer.cell},{peer.number}"
      :transfer(peer) => "transfer,{peer.cell},{peer.number}"
      :reconnect(peer) => "reconnect,{peer.cell},{peer.number}"
      :connect | :complete | :failure | :release => "{message.event},,"
    }

    log.add("{time.format(message.at)},{cell},{message.address.number},{event}\n")
  }

  log
}

test "a quick return is reported as too early, with its timeline" with scenarios {
  expected = """
    1 handover attempt, and 0 drops with no attempt

    route   attempts  for later  for earlier  unknown    gone wrong  threshold
    A -> B         1          1            0        0  1/1 (100.0%)  raise (hand over later)

    == A and B ==

                 A -> B
    attempts          1
      too early       1

    Threshold for A -> B: raise (hand over later)

    Example of too early, A -> B, at 2027-01-07T09:00:10.000Z
      +0.000s  A/17  prepare B            a.csv:3
      +0.010s  B/40  admit from A/17      b.csv:2
      +0.020s  A/17  transfer to B/40     a.csv:4
      +0.060s  B/40  complete             b.csv:3
      +0.900s  B/40  failure              b.csv:4
      +1.200s  A/18  reconnect from B/40  a.csv:6

    """
  with_tool(() => {
    expect run_command("a.csv b.csv") == CommandResult { stdout: expected }
  })
}

test "--episodes lists each episode with its lines" with scenarios {
  expected = """
    time,kind,from,to,outcome,missing,reconnected_in,lines
    2027-01-07T09:00:10.000Z,attempt,A,B,unknown,no_completion,,a.csv:3 a.csv:4
    2027-01-07T09:00:11.200Z,drop,B,A,unknown,no_connection,A,a.csv:6

    """
  with_tool(() => {
    expect run_command("--episodes a.csv") == CommandResult { stdout: expected }
  })
}

test "logs come from files and standard input" with scenarios {
  with_tool(() => {
    from_files = run_command("a.csv b.csv")
    expect from_files.exit_code == 0 and from_files.stdout.contains("too early")
    expect run_command("a.csv -", input: log_b).stdout == from_files.stdout.replace("b.csv", "-")
  })
}

// The same logs, with a later drop and a handover that never got further than its prepare.
const longer_a: Text = """
  {log_a}
  2027-01-07T09:01:12.220Z,A,18,failure,,
  2027-01-07T09:01:30.000Z,A,19,prepare,B,
  """

const longer_b: Text = "{log_b}\n2027-01-07T09:01:12.720Z,B,41,reconnect,A,18"

const longer_report = """
  2 handover attempts, and 1 drop with no attempt

  route   attempts  for later  for earlier  unknown   gone wrong  threshold
  A -> B         2          1            1        1  2/3 (66.7%)  keep (the evidence points both ways)

  == A and B ==

                         A -> B
  attempts                    2
    too early                 1
    unknown                   1
  drops with no attempt       1
    too late                  1

  Threshold for A -> B: keep (the evidence points both ways)
  1 unknown for A -> B: no transfer, reject or cancel was logged

  Example of too early, A -> B, at 2027-01-07T09:00:10.000Z
    +0.000s  A/17  prepare B            a.csv:3
    +0.010s  B/40  admit from A/17      b.csv:2
    +0.020s  A/17  transfer to B/40     a.csv:4
    +0.060s  B/40  complete             b.csv:3
    +0.900s  B/40  failure              b.csv:4
    +1.200s  A/18  reconnect from B/40  a.csv:6

  Example of too late, A -> B, at 2027-01-07T09:01:12.220Z
    -61.020s  A/18  reconnect from B/40  a.csv:6
     +0.000s  A/18  failure              a.csv:7
     +0.500s  B/41  reconnect from A/18  b.csv:5

  Example of unknown, A -> B, at 2027-01-07T09:01:30.000Z
    +0.000s  A/19  prepare B  a.csv:8
    (no transfer, reject or cancel was logged)

  """

test "an attempt, a drop and an unknown episode each get a timeline" with scenarios {
  with_tool(() => {
    write_file("a.csv", longer_a)
    write_file("b.csv", longer_b)
    expect run_command("b.csv a.csv") == CommandResult { stdout: longer_report }
  })
}

test "standard input may be unsorted, with its own columns, time zone and radix" with scenarios {
  input = """
    event,rsrp,peer_number,peer_cell,number,cell,time
    failure,-121,,,0x28,B,2027-01-07T10:00:10.900+01:00
    admit,-98,0x11,A,0x28,B,2027-01-07T10:00:10.010+01:00
    complete,-104,,,40,B,2027-01-07T10:00:10.060+01:00
    reconnect,-90,18,A,0x29,B,2027-01-07T10:01:12.720+01:00
    """
  expected = longer_report
    .replace("b.csv:2", "-:3")
    .replace("b.csv:3", "-:4")
    .replace("b.csv:4", "-:2")
    .replace("b.csv:5", "-:5")
  with_tool(() => {
    write_file("a.csv", longer_a)
    expect run_command("a.csv -", input) == CommandResult { stdout: expected }
  })
}

test "a line in two overlapping files is listed under the first, and a file may be empty"
    with scenarios {
  older = """
    time,cell,number,event,peer_cell,peer_number
    2027-01-07T09:00:05.000Z,A,1,connect,,
    2027-01-07T09:00:10.000Z,A,1,prepare,B,
    2027-01-07T09:00:10.010Z,B,2,admit,A,1
    2027-01-07T09:00:10.020Z,A,1,transfer,B,2
    2027-01-07T09:00:10.060Z,B,2,complete,,
    2027-01-07T09:00:10.100Z,A,1,release,,
    """
  newer = """
    time,cell,number,event,peer_cell,peer_number
    2027-01-07T09:00:10.000Z,A,1,prepare,B,
    2027-01-07T09:00:10.010Z,B,2,admit,A,1
    2027-01-07T09:00:10.020Z,A,1,transfer,B,2
    2027-01-07T09:00:10.060Z,B,2,complete,,
    2027-01-07T09:00:10.100Z,A,1,release,,
    2027-01-07T09:00:11.000Z,B,2,failure,,
    2027-01-07T09:00:11.500Z,C,3,reconnect,B,2
    """
  expected = """
    time,kind,from,to,outcome,missing,reconnected_in,lines
    2027-01-07T09:00:10.000Z,attempt,A,B,wrong_cell,,C,old.csv:3 old.csv:4 old.csv:5 old.csv:6 new.csv:7 new.csv:8

    """
  with_tool(() => {
    write_file("old.csv", older)
    write_file("empty.csv", "")
    write_file("new.csv", newer)
    expect run_command("old.csv empty.csv new.csv --episodes") == CommandResult { stdout: expected }
  })
}

test "the logs may be named in any order, or twice" with scenarios {
  with_tool(() => {
    expect run_command("b.csv a.csv b.csv") == run_command("a.csv b.csv")
  })
}

test "a bad line or a missing file stops the run before it prints anything" with scenarios {
  with_tool(() => {
    expect run_command("a.csv -", input: log_b.replace("failure", "oops")) == CommandResult {
      exit_code: 1,
      stderr: "handovers: -:4: event \"oops\" isn't a known event\n",
    }

    expect run_command("a.csv x")
      == CommandResult { exit_code: 2, stderr: "handovers: \"x\": no such file or folder\n" }
    expect run_command("").exit_code == 2
  })
}

test "a refusal names the file at fault, and a bad line's number" with scenarios {
  with_tool(() => {
    expect run_command("a.csv gone.csv")
      == CommandResult { exit_code: 2, stderr: "handovers: \"gone.csv\": no such file or folder\n" }

    write_file("a.csv", longer_a.replace("release", "relase"))
    expect run_command("b.csv a.csv") == CommandResult {
      exit_code: 1,
      stderr: "handovers: a.csv:5: event \"relase\" isn't a known event\n",
    }
  })
}

test "a reader that goes away ends the tool with 141" with scenarios {
  with_tool(() => {
    process = start_command("a.csv")
    process.close_output()
    expect process.wait_for_exit(1m) == 141
  })
}
