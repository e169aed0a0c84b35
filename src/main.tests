// These tests run the real main on a simulated machine, and check what it reads and how it exits.
// Those in command/ use the same helpers, and have a file for each subject.
import time
import server/scenarios { CommandResult, run_command, start_command, write_file }
import ./stories

const log_a = """
  time,cell,number,event,peer_cell,peer_number
  2027-01-07T09:00:00.000Z,A,17,connect,,
  2027-01-07T09:00:10.000Z,A,17,prepare,B,
  2027-01-07T09:00:10.020Z,A,17,transfer,B,40
  2027-01-07T09:00:10.080Z,A,17,release,,
  2027-01-07T09:00:11.200Z,A,18,reconnect,B,40
  """

pub const log_b = """
  time,cell,number,event,peer_cell,peer_number
  2027-01-07T09:00:10.010Z,B,40,admit,A,17
  2027-01-07T09:00:10.060Z,B,40,complete,,
  2027-01-07T09:00:10.900Z,B,40,failure,,
  """

// The machine starts with a.csv and b.csv, which have one handover that's too early.
pub fn with_tool(scene: fn()) {
  scenarios.run(main, autostart: false, files: [("a.csv", log_a), ("b.csv", log_b)], scene)
}

// Runs the command on a story, as log.csv.
pub fn run_story(text: Str, options: Str) -> CommandResult {
  write_file("log.csv", stories.as_csv(text))
  run_command("log.csv {options}")
}

// Writes a drive's logs to the files A, B and C.
pub fn write_logs(logged: [Message]) {
  for cell in ["A", "B", "C"] { write_file(cell, log_of(cell, logged)) }
}

fn log_of(cell: Str, logged: [Message]) -> Text {
  var log = "time,cell,number,event,peer_cell,peer_number\n"
  for message in logged {
    if message.address.cell != cell { continue }
    event: Text = match message.event {
      :prepare(peer) => "prepare,{peer},"
      :reject(peer) => "reject,{peer},"
      :cancel(peer) => "cancel,{peer},"
      :admit(peer) => "admit,{peer.cell},{peer.number}"
      :transfer(peer) => "transfer,{peer.cell},{peer.number}"
      :reconnect(peer) => "reconnect,{peer.cell},{peer.number}"
      :connect | :complete | :failure | :release => "{message.event},,"
    }

    log.add("{time.format(message.at)},{cell},{message.address.number},{event}\n")
  }

  log
}

test "a quick return is reported as too early, with its timeline" with scenarios {
  expected = """
    1 handover attempt, and 0 drops with no attempt

    route   attempts  for later  for earlier  unknown    gone wrong  threshold
    A -> B         1          1            0        0  1/1 (100.0%)  raise (hand over later)

    == A and B ==

                 A -> B
    attempts          1
      too early       1

    Threshold for A -> B: raise (hand over later)

    Example of too early, A -> B, at 2027-01-07T09:00:10.000Z
      +0.000s  A/17  prepare B            a.csv:3
      +0.010s  B/40  admit from A/17      b.csv:2
      +0.020s  A/17  transfer to B/40     a.csv:4
      +0.060s  B/40  complete             b.csv:3
      +0.900s  B/40  failure              b.csv:4
      +1.200s  A/18  reconnect from B/40  a.csv:6

    """
  with_tool(() => {
    expect run_command("a.csv b.csv") == CommandResult { stdout: expected }
  })
}

test "--episodes lists each episode with its lines" with scenarios {
  expected = """
    time,kind,from,to,outcome,missing,reconnected_in,lines
    2027-01-07T09:00:10.000Z,attempt,A,B,unknown,no_completion,,a.csv:3 a.csv:4
    2027-01-07T09:00:11.200Z,drop,B,A,unknown,no_connection,A,a.csv:6

    """
  with_tool(() => {
    expect run_command("--episodes a.csv") == CommandResult { stdout: expected }
  })
}

test "logs come from files and standard input" with scenarios {
  with_tool(() => {
    from_files = run_command("a.csv b.csv")
    expect from_files.exit_code == 0 and from_files.stdout.contains("too early")
    expect run_command("a.csv -", input: log_b).stdout == from_files.stdout.replace("b.csv", "-")
  })
}

test "the logs may be named in any order, or twice" with scenarios {
  with_tool(() => {
    expect run_command("b.csv a.csv b.csv") == run_command("a.csv b.csv")
  })
}

test "a bad line or a missing file stops the run before it prints anything" with scenarios {
  with_tool(() => {
    expect run_command("a.csv -", input: log_b.replace("failure", "oops")) == CommandResult {
      exit_code: 1,
      stderr: "handovers: -:4: event \"oops\" isn't a known event\n",
    }

    expect run_command("a.csv x")
      == CommandResult { exit_code: 2, stderr: "handovers: \"x\": no such file or folder\n" }
    expect run_command("").exit_code == 2
  })
}

test "a reader that goes away ends the tool with 141" with scenarios {
  with_tool(() => {
    process = start_command("a.csv")
    process.close_output()
    expect process.wait_for_exit(1m) == 141
  })
}
