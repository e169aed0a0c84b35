// These tests run the real main on a simulated machine.
import server/scenarios { CommandResult, run_command, start_command }

const log_a = """
  time,cell,number,event,peer_cell,peer_number
  2027-01-07T09:00:00.000Z,A,17,connect,,
  2027-01-07T09:00:10.000Z,A,17,prepare,B,
  2027-01-07T09:00:10.020Z,A,17,transfer,B,40
  2027-01-07T09:00:10.080Z,A,17,release,,
  2027-01-07T09:00:11.200Z,A,18,reconnect,B,40
  """

const log_b = """
  time,cell,number,event,peer_cell,peer_number
  2027-01-07T09:00:10.010Z,B,40,admit,A,17
  2027-01-07T09:00:10.060Z,B,40,complete,,
  2027-01-07T09:00:10.900Z,B,40,failure,,
  """

fn with_tool(scene: fn()) {
  scenarios.run(main, autostart: false, files: [("a.csv", log_a), ("b.csv", log_b)], scene)
}

test "logs come from files and standard input" with scenarios {
  with_tool(() => {
    expect run_command("a.csv -", input: log_b) == CommandResult { stdout: "8 messages\n" }
  })
}

test "a bad line or a missing file stops the run before it prints anything" with scenarios {
  with_tool(() => {
    expect run_command("a.csv -", input: log_b.replace("failure", "oops")) == CommandResult {
      exit_code: 1,
      stderr: "handovers: -:4: event \"oops\" isn't a known event\n",
    }

    expect run_command("a.csv x")
      == CommandResult { exit_code: 2, stderr: "handovers: \"x\": no such file or folder\n" }
    expect run_command("").exit_code == 2
  })
}

test "a reader that goes away ends the tool with 141" with scenarios {
  with_tool(() => {
    process = start_command("a.csv")
    process.close_output()
    expect process.wait_for_exit(1m) == 141
  })
}
