// What each option changes, and the values that it refuses.
import server/scenarios { run_command }
import ../main { log_b, with_tool }

test "the options change the verdict" with scenarios {
  with_tool(() => {
    expect run_command("a.csv b.csv --early 500ms").stdout.contains("B -> A: lower")
    expect run_command("a.csv b.csv --link 200ms").stdout.contains("1 unknown for A -> B")
    expect run_command("a.csv b.csv --min-votes 2").stdout.contains("too little evidence")
    expect run_command("a.csv --early=-1s").exit_code == 2
    expect run_command("a.csv --min-votes 0").exit_code == 2

    late_clock = log_b.replace("10.010Z", "10.030Z")
    expect run_command("a.csv -", input: late_clock).stdout.starts_with("1 handover attempt,")
    expect run_command("a.csv - --skew 0s", input: late_clock).stdout.starts_with("2 handover")

    back = log_b.replace("failure,,", "transfer,A,5\n2027-01-07T09:00:11.000Z,A,5,complete,,")
    expect run_command("a.csv -", input: back).stdout.contains("ping-pong")
    expect not run_command("a.csv - --bounce 900ms", input: back).stdout.contains("ping-pong")
  })
}

fn expect_refused(option: Str, value: Str) {
  refused = run_command("a.csv {option} {value}")
  expect refused.exit_code == 2 and refused.stdout == ""
  expect refused.stderr.lines()[0].contains(option)
}

test "--min-rate takes 0 to 100, with at most one decimal" with scenarios {
  with_tool(() => {
    for value in ["0", "0.1", "100", "100.0"] {
      expect run_command("a.csv --min-rate {value}").exit_code == 0
    }

    for value in ["2.55", "2.50", "100.1", "-0.1", "2%", "nan", "99999999999999999999", ""] {
      expect_refused("--min-rate", value)
    }
  })
}

test "--changed takes a whole RFC 3339 time" with scenarios {
  with_tool(() => {
    for value in ["noon", "2027-01-07", "2027-01-07T10:00:00", "2027-02-30T10:00:00Z", "10", ""] {
      expect_refused("--changed", value)
    }
  })
}
