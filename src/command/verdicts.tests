// The outcomes and the lines that the command lists with --episodes.
import server/scenarios { CommandResult }
import ../main { run_story, with_tool }
import ../stories { handed_over, transferred }

// Checks what --episodes lists for a story. Each row begins with its time, as in 05.000 or
// 01:05.000, and has its lines as bare numbers.
fn expect_rows(text: Str, rows: [Str], options: Str = "") {
  var expected = "time,kind,from,to,outcome,missing,reconnected_in,lines\n"
  for row in rows {
    (verdict, some(lines)) = row.cut_last(',') else panic("a row ends with its lines")
    minutes = if verdict.has(':') { "" } else { "00:" }
    expected.add("1970-01-01T00:{minutes}{verdict.replace(" ", "Z,")},")
    expected.add("{lines.words().map(line => "log.csv:{line}").join(" ")}\n")
  }

  expect run_story(text, "--episodes {options}") == CommandResult { stdout: expected }
}

test "an unknown episode is listed with the evidence that's missing" with scenarios {
  text = """
    5000 A/1 connect; 10000 A/1 prepare B; 10010 B/2 admit A/1; 10020 A/1 transfer B/2

    110000 B/12 complete; 120000 B/12 release

    205000 A/21 connect; 210000 A/21 prepare B; 210010 B/22 admit A/21; 210020 A/21 transfer B/22
    210060 B/22 complete; 210100 A/21 release; 212000 B/22 prepare A; 220000 B/22 release

    305000 A/31 connect; 310000 A/31 prepare B; 310010 B/32 admit A/31; 310020 A/31 transfer B/32
    310060 B/32 complete; 310100 A/31 release; 310900 B/32 prepare C; 311000 B/32 failure
    311500 D/33 reconnect B/32

    410000 A/41 failure; 410500 B/42 reconnect A/41

    505000 A/51 connect; 510000 A/51 prepare B; 510010 B/52 admit A/51; 510020 A/51 transfer B/52
    510060 B/52 complete; 510500 A/51 failure; 520000 B/52 release

    605000 A/61 connect; 610000 A/61 prepare B; 610010 B/62 admit A/61; 610020 A/61 transfer B/62
    610060 B/62 complete; 610100 A/61 release
    """
  rows: List<Str> = [
    "00:10.000 attempt,A,B,unknown,no_completion,,3 4 5",
    "01:50.000 attempt,,B,unknown,no_source,,6",
    "03:30.000 attempt,A,B,unknown,unclear_return,,9 10 11 12",
    "03:32.000 attempt,B,A,unknown,no_transfer,,14",
    "05:10.000 attempt,A,B,unknown,unclear_onward,D,17 18 19 20 23 24",
    "05:10.900 attempt,B,C,interrupted,,,22",
    "06:50.000 drop,A,B,unknown,no_history,B,25 26",
    "08:30.000 attempt,A,B,succeeded,,,28 29 30 31",
    "08:30.500 drop,A,,unknown,already_left,,27 32",
    "10:10.000 attempt,A,B,unknown,log_ends,,35 36 37 38",
  ]
  with_tool(() => expect_rows(text, rows))
}

test "--early, --bounce and --link each include their end, and no more" with scenarios {
  text = """
    5000 A/1 connect; 10000 A/1 prepare B; 10010 B/2 admit A/1; 10020 A/1 transfer B/2
    10060 B/2 complete; 10100 A/1 release; 11060 B/2 failure; 11500 A/3 reconnect B/2

    105000 A/11 connect; 110000 A/11 prepare B; 110010 B/12 admit A/11; 110020 A/11 transfer B/12
    110060 B/12 complete; 110100 A/11 release; 111061 B/12 failure; 111500 A/13 reconnect B/12

    205000 A/21 connect; 210000 A/21 prepare B; 210010 B/22 admit A/21; 210020 A/21 transfer B/22
    210060 B/22 complete; 210100 A/21 release; 212000 B/22 prepare A; 212010 A/23 admit B/22
    212020 B/22 transfer A/23; 212060 A/23 complete; 212100 B/22 release; 220000 A/23 release

    305000 A/31 connect; 310000 A/31 prepare B; 310010 B/32 admit A/31; 310020 A/31 transfer B/32
    310060 B/32 complete; 310100 A/31 release; 312000 B/32 prepare A; 312010 A/33 admit B/32
    312020 B/32 transfer A/33; 312061 A/33 complete; 312100 B/32 release; 320000 A/33 release

    405000 A/41 connect; 410000 A/41 failure; 414000 B/42 reconnect A/41

    505000 A/51 connect; 510000 A/51 failure; 514001 B/52 reconnect A/51
    """
  rows: List<Str> = [
    "00:10.000 attempt,A,B,too_early,,A,3 4 5 6 8 9",
    "01:50.000 attempt,A,B,succeeded,,,11 12 13 14",
    "01:51.061 drop,B,A,too_late,,A,14 16 17",
    "03:30.000 attempt,A,B,ping_pong,,,19 20 21 22 24 25 26 27",
    "03:32.000 attempt,B,A,succeeded,,,24 25 26 27",
    "05:10.000 attempt,A,B,succeeded,,,31 32 33 34",
    "05:12.000 attempt,B,A,succeeded,,,36 37 38 39",
    "06:50.000 drop,A,B,too_late,,B,42 43 44",
    "08:30.000 drop,A,,unknown,no_reconnection,,45 46",
    "08:34.001 drop,A,B,unknown,no_connection,B,47",
  ]
  with_tool(() => expect_rows(text, rows, "--early 1s --bounce 2s --link 4s"))
}

test "a wide --skew doesn't blame a drop on a transfer that its cell had canceled" with scenarios {
  with_tool(
    () => expect_rows(
      "{transferred}; 1400 A/1 cancel B; 1410 B/2 release; 2900 A/1 failure; 3200 A/3 reconnect A/1",
      ["00.900 attempt,A,B,canceled,,,3 4 5 6", "02.900 drop,A,A,same_cell,,A,2 8 9"],
      "--skew 2s",
    )
  )
}

test "a wide --skew doesn't join a reconnection to a connection that its cell had released"
    with scenarios {
  with_tool(
    () => expect_rows(
      "0 A/1 connect; 11000 A/1 release; 12000 A/3 reconnect A/1",
      ["12.000 drop,A,A,unknown,unclear_number,A,4"],
      "--skew 2s",
    )
  )
}

test "a failure that the cell learned from the reconnection has no vote" with scenarios {
  with_tool(
    () => expect_rows("{handed_over}; 5000 A/3 reconnect B/2; 5010 B/2 failure; 5100 B/2 release", [
      "00.900 attempt,A,B,unknown,late_failure,,3 4 5 6",
      "05.000 drop,B,A,unknown,late_failure,A,6 8 9",
    ])
  )
}

test "a failure has to lead the reconnection by more than the skew to time a drop" with scenarios {
  text = """
    {handed_over}; 4950 B/2 failure; 5000 A/3 reconnect B/2; 5100 B/2 release
    11000 A/4 connect; 21000 A/4 prepare B; 21010 B/5 admit A/4; 21020 A/4 transfer B/5
    21060 B/5 complete; 21070 A/4 release
    24949 B/5 failure; 25000 A/6 reconnect B/5; 25100 B/5 release
    31000 A/7 connect; 41000 A/7 prepare B; 41010 B/8 admit A/7; 41020 A/7 transfer B/8
    41060 B/8 complete; 41070 A/7 release
    43000 A/9 reconnect B/8; 43010 B/8 failure; 43100 B/8 release
    """
  with_tool(() => expect_rows(text, [
    "00.900 attempt,A,B,unknown,late_failure,,3 4 5 6",
    "04.950 drop,B,A,unknown,late_failure,A,6 8 9",
    "21.000 attempt,A,B,succeeded,,,12 13 14 15",
    "24.949 drop,B,A,too_late,,A,15 17 18",
    "41.000 attempt,A,B,too_early,,A,21 22 23 24 26 27",
  ]))
}

test "a slow cancel or a second failure doesn't hide a drop's verdict" with scenarios {
  returned = "{handed_over}; 2000 B/2 failure; 2500 A/3 reconnect B/2"
  too_early: Str = "00.900 attempt,A,B,too_early,,A,3 4 5 6 8 9"
  with_tool(() => {
    expect_rows("{returned}; 1900 B/2 prepare C; 12100 B/2 cancel C; 12110 B/2 release", [
      too_early,
      "01.900 attempt,B,C,interrupted,,,10 11",
    ])
    expect_rows("{returned}; 12200 B/2 failure", [too_early])
    expect_rows("{transferred}; 1400 A/1 failure; 1900 B/3 reconnect A/1; 30900 A/1 cancel B", [
      "00.900 attempt,A,B,too_late,,B,3 4 5 6 7 8",
    ])
  })
}

// Lines 2 to 12, in which the phone comes to B, which changes its number to 3.
const renumbered: Text = """
  {handed_over}; 1500 B/2 prepare B; 1510 B/3 admit B/2; 1520 B/2 transfer B/3
  1560 B/3 complete; 1570 B/2 release
  """

test "a quick return is too early, though the cell had changed the number" with scenarios {
  with_tool(() => expect_rows("{renumbered}; 2000 B/3 failure; 2300 A/4 reconnect B/3", [
    "00.900 attempt,A,B,too_early,,A,3 4 5 6 13 14",
    "01.500 attempt,B,B,succeeded,,,8 9 10 11",
  ]))
}

test "a bounce is a ping-pong, however often the number had changed" with scenarios {
  text = """
    {renumbered}; 2000 B/3 prepare B; 2010 B/4 admit B/3; 2020 B/3 transfer B/4
    2060 B/4 complete; 2070 B/3 release
    3000 B/4 prepare A; 3010 A/5 admit B/4; 3020 B/4 transfer A/5
    3060 A/5 complete; 3070 B/4 release; 21000 A/5 release
    """
  with_tool(() => expect_rows(text, [
    "00.900 attempt,A,B,ping_pong,,,3 4 5 6 18 19 20 21",
    "01.500 attempt,B,B,succeeded,,,8 9 10 11",
    "02.000 attempt,B,B,succeeded,,,13 14 15 16",
    "03.000 attempt,B,A,succeeded,,,18 19 20 21",
  ]))
}

test "a drop during a change of number is judged as if that hadn't begun" with scenarios {
  text = """
    0 A/1 connect; 10000 A/1 prepare A; 10010 A/2 admit A/1; 10020 A/1 transfer A/2
    11000 A/1 failure; 11300 B/4 reconnect A/1
    """
  with_tool(() => expect_rows(text, [
    "10.000 attempt,A,A,interrupted,,,3 4 5",
    "11.000 drop,A,B,too_late,,B,2 6 7",
  ]))
}

test "preparing another cell doesn't excuse a failed transfer, though a newer transfer does"
    with scenarios {
  dropped = "{transferred}; 930 A/1 prepare C; 1400 A/1 failure; 2000 A/1 release"
  returned = "{dropped}; 1900 A/5 reconnect A/1"
  with_tool(() => {
    expect_rows(returned, [
      "00.900 attempt,A,B,too_early,,A,3 4 5 7 9",
      "00.930 attempt,A,C,interrupted,,,6",
    ])
    expect_rows("{dropped}; 1900 C/5 reconnect A/1", [
      "00.900 attempt,A,B,wrong_cell,,C,3 4 5 7 9",
      "00.930 attempt,A,C,interrupted,,,6",
    ])
    expect_rows("{returned}; 940 A/1 reject C", [
      "00.900 attempt,A,B,too_early,,A,3 4 5 7 9",
      "00.930 attempt,A,C,rejected,,,6 10",
    ])
    expect_rows("{returned}; 940 C/3 admit A/1; 950 A/1 transfer C/3", [
      "00.900 attempt,A,B,interrupted,,,3 4 5",
      "00.930 attempt,A,C,too_early,,A,6 10 11 7 9",
    ])
  })
}

test "a reject excuses a transfer, even if it's logged after the drop" with scenarios {
  text = """
    205000 A/21 connect; 210000 A/21 prepare B; 210010 B/22 admit A/21; 210020 A/21 transfer B/22
    210500 A/21 failure; 210600 A/21 reject B; 211000 A/25 reconnect A/21
    """
  rows: List<Str> = [
    "03:30.000 attempt,A,B,rejected,,,3 4 5 7",
    "03:30.500 drop,A,A,same_cell,,A,2 6 8",
  ]
  with_tool(() => expect_rows(text, rows))
}

test "a drop that's timed more than --link after a transfer isn't during it" with scenarios {
  text = """
    305000 A/31 connect; 310000 A/31 prepare B; 310010 B/32 admit A/31; 310020 A/31 transfer B/32
    320020 A/31 failure; 320100 A/31 cancel B; 320500 A/35 reconnect A/31

    405000 A/41 connect; 410000 A/41 prepare B; 410010 B/42 admit A/41; 410020 A/41 transfer B/42
    420021 A/41 failure; 420100 A/41 cancel B; 420500 A/45 reconnect A/41
    """
  rows: List<Str> = [
    "05:10.000 attempt,A,B,too_early,,A,3 4 5 6 7 8",
    "06:50.000 attempt,A,B,canceled,,,10 11 12 14",
    "07:00.021 drop,A,A,same_cell,,A,9 13 15",
  ]
  with_tool(() => expect_rows(text, rows))
}

// Lines 2 to 7, in which the transfer is canceled.
const called_off: Text = "{transferred}; 1500 A/1 cancel B; 1600 B/2 release"

test "a canceled transfer is unknown if the phone may have dropped first" with scenarios {
  (rest, gap, drop) = each(
    ("1900 A/5 reconnect A/1", "no_failure", "01.900 drop,A,A,same_cell,,A,2 8"),
    ("11400 A/5 reconnect A/1", "no_failure", "11.400 drop,A,A,same_cell,,A,2 8"),
    (
      "1900 A/5 reconnect A/1; 1910 A/1 failure",
      "late_failure",
      "01.900 drop,A,A,same_cell,,A,2 8 9",
    ),
    (
      "1900 C/5 reconnect A/1; 1910 A/1 failure",
      "late_failure",
      "01.900 drop,A,C,too_late,,C,2 8 9",
    ),
  )
  rows: List<Str> = ["00.900 attempt,A,B,unknown,{gap},,3 4 5 6", drop]
  with_tool(() => expect_rows("{called_off}; {rest}", rows))
}

test "a canceled transfer has a verdict if the logs show whether the drop came first"
    with scenarios {
  canceled: Str = "00.900 attempt,A,B,canceled,,,3 4 5 6"
  with_tool(() => {
    expect_rows("{called_off}; 1400 A/1 failure; 1900 A/5 reconnect A/1", [
      "00.900 attempt,A,B,too_early,,A,3 4 5 8 6 9",
    ])
    expect_rows("{called_off}; 1700 A/1 failure; 1900 A/5 reconnect A/1", [
      canceled,
      "01.700 drop,A,A,same_cell,,A,2 8 9",
    ])
    expect_rows("{called_off}; 11900 A/5 reconnect A/1", [
      canceled,
      "11.900 drop,A,A,same_cell,,A,2 8",
    ])
    expect_rows("{called_off}; 2900 A/1 prepare C; 2910 A/1 reject C; 3900 A/5 reconnect A/1", [
      canceled,
      "02.900 attempt,A,C,rejected,,,8 9",
      "03.900 drop,A,A,same_cell,,A,2 10",
    ])
  })
}

test "a canceled transfer is unknown if an unlinked reconnection names either number"
    with scenarios {
  (text, drop) = each(
    (
      "{transferred}; 2000 A/1 cancel B; 2100 B/2 release; 1900 A/5 reconnect A/1; 400 A/1 release; 500 A/1 connect",
      "01.900 drop,A,A",
    ),
    ("{called_off}; 1900 A/5 reconnect B/2", "01.900 drop,B,A"),
    ("{called_off}; 11500 A/5 reconnect A/1; 2900 A/1 release", "11.500 drop,A,A"),
  )
  with_tool(() => expect_rows(text, [
    "00.900 attempt,A,B,unknown,unclear_number,,3 4 5 6",
    "{drop},unknown,unclear_number,A,8",
  ]))
}

test "an unlinked reconnection more than --link after a cancel leaves it canceled" with scenarios {
  with_tool(() => expect_rows("{called_off}; 11501 A/5 reconnect A/1; 2900 A/1 release", [
    "00.900 attempt,A,B,canceled,,,3 4 5 6",
    "11.501 drop,A,A,unknown,unclear_number,A,8",
  ]))
}

test "a handover doesn't succeed if a phone comes back under its old number" with scenarios {
  with_tool(() => expect_rows("{handed_over}; 1800 A/3 reconnect A/1; 1900 B/2 release", [
    "00.900 attempt,A,B,unknown,unclear_number,,3 4 5 6",
    "01.800 drop,A,A,unknown,unclear_number,A,8",
  ]))
}

// Lines 2 to 12, in which A admits another phone under the first one's number, and the first
// reconnects giving that number.
const reused: Text = """
  {handed_over}; 0 C/7 connect; 1300 C/7 prepare A; 1310 A/1 admit C/7
  1800 D/5 reconnect A/1; 1900 B/2 release
  """

// Lines 2 to 16, in which that other phone comes, and hangs up much later.
const taken_over: Text =
  "{reused}; 1320 C/7 transfer A/1; 1360 A/1 complete; 1400 C/7 release; 81000 A/1 release"

test "a phone that gives its source's number isn't joined to that number's next holder"
    with scenarios {
  (text, other) = each(
    ("{taken_over}", "01.300 attempt,C,A,unknown,unclear_number,,9 10 13 14"),
    ("{reused}; 2000 C/7 cancel A; 2100 A/1 release", "01.300 attempt,C,A,canceled,,,9 10 13"),
  )
  with_tool(() => expect_rows(text, [
    "00.900 attempt,A,B,unknown,unclear_number,,3 4 5 6",
    other,
    "01.800 drop,A,D,unknown,unclear_number,D,11",
  ]))
}

test "a number's next holder is joined if its own failure is logged" with scenarios {
  with_tool(() => expect_rows("{taken_over}; 1600 A/1 failure", [
    "00.900 attempt,A,B,succeeded,,,3 4 5 6",
    "01.300 attempt,C,A,wrong_cell,,D,9 10 13 14 17 11",
  ]))
}

test "a number is reused even if the same phone got it back by a handover" with scenarios {
  text = """
    5000 A/1 connect; 10000 A/1 prepare B; 10010 B/2 admit A/1; 10020 A/1 transfer B/2
    10060 B/2 complete; 10100 A/1 release; 12000 B/2 prepare A; 12010 A/1 admit B/2
    12020 B/2 transfer A/1; 12060 A/1 complete; 12100 B/2 release; 13000 B/3 reconnect A/1

    105000 A/11 connect; 110000 A/11 prepare B; 110010 B/12 admit A/11; 110020 A/11 transfer B/12
    110060 B/12 complete; 110100 A/11 release; 112000 B/12 prepare A; 112010 A/11 admit B/12
    112020 B/12 transfer A/11; 112060 A/11 complete; 112100 B/12 release; 112500 A/11 failure
    113000 B/13 reconnect A/11
    """
  rows: List<Str> = [
    "00:10.000 attempt,A,B,ping_pong,,,3 4 5 6 8 9 10 11",
    "00:12.000 attempt,B,A,unknown,unclear_number,,8 9 10 11",
    "00:13.000 drop,A,B,unknown,unclear_number,B,13",
    "01:50.000 attempt,A,B,ping_pong,,,15 16 17 18 20 21 22 23",
    "01:52.000 attempt,B,A,too_early,,B,20 21 22 23 25 26",
  ]
  with_tool(() => expect_rows(text, rows))
}
