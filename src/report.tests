import ./analysis { episodes_of }
import ./stories { handed_over, scenes }

fn report_of(text: Str, examples: Int = 0) -> Text {
  style = Style { min_votes: 1, min_rate: rates.default_floor, examples, file_names: ["log"] }
  write(episodes_of(text), style)
}

test "logs with no episodes give one line" {
  expect report_of("0 A/1 connect") == "0 handover attempts, and 0 drops with no attempt\n"
}

test "each pair has a table with both directions, and a drop with no pair isn't lost" {
  expect report_of("""
    {handed_over}; 1500 B/2 failure; 1600 C/3 reconnect B/2
    0 B/5 connect; 100 B/5 failure; 200 A/5 reconnect B/5
    0 B/6 connect; 100 B/6 failure; 200 A/6 reconnect B/6
    0 A/7 prepare B; 0 A/8 failure
    """)
    == """
      2 handover attempts, and 3 drops with no attempt

      route   attempts  for later  for earlier  unknown    gone wrong  threshold
      B -> A         0          0            2        0  2/2 (100.0%)  lower (hand over earlier)
      A -> B         2          1            0        1   1/2 (50.0%)  raise (hand over later)
      A -> C         0          0            1        0  1/1 (100.0%)  lower (hand over earlier)

      == A and B ==

                             A -> B  B -> A
      attempts                    2       0
        wrong cell                1       0
        unknown                   1       0
      drops with no attempt       0       2
        too late                  0       2

      Threshold for A -> B: raise (hand over later)
      1 unknown for A -> B: no transfer, reject or cancel was logged
      Threshold for B -> A: lower (hand over earlier)

      == A and C ==

      Threshold for A -> C: lower (hand over earlier)
      1 phone was sent from A to a wrong cell, and reconnected in C

      == A alone ==

                             A -> ?
      drops with no attempt       1
        unknown                   1

      1 unknown for A -> ?: the link failed, and no reconnection is known to be this phone's

      """
}

test "examples are limited for each outcome, and the earliest come first" {
  lines = report_of(
    """
      3000 A/1 prepare B; 2000 A/2 prepare B; 1000 A/3 prepare B
      4000 A/4 transfer B/1; 5000 A/5 reject B
      """,
    examples: 2,
  )
  expect lines.lines().filter(line => line.starts_with("Example")) == [
    "Example of unknown, A -> B, at 1970-01-01T00:00:01.000Z",
    "Example of unknown, A -> B, at 1970-01-01T00:00:02.000Z",
    "Example of unknown, A -> B, at 1970-01-01T00:00:04.000Z",
  ]
}

fn change_at_one_hour(text: Str) -> Text {
  style = Style { min_votes: 1, min_rate: rates.default_floor, examples: 0, file_names: ["log"] }
  write_change(episodes_of(text), Moment.epoch() + 1h, style)
}

test "with no route, there's no table of before and after" {
  expect change_at_one_hour(scenes(0h, [(1, :succeeded, "A", "A"), (1, :never_back, "A", "?")]))
    == """
      Changed at 1970-01-01T01:00:00.000Z

      Since the change: 0 handover attempts, and 0 drops with no attempt

      """
}

test "every route is compared, and a phone that never came back counts for each from its cell" {
  earlier = scenes(0h, [
    (1, :rejected, "B", "A"),
    (1, :wrong_cell("C"), "A", "B"),
    (1, :never_back, "B", "?"),
  ])
  later = scenes(1h, [
    (1, :unfinished, "Annex", "B"),
    (2, :never_back, "A", "?"),
    (1, :unfinished, "A", "A"),
  ])
  expect change_at_one_hour(earlier + later).lines()[2..8].join("\n") == """
    route             before       after  unknown before  unknown after  result
    A -> B      1/1 (100.0%)           -               0              2  too few
    A -> C      1/1 (100.0%)           -               0              2  too few
    Annex -> B             -  0/1 (0.0%)               0              1  too few
    B -> A                 -           -               1              0  too few

    """
}
