import ./evidence { Evidence }
import ./stories { handed_over, story }
import ./windows

fn report_of(text: Str) -> Text {
  write(episodes.build(Evidence(story(text), windows.defaults)), Style { min_votes: 1 })
}

test "logs with no episodes give one line" {
  expect report_of("0 A/1 connect") == "0 handover attempts, and 0 drops with no attempt\n"
}

test "each pair has a table with both directions, and a drop with no pair isn't lost" {
  expect report_of("""
    {handed_over}; 1500 B/2 failure; 1600 C/3 reconnect B/2
    0 B/5 connect; 100 B/5 failure; 200 A/5 reconnect B/5
    0 B/6 connect; 100 B/6 failure; 200 A/6 reconnect B/6
    0 A/7 prepare B; 0 A/8 failure
    """)
    == """
      2 handover attempts, and 3 drops with no attempt

      route   attempts  for later  for earlier  unknown  threshold
      B -> A         0          0            2        0  lower (hand over earlier)
      A -> B         2          1            0        1  raise (hand over later)
      A -> C         0          0            1        0  lower (hand over earlier)

      == A and B ==

                             A -> B  B -> A
      attempts                    2       0
        wrong cell                1       0
        unknown                   1       0
      drops with no attempt       0       2
        too late                  0       2

      Threshold for A -> B: raise (hand over later)
      1 unknown for A -> B: no transfer, reject or cancel was logged
      Threshold for B -> A: lower (hand over earlier)

      == A and C ==

      Threshold for A -> C: lower (hand over earlier)
      1 phone was sent from A to a wrong cell, and reconnected in C

      == A alone ==

                             A -> ?
      drops with no attempt       1
        unknown                   1

      1 unknown for A -> ?: the link failed, and no reconnection is known to be this phone's

      """
}
