import ./stories { story }

// Each attempt, as the times of the source's messages and the time at which the target's leg began.
fn times(text: Str) -> Text {
  all_legs = Legs(story(text), windows.defaults.link)
  find(all_legs, windows.defaults)
    .map(attempt => {
      sent = if attempt.request is some(request) {
        "{request.messages.map(m => m.at.ms())}"
      } else {
        "?"
      }

      began = if attempt.arrival is some(id) { "{all_legs.all[id].first().at.ms()}" } else { "?" }
      "{sent} to {began}"
    })
    .join("; ")
}

test "the two sides are joined by either the admit or the transfer" {
  expect times("0 A/1 prepare B; 10 B/2 admit A/1; 20 A/1 transfer B/2") == "[0, 20] to 10"
  expect times("0 A/1 prepare B; 10 B/2 admit A/1") == "[0] to 10"
  expect times("20 A/1 transfer B/2; 60 B/2 complete") == "[20] to 60"
}

test "either side alone is an attempt" {
  expect times("0 A/1 prepare B; 20 A/1 transfer B/2") == "[0, 20] to ?"
  expect times("10 B/2 admit A/1; 60 B/2 complete") == "? to 10"
}

test "several targets can be prepared at once" {
  expect times("""
    0 A/1 prepare B; 1 A/1 prepare C; 10 B/2 admit A/1; 11 C/2 admit A/1
    20 A/1 transfer C/2; 21 A/1 cancel B
    """)
    == "[0, 21] to 10; [1, 20] to 11"
}

test "a new prepare is a new attempt, but a repeated transfer or a crossed reject isn't" {
  expect times("0 A/1 prepare B; 5 A/1 reject B; 9 A/1 prepare B; 10 B/2 admit A/1")
    == "[0, 5] to ?; [9] to 10"
  expect times("0 A/1 transfer B/2; 5 A/1 transfer B/2; 9 A/1 transfer B/3")
    == "[0, 5] to ?; [9] to ?"
  expect times("0 A/1 prepare B; 5 A/1 cancel B; 9 A/1 reject B") == "[0, 5, 9] to ?"
}

test "a target's clock may be behind by the skew, and no more" {
  expect times("100 A/1 connect; 100 A/1 prepare B; 50 B/2 admit A/1") == "[100] to 50"
  expect times("100 A/1 connect; 100 A/1 prepare B; 49 B/2 admit A/1") == "[100] to ?; ? to 49"
}

test "an admit isn't joined to the request of the number's last holder" {
  admitted = each(30, 500)
  expect times("0 A/1 prepare B; 10 A/1 release; 20 A/1 connect; {admitted} B/2 admit A/1")
    == "[0] to ?; ? to {admitted}"
}

test "a transfer isn't joined to the number's next holder, or to another source's phone" {
  expect times("0 A/1 transfer B/2; 100 B/2 release; 200 B/2 complete") == "[0] to ?; ? to 200"
  expect times("0 A/1 transfer B/2; 10001 B/2 complete") == "[0] to ?; ? to 10001"
  expect times("10 B/2 admit A/9; 20 A/1 transfer B/2") == "[20] to ?; ? to 10"
}

test "a leg isn't handed over to itself" {
  expect times("0 A/1 complete; 9 A/1 transfer A/1") == "[9] to ?; ? to 0"
  expect times("0 A/1 admit A/1; 9 A/1 prepare A") == "[9] to ?; ? to 0"
}

test "a transfer isn't joined to a phone that had already arrived" {
  expect times("0 B/2 admit A/1; 10 B/2 complete; 61 A/1 transfer B/2") == "[61] to ?; ? to 0"
}
