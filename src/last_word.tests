import ./stories { story }

test "each question has its own rule for what ends a transfer" {
  // Whether the transfer is still repeatable, unfinished and followed after these lines.
  (since, expected) = each(
    ("", [true, true, true]),
    ("2 A/1 prepare C; 3 A/1 cancel C", [true, true, true]),
    ("2 A/1 transfer C/3", [false, false, false]),
    ("2 A/1 prepare B", [false, true, true]),
    ("2 A/1 cancel B", [true, false, true]),
    ("2 A/1 reject B", [true, false, true]),
    ("2 A/1 transfer A/3", [false, false, true]),
  )
  lines = story("1 A/1 transfer B/2; {since}")
  found = [repeatable_transfer(lines), unfinished_transfer(lines), followed_transfer(lines)]
  expect found.map(line => line == lines[0]) == expected
}

test "a phone that has taken a new number isn't following an older transfer" {
  expect followed_transfer(story("1 A/1 transfer B/2; 2 A/1 transfer A/3; 3 A/3 prepare C")) is none
}
