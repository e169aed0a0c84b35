fn rate(wrong: Size, cases: Size) -> Rate { Rate { wrong, cases } }

test "a rate is printed with one decimal, halves rounded up, and no commas" {
  expect rate(0, 0).label() == "-"
  expect rate(0, 1).label() == "0/1 (0.0%)"
  expect rate(1, 16).label() == "1/16 (6.3%)"
  expect rate(1, 3).label() == "1/3 (33.3%)"
  expect rate(1, 2000).label() == "1/2000 (0.1%)"
  expect rate(1, 2001).label() == "1/2001 (0.0%)"
  expect rate(2_000_000, 2_000_000).label() == "2000000/2000000 (100.0%)"
}
