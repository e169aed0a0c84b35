fn rate(wrong: Size, cases: Size) -> Rate { Rate { wrong, cases } }

test "a rate is printed with one decimal, halves rounded up, and no commas" {
  expect rate(0, 0).label() == "-"
  expect rate(0, 1).label() == "0/1 (0.0%)"
  expect rate(1, 16).label() == "1/16 (6.3%)"
  expect rate(1, 3).label() == "1/3 (33.3%)"
  expect rate(1, 2000).label() == "1/2000 (0.1%)"
  expect rate(1, 2001).label() == "1/2001 (0.0%)"
  expect rate(2_000_000, 2_000_000).label() == "2000000/2000000 (100.0%)"
}

const no_floor = Percent { tenths: 0 }

test "a gap that's exactly at either limit is clear" {
  expect rate(2, 2).is_clearly_above(rate(0, 2), no_floor)
  expect not rate(2, 2).is_clearly_above(rate(0, 1), no_floor)
  expect rate(4, 10).is_clearly_above(rate(0, 10), Percent { tenths: 400 })
  expect not rate(4, 10).is_clearly_above(rate(0, 10), Percent { tenths: 401 })
}

test "a rate isn't clearly above itself, even if chance plays no part" {
  same = rate(each(0, 5, 10), 10)
  expect not same.is_clearly_above(same, no_floor)
}

// These limits were worked out apart from the program, in exact fractions.
test "one case decides whether a rate is clearly above another, among millions or billions" {
  expect rate(1_431_218, 5_000_000).is_clearly_above(rate(2_000_000, 7_000_000), no_floor)
  expect not rate(1_431_217, 5_000_000).is_clearly_above(rate(2_000_000, 7_000_000), no_floor)
  expect rate(3_000_178_888, 9_000_000_000)
    .is_clearly_above(rate(1_000_000_000, 3_000_000_000), no_floor)
  expect not rate(3_000_178_887, 9_000_000_000)
    .is_clearly_above(rate(1_000_000_000, 3_000_000_000), no_floor)
}

// A plain model, which follows the formula as the README gives it.
data Fraction { top: i128, bottom: i128 }

fn Fraction.plus(self, other: Fraction) -> Fraction {
  Fraction { top: @top * other.bottom + other.top * @bottom, bottom: @bottom * other.bottom }
}

fn Fraction.minus(self, other: Fraction) -> Fraction {
  @plus(Fraction { ..other, top: -other.top })
}

fn Fraction.times(self, other: Fraction) -> Fraction {
  Fraction { top: @top * other.top, bottom: @bottom * other.bottom }
}

fn over(top: Int, bottom: Int) -> Fraction { Fraction { top, bottom } }

fn model(p: Fraction, m: Int, q: Fraction, n: Int, floor: Percent) -> Bool {
  gap = p.minus(q)
  r = p.times(over(m, 1)).plus(q.times(over(n, 1))).times(over(1, m + n))
  chance = over(4, 1).times(r).times(over(1, 1).minus(r)).times(over(1, m).plus(over(1, n)))
  gap.top > 0
    and gap.minus(over(floor.tenths, 1000)).top >= 0
    and gap.times(gap).minus(chance).top >= 0
}

test "clearly above agrees with the formula in fractions" {
  (m, n) = (each(1, 10, 25, 60), each(2, 10, 40))
  floor = Percent { tenths: each(0, 20, 400, 1000) }
  for a in 0..=m {
    for b in 0..=n {
      expect rate(a, m).is_clearly_above(rate(b, n), floor)
        == model(over(a, m), m, over(b, n), n, floor)
    }
  }
}
