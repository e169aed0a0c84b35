// How often something goes wrong. Rates stay exact fractions, and are only rounded to be printed.
import big { Integer }
import decimal

pub type Tenths = Int where 0 <= it <= 1000
pub data Percent { tenths: Tenths }

pub const default_floor = Percent { tenths: 20 }

pub Percent is Shown {
  fn text(self) -> Text { decimal.text(@tenths, 1) }
}

pub Percent is FromText {
  misfit = "must be from 0 to 100, with at most one decimal"

  fn read(text: Str) -> Percent? {
    Percent { tenths: try Tenths.of(try decimal.read_entered(text, 1)) }
  }
}

pub data Rate { wrong: Size, cases: Size } where wrong <= cases

pub fn Rate.label(self) -> Text {
  if @cases == 0 { return "-" }
  tenths = @wrong.mul_div(1000, @cases, :half_up) else panic("a rate is at most 100%")
  "{@wrong}/{@cases} ({decimal.text(tenths, 1)}%)"
}

pub fn Rate.reaches(self, floor: Percent) -> Bool {
  i128(@wrong) * 1000 >= i128(@cases) * floor.tenths
}

// Whether p = a/m is clearly above q = b/n, with a floor in tenths of a percentage point.
pub spec fn clearly_above(a: Int, m: Int, b: Int, n: Int, floor: Int) -> Bool {
  gap = a * n - b * m  // This is (p - q)mn.
  gap > 0 and 1000 * gap >= floor * (m * n) and beyond_chance(gap, a + b, m + n, m * n)
}

// This is (p - q)² >= 4r(1 - r)(1/m + 1/n), with r = wrong/cases, and its fractions multiplied out.
spec fn beyond_chance(gap: Int, wrong: Int, cases: Int, scale: Int) -> Bool {
  gap * gap * cases >= scale * wrong * (cases - wrong) * 4
}

pub fn Rate.is_clearly_above(self, other: Rate, floor: Percent) -> Bool {
  claim result == clearly_above(@wrong, @cases, other.wrong, other.cases, floor.tenths)

  // Five counts are multiplied together, which can outgrow even an i128.
  gap = product(@wrong, other.cases).sub(product(other.wrong, @cases))
  scale = product(@cases, other.cases)
  gap.compare(Integer.from_int(0)) > 0
    and gap.mul_int(1000).compare(scale.mul_int(floor.tenths)) >= 0
    and is_beyond_chance(gap, @wrong + other.wrong, @cases + other.cases, scale)
}

fn is_beyond_chance(gap: Integer, wrong: Int, cases: Int, scale: Integer) -> Bool {
  claim result == beyond_chance(gap.value(), wrong, cases, scale.value())

  chance = scale.mul_int(wrong).mul_int(cases - wrong).mul_int(4)
  gap.mul(gap).mul_int(cases).compare(chance) >= 0
}

fn product(a: Int, b: Int) -> Integer { Integer.from_int(a).mul_int(b) }

// A rate that's clearly above another stays so if it rises, or the other falls.
pub proof fn stays_above(a: Int, more: Int, m: Int, b: Int, fewer: Int, n: Int, floor: Int) {
  require 0 <= a <= more <= m, 0 <= fewer <= b <= n, clearly_above(a, m, b, n, floor)
  claim clearly_above(more, m, fewer, n, floor)

  first_may_rise(a, more, m, b, n, floor)

  // A fall in the second rate is a rise in its share of cases that went well.
  first_may_rise(n - b, n - fewer, n, m - more, m, floor)
}

proof fn first_may_rise(a: Int, more: Int, m: Int, b: Int, n: Int, floor: Int) {
  require 0 <= a <= more <= m, 0 <= b <= n, clearly_above(a, m, b, n, floor)
  claim clearly_above(more, m, b, n, floor)

  (gap, wider) = (a * n - b * m, more * n - b * m)
  outgrows_chance(gap, wider, a + b, more + b, m + n, m * n)
}

// The allowance for chance grows no faster than the count of wrong cases, and the gap no slower.
proof fn outgrows_chance(gap: Int, wider: Int, wrong: Int, more: Int, cases: Int, scale: Int) {
  require 0 < gap <= wider, 0 < wrong <= more <= cases, scale >= 0, gap * more <= wider * wrong
  require beyond_chance(gap, wrong, cases, scale)
  claim beyond_chance(wider, more, cases, scale)
}
