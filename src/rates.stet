// How often something goes wrong. Rates stay exact fractions, and are only rounded to be printed.
import big { Integer }
import decimal

pub type Tenths = Int where 0 <= it <= 1000
pub data Percent { tenths: Tenths }

pub const default_floor = Percent { tenths: 20 }

pub Percent is Shown {
  fn text(self) -> Text { decimal.text(@tenths, 1) }
}

pub Percent is FromText {
  misfit = "must be from 0 to 100, with at most one decimal"

  fn read(text: Str) -> Percent? {
    Percent { tenths: try Tenths.of(try decimal.read_entered(text, 1)) }
  }
}

pub data Rate { wrong: Size, cases: Size } where wrong <= cases

pub fn Rate.label(self) -> Text {
  if @cases == 0 { return "-" }
  tenths = @wrong.mul_div(1000, @cases, :half_up) else panic("a rate is at most 100%")
  "{@wrong}/{@cases} ({decimal.text(tenths, 1)}%)"
}

pub fn Rate.reaches(self, floor: Percent) -> Bool {
  i128(@wrong) * 1000 >= i128(@cases) * floor.tenths
}

// Whether p = a/m is clearly above q = b/n, with a floor in tenths of a percentage point.
pub spec fn clearly_above(a: Int, m: Int, b: Int, n: Int, floor: Int) -> Bool {
  gap = a * n - b * m  // This is (p - q)mn.
  gap > 0 and 1000 * gap >= floor * (m * n) and beyond_chance(gap, a + b, m + n, m * n)
}

// This is (p - q)² >= 4r(1 - r)(1/m + 1/n), with r = wrong/cases, and its fractions multiplied out.
spec fn beyond_chance(gap: Int, wrong: Int, cases: Int, scale: Int) -> Bool {
  gap * gap * cases >= scale * wrong * (cases - wrong) * 4
}

pub fn Rate.is_clearly_above(self, other: Rate, floor: Percent) -> Bool {
  claim result == clearly_above(@wrong, @cases, other.wrong, other.cases, floor.tenths)

  // Five counts are multiplied together, which can outgrow even an i128.
  gap = product(@wrong, other.cases).sub(product(other.wrong, @cases))
  scale = product(@cases, other.cases)
  (wrong, cases) = (@wrong + other.wrong, @cases + other.cases)
  chance = scale.mul_int(wrong).mul_int(cases - wrong).mul_int(4)
  gap.sign() > 0
    and gap.mul_int(1000).compare(scale.mul_int(floor.tenths)) >= 0
    and gap.mul(gap).mul_int(cases).compare(chance) >= 0
}

fn product(a: Int, b: Int) -> Integer { Integer.from_int(a).mul_int(b) }
