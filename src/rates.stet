// How often something goes wrong. Rates stay exact fractions, and are only rounded to be printed.
import decimal

pub type Tenths = Int where 0 <= it <= 1000
pub data Percent { tenths: Tenths }

pub const default_floor = Percent { tenths: 20 }

pub Percent is Shown {
  fn text(self) -> Text { decimal.text(@tenths, 1) }
}

pub Percent is FromText {
  misfit = "must be from 0 to 100, with at most one decimal"

  fn read(text: Str) -> Percent? {
    Percent { tenths: try Tenths.of(try decimal.read_entered(text, 1)) }
  }
}

pub data Rate { wrong: Size, cases: Size } where wrong <= cases

pub fn Rate.label(self) -> Text {
  if @cases == 0 { return "-" }
  tenths = @wrong.mul_div(1000, @cases, :half_up) else panic("a rate is at most 100%")
  "{@wrong}/{@cases} ({decimal.text(tenths, 1)}%)"
}

pub fn Rate.reaches(self, floor: Percent) -> Bool {
  i128(@wrong) * 1000 >= i128(@cases) * floor.tenths
}
