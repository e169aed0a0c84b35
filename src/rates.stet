// How often something goes wrong. Rates stay exact fractions, and are only rounded to be printed.
import decimal

pub data Rate { wrong: Size, cases: Size } where wrong <= cases

pub fn Rate.label(self) -> Text {
  if @cases == 0 { return "-" }
  tenths = @wrong.mul_div(1000, @cases, :half_up) else panic("a rate is at most 100%")
  "{@wrong}/{@cases} ({decimal.text(tenths, 1)}%)"
}
