// The least score that counts as the same building, which is read without rounding.
import big { Integer, Nat }
import ./fraction { Fraction }

pub type Threshold { pub readonly least: Fraction }
  // It's above 0 and at most 1.
  claim 0 < @least.numerator.value() <= @least.denominator.value()

pub const usual = Threshold { least: Fraction(3, 5) }

pub fn Threshold.is_met_by(self, score: Fraction) -> Bool {
  claim result == not score.is_below(@least)

  not score.is_less_than(@least)
}

pub Threshold is Shown, FromText {
  misfit = "must be above 0 and at most 1, as in 3/5, 0.6 or 60%"

  fn text(self) -> Text { "{@least}" }

  fn read(text: Str) -> Threshold? {
    least = try parse_share(text)
    if not least.is_positive() or Fraction.whole(1).is_less_than(least) { return none }
    Threshold { least }
  }
}

fn parse_share(text: Str) -> Fraction? {
  if text.strip_suffix("%") is some(percent) {
    return (try parse_decimal(percent)).times(Fraction(1, 100))
  }

  (top, some(bottom)) = text.cut('/') else return parse_decimal(text)
  divisor = try parse_decimal(bottom)
  if not divisor.is_positive() { return none }
  (try parse_decimal(top)).divided_by(divisor)
}

fn parse_decimal(text: Str) -> Fraction? {
  (whole, after_point) = text.cut('.')
  places = after_point else ""
  digits = try Nat.parse_decimal("{whole}{places}")
  Fraction.reduced(digits.to_integer(), Integer.from_int(10).pow(places.size))
}
