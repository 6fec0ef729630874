type Top = Int where -1000 <= it <= 1000
type Bottom = Int where 1 <= it <= 1000

// Writes a ratio in lowest terms, using only Ints.
fn lowest_terms(top: Int, bottom: Int) -> Text {
  common = top.abs().gcd(bottom)
  if common == bottom { "{top / common}" } else { "{top / common}/{bottom / common}" }
}

test "arithmetic agrees with the school rules, in lowest terms" (
  a: Top,
  b: Bottom,
  c: Top,
  d: Bottom,
) {
  left = Fraction(a, b)
  right = Fraction(c, d)
  expect "{left}" == lowest_terms(a, b)
  expect "{left.plus(right)}" == lowest_terms(a * d + c * b, b * d)
  expect "{left.minus(right)}" == lowest_terms(a * d - c * b, b * d)
  expect "{left.times(right)}" == lowest_terms(a * c, b * d)
  expect left.is_less_than(right) == (a * d < c * b)
  expect (left == right) == (a * d == c * b)
  if c > 0 {
    expect "{left.divided_by(right)}" == lowest_terms(a * d, b * c)
  }
}

test "a sum may outgrow 128 bits" {
  var total = Fraction.whole(0)
  for n in 1..=100 { total = total.plus(Fraction(1, n)) }
  expect "{total}"
    == "14466636279520351160221518043104131447711/2788815009188499086581352357412492142272"

  for n in 1..=100 { total = total.minus(Fraction(1, n)) }
  expect total == Fraction.whole(0)
}

test "an approximation has two places" {
  expect Fraction.whole(0).approximate() == "0.00"
  expect Fraction(1, 15).approximate() == "0.07"
  expect Fraction(2999, 300).approximate() == "10.00"
}
