type Top = Int where -1000 <= it <= 1000
type Bottom = Int where 1 <= it <= 1000

// Writes a ratio in lowest terms, using only Ints.
fn lowest_terms(top: Int, bottom: Int) -> Text {
  common = top.abs().gcd(bottom)
  if common == bottom { "{top / common}" } else { "{top / common}/{bottom / common}" }
}

test "arithmetic agrees with the school rules, in lowest terms" (
  a: Top,
  b: Bottom,
  c: Top,
  d: Bottom,
) {
  left = Fraction(a, b)
  right = Fraction(c, d)
  expect "{left}" == lowest_terms(a, b)
  expect "{left.plus(right)}" == lowest_terms(a * d + c * b, b * d)
  expect "{left.minus(right)}" == lowest_terms(a * d - c * b, b * d)
  expect "{left.times(right)}" == lowest_terms(a * c, b * d)
  expect left.is_less_than(right) == (a * d < c * b)
  expect left.equals(right) == (a * d == c * b)
  expect (left == right) == (a * d == c * b)
  if c > 0 {
    expect "{left.divided_by(right)}" == lowest_terms(a * d, b * c)
  }
}

test "a sum may outgrow 128 bits" {
  var total = Fraction.whole(0)
  for n in 1..=100 { total = total.plus(Fraction(1, n)) }
  expect "{total}"
    == "14466636279520351160221518043104131447711/2788815009188499086581352357412492142272"

  for n in 1..=100 { total = total.minus(Fraction(1, n)) }
  expect total == Fraction.whole(0)
}

test "adding by halves gives the same terms as adding one by one" (ratios: List<(Top, Bottom)>) {
  terms = ratios.map(((top, bottom)) => Fraction(top, bottom))
  var total = Fraction.whole(0)
  for term in terms { total = total.plus(term) }
  expect Fraction.sum(terms) == total
}

test "an approximation has two places" {
  expect Fraction.whole(0).approximate() == "0.00"
  expect Fraction(1, 15).approximate() == "0.07"
  expect Fraction(2999, 300).approximate() == "10.00"
}

test "equal values are equal in any terms" {
  two_quarters = Fraction { numerator: Integer.from_int(2), denominator: Integer.from_int(4) }
  expect two_quarters.equals(Fraction(1, 2))
  expect not two_quarters.equals(Fraction(2, 3))
}

// Euclid's own method, which doesn't use the library's gcd.
fn is_in_lowest_terms(fraction: Fraction) -> Bool {
  var a = fraction.numerator.abs(), b = fraction.denominator
  while a.div_rem_truncated(b) is some(division) { (a, b) = (b, division.remainder) }
  a.to_int() == 1
}

type LongBottom = Int where it > 0

test "long fractions stay in lowest terms" (terms: [(Int, LongBottom); 4]) {
  var sum = Fraction.whole(0), product = Fraction.whole(1)
  for (top, bottom) in terms {
    sum = sum.plus(Fraction(top, bottom))
    product = product.times(Fraction(top, bottom))
  }

  for each in [sum, product, sum.minus(product), sum.plus(product).minus(sum)] {
    expect is_in_lowest_terms(each)
  }
}
