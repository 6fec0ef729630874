// Exact fractions of any size. Slanted walls cross between grid points, and a sum over several such
// crossings soon outgrows any fixed width.
import big { Integer }

// It's kept in lowest terms, to stay short. That isn't proved, since the library's gcd isn't, so
// compare values by `equals` and not by `==`.
pub type Fraction { pub readonly numerator: Integer, pub readonly denominator: Integer }
  claim @denominator.value() > 0

pub fn Fraction.whole(n: i128) -> Fraction {
  claim result.numerator.value() == n and result.denominator.value() == 1

  Fraction { numerator: Integer.from_i128(n), denominator: Integer.from_int(1) }
}

pub fn Fraction.new(numerator: i128, denominator: i128) -> Fraction {
  require denominator > 0
  claim result.equals_ratio(numerator, denominator)

  Fraction.reduced(Integer.from_i128(numerator), Integer.from_i128(denominator))
}

pub fn Fraction.reduced(numerator: Integer, denominator: Integer) -> Fraction {
  require denominator.sign() > 0
  claim result.equals_ratio(numerator.value(), denominator.value())

  common = common_factor(numerator, denominator)
  Fraction {
    numerator: divide_out(numerator, common),
    denominator: divide_out(denominator, common),
  }
}

pub spec fn Fraction.equals_ratio(self, numerator: Int, denominator: Int) -> Bool {
  @numerator.value() * denominator == numerator * @denominator.value()
}

// The true order of two fractions, which claims use.
pub spec fn Fraction.is_below(self, other: Fraction) -> Bool {
  opaque
  @numerator.value() * other.denominator.value() < other.numerator.value() * @denominator.value()
}

pub fn Fraction.is_less_than(self, other: Fraction) -> Bool {
  claim result == @is_below(other)

  @numerator.mul(other.denominator).compare(other.numerator.mul(@denominator)) < 0
}

pub fn Fraction.equals(self, other: Fraction) -> Bool {
  claim result == @equals_ratio(other.numerator.value(), other.denominator.value())

  @numerator.mul(other.denominator).compare(other.numerator.mul(@denominator)) == 0
}

pub fn Fraction.is_positive(self) -> Bool {
  claim result == (@numerator.value() > 0)

  @numerator.sign() > 0
}

// Only a factor that the denominators share can cancel (Knuth, TAOCP 4.5.1). Looking for no other
// keeps it cheap to add a short fraction to a long total.
pub fn Fraction.plus(self, other: Fraction) -> Fraction {
  claim result.equals_ratio(
    @numerator.value() * other.denominator.value() + other.numerator.value() * @denominator.value(),
    @denominator.value() * other.denominator.value(),
  )

  common = common_factor(@denominator, other.denominator)
  own_rest = divide_out(@denominator, common)
  other_rest = divide_out(other.denominator, common)
  sum = @numerator.mul(other_rest).add(other.numerator.mul(own_rest))
  cancelled = common_factor(sum, common)
  Fraction {
    numerator: divide_out(sum, cancelled),
    denominator: own_rest.mul(divide_out(other.denominator, cancelled)),
  }
}

// Each new denominator makes a total longer, so use this and not `plus` in a loop. Adding by halves
// leaves only a few additions that are long.
pub fn Fraction.sum(terms: [Fraction]) -> Fraction {
  claim result.equals_ratio(sum_numerator(terms), sum_denominator(terms))
  claim if terms.is_empty() { result.numerator.value() == 0 }

  if terms.is_empty() { return Fraction.whole(0) }
  if terms.size == 1 { return terms[0] }

  middle = terms.size / 2
  front = Fraction.sum(terms[..middle])
  back = Fraction.sum(terms[middle..])
  total = front.plus(back)
  proof sum_splits(terms, middle)
  proof sum_of_ratios(
    total,
    front,
    back,
    sum_numerator(terms[..middle]),
    sum_denominator(terms[..middle]),
    sum_numerator(terms[middle..]),
    sum_denominator(terms[middle..]),
  )
  total
}

// The sum by the school rule, with one term at a time and nothing cancelled.
pub spec fn sum_numerator(terms: [Fraction]) -> Int {
  last = terms.last() else return 0
  rest = terms[..terms.size - 1]
  sum_numerator(rest) * last.denominator.value() + last.numerator.value() * sum_denominator(rest)
}

pub spec fn sum_denominator(terms: [Fraction]) -> Int {
  last = terms.last() else return 1
  sum_denominator(terms[..terms.size - 1]) * last.denominator.value()
}

pub fn Fraction.minus(self, other: Fraction) -> Fraction {
  claim result.equals_ratio(
    @numerator.value() * other.denominator.value() - other.numerator.value() * @denominator.value(),
    @denominator.value() * other.denominator.value(),
  )

  @plus(Fraction { numerator: other.numerator.neg(), denominator: other.denominator })
}

pub fn Fraction.times(self, other: Fraction) -> Fraction {
  claim result.equals_ratio(
    @numerator.value() * other.numerator.value(),
    @denominator.value() * other.denominator.value(),
  )

  Fraction.reduced(@numerator.mul(other.numerator), @denominator.mul(other.denominator))
}

pub fn Fraction.divided_by(self, divisor: Fraction) -> Fraction {
  require divisor.is_positive()
  claim result.equals_ratio(
    @numerator.value() * divisor.denominator.value(),
    @denominator.value() * divisor.numerator.value(),
  )

  Fraction.reduced(@numerator.mul(divisor.denominator), @denominator.mul(divisor.numerator))
}

// Prints as 7/2, or as 3 if it's a whole number.
pub Fraction is Shown {
  fn text(self) -> Text {
    if @denominator.to_int() == 1 { "{@numerator}" } else { "{@numerator}/{@denominator}" }
  }
}

// Rounds to two decimal places, for people to read.
pub fn Fraction.approximate(self) -> Text {
  require not @numerator.negative

  hundredths = @numerator.mul_int(100).div_rounded(@denominator, :half_even)
    else panic("a denominator is never zero")
  digits = hundredths.decimal().pad_start(3, '0')
  "{digits[..digits.size - 2]}.{digits[digits.size - 2..]}"
}

fn common_factor(a: Integer, b: Integer) -> Integer { a.magnitude.gcd(b.magnitude).to_integer() }

fn divide_out(n: Integer, factor: Integer) -> Integer {
  claim factor.value() != 0 and result.value() * factor.value() == n.value()

  division = n.div_rem_truncated(factor) else panic("a common factor is never zero")
  if not division.remainder.is_zero() { panic("a common factor leaves no remainder") }
  division.quotient
}

// Whatever a third fraction is, it's above the lower of two or below the higher. A sort needs this.
pub proof fn order_has_no_gap(low: Fraction, high: Fraction, third: Fraction) {
  claim if low.is_below(high) { low.is_below(third) or third.is_below(high) }
}

// A fraction that equals one ratio equals any other that has the same value.
pub proof fn Fraction.rewrite_ratio(self, top: Int, bottom: Int, new_top: Int, new_bottom: Int) {
  require @equals_ratio(top, bottom), bottom > 0, top * new_bottom == new_top * bottom
  claim @equals_ratio(new_top, new_bottom)
}

proof fn sum_splits(terms: [Fraction], middle: Int) {
  require 0 <= middle <= terms.size
  claim sum_denominator(terms)
    == sum_denominator(terms[..middle]) * sum_denominator(terms[middle..])
  claim sum_numerator(terms)
    == sum_numerator(terms[..middle]) * sum_denominator(terms[middle..])
      + sum_numerator(terms[middle..]) * sum_denominator(terms[..middle])

  if middle < terms.size { sum_splits(terms[..terms.size - 1], middle) }
}

// If `left` is a/b and `right` is c/d, their sum can be written in those terms.
proof fn sum_of_ratios(
  total: Fraction,
  left: Fraction,
  right: Fraction,
  a: Int,
  b: Int,
  c: Int,
  d: Int,
) {
  require left.equals_ratio(a, b), right.equals_ratio(c, d)
  require total.equals_ratio(
    left.numerator.value() * right.denominator.value()
      + right.numerator.value() * left.denominator.value(),
    left.denominator.value() * right.denominator.value(),
  )
  claim total.equals_ratio(a * d + c * b, b * d)

  total.rewrite_ratio(
    left.numerator.value() * right.denominator.value()
      + right.numerator.value() * left.denominator.value(),
    left.denominator.value() * right.denominator.value(),
    a * d + c * b,
    b * d,
  )
}
