test "a threshold is a fraction, a decimal or a percentage" {
  expect Threshold.read(each("3/5", "6/10", "0.6", ".60", "60%", "60.0%")) == usual
  expect Threshold.read(each("1", "100%", "7/7"))?.least == Fraction.whole(1)
}

test "it has to be above 0 and at most 1" {
  for text in [
    "0", "0%", "0/3", "1.01", "60", "4/3", "1/0", "-0.5", "", ".", "%", "1/2/3", "0.1.2",
  ] {
    expect Threshold.read(text) is none
  }
}

test "the last digit counts" {
  below = Threshold.read("0.{"6".repeat(40)}") else panic("it's in range")
  above = Threshold.read("0.{"6".repeat(39)}7") else panic("it's in range")
  expect below.is_met_by(Fraction(2, 3))
  expect not above.is_met_by(Fraction(2, 3))
  expect usual.is_met_by(Fraction(3, 5))
}

type Term = Int where 0 <= it <= 12

test "a ratio is accepted just when it's in range, and keeps its value" (top: Term, bottom: Term) {
  expected: Fraction? = if 0 < top <= bottom { Fraction(top, bottom) } else { none }
  expect Threshold.read("{top}/{bottom}")?.least == expected
}
