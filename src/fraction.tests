import ./helpers { periods }

test "fractions are compared exactly, even where a float can't tell them apart" {
  large = Int.max_value()
  smaller = Fraction { numerator: large - 2, denominator: large - 1 }
  larger = Fraction { numerator: large - 1, denominator: large }
  expect smaller.is_below(larger) and not larger.is_at_most(smaller)
  expect larger.is_at_most(larger) and not larger.is_below(larger)
}

test "a range is positive and in order" {
  five = Fraction { numerator: 5 }
  expect Periods.from_ends(Fraction { numerator: 0 }, five) is none
  expect Periods.from_ends(Fraction { numerator: 6 }, five) is none
  expect Periods.from_ends(five, five) is not none
}

test "a limit moves one end to an exact fraction" {
  expect periods(10, 20).limited(3, 50)?.longest == Fraction { numerator: 50, denominator: 3 }
  expect periods(10, 20).limited(-3, -50)?.shortest == Fraction { numerator: 50, denominator: 3 }
  expect periods(10, 20).limited(3, 60) == periods(10, 20)
  expect periods(10, 20).limited(0, 0) == periods(10, 20)
}

test "a limit may leave a single period, or none" {
  expect periods(10, 20).limited(3, 30) is not none
  expect periods(10, 20).limited(3, 29) is none
  expect periods(10, 20).limited(-3, -60) is not none
  expect periods(10, 20).limited(-3, -61) is none
  expect periods(10, 20).limited(0, -1) is none
}

test "intervals are joined only if they meet" {
  expect periods(1, 3).joined(periods(3, 5)) == periods(1, 5)
  expect periods(2, 3).joined(periods(1, 5)) == periods(1, 5)
  expect periods(1, 3).joined(periods(4, 5)) is none
  expect periods(4, 5).joined(periods(1, 3)) is none
}
