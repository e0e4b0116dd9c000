fn from_zero_to(high: Fraction, fraction_bits: Size) -> Span {
  Span(Fraction.of(0, 1), high, fraction_bits)
}

test "a power's entry is the one that the whole power gives" (
  above: u16,
  gap: u8,
  exponent: u8,
  high: u64,
) {
  factor = Fraction.of(u64(above) << 40, (u64(above) << 40) + (u64(gap) << 30) + 1)
  power = Fraction(factor.numerator.pow(exponent), factor.denominator.pow(exponent))
  span = from_zero_to(Fraction.of(high, 3), 64)
  expect span.at_power(factor, exponent) == span.at(power)
}

// No bounds can settle the first of these, and only very tight ones could settle the second.
test "a huge power that lands on an entry, or just below it, has the right floor" {
  third = Fraction.of(1, 3)
  power = Nat.from_u64(3).pow(5000)
  expect from_zero_to(Fraction(power, Nat.from_u64(1)), 4).at_power(third, 5000) == Nat.from_u64(16)
  almost = Fraction(power.mul(power), power.add(Nat.from_u64(1)))
  expect from_zero_to(almost, 4).at_power(third, 5000) == Nat.from_u64(15)
}

test "the largest exponent needs no huge numbers" {
  span = from_zero_to(Fraction.of(1, 1), 16)
  exponent = Size.max_items()
  expect span.at_power(Fraction.of(7, 7), exponent) == Nat.from_u64(65_536)
  expect span.at_power(Fraction.of(each(0, 6), 7), exponent).is_zero()

  // (1 - 1/n)^n is very nearly 1/e, and 65,536 / e is 24,109.3.
  expect span.at_power(Fraction.of(u64(exponent - 1), u64(exponent)), exponent)
    == Nat.from_u64(24_109)
}

test "a power is compared as the whole power would be, even with a limit right beside it" (
  above: u16,
  gap: u8,
  exponent: u8,
) {
  factor = Fraction.of(u64(above) << 40, (u64(above) << 40) + (u64(gap) << 30) + 1)
  span = from_zero_to(Fraction.of(1, 1), 0)
  (top, bottom) = (factor.numerator.pow(exponent), factor.denominator.pow(exponent))
  nudge = bottom.shr(each(20, 200, 20_000)).add(Nat.from_u64(1))
  expect not span.exceeds_at_power(factor, exponent, Fraction(top, bottom))
  expect not span.exceeds_at_power(factor, exponent, Fraction(top.add(nudge), bottom))
  expect span.exceeds_at_power(factor, exponent, Fraction(top, bottom.add(nudge)))
    == not top.is_zero()
}

test "the largest exponent is compared with either level, and needs no huge numbers" {
  (low, high) = (Fraction.of(1, 3), Fraction.of(2, 3))
  span = Span(low, high, 0)
  exponent = Size.max_items()
  expect span.exceeds_at_power(Fraction.of(6, 7), exponent, low)
  expect not span.exceeds_at_power(Fraction.of(0, 7), exponent, low)
  expect not span.exceeds_at_power(Fraction.of(each(6, 7), 7), exponent, high)
  expect not Span(low, low, 0).exceeds_at_power(Fraction.of(6, 7), exponent, low)
}
