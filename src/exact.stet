// Rational arithmetic for claims. It has no limit on size, and none of it is built.
import big

// This isn't reduced to lowest terms, so compare two with `is_same_number` or `is_at_most`.
pub spec data Ratio { numerator: Int, denominator: Int }

pub spec fn ratio(numerator: Int, denominator: Int) -> Ratio { Ratio { numerator, denominator } }
pub spec fn whole(number: Int) -> Ratio { ratio(number, 1) }

pub spec fn Ratio.plus(self, other: Ratio) -> Ratio {
  ratio(
    @numerator * other.denominator + other.numerator * @denominator,
    @denominator * other.denominator,
  )
}

pub spec fn Ratio.minus(self, other: Ratio) -> Ratio {
  @plus(ratio(-other.numerator, other.denominator))
}

pub spec fn Ratio.times(self, other: Ratio) -> Ratio {
  ratio(@numerator * other.numerator, @denominator * other.denominator)
}

pub spec fn Ratio.over(self, other: Ratio) -> Ratio {
  ratio(@numerator * other.denominator, @denominator * other.numerator)
}

pub spec fn Ratio.to_the(self, exponent: Int) -> Ratio {
  ratio(big.power(@numerator, exponent), big.power(@denominator, exponent))
}

pub spec fn Ratio.times_ten_to_the(self, exponent: Int) -> Ratio {
  if exponent >= 0 {
    @times(whole(big.power(10, exponent)))
  } else {
    @over(whole(big.power(10, -exponent)))
  }
}

pub spec fn Ratio.is_same_number(self, other: Ratio) -> Bool {
  @denominator > 0
    and other.denominator > 0
    and @numerator * other.denominator == other.numerator * @denominator
}

// Both denominators have to be positive.
pub spec fn Ratio.is_at_most(self, other: Ratio) -> Bool {
  @numerator * other.denominator <= other.numerator * @denominator
}

// The floor of this number times 2^bits.
pub spec fn Ratio.shifted_floor(self, bits: Int) -> Int {
  if @denominator <= 0 { return 0 }
  (@numerator * big.power(2, bits)).floor_div(@denominator)
}

// An entry stands for entry / 2^bits. The shifted floor is the one entry that doesn't exceed the
// number, while the next entry does.
pub proof fn shifted_floor_is_the_floor(number: Ratio, bits: Int) {
  require number.denominator > 0

  claim ratio(number.shifted_floor(bits), big.power(2, bits)).is_at_most(number)
  claim not ratio(number.shifted_floor(bits) + 1, big.power(2, bits)).is_at_most(number)
}

pub proof fn common_factor_cancels(factor: Int, numerator: Int, denominator: Int) {
  require factor > 0, denominator > 0

  claim (factor * numerator).floor_div(factor * denominator) == numerator.floor_div(denominator)
}

pub proof fn common_factor_keeps_order(factor: Int, a: Int, b: Int) {
  require factor > 0

  claim (factor * a <= factor * b) == (a <= b)
}

pub proof fn floor_keeps_order(lower: Ratio, higher: Ratio, bits: Int) {
  require lower.denominator > 0, higher.denominator > 0, lower.is_at_most(higher)

  claim lower.shifted_floor(bits) <= higher.shifted_floor(bits)

  shifted_floor_is_the_floor(higher, bits)
  one = big.power(2, bits)  // This stands for 1 in fixed point.
  floor = lower.shifted_floor(bits)
  prove floor * lower.denominator * higher.denominator <= lower.numerator * one * higher.denominator

  // That's at most the same multiple of `higher`, since the two are in order.
  prove lower.numerator * higher.denominator * one <= higher.numerator * lower.denominator * one
}

pub proof fn order_is_transitive(a: Ratio, b: Ratio, c: Ratio) {
  require a.denominator > 0, b.denominator > 0, c.denominator > 0, a.is_at_most(b), b.is_at_most(c)

  claim a.is_at_most(c)
}

pub proof fn sum_keeps_order(a: Ratio, lower: Ratio, higher: Ratio) {
  require a.denominator > 0, lower.is_at_most(higher)

  claim a.plus(lower).is_at_most(a.plus(higher))
}

pub proof fn product_keeps_order(a: Ratio, above_a: Ratio, b: Ratio, above_b: Ratio) {
  require a.numerator >= 0, above_a.denominator > 0, a.is_at_most(above_a)
  require b.numerator >= 0, above_b.denominator > 0, b.is_at_most(above_b)

  claim a.times(b).is_at_most(above_a.times(above_b))
}

pub proof fn exponents_add(base: Ratio, m: Int, n: Int) {
  require m >= 0, n >= 0

  claim base.to_the(m + n) == base.to_the(m).times(base.to_the(n))

  big.exponents_add(base.numerator, m, n)
  big.exponents_add(base.denominator, m, n)
}

pub proof fn another_bit_doubles_the_floor(number: Ratio, bits: Int) {
  require number.denominator > 0, bits >= 0

  claim 2 * number.shifted_floor(bits)
    <= number.shifted_floor(bits + 1)
    <= 2 * number.shifted_floor(bits) + 1

  shifted_floor_is_the_floor(number, bits)
  shifted_floor_is_the_floor(number, bits + 1)
  prove big.power(2, bits + 1) == 2 * big.power(2, bits)
}

pub proof fn power_keeps_order(lower: Ratio, higher: Ratio, exponent: Int) {
  require lower.numerator >= 0, lower.denominator > 0, higher.denominator > 0
  require lower.is_at_most(higher)

  claim lower.to_the(exponent).is_at_most(higher.to_the(exponent))

  if exponent > 0 {
    power_keeps_order(lower, higher, exponent - 1)
    product_keeps_order(lower, higher, lower.to_the(exponent - 1), higher.to_the(exponent - 1))
  }
}

pub proof fn powers_fall(base: Ratio, fewer: Int, more: Int) {
  require 0 <= base.numerator <= base.denominator, base.denominator > 0, 0 <= fewer <= more

  claim base.to_the(more).is_at_most(base.to_the(fewer))

  // The extra factors come to at most 1.
  extra = base.to_the(more - fewer)
  power_keeps_order(base, whole(1), more - fewer)
  exponents_add(base, fewer, more - fewer)
  product_keeps_order(base.to_the(fewer), base.to_the(fewer), extra, whole(1))
}
