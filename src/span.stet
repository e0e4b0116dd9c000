// Every piece of a schedule moves between two levels. A Span finds the entry that lies a given
// fraction of the way from the lower level to the higher one.
import big { Nat }
import ./bounds
import ./exact { Ratio, ratio }
import ./fraction { Fraction, quotient }

// The entry at `weight` is the floor of (base + rise * weight) / denominator. Both `base` and
// `rise` are already multiplied by two to the number of fraction bits.
pub type Span { base: Nat, rise: Nat, denominator: Nat }
  claim @denominator.value() > 0

pub spec fn between(low: Ratio, high: Ratio, weight: Ratio) -> Ratio {
  low.plus(high.minus(low).times(weight))
}

pub spec fn Span.value_at(self, weight: Ratio) -> Ratio {
  ratio(
    @base.value() * weight.denominator + @rise.value() * weight.numerator,
    @denominator.value() * weight.denominator,
  )
}

pub spec fn Span.floor_at(self, weight: Ratio) -> Int { @value_at(weight).shifted_floor(0) }

pub spec fn Span.joins(self, low: Ratio, high: Ratio, bits: Int) -> Bool {
  @base.value() == low.numerator * high.denominator * big.power(2, bits)
    and @rise.value() == high.minus(low).numerator * big.power(2, bits)
    and @denominator.value() == low.denominator * high.denominator
}

pub fn Span.new(low: Fraction, high: Fraction, fraction_bits: Size) -> Span {
  proved require low.value().is_at_most(high.value())
  claim result.joins(low.value(), high.value(), fraction_bits)

  base = low.numerator.mul(high.denominator)
  top = high.numerator.mul(low.denominator)
  rise = top.checked_sub(base) else panic("the levels are proved to be in order")
  Span {
    base: base.shl(fraction_bits),
    rise: rise.shl(fraction_bits),
    denominator: low.denominator.mul(high.denominator),
  }
}

pub fn Span.at(self, weight: Fraction) -> Nat {
  claim result.value() == @floor_at(weight.value())

  numerator = @base.mul(weight.denominator).add(@rise.mul(weight.numerator))
  quotient(numerator, @denominator.mul(weight.denominator))
}

// The entry at a weight of `factor` to the power `exponent`.
pub fn Span.at_power(self, factor: Fraction, exponent: Size) -> Nat {
  claim result.value() == @floor_at(factor.value().to_the(exponent))

  // If both bounds on the weight give one entry, the weight gives it too. If they don't, tighten
  // them, until it's about as cheap to work out the whole power.
  var precision: Size = bounds.first_precision
  while bounds.are_cheaper_than_power(factor, exponent, precision) {
    weight = bounds.of_power(factor, exponent, precision)
    one = Nat.from_u64(1).shl(precision)
    low = Fraction(weight.low, one)
    high = Fraction(weight.high, one)

    // The exact entry is no lower than the one at `low`,
    proof floor_rises_with_weight(self, low.value(), factor.value().to_the(exponent))

    // and no higher than the one at `high`.
    proof floor_rises_with_weight(self, factor.value().to_the(exponent), high.value())
    entry = @at(low)
    if entry == @at(high) { return entry }
    precision *= 2
  }

  @at(Fraction(factor.numerator.pow(exponent), factor.denominator.pow(exponent)))
}

// Whether the value at that weight, before it's rounded down to an entry, is above the limit.
pub fn Span.exceeds_at_power(self, factor: Fraction, exponent: Size, limit: Fraction) -> Bool {
  claim result == not @value_at(factor.value().to_the(exponent)).is_at_most(limit.value())

  // Solve for the weight at which the value would equal the limit.
  gap = limit.numerator.mul(@denominator).checked_sub(@base.mul(limit.denominator)) else return true
  if @rise.is_zero() { return false }
  bounds.power_exceeds(factor, exponent, Fraction(gap, @rise.mul(limit.denominator)))
}

proof fn floor_rises_with_weight(span: Span, lower: Ratio, higher: Ratio) {
  require lower.denominator > 0, higher.denominator > 0, lower.is_at_most(higher)

  claim span.floor_at(lower) <= span.floor_at(higher)

  exact.floor_keeps_order(span.value_at(lower), span.value_at(higher), 0)
}

pub proof fn floor_is_exact(span: Span, low: Ratio, high: Ratio, bits: Int, weight: Ratio) {
  require span.joins(low, high, bits)
  require low.denominator > 0, high.denominator > 0, weight.denominator > 0

  claim span.floor_at(weight) == between(low, high, weight).shifted_floor(bits)

  numerator = span.base.value() * weight.denominator + span.rise.value() * weight.numerator
  denominator = span.denominator.value() * weight.denominator
  value = between(low, high, weight)
  prove value.numerator * big.power(2, bits) == low.denominator * numerator
  prove value.denominator == low.denominator * denominator
  exact.common_factor_cancels(low.denominator, numerator, denominator)
}

pub proof fn comparison_is_exact(
  span: Span,
  low: Ratio,
  high: Ratio,
  bits: Int,
  weight: Ratio,
  level: Ratio,
) {
  require span.joins(low, high, bits)
  require low.denominator > 0, high.denominator > 0, weight.denominator > 0

  spec one = big.power(2, bits)  // This stands for 1 in fixed point.

  claim span.value_at(weight).is_at_most(ratio(level.numerator * one, level.denominator))
    == between(low, high, weight).is_at_most(level)

  shifted = span.value_at(weight)
  value = between(low, high, weight)
  prove value.numerator * one == low.denominator * shifted.numerator
  prove value.denominator == low.denominator * shifted.denominator
  exact.common_factor_keeps_order(
    low.denominator,
    shifted.numerator * level.denominator,
    level.numerator * one * shifted.denominator,
  )
}

pub proof fn value_rises_with_weight(low: Ratio, high: Ratio, lower: Ratio, higher: Ratio) {
  require low.denominator > 0, high.denominator > 0, low.is_at_most(high)
  require lower.numerator >= 0, lower.denominator > 0, higher.denominator > 0
  require lower.is_at_most(higher)

  claim between(low, high, lower).is_at_most(between(low, high, higher))

  rise = high.minus(low)
  exact.product_keeps_order(rise, rise, lower, higher)
  exact.sum_keeps_order(low, rise.times(lower), rise.times(higher))
}
