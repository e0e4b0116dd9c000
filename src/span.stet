// Every piece of a schedule moves between two levels. A Span finds the entry that lies a given
// fraction of the way from the lower level to the higher one.
import big { Nat }
import ./exact { Ratio, ratio }
import ./fraction { Fraction, quotient }

// The entry at `weight` is the floor of (base + rise * weight) / denominator. Both `base` and
// `rise` are already scaled by two to the number of fraction bits.
pub type Span { base: Nat, rise: Nat, denominator: Nat }
  claim @denominator.value() > 0

pub spec fn between(low: Ratio, high: Ratio, weight: Ratio) -> Ratio {
  low.plus(high.minus(low).times(weight))
}

pub spec fn Span.floor_at(self, weight: Ratio) -> Int {
  ratio(
    @base.value() * weight.denominator + @rise.value() * weight.numerator,
    @denominator.value() * weight.denominator,
  ).scaled_floor(0)
}

pub spec fn Span.joins(self, low: Ratio, high: Ratio, bits: Int) -> Bool {
  @base.value() == low.numerator * high.denominator * big.power(2, bits)
    and @rise.value() == high.minus(low).numerator * big.power(2, bits)
    and @denominator.value() == low.denominator * high.denominator
}

pub fn Span.new(low: Fraction, high: Fraction, fraction_bits: Size) -> Span {
  proved require low.value().is_at_most(high.value())
  claim result.joins(low.value(), high.value(), fraction_bits)

  base = low.numerator.mul(high.denominator)
  top = high.numerator.mul(low.denominator)
  rise = top.checked_sub(base) else panic("the levels are proved to be in order")
  Span {
    base: base.shl(fraction_bits),
    rise: rise.shl(fraction_bits),
    denominator: low.denominator.mul(high.denominator),
  }
}

pub fn Span.at(self, weight: Fraction) -> Nat {
  claim result.value() == @floor_at(weight.value())

  numerator = @base.mul(weight.denominator).add(@rise.mul(weight.numerator))
  quotient(numerator, @denominator.mul(weight.denominator))
}

// The entry at a weight of `factor` to the power `exponent`.
pub fn Span.at_power(self, factor: Fraction, exponent: Size) -> Nat {
  claim result.value() == @floor_at(factor.value().to_the(exponent))

  @at(Fraction(factor.numerator.pow(exponent), factor.denominator.pow(exponent)))
}

pub proof fn floor_is_exact(span: Span, low: Ratio, high: Ratio, bits: Int, weight: Ratio) {
  require span.joins(low, high, bits)
  require low.denominator > 0, high.denominator > 0, weight.denominator > 0

  claim span.floor_at(weight) == between(low, high, weight).scaled_floor(bits)

  numerator = span.base.value() * weight.denominator + span.rise.value() * weight.numerator
  denominator = span.denominator.value() * weight.denominator
  value = between(low, high, weight)
  prove value.numerator * big.power(2, bits) == low.denominator * numerator
  prove value.denominator == low.denominator * denominator
  exact.common_factor_cancels(low.denominator, numerator, denominator)
}
