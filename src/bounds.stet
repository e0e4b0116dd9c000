// A power such as 0.99999^1000000 has millions of digits. This encloses it between two short
// numbers, which is nearly always enough to tell what its floor is, or which side of a limit it's
// on.
import big { Nat }
import ./exact { Ratio, ratio }
import ./fraction { Fraction }

// The numbers from low / 2^precision to high / 2^precision.
pub data Bounds { low: Nat, high: Nat }

// The precision to try first. Raising the bounds to a power loses about as many bits as the
// exponent has, so this nearly always leaves enough to settle an entry of up to 64 bits in one try.
pub const first_precision = 128

// Bounds take several multiplications at full precision for each bit of the exponent, while only
// the last few of a whole power's are long. So they pay if they're roughly this many times shorter.
const min_size_ratio = 16

// This only affects the speed, since either way gives the exact answer.
pub fn are_cheaper_than_power(base: Fraction, exponent: Size, precision: Size) -> Bool {
  power_bits = i128(exponent) * base.denominator.bit_length()
  precision < power_bits / min_size_ratio
}

pub spec fn Bounds.enclose(self, number: Ratio, precision: Int) -> Bool {
  number.denominator > 0
    and ratio(@low.value(), big.power(2, precision)).is_at_most(number)
    and number.is_at_most(ratio(@high.value(), big.power(2, precision)))
}

pub fn of_power(base: Fraction, exponent: Size, precision: Size) -> Bounds {
  require exponent >= 1
  claim result.enclose(base.value().to_the(exponent), precision)

  low = base.shifted_floor(precision)
  Bounds { low, high: low.add(Nat.from_u64(1)) }.raise(
    exponent,
    precision,
    proof_only(base.value()),
  )
}

pub fn power_exceeds(base: Fraction, exponent: Size, limit: Fraction) -> Bool {
  claim result == not base.value().to_the(exponent).is_at_most(limit.value())

  // Bounds can't tell a tiny power from 0, or a power of 1 from a limit of 1.
  if limit.is_zero() { return exponent == 0 or not base.is_zero() }
  if base.numerator == base.denominator { return not base.is_at_most(limit) }

  // Tighten the bounds until the limit is outside them, or the whole power is about as cheap.
  var precision: Size = first_precision
  while are_cheaper_than_power(base, exponent, precision) {
    power = of_power(base, exponent, precision)
    one = Nat.from_u64(1).shl(precision)
    if Fraction(power.high, one).is_at_most(limit) { return false }
    if not Fraction(power.low, one).is_at_most(limit) { return true }
    precision *= 2
  }

  not Fraction(base.numerator.pow(exponent), base.denominator.pow(exponent)).is_at_most(limit)
}

fn Bounds.raise(self, exponent: Size, precision: Size, base: ProofOnly<Ratio>) -> Bounds {
  require exponent >= 1
  proved require @enclose(base, precision)
  claim result.enclose(base.to_the(exponent), precision)
  decreases exponent

  if exponent == 1 { return copy self }
  half = exponent / 2
  root = @raise(half, precision, base)
  square = root.times(root, precision)
  proof product_is_enclosed(root, base.to_the(half), root, base.to_the(half), square, precision)
  proof exact.exponents_add(base, half, half)
  if exponent % 2 == 0 { return square }

  product = @times(square, precision)
  proof product_is_enclosed(self, base, square, base.to_the(2 * half), product, precision)
  product
}

// Rounds the low end down and the high end up.
fn Bounds.times(self, other: Bounds, precision: Size) -> Bounds {
  claim result.covers_product(self, other, precision)

  Bounds {
    low: @low.mul(other.low).shr(precision),
    high: @high.mul(other.high).shr(precision).add(Nat.from_u64(1)),
  }
}

spec fn Bounds.covers_product(self, first: Bounds, second: Bounds, precision: Int) -> Bool {
  @low.value() * big.power(2, precision) <= first.low.value() * second.low.value()
    and first.high.value() * second.high.value() <= @high.value() * big.power(2, precision)
}

proof fn product_is_enclosed(
  first: Bounds,
  x: Ratio,
  second: Bounds,
  y: Ratio,
  product: Bounds,
  precision: Int,
) {
  require first.enclose(x, precision), second.enclose(y, precision)
  require product.covers_product(first, second, precision)

  claim product.enclose(x.times(y), precision)

  one = big.power(2, precision)  // This stands for 1 in fixed point.
  lows = ratio(first.low.value(), one).times(ratio(second.low.value(), one))
  highs = ratio(first.high.value(), one).times(ratio(second.high.value(), one))

  // The product of the low ends is at most x * y, which is at most the product of the high ends.
  exact.product_keeps_order(ratio(first.low.value(), one), x, ratio(second.low.value(), one), y)
  exact.product_keeps_order(x, ratio(first.high.value(), one), y, ratio(second.high.value(), one))
  exact.order_is_transitive(ratio(product.low.value(), one), lows, x.times(y))
  exact.order_is_transitive(x.times(y), highs, ratio(product.high.value(), one))
}
