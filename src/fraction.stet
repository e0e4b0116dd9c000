// The rational constants of a schedule. They're never negative, and may be of any size.
import big { Nat }
import system
import ./exact { Ratio, ratio }

pub type Fraction { pub readonly numerator: Nat, pub readonly denominator: Nat }
  claim @denominator.value() > 0

// Without a limit, a few characters such as 1e-99999999999 would ask for gigabytes of digits.
const max_exponent = 9999

pub spec fn Fraction.value(self) -> Ratio { ratio(@numerator.value(), @denominator.value()) }

pub fn Fraction.new(take numerator: Nat, take denominator: Nat) -> Fraction {
  proved require denominator.value() > 0
  claim result.value() == ratio(old numerator.value(), old denominator.value())

  Fraction { numerator, denominator }
}

pub fn Fraction.of(numerator: u64, denominator: u64) -> Fraction {
  require denominator > 0
  claim result.value() == ratio(numerator, denominator)

  Fraction(Nat.from_u64(numerator), Nat.from_u64(denominator))
}

pub fn Fraction.is_at_most(self, other: Fraction) -> Bool {
  claim result == @value().is_at_most(other.value())

  @numerator.mul(other.denominator).compare(other.numerator.mul(@denominator)) <= 0
}

pub fn Fraction.scaled_floor(self, bits: Size) -> Nat {
  claim result.value() == @value().scaled_floor(bits)

  quotient(@numerator.shl(bits), @denominator)
}

pub fn quotient(dividend: Nat, divisor: Nat) -> Nat {
  proved require divisor.value() > 0
  claim result.value() == dividend.value() / divisor.value()

  division = dividend.div_rem(divisor) else panic("the divisor is proved to be positive")
  division.quotient
}

// Reads a constant that's written as 3, 1/3, 0.001 or 2.5e-4.
pub fn Fraction.parse(text: Str) -> Fraction? {
  (above, some(below)) = text.cut('/') else return parse_scientific(text.lower_ascii())
  denominator = try parse_digits(below)
  if denominator.is_zero() { return none }
  Fraction(try parse_digits(above), denominator)
}

fn parse_scientific(text: Str) -> Fraction? {
  (mantissa, exponent_text) = text.cut('e')
  exponent = if exponent_text is some(written) { try written.to_int() } else { 0 }
  if not (-max_exponent <= exponent <= max_exponent) { return none }

  (units, after_point) = mantissa.cut('.')
  decimals = after_point else ""
  digits = try parse_digits("{units}{decimals}")
  ten = Nat.from_u64(10)
  shift = exponent - decimals.size
  Fraction(digits.mul(ten.pow(max(shift, 0))), ten.pow(max(-shift, 0)))
}

fn parse_digits(text: Str) -> Nat? { Nat.parse_decimal(text, system.no_limit) }
