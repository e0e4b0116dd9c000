// The rational constants of a schedule. They're never negative, and may be of any size.
import big { Nat }
import system
import ./exact { Ratio, ratio }
import ./notation { read_constant, read_decimal, read_scientific, read_whole }

pub type Fraction { pub readonly numerator: Nat, pub readonly denominator: Nat }
  claim @denominator.value() > 0

// Without a limit, a few characters such as 1e-99999999999 would ask for gigabytes of digits.
const max_exponent = 9999

type Exponent = Int where -max_exponent <= it <= max_exponent

// Why a text isn't a constant.
pub type BadConstant =
  | malformed
  | excessive_exponent(mantissa: Fraction)  // The number is otherwise well written.

// What a message asks for in its place.
pub fn BadConstant.expected(self) -> Text {
  match self {
    :malformed => "a number with no sign, such as 2, 1/3, 0.001 or 3e-4"
    :excessive_exponent(_) => "a number whose exponent is from -{max_exponent} to {max_exponent}"
  }
}

pub spec fn Fraction.value(self) -> Ratio { ratio(@numerator.value(), @denominator.value()) }

pub fn Fraction.new(take numerator: Nat, take denominator: Nat) -> Fraction {
  proved require denominator.value() > 0
  claim result.value() == ratio(old numerator.value(), old denominator.value())

  Fraction { numerator, denominator }
}

pub fn Fraction.of(numerator: u64, denominator: u64) -> Fraction {
  require denominator > 0
  claim result.value() == ratio(numerator, denominator)

  Fraction(Nat.from_u64(numerator), Nat.from_u64(denominator))
}

pub fn Fraction.is_zero(self) -> Bool { @numerator.is_zero() }

pub fn Fraction.is_at_most(self, other: Fraction) -> Bool {
  claim result == @value().is_at_most(other.value())

  @numerator.mul(other.denominator).compare(other.numerator.mul(@denominator)) <= 0
}

pub fn Fraction.shifted_floor(self, bits: Size) -> Nat {
  claim result.value() == @value().shifted_floor(bits)

  quotient(@numerator.shl(bits), @denominator)
}

pub fn quotient(dividend: Nat, divisor: Nat) -> Nat {
  proved require divisor.value() > 0
  claim result.value() == dividend.value() / divisor.value()

  division = dividend.div_rem(divisor) else panic("the divisor is proved to be positive")
  division.quotient
}

pub spec fn Fraction.is_spelled(self, text: [u8]) -> Bool { @is_reading_of(read_constant(text)) }

// Reads a constant that's written as 3, 1/3, 0.001 or 2.5e-4.
pub fn Fraction.parse(text: Str) -> Fraction {
  // Every constant is read as exactly the number that it spells, and nothing else is accepted.
  claim succeeds == (read_constant(text) is not none)
  claim if succeeds { result.is_spelled(text) }

  (above, some(below)) = text.cut('/') else return parse_scientific(text)
  denominator = parse_digits(below) else fail BadConstant.malformed
  if denominator.is_zero() { fail BadConstant.malformed }
  numerator = parse_digits(above) else fail BadConstant.malformed
  Fraction(numerator, denominator)
}

spec fn Fraction.is_reading_of(self, written: Ratio?) -> Bool {
  written is some(number) and @value().is_same_number(number)
}

fn parse_scientific(text: Str) -> Fraction {
  claim succeeds == (read_scientific(text) is not none)
  claim if succeeds { result.is_reading_of(read_scientific(text)) }

  mark = text.bytes.find_where(c => c is 'e' | 'E') else return parse_decimal(text, 0)
  exponent = parse_exponent(text[mark + 1..])
    else fail BadConstant.excessive_exponent(parse_decimal(text[..mark], 0))
  parse_decimal(text[..mark], exponent)
}

// Returns none for a whole number that's past the limit.
fn parse_exponent(text: Str) -> Exponent? {
  Exponent.of(text.parse_int()) catch e {
    match e {
      :too_large => none
      :malformed => fail BadConstant.malformed
    }
  }
}

// Returns the number times ten to the power `exponent`.
fn parse_decimal(text: Str, exponent: Exponent) -> Fraction {
  claim succeeds == (read_decimal(text) is not none)
  claim if succeeds {
    result.is_reading_of(read_decimal(text).map(number => number.times_ten_to_the(exponent)))
  }

  (units, after_point) = text.cut('.')
  decimals = after_point else ""
  digits = parse_digits("{units}{decimals}") else fail BadConstant.malformed
  proof notation.digits_join(units, decimals, 10)
  ten = Nat.from_u64(10)
  shift = exponent - decimals.size
  proof point_moves(digits.value(), decimals.size, exponent)
  Fraction(digits.mul(ten.pow(max(shift, 0))), ten.pow(max(-shift, 0)))
}

fn parse_digits(text: Str) -> Nat? {
  claim if result is some(number) {
    read_whole(text) == number.value()
  } else {
    read_whole(text) is none
  }

  Nat.parse_decimal(text, system.no_limit)
}

proof fn point_moves(digits: Int, places: Int, exponent: Int) {
  require places >= 0

  spec shift = exponent - places

  claim ratio(digits * big.power(10, max(shift, 0)), big.power(10, max(-shift, 0)))
    .is_same_number(ratio(digits, big.power(10, places)).times_ten_to_the(exponent))

  // In each case, one of the three powers of ten is the product of the other two.
  if exponent < 0 {
    big.exponents_add(10, places, -exponent)
  } else if shift >= 0 {
    big.exponents_add(10, shift, places)
  } else {
    big.exponents_add(10, exponent, -shift)
  }
}
