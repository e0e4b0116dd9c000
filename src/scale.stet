// The number that `--scale` multiplies the learning rate by.
import ./exact { Ratio, whole }
import ./fraction { Fraction }
import ./notation { read_constant }

pub type Scale { multiplier: Fraction }
  claim @multiplier.value().numerator > 0

pub spec fn Scale.value(self) -> Ratio { @multiplier.value() }

pub spec fn Scale.is_spelled(self, text: [u8]) -> Bool { @multiplier.is_spelled(text) }

pub spec fn Scale.takes(self, level: Fraction, scaled: Fraction) -> Bool {
  scaled.value() == @value().times(level.value())
}

pub fn Scale.one() -> Scale {
  claim result.value() == whole(1)

  Scale { multiplier: Fraction.of(1, 1) }
}

pub fn Scale.parse(text: Str) -> Scale? {
  // Just the constants that are greater than 0 are accepted, and each is read exactly.
  claim (result is not none) == (read_constant(text) is some(number) and number.numerator > 0)
  claim if result is some(scale) { scale.is_spelled(text) }

  multiplier = try Fraction.parse(text)
  if multiplier.is_zero() { none } else { Scale { multiplier } }
}

pub fn Scale.times(self, level: Fraction) -> Fraction {
  claim @takes(level, result)

  Fraction(
    @multiplier.numerator.mul(level.numerator),
    @multiplier.denominator.mul(level.denominator),
  )
}
