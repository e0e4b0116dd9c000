// The number that `--scale` multiplies the learning rate by.
import ./exact { Ratio, whole }
import ./fraction { Fraction }
import ./notation { read_constant }

pub type Scale { multiplier: Fraction }
  claim @multiplier.value().numerator > 0

pub data BadScale { message: Text }

pub spec fn Scale.value(self) -> Ratio { @multiplier.value() }

pub spec fn Scale.is_spelled(self, text: [u8]) -> Bool { @multiplier.is_spelled(text) }

// Whether this level is the written one times the scale.
pub spec fn is_scaled_level(level: Fraction, written: Fraction, scale: Scale) -> Bool {
  level.value() == scale.value().times(written.value())
}

pub fn Scale.one() -> Scale {
  claim result.value() == whole(1)

  Scale { multiplier: Fraction.of(1, 1) }
}

pub fn Scale.parse(text: Str) -> Scale {
  // Just the constants that are greater than 0 are accepted, and each is read exactly.
  claim succeeds == (read_constant(text) is some(number) and number.numerator > 0)
  claim if succeeds { result.is_spelled(text) }

  positive = "a number greater than 0, such as 2, 1/3, 0.25 or 1e-2"
  multiplier = Fraction.parse(text) catch e {
    // The exponent is only blamed if a smaller one would do.
    would_do = e is :excessive_exponent(mantissa) and not mantissa.is_zero()
    fail bad_scale(if would_do { e.expected() } else { positive }, text)
  }

  if multiplier.is_zero() { fail bad_scale(positive, text) }
  Scale { multiplier }
}

fn bad_scale(expected: Str, found: Str) -> BadScale {
  BadScale { message: "--scale has to be {expected}, but is `{found}`" }
}

pub fn Scale.times(self, level: Fraction) -> Fraction {
  claim is_scaled_level(result, level, self)

  Fraction(
    @multiplier.numerator.mul(level.numerator),
    @multiplier.denominator.mul(level.denominator),
  )
}
