// `format fitW` chooses the W-bit format that has the most fraction bits, and no overflow.
import big
import ./fixed_point { Format, FractionBits, Width }
import ./phase { Curve, Phase }

spec fn fits(phase: Phase, width: Int, fraction_bits: Int) -> Bool {
  every step in 0..phase.steps { phase.exact_entry(step, fraction_bits) < big.power(2, width) }
}

spec fn all_fit(phases: [Phase], width: Int, fraction_bits: Int) -> Bool {
  every phase in phases { fits(phase, width, fraction_bits) }
}

// No entry overflows, unless there's no fraction bit left to give up, and with any more fraction
// bits some entry would.
pub spec fn is_fitted(format: Format, width: Int, phases: [Phase]) -> Bool {
  format.integer_bits + format.fraction_bits == width
    and (format.fraction_bits == 0 or all_fit(phases, width, format.fraction_bits))
    and every more in format.fraction_bits + 1..=64 { not all_fit(phases, width, more) }
}

pub fn choose_format(width: Width, phases: [Phase]) -> Format {
  claim is_fitted(result, width, phases)

  var bits: FractionBits = 64
  for phase in phases {
    while bits > 0 and overflows(phase, width, bits) { bits -= 1 }
  }

  Format { integer_bits: width - bits, fraction_bits: bits }
}

fn overflows(phase: Phase, width: Width, fraction_bits: FractionBits) -> Bool {
  claim result == not fits(phase, width, fraction_bits)

  highest_step = if phase.is_rising() { phase.steps - 1 } else { 0 }
  Curve(phase, fraction_bits).entry(highest_step).bit_length() > width
}
