// `format fitW` chooses the W-bit format that has the most fraction bits, and no overflow.
import big
import ./curve { Curve }
import ./fixed_point { Format, FractionBits, Width }
import ./phase { Phase }

spec fn fits(phase: Phase, width: Int, fraction_bits: Int) -> Bool {
  every step in 0..phase.steps { phase.exact_entry(step, fraction_bits) < big.power(2, width) }
}

spec fn all_fit(phases: [Phase], width: Int, fraction_bits: Int) -> Bool {
  every phase in phases { fits(phase, width, fraction_bits) }
}

// No entry overflows, unless there's no fraction bit left to give up, and with any more fraction
// bits some entry would.
pub spec fn is_fitted(format: Format, width: Int, phases: [Phase]) -> Bool {
  format.integer_bits + format.fraction_bits == width
    and (format.fraction_bits == 0 or all_fit(phases, width, format.fraction_bits))
    and every more in format.fraction_bits + 1..=64 { not all_fit(phases, width, more) }
}

// Unless a fitted format has all 64 fraction bits, some entry needs the top bit of its width.
pub proof fn top_bit_is_used(format: Format, width: Width, phases: [Phase]) {
  require is_fitted(format, width, phases), format.fraction_bits < 64

  claim not all_fit(phases, width - 1, format.fraction_bits)

  bits = format.fraction_bits
  prove every phase in phases {
    if fits(phase, width - 1, bits) { fits(phase, width, bits + 1) }
  } by {
    prove every step in 0..phase.steps {
      phase.exact_entry(step, bits + 1) < big.power(2, width)
    } by {
      phase.entry_grows_with_bits(step, bits)
    }
  }
}

pub fn choose_format(width: Width, phases: [Phase]) -> Format {
  claim is_fitted(result, width, phases)

  var bits: FractionBits = 64
  for index, phase in phases {
    invariant every more in bits + 1..=64 { not all_fit(phases, width, more) }

    while bits > 0 and overflows(phase, width, bits) {
      invariant bits == 0 or all_fit(phases[..index], width, bits)

      proof fewer_bits_fit(phases[..index], width, bits - 1)
      bits -= 1
    }
  }

  Format { integer_bits: width - bits, fraction_bits: bits }
}

fn overflows(phase: Phase, width: Width, fraction_bits: FractionBits) -> Bool {
  claim result == not fits(phase, width, fraction_bits)

  highest_step = if phase.is_rising() { phase.steps - 1 } else { 0 }
  highest = Curve(phase, fraction_bits).entry(highest_step)
  prove every step in 0..phase.steps {
    phase.exact_entry(step, fraction_bits) <= highest.value()
  } by {
    phase.entries_are_in_order(step, highest_step, fraction_bits)
  }

  proof if highest.value() < big.power(2, width) { big.bit_size_at_most(highest.value(), width) }
  proof if big.bit_size(highest.value()) <= width {
    big.power_of_two_is_monotonic(big.bit_size(highest.value()), width)
  }

  highest.bit_length() > width
}

proof fn fewer_bits_fit(phases: [Phase], width: Int, bits: Int) {
  require bits >= 0, all_fit(phases, width, bits + 1)

  claim all_fit(phases, width, bits)

  prove every phase in phases { fits(phase, width, bits) } by {
    prove every step in 0..phase.steps { phase.exact_entry(step, bits) < big.power(2, width) } by {
      phase.entry_grows_with_bits(step, bits)
    }
  }
}
