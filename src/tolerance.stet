// How much of a step's exact value its entry may lose by being rounded down.
import big { Nat }
import ./curve { Curve }
import ./exact { Ratio, ratio, whole }
import ./fixed_point { FractionBits }
import ./fraction { Fraction }
import ./phase { Phase }

pub type Tolerance { pub readonly share: Fraction, pub readonly above: Fraction }
  claim not whole(1).is_at_most(@share.value())

// Returns none unless the share is below 1.
pub fn Tolerance.of(share: Fraction, above: Fraction) -> Tolerance? {
  claim (result is none) == whole(1).is_at_most(share.value())
  claim if result is some(tolerance) { tolerance.share == share and tolerance.above == above }

  if Fraction.of(1, 1).is_at_most(share) { none } else { Tolerance { share, above } }
}

// The step's exact value is greater than `above`, and its entry falls short of that value by more
// than `share` of it.
pub spec fn Tolerance.is_too_coarse(self, phase: Phase, step: Int, bits: Int) -> Bool {
  value = phase.exact_value(step)
  shortfall = value.minus(ratio(phase.exact_entry(step, bits), big.power(2, bits)))
  phase.is_above(step, @above.value()) and not shortfall.is_at_most(value.times(@share.value()))
}

spec fn Tolerance.is_met_before(self, phase: Phase, end: Int, bits: Int) -> Bool {
  every step in 0..end { not @is_too_coarse(phase, step, bits) }
}

spec fn Tolerance.is_met(self, phases: [Phase], bits: Int) -> Bool {
  every phase in phases { @is_met_before(phase, phase.steps, bits) }
}

// `needed` is the fewest fraction bits with which no step is too coarse, or none if 64 won't do.
pub spec fn Tolerance.needs(self, phases: [Phase], needed: FractionBits?) -> Bool {
  (if needed is some(bits) { @is_met(phases, bits) })
    and every fewer in 0..(needed else 65) { not @is_met(phases, fewer) }
}

pub fn Tolerance.needed_bits(self, phases: [Phase]) -> FractionBits? {
  claim @needs(phases, result)

  // Another bit never makes a step coarser, so the steps that have passed aren't tried again.
  var bits: FractionBits = 0
  for index, phase in phases {
    invariant every fewer in 0..bits { not @is_met(phases, fewer) }

    var start: Size = 0
    while @first_coarse_step(Curve(phase, bits), start) is some(step) {
      invariant @is_met(phases[..index], bits)
      invariant start <= phase.steps and @is_met_before(phase, start, bits)

      if bits == 64 { return none }
      proof @another_bit_does_no_harm(phase, step, bits)

      // Nor does it harm the phases that are done.
      prove every earlier in phases[..index] {
        @is_met_before(earlier, earlier.steps, bits + 1)
      } by {
        @another_bit_does_no_harm(earlier, earlier.steps, bits)
      }

      bits += 1
      start = step
    }
  }

  bits
}

// Returns the first step from `start` on that's too coarse.
pub fn Tolerance.first_coarse_step(self, curve: Curve, start: Size) -> Size? {
  spec phase = curve.phase
  spec bits = curve.fraction_bits
  claim if result is some(step) {
    start <= step < phase.steps and @is_too_coarse(phase, step, bits)
  }

  claim every step in start..(result else phase.steps) { not @is_too_coarse(phase, step, bits) }

  (first, end) = @steps_at_risk(curve)
  @search(curve, max(start, first), end)
}

// If the lowest entry in a range would do for its highest value, then no step in it is too coarse.
// That settles a long run of one entry at once. Any other range is searched in halves.
fn Tolerance.search(self, curve: Curve, first: Size, end: Size) -> Size? {
  spec phase = curve.phase
  spec bits = curve.fraction_bits
  require end <= curve.phase.steps
  proved require every step in first..end { phase.is_above(step, @above.value()) }
  claim if result is some(step) { first <= step < end and @is_too_coarse(phase, step, bits) }
  claim every step in first..(result else end) { not @is_too_coarse(phase, step, bits) }
  decreases end - first

  if first >= end { return none }
  (lowest, highest) = if curve.phase.is_rising() { (first, end - 1) } else { (end - 1, first) }
  proof @coarse_is_above_the_most(phase, lowest, bits)
  if not curve.exceeds(highest, @most_for(curve.entry(lowest), curve.fraction_bits)) {
    prove every step in first..end { not @is_too_coarse(phase, step, bits) } by {
      @passes_between(phase, lowest, step, highest, bits)
    }

    return none
  }

  if lowest == highest { return first }
  middle = (first + end) / 2
  @search(curve, first, middle) else @search(curve, middle, end)
}

// The range of steps whose values are greater than `above`, but not so great that even a whole
// unit in the last place is within the share.
fn Tolerance.steps_at_risk(self, curve: Curve) -> (Size, Size) {
  spec phase = curve.phase
  claim result.1 <= phase.steps
  claim every step in 0..phase.steps {
    if result.0 <= step < result.1 {
      phase.is_above(step, @above.value())
    } else {
      not @is_too_coarse(phase, step, curve.fraction_bits)
    }
  }

  is_rising = curve.phase.is_rising()
  low_end = curve.crossing(@above)
  high_end: Size = if @share.is_zero() {
    if is_rising { curve.phase.steps } else { 0 }
  } else {
    prove every step in 0..phase.steps {
      if phase.is_above(step, @safe_level(curve.fraction_bits)) {
        not @is_too_coarse(phase, step, curve.fraction_bits)
      }
    } by {
      @large_value_passes(phase, step, curve.fraction_bits)
    }

    curve.crossing(Fraction(@share.denominator, @share.numerator.shl(curve.fraction_bits)))
  }

  if is_rising { (low_end, high_end) } else { (high_end, low_end) }
}

// The greatest value that this entry may stand for, which is entry / 2^bits / (1 - share).
fn Tolerance.most_for(self, entry: Nat, bits: Size) -> Fraction {
  claim result.value() == @most(entry.value(), bits)

  kept =
    @share.denominator.checked_sub(@share.numerator) else panic("the share is proved to be below 1")
  Fraction(entry.mul(@share.denominator), kept.shl(bits))
}

spec fn Tolerance.most(self, entry: Int, bits: Int) -> Ratio {
  share = @share.value()
  ratio(entry * share.denominator, (share.denominator - share.numerator) * big.power(2, bits))
}

// At this value, one unit in the last place is exactly the share.
spec fn Tolerance.safe_level(self, bits: Int) -> Ratio {
  ratio(@share.value().denominator, @share.value().numerator * big.power(2, bits))
}

proof fn Tolerance.shortfall_rearranged(self, value: Ratio, entry: Int, bits: Int) {
  require value.denominator > 0

  claim value.minus(ratio(entry, big.power(2, bits))).is_at_most(value.times(@share.value()))
    == value.is_at_most(@most(entry, bits))

  most = @most(entry, bits)
  exact.common_factor_keeps_order(
    value.denominator,
    value.numerator * most.denominator,
    most.numerator * value.denominator,
  )
}

proof fn Tolerance.coarse_is_above_the_most(self, phase: Phase, step: Int, bits: Int) {
  require 0 <= step < phase.steps

  claim @is_too_coarse(phase, step, bits)
    == (phase.is_above(step, @above.value())
      and phase.is_above(step, @most(phase.exact_entry(step, bits), bits)))

  phase.value_is_a_fraction(step)
  @shortfall_rearranged(phase.exact_value(step), phase.exact_entry(step, bits), bits)
}

proof fn Tolerance.most_keeps_order(
  self,
  value: Ratio,
  entry: Int,
  bits: Int,
  other: Int,
  other_bits: Int,
) {
  require value.denominator > 0, value.is_at_most(@most(entry, bits))
  require entry * big.power(2, other_bits) <= other * big.power(2, bits)

  claim value.is_at_most(@most(other, other_bits))

  share = @share.value()
  exact.common_factor_keeps_order(
    share.denominator * (share.denominator - share.numerator),
    entry * big.power(2, other_bits),
    other * big.power(2, bits),
  )
  exact.order_is_transitive(value, @most(entry, bits), @most(other, other_bits))
}

proof fn Tolerance.passes_between(
  self,
  phase: Phase,
  lowest: Int,
  step: Int,
  highest: Int,
  bits: Int,
) {
  require phase.is_no_higher(lowest, step), phase.is_no_higher(step, highest)
  require not phase.is_above(highest, @most(phase.exact_entry(lowest, bits), bits))

  claim not @is_too_coarse(phase, step, bits)

  entry = phase.exact_entry(lowest, bits)
  phase.stays_above(step, highest, @most(entry, bits))
  phase.entries_are_in_order(lowest, step, bits)
  phase.value_is_a_fraction(step)
  @most_keeps_order(phase.exact_value(step), entry, bits, phase.exact_entry(step, bits), bits)
  @coarse_is_above_the_most(phase, step, bits)
}

proof fn Tolerance.large_value_passes(self, phase: Phase, step: Int, bits: Int) {
  require 0 <= step < phase.steps, phase.is_above(step, @safe_level(bits))

  claim not @is_too_coarse(phase, step, bits)

  phase.value_is_a_fraction(step)
  @one_unit_is_within_share(phase.exact_value(step), bits)
  @coarse_is_above_the_most(phase, step, bits)
}

proof fn Tolerance.one_unit_is_within_share(self, value: Ratio, bits: Int) {
  require value.denominator > 0, not value.is_at_most(@safe_level(bits))

  claim value.is_at_most(@most(value.shifted_floor(bits), bits))

  // The floor loses less than one unit, and the share of this value is more than that.
  exact.shifted_floor_is_the_floor(value, bits)
  exact.common_factor_keeps_order(
    @share.value().denominator,
    value.numerator * big.power(2, bits),
    (value.shifted_floor(bits) + 1) * value.denominator,
  )
}

proof fn Tolerance.step_stays_fine(self, phase: Phase, step: Int, bits: Int) {
  require 0 <= step < phase.steps, bits >= 0, not @is_too_coarse(phase, step, bits)

  claim not @is_too_coarse(phase, step, bits + 1)

  @coarse_is_above_the_most(phase, step, bits)
  @coarse_is_above_the_most(phase, step, bits + 1)
  if phase.is_above(step, @above.value()) {
    phase.value_is_a_fraction(step)
    phase.entry_grows_with_bits(step, bits)
    @most_keeps_order(
      phase.exact_value(step),
      phase.exact_entry(step, bits),
      bits,
      phase.exact_entry(step, bits + 1),
      bits + 1,
    )
  }
}

proof fn Tolerance.another_bit_does_no_harm(self, phase: Phase, end: Int, bits: Int) {
  require end <= phase.steps, bits >= 0, @is_met_before(phase, end, bits)

  claim @is_met_before(phase, end, bits + 1)

  prove every step in 0..end { not @is_too_coarse(phase, step, bits + 1) } by {
    @step_stays_fine(phase, step, bits)
  }
}

pub proof fn Tolerance.zero_is_too_coarse(self, phase: Phase, step: Int, bits: Int) {
  require 0 <= step < phase.steps, phase.is_above(step, @above.value())

  claim if phase.exact_entry(step, bits) == 0 { @is_too_coarse(phase, step, bits) }

  phase.value_is_a_fraction(step)
  @coarse_is_above_the_most(phase, step, bits)
}
