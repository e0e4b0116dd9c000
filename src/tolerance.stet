// How much of a step's exact value its entry may lose by being rounded down.
import big { Nat }
import ./exact { ratio, whole }
import ./fixed_point { FractionBits }
import ./fraction { Fraction }
import ./phase { Curve, Phase }

pub type Tolerance { pub readonly share: Fraction, pub readonly above: Fraction }
  claim not whole(1).is_at_most(@share.value())

// Returns none unless the share is below 1.
pub fn Tolerance.of(share: Fraction, above: Fraction) -> Tolerance? {
  claim (result is none) == whole(1).is_at_most(share.value())
  claim if result is some(tolerance) { tolerance.share == share and tolerance.above == above }

  if Fraction.of(1, 1).is_at_most(share) { none } else { Tolerance { share, above } }
}

// The step's exact value is greater than `above`, and its entry falls short of that value by more
// than `share` of it.
pub spec fn Tolerance.is_too_coarse(self, phase: Phase, step: Int, bits: Int) -> Bool {
  value = phase.exact_value(step)
  shortfall = value.minus(ratio(phase.exact_entry(step, bits), big.power(2, bits)))
  phase.is_above(step, @above.value()) and not shortfall.is_at_most(value.times(@share.value()))
}

spec fn Tolerance.is_met_before(self, phase: Phase, end: Int, bits: Int) -> Bool {
  every step in 0..end { not @is_too_coarse(phase, step, bits) }
}

spec fn Tolerance.is_met(self, phases: [Phase], bits: Int) -> Bool {
  every phase in phases { @is_met_before(phase, phase.steps, bits) }
}

// `needed` is the fewest fraction bits with which no step is too coarse, or none if 64 won't do.
pub spec fn Tolerance.needs(self, phases: [Phase], needed: FractionBits?) -> Bool {
  (if needed is some(bits) { @is_met(phases, bits) })
    and every fewer in 0..(needed else 65) { not @is_met(phases, fewer) }
}

pub fn Tolerance.needed_bits(self, phases: [Phase]) -> FractionBits? {
  claim @needs(phases, result)

  // Another bit never makes a step coarser, so the steps that have passed aren't tried again.
  var bits: FractionBits = 0
  for phase in phases {
    var start: Size = 0
    while @first_coarse_step(Curve(phase, bits), start) is some(step) {
      if bits == 64 { return none }
      bits += 1
      start = step
    }
  }

  bits
}

// Returns the first step from `start` on that's too coarse.
pub fn Tolerance.first_coarse_step(self, curve: Curve, start: Size) -> Size? {
  spec phase = curve.phase
  spec bits = curve.fraction_bits
  claim if result is some(step) {
    start <= step < phase.steps and @is_too_coarse(phase, step, bits)
  }

  claim every step in start..(result else phase.steps) { not @is_too_coarse(phase, step, bits) }

  (first, end) = @steps_at_risk(curve)
  @search(curve, max(start, first), end)
}

// If the lowest entry in a range would do for its highest value, then no step in it is too coarse.
// That settles a long run of one entry at once. Any other range is searched in halves.
fn Tolerance.search(self, curve: Curve, first: Size, end: Size) -> Size? {
  spec phase = curve.phase
  spec bits = curve.fraction_bits
  require end <= curve.phase.steps
  proved require every step in first..end { phase.is_above(step, @above.value()) }
  claim if result is some(step) { first <= step < end and @is_too_coarse(phase, step, bits) }
  claim every step in first..(result else end) { not @is_too_coarse(phase, step, bits) }
  decreases end - first

  if first >= end { return none }
  (lowest, highest) = if curve.phase.is_rising() { (first, end - 1) } else { (end - 1, first) }
  if not curve.exceeds(highest, @most_for(curve.entry(lowest), curve.fraction_bits)) { return none }
  if lowest == highest { return first }
  middle = (first + end) / 2
  @search(curve, first, middle) else @search(curve, middle, end)
}

// The range of steps whose values are greater than `above`, but not so great that even a whole
// unit in the last place is within the share.
fn Tolerance.steps_at_risk(self, curve: Curve) -> (Size, Size) {
  spec phase = curve.phase
  claim result.1 <= phase.steps
  claim every step in 0..phase.steps {
    if result.0 <= step < result.1 {
      phase.is_above(step, @above.value())
    } else {
      not @is_too_coarse(phase, step, curve.fraction_bits)
    }
  }

  is_rising = curve.phase.is_rising()
  low_end = curve.crossing(@above)
  high_end: Size = if @share.is_zero() {
    if is_rising { curve.phase.steps } else { 0 }
  } else {
    curve.crossing(Fraction(@share.denominator, @share.numerator.shl(curve.fraction_bits)))
  }

  if is_rising { (low_end, high_end) } else { (high_end, low_end) }
}

// The greatest value that this entry may stand for, which is entry / 2^bits / (1 - share).
fn Tolerance.most_for(self, entry: Nat, bits: Size) -> Fraction {
  kept =
    @share.denominator.checked_sub(@share.numerator) else panic("the share is proved to be below 1")
  Fraction(entry.mul(@share.denominator), kept.shl(bits))
}
