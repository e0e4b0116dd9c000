// Works out a phase's entries quickly, and searches its steps. It's all held to
// `Phase.exact_value`.
import big { Nat }
import ./fraction { Fraction }
import ./phase { Phase, value_follows_weight }
import ./span { Span, comparison_is_exact, floor_is_exact }

// A phase, with the arithmetic that's the same at all of its steps already done.
pub type Curve { pub readonly phase: Phase, pub readonly fraction_bits: Size, span: Span }
  claim @span.joins(@phase.piece.low(), @phase.piece.high(), @fraction_bits)

pub fn Curve.new(phase: Phase, fraction_bits: Size) -> Curve {
  claim result.phase == phase and result.fraction_bits == fraction_bits

  span = match phase.piece {
    :warmup(low, high) | :polynomial_decay(high, low, _) => Span(low, high, fraction_bits)
    :constant(high) | :step_decay(high, _, _) | :inverse_time_decay(high, _) =>
      Span(Fraction.of(0, 1), high, fraction_bits)
  }

  Curve { phase, fraction_bits, span }
}

pub fn Curve.entry(self, step: Size) -> Nat {
  require step < @phase.steps
  claim result.value() == @phase.exact_entry(step, @fraction_bits)

  proof entry_follows_weight(self, step)
  steps = @phase.steps
  match @phase.piece {
    :warmup(_, _) => @span.at(Fraction.of(u64(step), u64(steps)))
    :constant(_) => @span.at(Fraction.of(1, 1))
    :step_decay(_, factor, interval) => @span.at_power(factor, step / interval)
    :polynomial_decay(_, _, power) =>
      @span.at_power(Fraction.of(u64(steps - step), u64(steps)), power)
    :inverse_time_decay(_, rate) => {
      elapsed = rate.numerator.mul(Nat.from_u64(u64(step)))
      @span.at(Fraction(rate.denominator, rate.denominator.add(elapsed)))
    }
  }
}

// Steps in a row that share an entry. `end` is the step after the last of them.
pub data Run { entry: Nat, end: Size }

// A value that's very close to an entry is slow to round, and a phase may stay that close for all
// of its steps. So it's searched this often for a long run, which is then worked out just once. A
// search that finds none costs as much as a step.
const steps_between_searches = 64

// The run may be just this one step, even if the next has the same entry.
pub fn Curve.run_from(self, start: Size) -> Run {
  require start < @phase.steps
  claim start < result.end <= @phase.steps
  claim every step in start..result.end {
    @phase.exact_entry(step, @fraction_bits) == result.entry.value()
  }

  entry = @entry(start)
  end = if start % steps_between_searches == 0 { @end_of_run(start, entry) } else { start + 1 }
  Run { entry, end }
}

// Returns the first step after `start` that has another entry, or else the phase's length. A phase
// only moves one way, so it can leap over the steps between two that have the same entry.
fn Curve.end_of_run(self, start: Size, entry: Nat) -> Size {
  require start < @phase.steps
  proved require entry.value() == @phase.exact_entry(start, @fraction_bits)
  claim start < result <= @phase.steps
  claim every step in start..result { @phase.exact_entry(step, @fraction_bits) == entry.value() }

  var last = start, stride = 1
  while stride > 0 {
    if stride < @phase.steps - last and @entry(last + stride) == entry {
      last += stride
      stride *= 2
    } else {
      stride /= 2
    }
  }

  proof @phase.is_level_between(start, last, @fraction_bits)
  last + 1
}

// Whether the exact value at this step is greater than `level`.
pub fn Curve.exceeds(self, step: Size, level: Fraction) -> Bool {
  require step < @phase.steps
  claim result == @phase.is_above(step, level.value())

  proof value_follows_weight(@phase, step)
  proof comparison_is_exact(
    @span,
    @phase.piece.low(),
    @phase.piece.high(),
    @fraction_bits,
    @phase.weight(step),
    level.value(),
  )
  (base, exponent) = @weight_as_power(step)
  limit = Fraction(level.numerator.shl(@fraction_bits), level.denominator)
  @span.exceeds_at_power(base, exponent, limit)
}

// The step at which a rising phase goes above `level`, or any other phase stops being above it.
// That's the phase's length if it never does.
pub fn Curve.crossing(self, level: Fraction) -> Size {
  claim result <= @phase.steps
  claim every step in 0..@phase.steps {
    (step >= result) == (@phase.is_above(step, level.value()) == @phase.is_rising())
  }

  var low: Size = 0, high: Size = @phase.steps
  while low < high {
    invariant low <= high <= @phase.steps
    invariant every step in 0..low { @phase.is_above(step, level.value()) != @phase.is_rising() }
    invariant every step in high..@phase.steps {
      @phase.is_above(step, level.value()) == @phase.is_rising()
    }

    middle = (low + high) / 2
    proof @phase.crosses_once(middle, level.value())
    if @exceeds(middle, level) == @phase.is_rising() { high = middle } else { low = middle + 1 }
  }

  low
}

// `entry` doesn't use this, since copying the constants at every step would slow it by a tenth.
fn Curve.weight_as_power(self, step: Size) -> (Fraction, Size) {
  require step < @phase.steps
  claim result.0.value().to_the(result.1) == @phase.weight(step)

  steps = @phase.steps
  match @phase.piece {
    :warmup(_, _) => (Fraction.of(u64(step), u64(steps)), 1)
    :constant(_) => (Fraction.of(1, 1), 1)
    :step_decay(_, factor, interval) => (factor, step / interval)
    :polynomial_decay(_, _, power) => (Fraction.of(u64(steps - step), u64(steps)), power)
    :inverse_time_decay(_, rate) => {
      elapsed = rate.numerator.mul(Nat.from_u64(u64(step)))
      (Fraction(rate.denominator, rate.denominator.add(elapsed)), 1)
    }
  }
}

proof fn entry_follows_weight(curve: Curve, step: Int) {
  require step >= 0

  claim curve.phase.exact_entry(step, curve.fraction_bits)
    == curve.span.floor_at(curve.phase.weight(step))

  phase = curve.phase
  value_follows_weight(phase, step)
  floor_is_exact(
    curve.span,
    phase.piece.low(),
    phase.piece.high(),
    curve.fraction_bits,
    phase.weight(step),
  )
}
