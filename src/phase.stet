// The pieces that a schedule is made of, and the entry that each gives at a step.
part direction, scaled_phase

import big { Nat }
import ./exact { Ratio, ratio, whole }
import ./fraction { Fraction }
import ./scale { Scale, is_scaled_level }
import ./span { Span, between, comparison_is_exact, floor_is_exact, value_rises_with_weight }

pub type Count = Int where 1 <= it <= Size.max_items()

pub type Piece =
  | warmup(from: Fraction, to: Fraction)
  | constant(value: Fraction)
  | step_decay(from: Fraction, factor: Fraction, interval: Count)
  | polynomial_decay(from: Fraction, to: Fraction, power: Count)
  | inverse_time_decay(from: Fraction, rate: Fraction)

pub table PieceKind  | keyword: Str {
  warmup             | "warmup"
  constant           | "constant"
  step_decay         | "step-decay"
  polynomial_decay   | "polynomial-decay"
  inverse_time_decay | "inverse-time-decay"
}

// The word that a schedule has for this piece.
pub spec fn Piece.keyword(self) -> [u8] {
  match self {
    :warmup(_, _) => "warmup"
    :constant(_) => "constant"
    :step_decay(_, _, _) => "step-decay"
    :polynomial_decay(_, _, _) => "polynomial-decay"
    :inverse_time_decay(_, _) => "inverse-time-decay"
  }
}

pub fn Piece.kind(self) -> PieceKind {
  claim result.keyword == @keyword()

  match self {
    :warmup(_, _) => :warmup
    :constant(_) => :constant
    :step_decay(_, _, _) => :step_decay
    :polynomial_decay(_, _, _) => :polynomial_decay
    :inverse_time_decay(_, _) => :inverse_time_decay
  }
}

pub type Phase { pub readonly piece: Piece, pub readonly steps: Count }
  claim @piece.heads_the_right_way()

// The schedule's exact value, `step` steps into this phase. This is what every entry is held to.
pub spec fn Phase.exact_value(self, step: Int) -> Ratio {
  progress = ratio(step, @steps)
  match @piece {
    :warmup(from, to) => from.value().plus(to.value().minus(from.value()).times(progress))
    :constant(value) => value.value()
    :step_decay(from, factor, interval) =>
      from.value().times(factor.value().to_the(step / interval))
    :polynomial_decay(from, to, power) =>
      to.value().plus(from.value().minus(to.value()).times(whole(1).minus(progress).to_the(power)))
    :inverse_time_decay(from, rate) =>
      from.value().over(whole(1).plus(rate.value().times(whole(step))))
  }
}

pub spec fn Phase.exact_entry(self, step: Int, fraction_bits: Int) -> Int {
  @exact_value(step).shifted_floor(fraction_bits)
}

pub spec fn Phase.is_above(self, step: Int, level: Ratio) -> Bool {
  not @exact_value(step).is_at_most(level)
}

// A warmup mustn't fall, and a decay mustn't rise.
pub spec fn Piece.heads_the_right_way(self) -> Bool {
  match self {
    :warmup(from, to) => from.value().is_at_most(to.value())
    :step_decay(_, factor, _) => factor.value().is_at_most(whole(1))
    :polynomial_decay(from, to, _) => to.value().is_at_most(from.value())
    :constant(_) | :inverse_time_decay(_, _) => true
  }
}

pub table WrongWay  | message: Str {
  falling_warmup    | "a warmup can't fall, but `to` is below `from`"
  growing_factor    | "a decay can't rise, but `factor` is above 1"
  rising_polynomial | "a decay can't rise, but `to` is above `from`"
}

pub fn Phase.new(take piece: Piece, steps: Count) -> Phase {
  claim succeeds == (old piece).heads_the_right_way()
  claim if succeeds { result.piece == old piece and result.steps == steps }

  match piece {
    :warmup(from, to) if not from.is_at_most(to) => fail WrongWay.falling_warmup
    :step_decay(_, factor, _) if not factor.is_at_most(Fraction.of(1, 1)) =>
      fail WrongWay.growing_factor
    :polynomial_decay(from, to, _) if not to.is_at_most(from) => fail WrongWay.rising_polynomial
    else => Phase { piece, steps }
  }
}

// A warmup never falls, and no other piece ever rises.
pub fn Phase.is_rising(self) -> Bool { @piece is :warmup(_, _) }

pub fn Phase.is_zero_at(self, step: Size) -> Bool {
  require step < @steps
  claim result == (@exact_value(step).numerator == 0)

  match @piece {
    :warmup(from, to) => from.is_zero() and (step == 0 or to.is_zero())
    :step_decay(from, factor, interval) => from.is_zero() or (factor.is_zero() and step >= interval)
    :constant(high) | :polynomial_decay(high, _, _) | :inverse_time_decay(high, _) => high.is_zero()
  }
}

// A phase, with the arithmetic that's the same at all of its steps already done.
pub type Curve { pub readonly phase: Phase, pub readonly fraction_bits: Size, span: Span }
  claim @span.joins(@phase.piece.low(), @phase.piece.high(), @fraction_bits)

// The lower and the higher of the levels that a piece moves between.
spec fn Piece.low(self) -> Ratio {
  match self {
    :warmup(low, _) | :polynomial_decay(_, low, _) => low.value()
    :constant(_) | :step_decay(_, _, _) | :inverse_time_decay(_, _) => whole(0)
  }
}

spec fn Piece.high(self) -> Ratio {
  match self {
    :warmup(_, high) | :polynomial_decay(high, _, _) => high.value()
    :constant(high) | :step_decay(high, _, _) | :inverse_time_decay(high, _) => high.value()
  }
}

pub fn Curve.new(phase: Phase, fraction_bits: Size) -> Curve {
  claim result.phase == phase and result.fraction_bits == fraction_bits

  span = match phase.piece {
    :warmup(low, high) | :polynomial_decay(high, low, _) => Span(low, high, fraction_bits)
    :constant(high) | :step_decay(high, _, _) | :inverse_time_decay(high, _) =>
      Span(Fraction.of(0, 1), high, fraction_bits)
  }

  Curve { phase, fraction_bits, span }
}

pub fn Curve.entry(self, step: Size) -> Nat {
  require step < @phase.steps
  claim result.value() == @phase.exact_entry(step, @fraction_bits)

  proof entry_follows_weight(self, step)
  steps = @phase.steps
  match @phase.piece {
    :warmup(_, _) => @span.at(Fraction.of(u64(step), u64(steps)))
    :constant(_) => @span.at(Fraction.of(1, 1))
    :step_decay(_, factor, interval) => @span.at_power(factor, step / interval)
    :polynomial_decay(_, _, power) =>
      @span.at_power(Fraction.of(u64(steps - step), u64(steps)), power)
    :inverse_time_decay(_, rate) => {
      elapsed = rate.numerator.mul(Nat.from_u64(u64(step)))
      @span.at(Fraction(rate.denominator, rate.denominator.add(elapsed)))
    }
  }
}

// Returns the first step after `start` that has another entry, or else the phase's length. A phase
// only moves one way, so it can leap over the steps between two that have the same entry.
pub fn Curve.end_of_run(self, start: Size, entry: Nat) -> Size {
  require start < @phase.steps
  proved require entry.value() == @phase.exact_entry(start, @fraction_bits)
  claim start < result <= @phase.steps
  claim every step in start..result { @phase.exact_entry(step, @fraction_bits) == entry.value() }

  var last = start, stride = 1
  while stride > 0 {
    if stride < @phase.steps - last and @entry(last + stride) == entry {
      last += stride
      stride *= 2
    } else {
      stride /= 2
    }
  }

  proof @phase.is_level_between(start, last, @fraction_bits)
  last + 1
}

// Whether the exact value at this step is greater than `level`.
pub fn Curve.exceeds(self, step: Size, level: Fraction) -> Bool {
  require step < @phase.steps
  claim result == @phase.is_above(step, level.value())

  proof value_follows_weight(@phase, step)
  proof comparison_is_exact(
    @span,
    @phase.piece.low(),
    @phase.piece.high(),
    @fraction_bits,
    @phase.weight(step),
    level.value(),
  )
  (base, exponent) = @phase.weight_as_power(step)
  limit = Fraction(level.numerator.shl(@fraction_bits), level.denominator)
  @span.exceeds_at_power(base, exponent, limit)
}

// The step at which a rising phase goes above `level`, or any other phase stops being above it.
// That's the phase's length if it never does.
pub fn Curve.crossing(self, level: Fraction) -> Size {
  claim result <= @phase.steps
  claim every step in 0..@phase.steps {
    (step >= result) == (@phase.is_above(step, level.value()) == @phase.is_rising())
  }

  var low: Size = 0, high: Size = @phase.steps
  while low < high {
    invariant low <= high <= @phase.steps
    invariant every step in 0..low { @phase.is_above(step, level.value()) != @phase.is_rising() }
    invariant every step in high..@phase.steps {
      @phase.is_above(step, level.value()) == @phase.is_rising()
    }

    middle = (low + high) / 2
    proof @phase.crosses_once(middle, level.value())
    if @exceeds(middle, level) == @phase.is_rising() { high = middle } else { low = middle + 1 }
  }

  low
}

// `entry` doesn't use this, since copying the constants at every step would slow it by a tenth.
fn Phase.weight_as_power(self, step: Size) -> (Fraction, Size) {
  require step < @steps
  claim result.0.value().to_the(result.1) == @weight(step)

  match @piece {
    :warmup(_, _) => (Fraction.of(u64(step), u64(@steps)), 1)
    :constant(_) => (Fraction.of(1, 1), 1)
    :step_decay(_, factor, interval) => (factor, step / interval)
    :polynomial_decay(_, _, power) => (Fraction.of(u64(@steps - step), u64(@steps)), power)
    :inverse_time_decay(_, rate) => {
      elapsed = rate.numerator.mul(Nat.from_u64(u64(step)))
      (Fraction(rate.denominator, rate.denominator.add(elapsed)), 1)
    }
  }
}

// How far the phase is from its lower level to its higher one.
spec fn Phase.weight(self, step: Int) -> Ratio {
  match @piece {
    :warmup(_, _) => ratio(step, @steps)
    :constant(_) => whole(1)
    :step_decay(_, factor, interval) => factor.value().to_the(step / interval)
    :polynomial_decay(_, _, power) => ratio(@steps - step, @steps).to_the(power)
    :inverse_time_decay(_, rate) =>
      ratio(rate.denominator.value(), rate.denominator.value() + rate.numerator.value() * step)
  }
}

proof fn value_follows_weight(phase: Phase, step: Int) {
  require step >= 0

  claim phase.weight(step).denominator > 0
  claim phase.exact_value(step)
    == between(phase.piece.low(), phase.piece.high(), phase.weight(step))
}

proof fn entry_follows_weight(curve: Curve, step: Int) {
  require step >= 0

  claim curve.phase.exact_entry(step, curve.fraction_bits)
    == curve.span.floor_at(curve.phase.weight(step))

  phase = curve.phase
  value_follows_weight(phase, step)
  floor_is_exact(
    curve.span,
    phase.piece.low(),
    phase.piece.high(),
    curve.fraction_bits,
    phase.weight(step),
  )
}

pub proof fn Phase.warmup_never_falls(self, step: Int, fraction_bits: Int) {
  require @piece is :warmup(_, _)

  claim @exact_entry(step - 1, fraction_bits) <= @exact_entry(step, fraction_bits)

  exact.floor_keeps_order(@exact_value(step - 1), @exact_value(step), fraction_bits)
}
