// The pieces that a schedule is made of, and the exact value that each has at a step.
part direction, scaled_phase, weight

import ./exact { Ratio, ratio, whole }
import ./fraction { Fraction }
import ./scale { Scale, is_scaled_level }
import ./span { between, value_rises_with_weight }

pub type Count = Int where 1 <= it <= Size.max_items()

pub type Piece =
  | warmup(from: Fraction, to: Fraction)
  | constant(value: Fraction)
  | step_decay(from: Fraction, factor: Fraction, interval: Count)
  | polynomial_decay(from: Fraction, to: Fraction, power: Count)
  | inverse_time_decay(from: Fraction, rate: Fraction)

pub table PieceKind  | keyword: Str {
  warmup             | "warmup"
  constant           | "constant"
  step_decay         | "step-decay"
  polynomial_decay   | "polynomial-decay"
  inverse_time_decay | "inverse-time-decay"
}

// The word that a schedule has for this piece.
pub spec fn Piece.keyword(self) -> [u8] {
  match self {
    :warmup(_, _) => "warmup"
    :constant(_) => "constant"
    :step_decay(_, _, _) => "step-decay"
    :polynomial_decay(_, _, _) => "polynomial-decay"
    :inverse_time_decay(_, _) => "inverse-time-decay"
  }
}

pub fn Piece.kind(self) -> PieceKind {
  claim result.keyword == @keyword()

  match self {
    :warmup(_, _) => :warmup
    :constant(_) => :constant
    :step_decay(_, _, _) => :step_decay
    :polynomial_decay(_, _, _) => :polynomial_decay
    :inverse_time_decay(_, _) => :inverse_time_decay
  }
}

pub type Phase { pub readonly piece: Piece, pub readonly steps: Count }
  claim @piece.heads_the_right_way()

// The schedule's exact value, `step` steps into this phase. This is what every entry is held to.
pub spec fn Phase.exact_value(self, step: Int) -> Ratio {
  progress = ratio(step, @steps)
  match @piece {
    :warmup(from, to) => from.value().plus(to.value().minus(from.value()).times(progress))
    :constant(value) => value.value()
    :step_decay(from, factor, interval) =>
      from.value().times(factor.value().to_the(step / interval))
    :polynomial_decay(from, to, power) =>
      to.value().plus(from.value().minus(to.value()).times(whole(1).minus(progress).to_the(power)))
    :inverse_time_decay(from, rate) =>
      from.value().over(whole(1).plus(rate.value().times(whole(step))))
  }
}

pub spec fn Phase.exact_entry(self, step: Int, fraction_bits: Int) -> Int {
  @exact_value(step).shifted_floor(fraction_bits)
}

pub spec fn Phase.is_above(self, step: Int, level: Ratio) -> Bool {
  not @exact_value(step).is_at_most(level)
}

// A warmup mustn't fall, and a decay mustn't rise.
pub spec fn Piece.heads_the_right_way(self) -> Bool {
  match self {
    :warmup(from, to) => from.value().is_at_most(to.value())
    :step_decay(_, factor, _) => factor.value().is_at_most(whole(1))
    :polynomial_decay(from, to, _) => to.value().is_at_most(from.value())
    :constant(_) | :inverse_time_decay(_, _) => true
  }
}

pub table WrongWay  | message: Str {
  falling_warmup    | "a warmup can't fall, but `to` is below `from`"
  growing_factor    | "a decay can't rise, but `factor` is above 1"
  rising_polynomial | "a decay can't rise, but `to` is above `from`"
}

pub fn Phase.new(take piece: Piece, steps: Count) -> Phase {
  claim succeeds == (old piece).heads_the_right_way()
  claim if succeeds { result.piece == old piece and result.steps == steps }

  match piece {
    :warmup(from, to) if not from.is_at_most(to) => fail WrongWay.falling_warmup
    :step_decay(_, factor, _) if not factor.is_at_most(Fraction.of(1, 1)) =>
      fail WrongWay.growing_factor
    :polynomial_decay(from, to, _) if not to.is_at_most(from) => fail WrongWay.rising_polynomial
    else => Phase { piece, steps }
  }
}

// A warmup never falls, and no other piece ever rises.
pub fn Phase.is_rising(self) -> Bool { @piece is :warmup(_, _) }

pub fn Phase.is_zero_at(self, step: Size) -> Bool {
  require step < @steps
  claim result == (@exact_value(step).numerator == 0)

  match @piece {
    :warmup(from, to) => from.is_zero() and (step == 0 or to.is_zero())
    :step_decay(from, factor, interval) => from.is_zero() or (factor.is_zero() and step >= interval)
    :constant(high) | :polynomial_decay(high, _, _) | :inverse_time_decay(high, _) => high.is_zero()
  }
}
