// Every piece's exact value lies between two levels, and its weight at a step says where. So the
// arithmetic and the proofs can treat the five pieces alike.
part of phase

// The lower and the higher of the levels that a piece moves between.
pub spec fn Piece.low(self) -> Ratio {
  match self {
    :warmup(low, _) | :polynomial_decay(_, low, _) => low.value()
    :constant(_) | :step_decay(_, _, _) | :inverse_time_decay(_, _) => whole(0)
  }
}

pub spec fn Piece.high(self) -> Ratio {
  match self {
    :warmup(_, high) | :polynomial_decay(high, _, _) => high.value()
    :constant(high) | :step_decay(high, _, _) | :inverse_time_decay(high, _) => high.value()
  }
}

// How far the phase is from its lower level to its higher one.
pub spec fn Phase.weight(self, step: Int) -> Ratio {
  match @piece {
    :warmup(_, _) => ratio(step, @steps)
    :constant(_) => whole(1)
    :step_decay(_, factor, interval) => factor.value().to_the(step / interval)
    :polynomial_decay(_, _, power) => ratio(@steps - step, @steps).to_the(power)
    :inverse_time_decay(_, rate) =>
      ratio(rate.denominator.value(), rate.denominator.value() + rate.numerator.value() * step)
  }
}

pub proof fn value_follows_weight(phase: Phase, step: Int) {
  require step >= 0

  claim phase.weight(step).denominator > 0
  claim phase.exact_value(step)
    == between(phase.piece.low(), phase.piece.high(), phase.weight(step))
}
