// Every piece's value is in proportion to its levels, which are `from`, `to` and `value`. So
// multiplying those scales each step exactly, and an entry is still rounded only once.
part of phase

pub fn Phase.scaled(self, scale: Scale) -> Phase {
  piece: Piece = match @piece {
    :warmup(from, to) => :warmup(scale.times(from), scale.times(to))
    :constant(value) => :constant(scale.times(value))
    :step_decay(from, factor, interval) => :step_decay(scale.times(from), factor, interval)
    :polynomial_decay(from, to, power) =>
      :polynomial_decay(scale.times(from), scale.times(to), power)
    :inverse_time_decay(from, rate) => :inverse_time_decay(scale.times(from), rate)
  }

  Phase { piece, steps: @steps }
}
