// Every piece's value is in proportion to its levels, which are `from`, `to` and `value`. So
// multiplying those scales each step exactly, and an entry is still rounded only once.
part of phase

// Whether this is the written phase, with its levels multiplied and nothing else changed.
pub spec fn Phase.is_scaled(self, written: Phase, scale: Scale) -> Bool {
  @steps == written.steps and match written.piece {
    :warmup(from, to) => @piece is :warmup(new_from, new_to)
      and is_scaled_level(new_from, from, scale)
      and is_scaled_level(new_to, to, scale)
    :constant(value) => @piece is :constant(new_value) and is_scaled_level(new_value, value, scale)
    :step_decay(from, factor, interval) => @piece is :step_decay(new_from, new_factor, new_interval)
      and is_scaled_level(new_from, from, scale)
      and new_factor == factor
      and new_interval == interval
    :polynomial_decay(from, to, power) => @piece is :polynomial_decay(new_from, new_to, new_power)
      and is_scaled_level(new_from, from, scale)
      and is_scaled_level(new_to, to, scale)
      and new_power == power
    :inverse_time_decay(from, rate) => @piece is :inverse_time_decay(new_from, new_rate)
      and is_scaled_level(new_from, from, scale)
      and new_rate == rate
  }
}

pub spec fn are_scaled(phases: [Phase], written: [Phase], scale: Scale) -> Bool {
  phases.size == written.size
    and every index, phase in phases { phase.is_scaled(written[index], scale) }
}

pub fn Phase.scaled(self, scale: Scale) -> Phase {
  claim result.is_scaled(self, scale)

  piece: Piece = match @piece {
    :warmup(from, to) => :warmup(scale.times(from), scale.times(to))
    :constant(value) => :constant(scale.times(value))
    :step_decay(from, factor, interval) => :step_decay(scale.times(from), factor, interval)
    :polynomial_decay(from, to, power) =>
      :polynomial_decay(scale.times(from), scale.times(to), power)
    :inverse_time_decay(from, rate) => :inverse_time_decay(scale.times(from), rate)
  }

  proof exact.product_keeps_order(scale.value(), scale.value(), @piece.low(), @piece.high())
  Phase { piece, steps: @steps }
}

// At every step, the exact value is the scale times the written one, and the entry is its floor.
pub proof fn Phase.every_step_is_scaled(self, written: Phase, scale: Scale, step: Int, bits: Int) {
  require @is_scaled(written, scale), 0 <= step < @steps

  spec product = scale.value().times(written.exact_value(step))

  claim @exact_value(step).is_same_number(product)
  claim @exact_entry(step, bits) == product.shifted_floor(bits)

  value_follows_weight(self, step)
  value_follows_weight(written, step)
  @value_is_a_fraction(step)

  // A phase keeps its shape, so at each step it's just as far from one level to the other.
  prove @weight(step) == written.weight(step)
  (low, high, weight) = (written.piece.low(), written.piece.high(), written.weight(step))
  if written.piece is :warmup(_, _) | :polynomial_decay(_, _, _) {
    prove @piece.low() == scale.value().times(low) and @piece.high() == scale.value().times(high)
    value_scales_with_levels(scale.value(), low, high, weight)
  } else {
    value_scales_with_one_level(scale.value(), high, weight)
  }

  prove @exact_value(step).is_same_number(product)
  exact.floor_keeps_order(@exact_value(step), product, bits)
  exact.floor_keeps_order(product, @exact_value(step), bits)
}

proof fn value_scales_with_levels(multiplier: Ratio, low: Ratio, high: Ratio, weight: Ratio) {
  require multiplier.denominator > 0, weight.denominator > 0
  require low.denominator > 0, high.denominator > 0

  spec scaled = between(multiplier.times(low), multiplier.times(high), weight)
  spec product = multiplier.times(between(low, high, weight))

  claim scaled.is_same_number(product)

  // The two differ only by a common factor.
  common = multiplier.denominator * multiplier.denominator
  prove scaled.numerator == common * product.numerator
  prove scaled.denominator == common * product.denominator
}

proof fn value_scales_with_one_level(multiplier: Ratio, high: Ratio, weight: Ratio) {
  claim between(whole(0), multiplier.times(high), weight)
    == multiplier.times(between(whole(0), high, weight))
}

pub proof fn Phase.scale_of_one_changes_nothing(
  self,
  written: Phase,
  scale: Scale,
  step: Int,
  bits: Int,
) {
  require @is_scaled(written, scale), scale.value().is_same_number(whole(1)), 0 <= step < @steps

  claim @exact_value(step).is_same_number(written.exact_value(step))
  claim @exact_entry(step, bits) == written.exact_entry(step, bits)

  @every_step_is_scaled(written, scale, step, bits)
  written.value_is_a_fraction(step)
  prove @exact_value(step).is_same_number(written.exact_value(step))
  exact.floor_keeps_order(@exact_value(step), written.exact_value(step), bits)
  exact.floor_keeps_order(written.exact_value(step), @exact_value(step), bits)
}
