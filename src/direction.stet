// A phase only ever moves one way. So its highest entry is at one end, and it crosses a level once.
part of phase

// Whether the phase's direction puts the first of these steps no higher than the second.
pub spec fn Phase.is_no_higher(self, lower: Int, higher: Int) -> Bool {
  0 <= lower < @steps
    and 0 <= higher < @steps
    and if @is_rising() { lower <= higher } else { higher <= lower }
}

pub proof fn Phase.value_is_a_fraction(self, step: Int) {
  require 0 <= step < @steps

  claim @exact_value(step).numerator >= 0 and @exact_value(step).denominator > 0

  value_follows_weight(self, step)
  prove @weight(step).numerator >= 0
  prove @piece.high().minus(@piece.low()).numerator >= 0
}

proof fn Phase.weights_are_in_order(self, lower: Int, higher: Int) {
  require @is_no_higher(lower, higher)

  claim @weight(lower).numerator >= 0 and @weight(lower).is_at_most(@weight(higher))

  match @piece {
    :step_decay(_, factor, interval) =>
      exact.powers_fall(factor.value(), higher / interval, lower / interval)
    :polynomial_decay(_, _, power) =>
      exact.power_keeps_order(ratio(@steps - lower, @steps), ratio(@steps - higher, @steps), power)
    else => {}
  }
}

pub proof fn Phase.values_are_in_order(self, lower: Int, higher: Int) {
  require @is_no_higher(lower, higher)

  claim @exact_value(lower).denominator > 0 and @exact_value(higher).denominator > 0
  claim @exact_value(lower).is_at_most(@exact_value(higher))

  @value_is_a_fraction(lower)
  value_follows_weight(self, lower)
  value_follows_weight(self, higher)
  @weights_are_in_order(lower, higher)
  value_rises_with_weight(@piece.low(), @piece.high(), @weight(lower), @weight(higher))
}

pub proof fn Phase.entries_are_in_order(self, lower: Int, higher: Int, bits: Int) {
  require @is_no_higher(lower, higher)

  claim @exact_entry(lower, bits) <= @exact_entry(higher, bits)

  @values_are_in_order(lower, higher)
  exact.floor_keeps_order(@exact_value(lower), @exact_value(higher), bits)
}

pub proof fn Phase.is_level_between(self, first: Int, last: Int, bits: Int) {
  require 0 <= first <= last < @steps, @exact_entry(first, bits) == @exact_entry(last, bits)

  spec lowest = if @is_rising() { first } else { last }
  spec highest = if @is_rising() { last } else { first }

  claim every step in first..=last { @exact_entry(step, bits) == @exact_entry(first, bits) } by {
    @entries_are_in_order(lowest, step, bits)
    @entries_are_in_order(step, highest, bits)
  }
}

pub proof fn Phase.stays_above(self, lower: Int, higher: Int, level: Ratio) {
  require @is_no_higher(lower, higher), level.denominator > 0

  claim if @is_above(lower, level) { @is_above(higher, level) }

  @values_are_in_order(lower, higher)
}

// Which side of a level one step is on settles it for all of the steps to one side.
pub proof fn Phase.crosses_once(self, at: Int, level: Ratio) {
  require 0 <= at < @steps, level.denominator > 0

  claim every step in 0..@steps {
    if @is_no_higher(at, step) and @is_above(at, level) { @is_above(step, level) }
  } by {
    @stays_above(at, step, level)
  }

  claim every step in 0..@steps {
    if @is_no_higher(step, at) and @is_above(step, level) { @is_above(at, level) }
  } by {
    // This is the same fact, with the two steps swapped.
    @stays_above(step, at, level)
  }
}

pub proof fn Phase.entry_grows_with_bits(self, step: Int, bits: Int) {
  require 0 <= step < @steps, bits >= 0

  claim 0
    <= 2 * @exact_entry(step, bits)
    <= @exact_entry(step, bits + 1)
    <= 2 * @exact_entry(step, bits) + 1

  @value_is_a_fraction(step)
  exact.another_bit_doubles_the_floor(@exact_value(step), bits)
}
