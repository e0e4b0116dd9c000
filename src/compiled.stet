// Compiles a schedule into its table. The claims on Table are what's proved of a table's entries.
import u128 { U128 }
import ./curve { Curve }
import ./fixed_point { FractionBits }
import ./phase { Phase, are_scaled }
import ./scale { Scale }
import ./schedule { Schedule }
import ./tolerance { Tolerance }

pub type Table {
  pub readonly schedule: Schedule,
  pub readonly entries: List<U128>,
  pub readonly starts: List<Size>,  // the step at which each phase begins
}
  // There's one entry for each training step, and each phase begins where the schedule says.
  claim @entries.size == @schedule.steps
  claim @starts.size == @schedule.phases.size
  claim every index, start in @starts { start == @schedule.start_of(index) }

  // Every entry is the floor of its exact value.
  claim every index, phase in @schedule.phases {
    is_exact(@entries, @starts[index], phase, @schedule.format.fraction_bits)
  }

  // No entry overflows the format or exceeds the declared peak.
  claim every entry in @entries { is_allowed(@schedule, entry.value()) }

  // No step is too coarse for the tolerance.
  claim every phase in @schedule.phases {
    every step in 0..phase.steps { not @schedule.is_too_coarse(phase, step) }
  }

// A scaled entry is the floor of the scale times the exact value that the written phase has.
pub proof fn Table.is_rounded_once(self, written: [Phase], scale: Scale, index: Int, step: Int) {
  require are_scaled(@schedule.phases, written, scale)
  require 0 <= index < written.size, 0 <= step < written[index].steps

  spec bits = @schedule.format.fraction_bits

  claim @entries[@starts[index] + step].value()
    == scale.value().times(written[index].exact_value(step)).shifted_floor(bits)

  @schedule.phases[index].every_step_is_scaled(written[index], scale, step, bits)
}

// Within a warmup, no entry is lower than the one before it.
pub proof fn Table.warmup_never_decreases(self, index: Int, step: Int) {
  require 0 <= index < @starts.size, @schedule.phases[index].piece is :warmup(_, _)
  require @starts[index] < step < @starts[index] + @schedule.phases[index].steps

  claim @entries[step - 1].value() <= @entries[step].value()

  in_phase = step - @starts[index]
  @schedule.phases[index].entries_are_in_order(
    in_phase - 1,
    in_phase,
    @schedule.format.fraction_bits,
  )
}

// With a tolerance, training never stalls on an entry of 0 at a step that `above` doesn't excuse.
pub proof fn Table.tolerance_prevents_underflow(self, tolerance: Tolerance, index: Int, step: Int) {
  require @schedule.tolerance == tolerance
  require 0 <= index < @starts.size, 0 <= step < @schedule.phases[index].steps
  require @schedule.phases[index].is_above(step, tolerance.above.value())

  claim @entries[@starts[index] + step].value() > 0

  tolerance.zero_is_too_coarse(@schedule.phases[index], step, @schedule.format.fraction_bits)
}

spec fn is_exact(entries: [U128], start: Int, phase: Phase, fraction_bits: Int) -> Bool {
  0 <= start and start + phase.steps <= entries.size and every step in start..start + phase.steps {
    entries[step].value() == phase.exact_entry(step - start, fraction_bits)
  }
}

spec fn is_allowed(schedule: Schedule, entry: Int) -> Bool {
  schedule.format.holds(entry) and schedule.is_within_peak(entry)
}

spec fn is_step_allowed(schedule: Schedule, phase: Phase, step: Int) -> Bool {
  is_allowed(schedule, phase.exact_entry(step, schedule.format.fraction_bits))
    and not schedule.is_too_coarse(phase, step)
}

spec fn is_phase_allowed(schedule: Schedule, phase: Phase) -> Bool {
  every step in 0..phase.steps { is_step_allowed(schedule, phase, step) }
}

pub type Fault =
  | overflows_format
  | exceeds_peak
  | too_coarse(needed_bits: FractionBits?)  // none if 64 wouldn't do

pub data Rejection { fault: Fault, phase_index: Size, step: Size }

// A rejection names the first step whose entry isn't allowed, the phase that has that step, and
// what's wrong with the entry.
pub spec fn Rejection.is_first_fault(self, schedule: Schedule) -> Bool {
  @phase_index < schedule.phases.size
    and (every index in 0..@phase_index { is_phase_allowed(schedule, schedule.phases[index]) })
    and @is_first_in_phase(schedule, schedule.phases[@phase_index], schedule.start_of(@phase_index))
}

// At one step, overflow comes first, then the peak, then the tolerance.
spec fn Rejection.is_first_in_phase(self, schedule: Schedule, phase: Phase, start: Int) -> Bool {
  entry = phase.exact_entry(@step - start, schedule.format.fraction_bits)
  start <= @step < start + phase.steps
    and (every step in 0..@step - start { is_step_allowed(schedule, phase, step) })
    and match @fault {
      :overflows_format => not schedule.format.holds(entry)
      :exceeds_peak => schedule.format.holds(entry) and not schedule.is_within_peak(entry)
      :too_coarse(needed_bits) => is_allowed(schedule, entry)
        and schedule.is_too_coarse(phase, @step - start)
        and schedule.tolerance is some(tolerance)
        and tolerance.needs(schedule.phases, needed_bits)
    }
}

pub fn compile(schedule: Schedule) -> Table {
  // A schedule is rejected only for an entry that really overflows, exceeds the peak or is too
  // coarse.
  claim succeeds == every phase in schedule.phases { is_phase_allowed(schedule, phase) }
  claim if succeeds { result.schedule == schedule }
  claim if fails rejection { rejection.is_first_fault(schedule) }

  var entries = List<U128>(), starts = List<Size>()
  entries.reserve(schedule.steps)
  for index, phase in schedule.phases {
    invariant entries.size == schedule.start_of(index) and starts.size == index

    starts.push(entries.size)
    append_phase(edit entries, schedule, index)
  }

  Table { schedule, entries, starts }
}

fn append_phase(edit entries: List<U128>, schedule: Schedule, phase_index: Size) {
  require phase_index < schedule.phases.size
  spec start = old entries.size
  claim succeeds == is_phase_allowed(schedule, schedule.phases[phase_index])
  claim if succeeds {
    entries.size == start + schedule.phases[phase_index].steps
      and entries[..start] == old entries
      and is_exact(entries, start, schedule.phases[phase_index], schedule.format.fraction_bits)
      and every step in start..entries.size { is_allowed(schedule, entries[step].value()) }
  }

  claim if fails rejection {
    rejection.phase_index == phase_index
      and rejection.is_first_in_phase(schedule, schedule.phases[phase_index], start)
  }

  format = schedule.format
  curve = Curve(schedule.phases[phase_index], format.fraction_bits)

  // A peak that's too high for the format can't be exceeded without an overflow.
  peak = format.to_word(schedule.peak.shifted_floor(format.fraction_bits)) else u128.max_value
  coarse_step = schedule.tolerance?.first_coarse_step(curve, 0)
  first_step = entries.size
  var step: Size = 0
  while step < curve.phase.steps {
    invariant step <= curve.phase.steps and entries.size == first_step + step
    invariant every done in first_step..entries.size {
      entries[done].value() == curve.phase.exact_entry(done - first_step, format.fraction_bits)
    }

    run = curve.run_from(step)
    proof schedule.peak_is_a_floor(run.entry.value())
    word = format.to_word(run.entry)
      else fail Rejection { fault: :overflows_format, phase_index, step: first_step + step }
    if peak < word {
      fail Rejection { fault: :exceeds_peak, phase_index, step: first_step + step }
    }

    if coarse_step is some(coarse) and coarse < run.end and schedule.tolerance is some(tolerance) {
      fault = Fault.too_coarse(tolerance.needed_bits(schedule.phases))
      fail Rejection { fault, phase_index, step: first_step + coarse }
    }

    for _ in step..run.end { entries.push(word) }
    step = run.end
  }
}

// Returns the first step that has the largest entry.
pub fn Table.peak_step(self) -> Size {
  claim result < @entries.size
  claim every entry in @entries { entry.value() <= @entries[result].value() }
  claim every step in 0..result { @entries[step].value() < @entries[result].value() }

  var highest: Size = 0
  for step, entry in @entries {
    if @entries[highest] < entry { highest = step }
  }

  highest
}
