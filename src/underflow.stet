// A step underflows if its entry is 0 though its exact value isn't.
import u128
import ./compiled { Table }
import ./phase { Phase }
import ./schedule { Schedule }

pub data Underflow { count: Size, first_step: Size }

spec fn is_lost(phase: Phase, step: Int, fraction_bits: Int) -> Bool {
  phase.exact_entry(step, fraction_bits) == 0 and phase.exact_value(step).numerator != 0
}

// The steps that underflow, in order.
pub spec fn lost_steps(schedule: Schedule) -> [Int] {
  lost_before_phase(schedule, schedule.phases.size)
}

spec fn lost_before_phase(schedule: Schedule, index: Int) -> [Int] {
  require 0 <= index <= schedule.phases.size

  if index == 0 { return [] }
  phase = schedule.phases[index - 1]
  lost_before_phase(schedule, index - 1)
    + lost_in_phase(phase, schedule.start_of(index - 1), phase.steps, schedule.format.fraction_bits)
}

// Those among the first `count` steps of a phase that begins at step `start`.
spec fn lost_in_phase(phase: Phase, start: Int, count: Int, fraction_bits: Int) -> [Int] {
  range_list(start, start + count).filter(step => is_lost(phase, step - start, fraction_bits))
}

// Returns none if no step underflows.
pub fn find(compiled: Table) -> Underflow? {
  spec lost = lost_steps(compiled.schedule)
  claim (result is none) == lost.is_empty()
  claim if result is some(found) {
    found.count == lost.size and lost.first() == found.first_step
  }

  var count: Size = 0, first_step: Size = 0
  for index, phase in compiled.schedule.phases {
    invariant is_summary(count, first_step, lost_before_phase(compiled.schedule, index))

    start = compiled.starts[index]
    for step in 0..phase.steps {
      invariant is_summary(
        count,
        first_step,
        lost_before_phase(compiled.schedule, index)
          + lost_in_phase(phase, start, step, compiled.schedule.format.fraction_bits),
      )

      if compiled.entries[start + step] == u128.zero and not phase.is_zero_at(step) {
        if count == 0 { first_step = start + step }
        count += 1
      }
    }
  }

  if count == 0 { none } else { Underflow { count, first_step } }
}

spec fn is_summary(count: Int, first_step: Int, lost: [Int]) -> Bool {
  count == lost.size and (count == 0 or first_step == lost[0])
}
