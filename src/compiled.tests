import ./fixed_point { Format }
import ./fraction { Fraction }
import ./schedule { StepsMismatch }

const format = Format { integer_bits: 0, fraction_bits: 4 }

fn sixteenths(count: u64) -> Fraction { Fraction.of(count, 16) }

// Two steps of warmup from 0 to 1/2, and then three at a constant level.
fn warm_then_hold(level: Fraction, peak: Fraction, steps: Int = 5) -> Schedule {
  phases: List<Phase> = [
    Phase(:warmup(sixteenths(0), sixteenths(8)), 2),
    Phase(:constant(level), 3),
  ]
  Schedule(format, peak, steps, phases)
}

test "phases follow one another, with an entry for each step" {
  compiled = compile(warm_then_hold(sixteenths(8), peak: sixteenths(8)))
  expect compiled.entries.map(entry => entry.low) == [0, 4, 8, 8, 8]
  expect compiled.starts == [0, 2]
  expect compiled.peak_step() == 2
}

test "the phases have to add up to the step count" {
  steps = each(4, 6)
  expect warm_then_hold(sixteenths(8), sixteenths(8), steps) fails StepsMismatch {
    in_phases: 5,
    ..,
  }
}

test "an entry above the peak is rejected, however slightly" {
  expect compile(warm_then_hold(sixteenths(8), peak: Fraction.of(4999, 10_000))) fails Rejection {
    fault: :exceeds_peak,
    phase_index: 1,
    step: 2,
  }
}

test "a value overflows only when its floor does" {
  expect compile(warm_then_hold(Fraction.of(999, 1000), peak: sixteenths(16))).entries[2].low == 15
  expect compile(warm_then_hold(sixteenths(16), peak: sixteenths(16))) fails Rejection {
    fault: :overflows_format,
    phase_index: 1,
    step: 2,
  }
}

test "a warmup that's finer than the format stalls, and never steps back" {
  warmup = Phase(:warmup(sixteenths(1), sixteenths(4)), 7)
  compiled = compile(Schedule(format, sixteenths(4), 7, [warmup]))
  expect compiled.entries.map(entry => entry.low) == [1, 1, 1, 2, 2, 3, 3]
}

test "a rejection names the first step that's at fault, even if a later one is worse" {
  // The warmup's entries are 0, 4, 8, 12, 16 and 20, and the format holds up to 15.
  phases: List<Phase> = [
    Phase(:constant(sixteenths(1)), 2),
    Phase(:warmup(sixteenths(0), sixteenths(24)), 6),
    Phase(:constant(sixteenths(99)), 1),
  ]
  (peak, expected) = each(
    (sixteenths(0), Rejection { fault: :exceeds_peak, phase_index: 0, step: 0 }),
    (sixteenths(8), Rejection { fault: :exceeds_peak, phase_index: 1, step: 5 }),
    (sixteenths(12), Rejection { fault: :overflows_format, phase_index: 1, step: 6 }),
    (sixteenths(99), Rejection { fault: :overflows_format, phase_index: 1, step: 6 }),
  )
  expect compile(Schedule(format, peak, 9, phases)) fails rejection and rejection == expected
}
