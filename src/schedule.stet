// A whole schedule, as its author specified it.
import big { Nat }
import ./exact { ratio }
import ./fixed_point { Format }
import ./fraction { Fraction }
import ./phase { Count, Phase }
import ./tolerance { Tolerance }

pub type Schedule {
  pub readonly format: Format,
  pub readonly peak: Fraction,
  pub readonly steps: Count,
  pub readonly phases: List<Phase>,
  pub readonly tolerance: Tolerance?,
}
  claim @steps == total_steps(@phases)

pub type StepsMismatch { pub declared: Count, pub in_phases: i128 }

pub spec fn total_steps(phases: [Phase]) -> Int { phases.sum(phase => phase.steps) }

// A phase begins when all of those before it have run.
pub spec fn Schedule.start_of(self, index: Int) -> Int {
  require 0 <= index <= @phases.size

  total_steps(@phases[..index])
}

pub spec fn Schedule.is_within_peak(self, entry: Int) -> Bool {
  ratio(entry, big.power(2, @format.fraction_bits)).is_at_most(@peak.value())
}

pub spec fn Schedule.is_too_coarse(self, phase: Phase, step: Int) -> Bool {
  @tolerance is some(tolerance) and tolerance.is_too_coarse(phase, step, @format.fraction_bits)
}

pub fn Schedule.new(
  format: Format,
  take peak: Fraction,
  steps: Count,
  take phases: List<Phase>,
  take tolerance: Tolerance? = none,
) -> Schedule {
  claim succeeds == (steps == total_steps(old phases))
  claim if succeeds {
    result.format == format
      and result.peak == old peak
      and result.phases == old phases
      and result.tolerance == old tolerance
  }

  var in_phases: i128 = 0
  for phase in phases { in_phases += phase.steps }
  if in_phases != steps { fail StepsMismatch { declared: steps, in_phases } }
  Schedule { format, peak, steps, phases, tolerance }
}

// So an entry can be compared with the peak without any fractions.
pub proof fn Schedule.peak_is_a_floor(self, entry: Int) {
  claim @is_within_peak(entry) == (entry <= @peak.value().shifted_floor(@format.fraction_bits))
}
