// What the report and a rejection have to say, byte for byte. The numbers here come from the
// schedule, so the claims in readable.stet hold what's printed to what its author specified.
import ./compiled { Rejection }
import ./fixed_point { Format }
import ./notation { hex_digits }
import ./schedule { Schedule }

pub spec fn report_text(schedule: Schedule, peak: Int, peak_decimal: [u8], peak_step: Int) -> [u8] {
  format = schedule.format
  "format "
    + format_name(format)
    + ", in {format.word_bytes()}-byte little-endian words\n"
    + counted(schedule.steps, "entry", "entries")
    + "\n"
    + "peak entry 0x"
    + hex_digits(peak, format.hex_width())
    + " = "
    + peak_decimal
    + ", first at step {peak_step}\n"
    + phase_headings(schedule, schedule.phases.size)
}

pub spec fn phase_headings(schedule: Schedule, count: Int) -> [u8] {
  range_list(0, count).flat_map(index => phase_heading(schedule, index) + "\n")
}

pub spec fn phase_heading(schedule: Schedule, index: Int) -> [u8] {
  phase = schedule.phases.get(index) else return []
  "phase {index + 1} begins at step {schedule.start_of(index)}: "
    + phase.piece.keyword()
    + ", "
    + counted(phase.steps, "step", "steps")
}

pub spec fn rejection_text(rejection: Rejection, schedule: Schedule) -> [u8] {
  phase = schedule.phases.get(rejection.phase_index) else return []
  format = schedule.format
  "step {rejection.step}, in phase {rejection.phase_index + 1} ("
    + phase.piece.keyword()
    + "), "
    + match rejection.excess {
      :overflows_format =>
        "overflows " + format_name(format) + ", which holds values below 2^{format.integer_bits}"
      :exceeds_peak => "exceeds the declared peak"
    }
}

spec fn format_name(format: Format) -> [u8] { "UQ{format.integer_bits}.{format.fraction_bits}" }

spec fn counted(count: Int, singular: [u8], plural: [u8]) -> [u8] {
  decimal_with_commas(count) + " " + if count == 1 { singular } else { plural }
}
