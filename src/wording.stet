// What the listing, the report and a rejection have to say, byte for byte. The phases here are the
// schedule's, so the claims in readable.stet hold what's printed to what its author specified.
part listing_proof

import big
import ./compiled { Rejection, Table }
import ./fixed_point { Format }
import ./notation { hex_digits, is_hex }
import ./schedule { Schedule }
import ./underflow { lost_steps }

// The listing's lines, without their line breaks.
pub spec fn listing_lines(compiled: Table) -> [[u8]] {
  lines_before_phase(compiled, compiled.schedule.phases.size)
}

spec fn lines_before_phase(compiled: Table, index: Int) -> [[u8]] {
  require 0 <= index <= compiled.schedule.phases.size
  claim result.size == 1 + index + compiled.schedule.start_of(index)
  claim result[0] == listing_title(compiled.schedule)

  schedule = compiled.schedule
  if index == 0 { return [listing_title(schedule)] }
  steps = range_list(schedule.start_of(index - 1), schedule.start_of(index))
  lines_before_phase(compiled, index - 1)
    + ["// " + phase_heading(schedule, index - 1)]
    + steps.map(step => entry_line(compiled, step))
}

spec fn listing_title(schedule: Schedule) -> [u8] {
  "// " + format_name(schedule.format) + ", " + counted(schedule.steps, "step", "steps")
}

spec fn entry_line(compiled: Table, step: Int) -> [u8] {
  entry = compiled.entries.get(step) else return []
  hex_digits(entry.value(), compiled.schedule.format.hex_width()) + "  // {step}"
}

pub spec fn report_text(schedule: Schedule, peak: Int, peak_decimal: [u8], peak_step: Int) -> [u8] {
  format = schedule.format
  "format "
    + format_name(format)
    + ", in {format.word_bytes()}-byte little-endian words\n"
    + counted(schedule.steps, "entry", "entries")
    + "\n"
    + "peak entry 0x"
    + hex_digits(peak, format.hex_width())
    + " = "
    + peak_decimal
    + ", first at step {peak_step}\n"
    + underflow_line(schedule)
    + phase_headings(schedule, schedule.phases.size)
}

pub spec fn underflow_line(schedule: Schedule) -> [u8] {
  lost = lost_steps(schedule)
  first = lost.first() else return []
  "underflow in " + counted(lost.size, "step", "steps") + ", first at step {first}\n"
}

pub spec fn phase_headings(schedule: Schedule, count: Int) -> [u8] {
  range_list(0, count).flat_map(index => phase_heading(schedule, index) + "\n")
}

pub spec fn phase_heading(schedule: Schedule, index: Int) -> [u8] {
  phase = schedule.phases.get(index) else return []
  "phase {index + 1} begins at step {schedule.start_of(index)}: "
    + phase.piece.keyword()
    + ", "
    + counted(phase.steps, "step", "steps")
}

pub spec fn rejection_text(rejection: Rejection, schedule: Schedule) -> [u8] {
  phase = schedule.phases.get(rejection.phase_index) else return []
  format = schedule.format
  "step {rejection.step}, in phase {rejection.phase_index + 1} ("
    + phase.piece.keyword()
    + "), "
    + match rejection.fault {
      :overflows_format =>
        "overflows " + format_name(format) + ", which holds values below 2^{format.integer_bits}"
      :exceeds_peak => "exceeds the declared peak"
      :too_coarse(needed_bits) => "is too coarse in "
        + format_name(format)
        + "; the tolerance needs "
        + if needed_bits is some(bits) {
          counted(bits, "fraction bit", "fraction bits")
        } else {
          "more than 64 fraction bits"
        }
    }
}

spec fn format_name(format: Format) -> [u8] { "UQ{format.integer_bits}.{format.fraction_bits}" }

spec fn counted(count: Int, singular: [u8], plural: [u8]) -> [u8] {
  decimal_with_commas(count) + " " + if count == 1 { singular } else { plural }
}

// Where each line is in the listing, for the proof of `write_listing`.
pub proof fn phase_is_listed(compiled: Table, index: Int, count: Int) {
  require 0 <= index < count <= compiled.schedule.phases.size

  spec schedule = compiled.schedule
  spec lines = lines_before_phase(compiled, count)

  claim lines.get(1 + index + schedule.start_of(index)) == "// " + phase_heading(schedule, index)
  claim every step in schedule.start_of(index)..schedule.start_of(index + 1) {
    lines.get(2 + index + step) == entry_line(compiled, step)
  }

  if index < count - 1 { phase_is_listed(compiled, index, count - 1) }
}
