// Proves that a simulator which loads the listing in place of the binary table gets the same
// entries.
part of wording

pub proof fn listing_reads_back(compiled: Table) {
  spec loaded = data_lines(file_of(listing_lines(compiled)))

  // There's one line for each training step. It reads as that step's entry, and names that step.
  claim loaded.size == compiled.schedule.steps
  claim every step, line in loaded { reads_as_entry(compiled, step, line) }

  only_entries_are_data(compiled, compiled.schedule.phases.size)
  file_splits_into_lines(listing_lines(compiled))

  // So what's loaded is just the entries' lines, in order.
  prove loaded == range_list(0, compiled.schedule.steps).map(step => entry_line(compiled, step))
  prove every step in 0..compiled.entries.size {
    reads_as_entry(compiled, step, entry_line(compiled, step))
  } by {
    line_reads_back(compiled, step)
  }
}

spec fn file_of(lines: [[u8]]) -> [u8] { lines.flat_map(line => line + "\n") }

// A loader skips empty lines and comments.
spec fn data_lines(file: [u8]) -> [[u8]] { file.parts('\n').filter(line => is_data(line)) }
spec fn is_data(line: [u8]) -> Bool { line.size > 0 and not line.starts_with("//") }

spec fn reads_as_entry(compiled: Table, step: Int, line: [u8]) -> Bool {
  compiled.entries.get(step) is some(entry)
    and line.cut(' ') is (digits, some(comment))
    and digits.size == compiled.schedule.format.hex_width()
    and is_hex(digits)
    and value_of_digits(digits, 16) == entry.value()
    and comment == " // {step}"
}

proof fn line_reads_back(compiled: Table, step: Int) {
  require 0 <= step < compiled.entries.size

  claim reads_as_entry(compiled, step, entry_line(compiled, step))
  claim is_data(entry_line(compiled, step)) and not entry_line(compiled, step).has('\n')

  format = compiled.schedule.format
  entry = compiled.entries[step].value()
  width = format.hex_width()
  big.power_of_two_is_monotonic(format.bits(), 4 * width)
  hex_digit_is_four_bits(width)
  notation.hex_reads_back(entry, width)
  cut_join(hex_digits(entry, width), ' ', " // {step}")
}

proof fn hex_digit_is_four_bits(count: Int) {
  claim big.power(16, count) == big.power(2, 4 * count)

  if count > 0 { hex_digit_is_four_bits(count - 1) }
}

proof fn comments_are_one_line(schedule: Schedule, index: Int) {
  claim not listing_title(schedule).has('\n') and not phase_heading(schedule, index).has('\n')
}

proof fn only_entries_are_data(compiled: Table, index: Int) {
  require 0 <= index <= compiled.schedule.phases.size

  spec schedule = compiled.schedule
  spec lines = lines_before_phase(compiled, index)

  claim every line in lines { not line.has('\n') }
  claim lines.filter(line => is_data(line))
    == range_list(0, schedule.start_of(index)).map(step => entry_line(compiled, step))

  comments_are_one_line(schedule, index - 1)
  if index == 0 { return }
  only_entries_are_data(compiled, index - 1)
  (start, end) = (schedule.start_of(index - 1), schedule.start_of(index))
  prove end <= compiled.entries.size
  prove every step in start..end {
    is_data(entry_line(compiled, step)) and not entry_line(compiled, step).has('\n')
  } by {
    line_reads_back(compiled, step)
  }

  added = range_list(start, end).map(step => entry_line(compiled, step))
  prove added.filter(line => is_data(line)) == added
  prove not is_data("// " + phase_heading(schedule, index - 1))
  range_list_join(0, start, end)
}

proof fn file_splits_into_lines(lines: [[u8]]) {
  require every line in lines { not line.has('\n') }

  claim file_of(lines).parts('\n') == lines + [[]]

  if lines.size > 0 {
    file_splits_into_lines(lines[1..])
    prove file_of(lines) == lines[0] + ['\n'] + file_of(lines[1..])
  }
}
