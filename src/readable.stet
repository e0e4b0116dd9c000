// What people read: a table's hex listing and report, or why there's no table.
import ./compiled { Rejection, Table }
import ./schedule { Schedule }
import ./underflow
import ./wording {
  listing_lines, phase_heading, phase_headings, rejection_text, report_text, underflow_line,
}

// Passes the listing to `add`, a line at a time. All but the entries is in // comments.
pub fn write_listing<E>(compiled: Table, add: fn([u8]) fails E) {
  // It passes on each of the listing's lines once, in order, unless `add` fails.
  spec lines = listing_lines(compiled)
  claim before add_line(text, _) {
    lines.get(add_line.calls.size) is some(line) and text == line + "\n"
  }

  claim if succeeds { add_line.calls.size == lines.size and add_line never failed }

  format = compiled.schedule.format
  add_line("// {format.name()}, {compiled.entries.size.with_noun("step", "steps")}\n", add)
  for index, phase in compiled.schedule.phases {
    invariant add_line.calls.size == 1 + index + compiled.schedule.start_of(index)

    proof wording.phase_is_listed(compiled, index, compiled.schedule.phases.size)
    add_line("// {describe_phase(compiled, index)}\n", add)
    start = compiled.starts[index]
    for step in start..start + phase.steps {
      invariant add_line.calls.size == 2 + index + step

      add_line("{format.hex(compiled.entries[step])}  // {step}\n", add)
    }
  }
}

// A claim can't see the calls of a parameter, so every line has to go through here.
fn add_line<E>(text: Str, add: fn([u8]) fails E) { add(text) }

pub fn report(compiled: Table) -> Text {
  // `peak_step` claims to find the first largest entry, and `decimal` to write its exact value.
  spec largest = compiled.entries[compiled.peak_step()]
  claim result == report_text(
    compiled.schedule,
    largest.value(),
    compiled.schedule.format.decimal(largest),
    compiled.peak_step(),
  )

  format = compiled.schedule.format
  peak_step = compiled.peak_step()
  peak = compiled.entries[peak_step]
  var text = "format {format.name()}, in {format.word_bytes()}-byte little-endian words\n"
  text.add("{compiled.entries.size.with_noun("entry", "entries")}\n")
  text.add("peak entry 0x{format.hex(peak)} = {format.decimal(peak)}, first at step {peak_step}\n")
  text.add(describe_underflow(compiled))
  spec summary = text
  prove summary + phase_headings(compiled.schedule, compiled.starts.size)
    == report_text(compiled.schedule, peak.value(), format.decimal(peak), peak_step)
  for index in 0..compiled.starts.size {
    invariant text == summary + phase_headings(compiled.schedule, index)

    text.add("{describe_phase(compiled, index)}\n")
  }

  text
}

// Returns a whole line, or nothing if no step underflows.
fn describe_underflow(compiled: Table) -> Text {
  claim result == underflow_line(compiled.schedule)

  lost = underflow.find(compiled) else return ""
  "underflow in {lost.count.with_noun("step", "steps")}, first at step {lost.first_step}\n"
}

fn describe_phase(compiled: Table, index: Size) -> Text {
  claim result == phase_heading(compiled.schedule, index)

  phase = compiled.schedule.phases[index]
  length = phase.steps.with_noun("step", "steps")
  "phase {index + 1} begins at step {compiled.starts[index]}: {phase.piece.kind().keyword}, {length}"
}

pub fn explain(rejection: Rejection, schedule: Schedule) -> Text {
  claim result == rejection_text(rejection, schedule)

  format = schedule.format
  problem: Text = match rejection.fault {
    :overflows_format =>
      "overflows {format.name()}, which holds values below 2^{format.integer_bits}"
    :exceeds_peak => "exceeds the declared peak"
    :too_coarse(needed_bits) => {
      needed: Text = if needed_bits is some(bits) {
        bits.with_noun("fraction bit", "fraction bits")
      } else {
        "more than 64 fraction bits"
      }

      "is too coarse in {format.name()}; the tolerance needs {needed}"
    }
  }

  keyword = schedule.phases[rejection.phase_index].piece.kind().keyword
  "step {rejection.step}, in phase {rejection.phase_index + 1} ({keyword}), {problem}"
}
