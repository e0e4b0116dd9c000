// schedtab SCHEDULE --table FILE --listing FILE [--scale K]
must be proved

import backoff
import cli
import file_changes
import io
import system
import xxh { Xxh64 }
import ./binary
import ./compiled { Table, compile }
import ./fraction
import ./grammar { describes, lines_of }
import ./parser
import ./readable
import ./scale { Scale }

// Compiles a learning-rate schedule into a fixed-point table, and prints a report.
data Options {
  schedule: cli.File,
  binary: cli.File,   // where to write the binary table
  listing: cli.File,  // where to write the hex listing
  scale: Text = "1",  // multiply the learning rate by K, such as 2, 1/3 or 1e-2; `peak` stays
}

Options is cli.Cli {
  schedule as "SCHEDULE", binary as "--table", listing as "--listing", scale as "--scale K"
}

// The ways that a run can fail. Each one holds the message for the user.
type Failure = rejected(Text) | cannot_start(Text) | write_failed(Text)

fn is_same_file(first: cli.File, second: cli.File) -> Bool {
  io.is_same_file(first.path(), second.path())
}

spec fn were_found_apart(first: cli.File, second: cli.File) -> Bool {
  io.is_same_file(first.path(), second.path()) returned false
}

// Opens a regular file, and nothing else. While it's open, it can be told by its identity wherever
// it's moved, since no new file can take that over.
fn hold(file: cli.File) -> io.File? {
  if io.stat(file.path())?.kind == :file { io.open(file.path()) } else { none }
}

fn leads_to(name: cli.File, held: io.File?) -> Bool {
  held is some(file) and io.stat(name.path()) is some(found) and found.is_same_file(file.stat())
}

// Another run may replace both outputs between the looks at them, and its listing may then get the
// old table's identity. So a match is confirmed while the table is held.
fn are_outputs_one_file(options: Options) -> Bool {
  claim if succeeds and not result {
    were_found_apart(options.binary, options.listing) or leads_to(options.listing, _) returned false
  }

  if not is_same_file(options.binary, options.listing) { return false }
  held = hold(options.binary)
  held is none or leads_to(options.listing, held)
}

// `source` is the file that the schedule was read from, which may have been moved since.
fn check_files_differ(options: Options, source: io.File?) {
  claim if succeeds {
    were_found_apart(options.binary, options.schedule)
      and were_found_apart(options.listing, options.schedule)
      and are_outputs_one_file(options) returned false
      and io.is_within(options.binary.path(), options.listing.path()) returned false
  }

  // The outputs needn't exist yet, so their paths are compared too. The schedule has to exist, but
  // may be a pipe that has no path.
  is_clash = (is_same_file(options.binary, options.schedule)
      or is_same_file(options.listing, options.schedule)
      or leads_to(options.binary, source)
      or leads_to(options.listing, source)
      or are_outputs_one_file(options)
      or io.is_within(options.binary.path(), options.listing.path())) catch e {
    fail Failure.cannot_start("{e}")
  }

  if is_clash {
    fail Failure.cannot_start(
      "the schedule, --table and --listing have to be three different files"
    )
  }
}

fn parse_scale(text: Str) -> Scale {
  Scale.parse(text) else {
    expected: Str = match fraction.before_excessive_exponent(text) {
      some(number) if not number.is_zero() => fraction.exponent_rule
      else => "a number greater than 0, such as 2, 1/3, 0.25 or 1e-2"
    }

    fail Failure.cannot_start("--scale has to be {expected}, but is `{text}`")
  }
}

fn compile_file(file: cli.File, scale: Scale) -> Table {
  // The table is that of the schedule in this file, at this scale.
  claim if succeeds {
    any io.read_text(path, _) returned text {
      path == file.path() and describes(lines_of(text), scale, result.schedule)
    }
  }

  text = io.read_text(file.path()) catch e { fail Failure.cannot_start("{e}") }
  schedule = parser.parse(text, scale) catch mistake {
    line: Text = if mistake.line is some(number) { ":{number}" } else { "" }
    fail Failure.rejected("{file.text()}{line}: {mistake.message}")
  }

  compile(schedule) catch rejection {
    fail Failure.rejected("{file.text()}: {readable.explain(rejection, schedule)}")
  }
}

// Returns the checksum of what was saved.
fn save_listing(compiled: Table, options: Options, source: io.File?) -> u64 {
  // A long table takes a while to write, and a link may have been made meanwhile.
  check_files_differ(options, source)
  var checksum = Xxh64.new()
  io.save_with(options.listing.path(), add => readable.write_listing(compiled, line => {
    checksum.add(line)
    add(line)
  }))

  checksum.digest()
}

fn is_device(output: cli.File) -> Bool { io.stat(output.path())?.kind == :char_device }

// Neither file is replaced until the disk holds all of both, and the table is replaced last.
// Returns the listing's checksum.
fn replace_outputs(compiled: Table, options: Options, source: io.File?) -> u64 {
  check_files_differ(options, source)
  binary_path = options.binary.path()
  var checksum: u64 = 0
  if is_device(options.binary) {
    // Only `save_with` takes /dev/null, and it refuses any other device.
    io.save_with(binary_path, add => add(binary.encode(compiled)))
    checksum = save_listing(compiled, options, source)
  } else {
    file_changes.save_by_writer(binary_path, (edit writer) => {
      writer.add(binary.encode(compiled))
      writer.sync()
      checksum = save_listing(compiled, options, source)
    })
  }

  // Two names can't always be matched until their file exists, as when one is a link to the other.
  if are_outputs_one_file(options) {
    fail Failure.write_failed("the listing was lost, since --table names the same file")
  }

  checksum
}

// Whether the listing has been replaced by another since this run saved it. With /dev/null for an
// output, there's no pair for that to spoil.
fn is_overtaken(options: Options, checksum: u64) -> Bool {
  if is_device(options.binary) or is_device(options.listing) { return false }
  var found = Xxh64.new()
  io.open(options.listing.path()).read_with(f: piece => found.add(piece))
  found.digest() != checksum
}

const max_attempts = 10

// Other runs may be saving the same outputs. Whichever replaces a table last then finds its own
// listing still there, or goes again, so the two end up from one run.
//
// There's nothing to lock instead: the outputs may not exist yet, and are replaced by each save,
// and package.stet keeps the program out of the rest of their folders.
fn save(compiled: Table, options: Options, source: io.File?) {
  // It succeeds only if it has found its own listing since it last replaced the table.
  claim if succeeds {
    last replace_outputs(compiled, options) returned checksum
      and last is_overtaken(options, checksum) returned false
      and after replace_outputs returned _ { is_overtaken returned false }
  }

  // `Backoff.wait` would bring in tasks, which slow every run by a tenth.
  var delays = backoff.Backoff.new(first_delay: 50ms)
  for attempt in 0..max_attempts {
    if attempt > 0 { _ = Timer.sleep(delays.next_delay()) }
    checksum = replace_outputs(compiled, options, source)
    if not is_overtaken(options, checksum) { return }
  }

  fail Failure.write_failed(
    "another run is writing its output, {options.listing.text()}, so that may not match the table"
  )
}

spec fn may_write(path: Path, options: Options) -> Bool {
  (path == options.binary.path() or path == options.listing.path())
    and compile returned _
    and after compile returned _ { check_files_differ(options) returned _ }
}

fn run(options: Options) {
  // Only the two outputs are written, and not until the whole schedule has compiled, and the files
  // have been found to differ since then.
  claim before io.save_with(path, _, _) { may_write(path, options) }
  claim before file_changes.save_by_writer(path, _, _) { may_write(path, options) }
  claim never uses files except [
    files.read,
    io.save_with,
    file_changes.save_by_writer,
    file_changes.Writer.add,
    file_changes.Writer.sync,
  ]

  // `save` is given the table that was compiled at `--scale`, and the report is about that table.
  claim if succeeds {
    any compile_file(file, used) returned compiled {
      file == options.schedule
        and used.is_spelled(options.scale)
        and save(compiled, options) returned _
        and io.printed() == readable.report(compiled)
    }
  }

  scale = parse_scale(options.scale)
  check_files_differ(options, none)
  source = hold(options.schedule) catch e { fail Failure.cannot_start("{e}") }
  compiled = compile_file(options.schedule, scale)
  save(compiled, options, source) catch io.Error(e) { fail Failure.write_failed("{e}") }
  io.write_stdout(readable.report(compiled)) catch e {
    fail Failure.write_failed("the files were saved, but the report was lost: {e}")
  }
}

// Prints the message on standard error, with any control characters escaped, and returns the code.
fn report_error(exit_code: u8, message: Str) -> u8 {
  io.report(exit_code, "schedtab: {system.unquoted_line(message)}")
}

fn main() -> u8 {
  // Only `run` writes a file, or prints anything but help on standard output.
  claim never uses files except [files.read, run]
  claim never uses Stdout except [run, cli.read, cli.report]

  options = cli.read<Options>("schedtab") catch e { return cli.report(e) }
  run(options) catch failure {
    return match failure {
      :rejected(message) => report_error(1, message)
      :cannot_start(message) => report_error(2, message)
      :write_failed(message) => report_error(3, message)
    }
  }

  0
}
