// schedtab SCHEDULE --table FILE --listing FILE [--scale K]
must be proved

part run_files, saving

import backoff
import cli
import file_changes
import io
import system
import xxh { Xxh64 }
import ./binary
import ./compiled { Table, compile }
import ./grammar { describes, lines_of }
import ./parser
import ./readable
import ./scale { Scale }

// Compiles a learning-rate schedule into a fixed-point table, and prints a report.
data Options {
  schedule: cli.File,
  binary: cli.File,   // where to write the binary table
  listing: cli.File,  // where to write the hex listing
  scale: Text = "1",  // multiply the learning rate by K, such as 2, 1/3 or 1e-2; `peak` stays
}

Options is cli.Cli {
  schedule as "SCHEDULE", binary as "--table", listing as "--listing", scale as "--scale K"
}

// The ways that a run can fail. Each one holds the message for the user.
type Failure = rejected(Text) | cannot_start(Text) | write_failed(Text)

fn compile_file(file: cli.File, scale: Scale) -> Table {
  // The table is that of the schedule in this file, at this scale.
  claim if succeeds {
    any io.read_text(path, _) returned text {
      path == file.path() and describes(lines_of(text), scale, result.schedule)
    }
  }

  text = io.read_text(file.path()) catch e { fail Failure.cannot_start("{e}") }
  schedule = parser.parse(text, scale) catch mistake {
    line: Text = if mistake.line is some(number) { ":{number}" } else { "" }
    fail Failure.rejected("{file.text()}{line}: {mistake.message}")
  }

  compile(schedule) catch rejection {
    fail Failure.rejected("{file.text()}: {readable.explain(rejection, schedule)}")
  }
}

spec fn may_write(path: Path, options: Options) -> Bool {
  (path == options.binary.path() or path == options.listing.path())
    and compile returned _
    and after compile returned _ {
      any RunFiles.check_differ(checked) returned _ { checked.are_named_by(options) }
    }
}

fn run(options: Options) {
  // Only the two outputs are written, and not until the whole schedule has compiled, and the files
  // have been found to differ since then.
  claim before io.save_with(path, _, _) { may_write(path, options) }
  claim before file_changes.save_by_writer(path, _, _) { may_write(path, options) }
  claim never uses files except [
    files.read,
    io.save_with,
    file_changes.save_by_writer,
    file_changes.Writer.add,
    file_changes.Writer.sync,
  ]

  // `save` is given the table that was compiled at `--scale`, and the report is about that table.
  claim if succeeds {
    any compile_file(file, used) returned compiled {
      file == options.schedule
        and used.is_spelled(options.scale)
        and (any RunFiles.save(files, saved) returned _ {
          files.are_named_by(options) and saved == compiled
        })
        and io.printed() == readable.report(compiled)
    }
  }

  scale = Scale.parse(options.scale) catch e { fail Failure.cannot_start(e.message) }
  files = RunFiles.open(options)
  compiled = compile_file(options.schedule, scale)
  files.save(compiled) catch io.Error(e) { fail Failure.write_failed("{e}") }
  io.write_stdout(readable.report(compiled)) catch e {
    fail Failure.write_failed("the files were saved, but the report was lost: {e}")
  }
}

// Prints the message on standard error, with any control characters escaped, and returns the code.
fn report_error(exit_code: u8, message: Str) -> u8 {
  io.report(exit_code, "schedtab: {system.unquoted_line(message)}")
}

fn main() -> u8 {
  // Only `run` writes a file, or prints anything but help on standard output.
  claim never uses files except [files.read, run]
  claim never uses Stdout except [run, cli.read, cli.report]

  options = cli.read<Options>("schedtab") catch e { return cli.report(e) }
  run(options) catch failure {
    return match failure {
      :rejected(message) => report_error(1, message)
      :cannot_start(message) => report_error(2, message)
      :write_failed(message) => report_error(3, message)
    }
  }

  0
}
